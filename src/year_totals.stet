// Each owner's weighed pounds in all of a crew's fields of one crop and year.
//
// Throughout, `shown_id` is the field on the screen, and `other_id` is a field that may add to its
// totals. That's each of the crew's in turn, including the one that's shown.
import time
import server/backend { User }
import ./access { Viewer }
import ./field { Field, Share }
import ./load
import ./matching
import ./state { State }

// `share_id` is the owner's in the field whose screen this is for.
pub data YearTotal { key share_id: Int, year: Int, field_count: Int, pounds: Int }

// What the claims mean by the totals that someone should read on a field's screen.
pub spec fn are_due(totals: [YearTotal], db: State, user_id: Str, shown_id: Str) -> Bool {
  (some(terms), some(crew_id)) = (db.field_at(shown_id), db.boss_at(shown_id)) else return false
  year = db.year_at(shown_id) else return totals.is_empty()
  ids = db.field_ids(crew_id)
  any all: List<YearTotal> {
    identical(totals, all.filter(it => it.field_count > 1)[..])
      and all.size == terms.shares.size
      and every i, share in terms.shares {
        all[i].adds_up(
          share,
          year,
          ids.map(other_id => part_from(db, user_id, other_id, shown_id, year, share)),
        )
      }
  }
}

spec fn YearTotal.adds_up(self, share: Share, year: Int, parts: [Int?]) -> Bool {
  (@share_id, @year) == (share.id, year)
    and @field_count == parts.count(it => it is not none)
    and @pounds == parts.sum(it => it else 0)
}

// What the other field adds to the total of a share in the shown one, or none if it isn't covered.
spec fn part_from(
  db: State,
  user_id: Str,
  other_id: Str,
  shown_id: Str,
  year: Int,
  share: Share,
) -> Int? {
  (other, terms) = (try db.field_at(other_id), try db.field_at(shown_id))
  if not db.may_see(user_id, other_id) or other.crop != terms.crop or db.year_at(other_id) != year {
    return none
  }

  theirs = if other_id == shown_id { share } else { try matching.counterpart(terms, share, other) }
  load.ticketed(db.loads_at(other_id), theirs.id)
}

// Leaves out an owner whose total would cover just the viewer's own field.
pub fn of(db: State, user: User, viewer: Viewer) -> List<YearTotal> {
  proved require db.field_at(viewer.field_id()) is some(saved) and identical(saved, viewer.field)
  proved require db.boss_at(viewer.field_id()) == viewer.crew_id
  claim are_due(result, db, user.id, viewer.field_id())

  (shown_id, terms) = (viewer.field_id(), viewer.field)
  year = year_of(db, viewer) else return []
  ids = db.field_ids(viewer.crew_id)
  by_field = ids.map(other_id => weighed_in(db, user, other_id, shown_id, terms, year))
  totals =
    List.filled_by(terms.shares.size, i => add_up(terms.shares[i], year, by_field.map(it => it[i])))
  prove every i, share in terms.shares {
    totals[i].adds_up(
      share,
      year,
      ids.map(other_id => part_from(db, user.id, other_id, shown_id, year, share)),
    )
  } by {
    prove identical(
      by_field.map(it => it[i]),
      ids.map(other_id => part_from(db, user.id, other_id, shown_id, year, share)),
    )
  }

  totals.filter(it => it.field_count > 1)
}

fn add_up(share: Share, year: Int, parts: [Int?]) -> YearTotal {
  claim result.adds_up(share, year, parts)

  field_count = parts.count(it => it is not none)
  YearTotal { share_id: share.id, year, field_count, pounds: parts.sum(it => it else 0) }
}

fn year_of(db: State, viewer: Viewer) -> Int? {
  viewer.first_load(db).map(first => Int(time.date(first.taken_at).year))
}

// What each owner in `terms`, which are the shown field's, has had weighed in the other field. It's
// none if their total doesn't cover that. No total covers a field that the user may not see, as
// that would give away its tickets.
fn weighed_in(
  db: State,
  user: User,
  other_id: Str,
  shown_id: Str,
  terms: Field,
  year: Int,
) -> List<Int?> {
  proved require db.field_at(shown_id) is some(saved) and identical(saved, terms)
  claim result.size == terms.shares.size
  claim every i, share in terms.shares {
    result[i] == part_from(db, user.id, other_id, shown_id, year, share)
  }

  uncovered = List<Int?>.filled(terms.shares.size, none)
  other = access.field_to_see(db, user, other_id) catch _ { return uncovered }
  if other.field.crop != terms.crop or year_of(db, other) != year { return uncovered }
  loads = other.loads(db)

  // In her own field an owner needs no match. She might have none, if it lists her name twice.
  if other_id == shown_id {
    return terms.shares.map(it => some(load.weighed_under(loads, it.id)))
  }

  matching.counterparts(terms, other.field)
    .map(theirs => load.weighed_under(loads, (try theirs).id))
}

// No total is due to someone who may see no other field.
pub proof fn one_field_has_none(totals: [YearTotal], db: State, user_id: Str, shown_id: Str) {
  require are_due(totals, db, user_id, shown_id)
  claim if every other_id: Text { other_id == shown_id or not db.may_see(user_id, other_id) } {
    totals.is_empty()
  } by {
    if db.field_at(shown_id) is some(terms)
        and db.boss_at(shown_id) is some(crew_id)
        and db.year_at(shown_id) is some(year) {
      ids = db.field_ids(crew_id)
      prove every share in terms.shares {
        parts = ids.map(other_id => part_from(db, user_id, other_id, shown_id, year, share))
        parts.count(it => it is not none) <= 1
      } by {
        only_one_counts(
          ids,
          shown_id,
          ids.map(other_id => part_from(db, user_id, other_id, shown_id, year, share)),
        )
      }
    }
  }
}

proof fn only_one_counts(ids: [Text], only: Str, parts: [Int?]) {
  require parts.size == ids.size
  require every i in 0..ids.size {
    every j in 0..i { ids[i] != ids[j] }
  }

  require every i in 0..ids.size { ids[i] == only or parts[i] is none }
  claim parts.count(it => it is not none) <= 1
}
