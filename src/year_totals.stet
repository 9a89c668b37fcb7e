// Each owner's weighed pounds in all of a crew's fields of one crop and year.
import time
import server/backend { User }
import ./access { Viewer }
import ./carrying
import ./field { Field, Share }
import ./load
import ./state { State }

// `share_id` is the owner's in the field whose screen this is for.
pub data YearTotal { key share_id: Int, year: Int, field_count: Int, pounds: Int }

// What the claims mean by the totals that someone should read on the screen of field `id`.
pub spec fn are_due(totals: [YearTotal], db: State, user_id: Str, id: Str) -> Bool {
  (some(terms), some(crew_id)) = (db.field_at(id), db.boss_at(id)) else return false
  year = db.year_at(id) else return totals.is_empty()
  ids = db.field_ids(crew_id)
  any all: List<YearTotal> {
    identical(totals, all.filter(it => it.field_count > 1)[..])
      and all.size == terms.shares.size
      and every i, share in terms.shares {
        all[i].adds_up(
          share,
          year,
          ids.map(other => part_from(db, user_id, other, id, year, share)),
        )
      }
  }
}

spec fn YearTotal.adds_up(self, share: Share, year: Int, parts: [Int?]) -> Bool {
  (@share_id, @year) == (share.id, year)
    and @field_count == parts.count(it => it is not none)
    and @pounds == parts.sum(it => it else 0)
}

// What field `id` adds to the total of a share in field `own_id`, or none if that doesn't cover it.
spec fn part_from(db: State, user_id: Str, id: Str, own_id: Str, year: Int, share: Share) -> Int? {
  (other, terms) = (try db.field_at(id), try db.field_at(own_id))
  if not db.may_see(user_id, id) or other.crop != terms.crop or db.year_at(id) != year {
    return none
  }

  theirs = if id == own_id { share } else { try carrying.counterpart(terms, share, other) }
  load.ticketed(db.loads_at(id), theirs.id)
}

// Leaves out an owner whose total would cover just the viewer's own field.
pub fn of(db: State, user: User, viewer: Viewer) -> List<YearTotal> {
  proved require db.field_at(viewer.field_id()) is some(saved) and identical(saved, viewer.field)
  proved require db.boss_at(viewer.field_id()) == viewer.crew_id
  claim are_due(result, db, user.id, viewer.field_id())

  (own_id, terms) = (viewer.field_id(), viewer.field)
  year = year_of(db, viewer) else return []
  ids = db.field_ids(viewer.crew_id)
  by_field = ids.map(id => weighed_in(db, user, id, own_id, terms, year))
  totals =
    List.filled_by(terms.shares.size, i => add_up(terms.shares[i], year, by_field.map(it => it[i])))
  prove every i, share in terms.shares {
    totals[i].adds_up(share, year, ids.map(id => part_from(db, user.id, id, own_id, year, share)))
  } by {
    prove identical(
      by_field.map(it => it[i]),
      ids.map(id => part_from(db, user.id, id, own_id, year, share)),
    )
  }

  totals.filter(it => it.field_count > 1)
}

fn add_up(share: Share, year: Int, parts: [Int?]) -> YearTotal {
  claim result.adds_up(share, year, parts)

  field_count = parts.count(it => it is not none)
  YearTotal { share_id: share.id, year, field_count, pounds: parts.sum(it => it else 0) }
}

fn year_of(db: State, viewer: Viewer) -> Int? {
  viewer.first_load(db).map(first => Int(time.date(first.taken_at).year))
}

// What each of the owners in `terms` has had weighed in field `id`, or none if their total doesn't
// cover it. No total covers a field that the user may not see, as that would give away its tickets.
fn weighed_in(db: State, user: User, id: Str, own_id: Str, terms: Field, year: Int) -> List<Int?> {
  proved require db.field_at(own_id) is some(saved) and identical(saved, terms)
  claim result.size == terms.shares.size
  claim every i, share in terms.shares {
    result[i] == part_from(db, user.id, id, own_id, year, share)
  }

  uncovered = List<Int?>.filled(terms.shares.size, none)
  other = access.field_to_see(db, user, id) catch _ { return uncovered }
  if other.field.crop != terms.crop or year_of(db, other) != year { return uncovered }
  loads = other.loads(db)
  if id == own_id {
    return terms.shares.map(it => some(load.weighed_under(loads, it.id)))
  }

  carrying.counterparts(terms, other.field)
    .map(theirs => load.weighed_under(loads, (try theirs).id))
}

// No total is due to someone who may see no other field.
pub proof fn one_field_has_none(totals: [YearTotal], db: State, user_id: Str, id: Str) {
  require are_due(totals, db, user_id, id)
  claim if every other: Text { other == id or not db.may_see(user_id, other) } {
    totals.is_empty()
  } by {
    if db.field_at(id) is some(terms)
        and db.boss_at(id) is some(crew_id)
        and db.year_at(id) is some(year) {
      ids = db.field_ids(crew_id)
      prove every share in terms.shares {
        ids.map(other => part_from(db, user_id, other, id, year, share)).count(it => it is not none)
          <= 1
      } by {
        only_one_counts(ids, id, ids.map(other => part_from(db, user_id, other, id, year, share)))
      }
    }
  }
}

proof fn only_one_counts(ids: [Text], only: Str, parts: [Int?]) {
  require parts.size == ids.size
  require every i in 0..ids.size {
    every j in 0..i { ids[i] != ids[j] }
  }

  require every i in 0..ids.size { ids[i] == only or parts[i] is none }
  claim parts.count(it => it is not none) <= 1
}
