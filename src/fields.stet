// What a crew and the owners see of a field's totals.
import server/backend { User }
import ../share/crops { Crop }
import ../share/dividing
import ../share/fractions
import ../share/standing { Owner }
import ./access { Viewer }
import ./field { Field }
import ./load { Load }
import ./settlement { Settlement }
import ./state { State }
import ./ticket

// A load on the road that the boss took for the user. `under` is none if it's to be split.
pub data TakenForYou { key number: Int, under: Int? }

pub data Summary {
  key id: Text,
  name: Text,
  crop: Crop,
  crew: Text,
  owners: List<Owner>,
  next_owner: Size,  // a position in `owners`
  is_finished: Bool,
  loads_weighed: Int,
  loads_on_road: Int,
  has_your_load_out: Bool,
  taken_for_you: List<TakenForYou>,
  may_haul: Bool,
  may_manage: Bool,
}

// Nothing is owed until a field is finished, and every ticket is in.
pub fn Summary.is_all_in(self) -> Bool { @is_finished and @loads_on_road == 0 }

// What the claims mean by a summary that's true of a field, its loads and its settlements.
pub spec fn Summary.shows(self, terms: Field, loads: [Load], settlements: [Settlement]) -> Bool {
  are_standings(@owners, terms, loads, settlements)
    and @owners.get(@next_owner)?.id == load.next_share_id(terms, loads, settlements)
    and @is_finished == (terms.stage is not :cutting)
}

spec fn are_standings(
  owners: [Owner],
  terms: Field,
  loads: [Load],
  settlements: [Settlement],
) -> Bool {
  (hauled, whole) =
    (terms.shares.sum(it => load.credited(loads, it.id)), terms.shares.sum(it => it.parts))
  owners.size == terms.shares.size and every i, owner in owners {
    share = terms.shares[i]
    (owner.id, owner.name, owner.deliver_to) == (share.id, share.name, share.deliver_to)
      and owner.stake.parts == share.parts
      and owner.settled == settlement.settled(settlements, share.id)
      and owner.stake.pounds == load.credited(loads, share.id) + owner.settled
      and owner.weighed == load.credited(loads.filter(it => it.status is :weighed), share.id)
      and owner.fair_share == load.fair_shares(terms, loads)[i]
      and (owner.fair_share * whole - hauled * share.parts).abs() < whole
  }
}

// Gives the newest first.
export query list(user: User, db: State) -> List<Summary> {
  claim if succeeds {
    every summary in result {
      db.may_see(user.id, summary.id)
        and db.field_at(summary.id) is some(terms)
        and summary.shows(terms, db.loads_at(summary.id), db.settlements_at(summary.id))
    }
  }

  // Nothing is sent of a crew that they've hidden.
  claim if succeeds {
    every summary in result {
      db.boss_at(summary.id) is some(crew_id) and db.hidden_crews.row((user.id, crew_id)) is none
    }
  }

  access.shown_fields(db, user)
    .map(viewer => summarize(db, viewer, viewer.loads(db), viewer.settlements(db)))
}

pub fn summarize(db: State, viewer: Viewer, loads: [Load], settlements: [Settlement]) -> Summary {
  claim result.id == viewer.field_id() and result.shows(viewer.field, loads, settlements)

  claim result.is_all_in()
    == (viewer.field.is_finished() and loads.all(it => it.status is not :on_road))

  // Someone is asked for a ticket just when they have one that they may enter.
  claim result.has_your_load_out
    == (viewer.may_haul()
      and loads.any(it => it.status is :on_road and it.taken_by == viewer.user_id))

  // A driver is told of each load that the boss has out for them, and of no name but its own.
  spec given = loads.filter(it => viewer.was_given(db, it))
  claim result.taken_for_you.size == given.size and every i, shown in result.taken_for_you {
    shown.number == given[i].number
      and (shown.under is none or (given[i].portions is [whole] and shown.under == whole.share_id))
  }

  owners = standings(viewer, loads, settlements)
  Summary {
    id: viewer.field_id(),
    name: viewer.field.name,
    crop: viewer.field.crop,
    crew: db.crew_name(viewer.crew_id),
    next_owner: dividing.furthest_below(owners.map(owner => owner.stake)),
    owners,
    is_finished: viewer.field.is_finished(),
    loads_weighed: loads.count(it => it.status is :weighed),
    loads_on_road: loads.count(it => it.status is :on_road),
    has_your_load_out: loads.any(it => it.status is :on_road and viewer.drives(it)),
    taken_for_you: loads
      .filter(it => viewer.was_given(db, it))
      .map(it => TakenForYou { number: it.number, under: ticket.of(viewer.field, it).under }),
    may_haul: viewer.may_haul(),
    may_manage: viewer.may_manage(),
  }
}

fn standings(viewer: Viewer, loads: [Load], settlements: [Settlement]) -> List<Owner> {
  claim are_standings(result, viewer.field, loads, settlements)

  field = viewer.field
  counted = load.stakes(field, loads, settlements)
  weighed = load.stakes(field, loads.filter(it => it.status is :weighed), [])
  fair_shares = load.fair_shares(field, loads)
  List.filled_by(field.shares.size, i => {
    share = field.shares[i]
    Owner {
      id: share.id,
      name: share.name,
      share: fractions.written(share.parts, field.whole()),
      deliver_to: share.deliver_to,
      is_you: viewer.holds(share),
      stake: counted[i],
      weighed: weighed[i].pounds,
      settled: settlements.sum(it => it.pounds_for(share.id)),
      fair_share: fair_shares[i],
    }
  })
}
