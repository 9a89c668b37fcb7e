// Everything on a field's screen. It's one query, so that the loads always match the totals.
import server/backend { User }
import ./access { LoadAction, Viewer }
import ./estimate
import ./field { Stage, Weight }
import ./fields { Summary }
import ./hauling
import ./load { Load, Portion, Status }
import ./owing { Debt }
import ./settlements { ListedSettlement }
import ./state { State }
import ./ticket { Ticket }
import ./year_totals { YearTotal }

pub data ListedLoad {
  key number: Int,
  driver: Text,
  taken_at: Moment,
  status: Status,
  portions: List<Portion>,
  ticket: Ticket,  // For a load on the road, this has the estimate.
  is_corrected: Bool,
  is_yours: Bool,
  allowed: List<LoadAction>,
}

pub data Board {
  field: Summary,
  loads: List<ListedLoad>,  // oldest first
  estimate: Weight,         // what the user's next truck is likely to weigh
  may_take: Bool,
  may_add_missed: Bool,
  last_load: Int?,  // the number of the load to split, once the field is finished
  owed: List<Debt>,
  settlements: List<ListedSettlement>,  // oldest first
  year_totals: List<YearTotal>,
}

export query get(user: User, db: State, id: Text) -> Board {
  claim succeeds == db.may_see(user.id, id)

  // This makes the next name the one that hauling.take_next would save.
  claim if succeeds {
    db.field_at(id) is some(terms)
      and result.field.shows(terms, db.loads_at(id), db.settlements_at(id))
  }

  // These are the totals that the claims in weighing.stet are about.
  claim if succeeds {
    every owner in result.field.owners {
      owner.stake.pounds - owner.settled == db.total_at(id, owner.id)
    }
  }

  // Each load is listed as it's saved.
  claim if succeeds {
    result.loads.size == db.load_count(id) and every i, shown in result.loads {
      db.load_at(id, i + 1) is some(saved)
        and (shown.number, shown.status, shown.portions)
          == (saved.number, saved.status, saved.portions)
        and shown.ticket.pounds == saved.portions.sum(portion => portion.pounds)
    }
  }

  // A driver's card has the name that their load is saved under, unless that's to be split.
  claim if succeeds {
    every shown in result.loads {
      is_last = db.field_at(id)?.stage == :ended_by_load(shown.number)
      if shown.portions is [whole] and not (is_last and shown.status is :on_road) {
        shown.ticket.under == whole.share_id
      } else {
        shown.ticket.under is none
      }
    }
  }

  // The page takes a load out of the totals before it splits it, which leaves just the others and
  // what's been settled.
  claim if succeeds {
    every i, shown in result.loads {
      every owner in result.field.owners {
        in_load = if shown.status is :canceled { 0 } else { load.under(shown.portions, owner.id) }
        owner.stake.pounds - in_load
          == load.credited(db.loads_at(id).without(i), owner.id) + owner.settled
      }
    }
  }

  // A load is shown as someone's own just when it's theirs to weigh or correct.
  claim if succeeds {
    every i, shown in result.loads {
      shown.is_yours == (db.is_on_crew(user.id, id) and db.load_at(id, i + 1)?.taken_by == user.id)
    }
  }

  // A load is offered to just those who could take one.
  claim if succeeds { result.may_take == hauling.may_take(db, user.id, id, none) }

  // The page splits whichever load this names.
  claim if succeeds {
    db.field_at(id) is some(terms) and is_last_load(result.last_load, terms.stage, db.loads_at(id))
  }

  // Once every ticket is in, what's owed is just what would make everyone even.
  claim if succeeds {
    if db.is_all_in(id) {
      owing.are_owed(result.owed, result.field.owners.map(it => it.stake.pounds - it.fair_share))
    } else {
      result.owed.is_empty()
    }
  }

  // Each settlement is listed as it's saved, and names another field only to those who may see it.
  claim if succeeds {
    result.settlements.size == db.settlement_count(id) and every i, shown in result.settlements {
      db.settlement_at(id, i + 1) is some(saved)
        and db.field_at(id) is some(terms)
        and shown.number == i + 1
        and shown.shows(saved, terms, db, user.id)
    }
  }

  // An owner's total for the year is their weighed tickets in just the fields that it should cover.
  claim if succeeds { year_totals.are_due(result.year_totals, db, user.id, id) }

  // Those totals tell nothing to someone who may see no other field.
  claim if succeeds and every other: Text { other == id or not db.may_see(user.id, other) } {
    result.year_totals.is_empty()
  }

  viewer = access.field_to_see(db, user, id)
  loads = viewer.loads(db)
  proof state.listed_loads_add_up(db, id, loads)
  is_free = viewer.may_haul() and viewer.load_to_weigh_first(loads) is none
  settled = viewer.settlements(db)
  field = fields.summarize(db, viewer, loads, settled)
  prove field.taken_for_you.is_empty() == not loads.any(it => viewer.was_given(db, it))
  may_take = is_free and field.taken_for_you.is_empty() and not field.is_finished
  for_the_year = year_totals.of(db, user, viewer)
  proof year_totals.one_field_has_none(for_the_year, db, user.id, id)
  Board {
    owed: if field.is_all_in() { owing.debts(field.owners.map(it => it.gap())) } else { [] },
    field,
    loads: loads.map(it => listed(viewer, it)),
    estimate: estimate.for_viewer(db, viewer, loads),
    may_take,
    may_add_missed: is_free,
    last_load: last_load(viewer.field.stage, loads),
    settlements: List.filled_by(
      settled.size,
      i => settlements.listed(db, user, viewer, i + 1, settled[i]),
    ),
    year_totals: for_the_year,
  }
}

pub fn listed(viewer: Viewer, saved: Load) -> ListedLoad {
  ListedLoad {
    number: saved.number,
    driver: saved.driver,
    taken_at: saved.taken_at,
    status: saved.status,
    portions: saved.portions,
    ticket: ticket.of(viewer.field, saved),
    is_corrected: saved.is_corrected,
    is_yours: viewer.drives(saved),
    allowed: LoadAction.all.filter(action => viewer.refusal(saved, action) is none),
  }
}

// What the claims mean by the load to split.
spec fn is_last_load(number: Int?, stage: Stage, loads: [Load]) -> Bool {
  if stage is :cutting { return number is none }
  if stage is :ended_by_load(last) { return number == last }
  if loads.all(it => it.status is :canceled) { return number is none }

  // A load that was taken comes before any missed ticket, and otherwise the newer one does.
  any i in 0..loads.size {
    loads[i].number == number and loads[i].status is not :canceled and every j, other in loads {
      other.status is :canceled
        or if other.is_missed == loads[i].is_missed { j <= i } else { other.is_missed }
    }
  }
}

fn last_load(stage: Stage, loads: [Load]) -> Int? {
  claim is_last_load(result, stage, loads)

  match stage {
    :cutting => none
    :ended_by_load(number) => number
    :ended_by_boss => {
      taken = loads.last_where(it => it.status is not :canceled and not it.is_missed)
      taken?.number else loads.last_where(it => it.status is not :canceled)?.number
    }
  }
}
