// What the crew does once a truck has been over the scale, or won't be.
import calls { Edit, Seen }
import server/backend { Tx, User }
import ./access { Viewer }
import ./board { ListedLoad }
import ./correction
import ./field { Field }
import ./hauling
import ./load { Load }
import ./loads_out
import ./state { Name, State }
import ./ticket { Ticket }

// What the claims mean by a load's own driver, who is still on the crew, or the boss.
spec fn may_change(db: State, user_id: Str, id: Str, hauled: Load) -> Bool {
  db.is_on_crew(user_id, id) and (user_id == hauled.taken_by or db.boss_at(id) == user_id)
}

export mutation weigh(user: User, edit db: State, id: Text, number: Int, entered: Ticket) {
  // The ticket takes the place of the estimate, and no load is added beside it.
  claim if succeeds {
    (old db).load_at(id, number) is some(out)
      and out.status is :on_road
      and may_change(old db, user.id, id, out)
      and db.load_at(id, number) is some(weighed)
      and weighed == out.weighed(weighed.portions, entered.number)
      and entered.is_on(weighed)
      and db.changed_only_load(old db, id, number)
  }

  // So nobody's total counts both.
  claim if succeeds and (old db).load_at(id, number) is some(out) {
    every share_id: Int {
      db.total_at(id, share_id)
        == (old db).total_at(id, share_id)
          - load.under(out.portions, share_id)
          + entered.pounds_under(share_id)
    }
  }

  // Its driver or the boss is never refused a whole ticket that has an owner's name and a new
  // number.
  claim if (old db).field_at(id) is some(terms)
      and (old db).load_at(id, number) is some(out)
      and out.status is :on_road
      and may_change(old db, user.id, id, out)
      and entered.under is some(share_id)
      and terms.has_share(share_id)
      and (old db).loads_with_ticket(id, entered.number).is_empty() {
    succeeds
  }

  viewer = access.field_to_haul(db, user, id)
  saved = viewer.load_to(db, number, :weigh)
  db.put_load(id, with_ticket(db, viewer, saved, entered))
  proof state.replacing_moves_totals(old db, db, id, number)
}

export mutation correct(
  user: User,
  edit db: State,
  edit tx: Tx,
  id: Text,
  number: Int,
  change: Edit<Ticket>,
) -> Ticket {
  // The new ticket takes the place of the one that the person saw.
  claim if succeeds {
    (old db).field_at(id) is some(terms)
      and (old db).load_at(id, number) is some(was)
      and was.status is :weighed
      and may_change(old db, user.id, id, was)
      and db.load_at(id, number) is some(now)
      and (now == was
        or now == Load { ..was.weighed(now.portions, now.ticket), is_corrected: true })
      and change.over(ticket.of(terms, was)).is_on(now)
      and db.changed_only_load(old db, id, number)
  }

  // If the two are the same, nothing is saved.
  claim if succeeds
      and (old db).field_at(id) is some(terms)
      and (old db).load_at(id, number) is some(was)
      and change.over(ticket.of(terms, was)).is_on(was) {
    identical(db, old db)
  }

  // Otherwise the one that it replaces is kept, after any earlier ones.
  spec order = (old db).correction_count(id, number) + 1
  claim if succeeds
      and (old db).field_at(id) is some(terms)
      and (old db).load_at(id, number) is some(was) {
    if db.load_at(id, number) == was {
      identical(db.corrections, (old db).corrections)
    } else {
      (old db).corrections.row((id, number, order)) is none
        and (old db).names.row(user.id) is some(name)
        and db.correction_at(id, number, order) == correction.of(terms, was, name, tx.now)
        and db.corrections.differs_only_at((old db).corrections, (id, number, order))
    }
  }

  viewer = access.field_to_haul(db, user, id)
  saved = viewer.load_to(db, number, :correct)
  entered = change.over(ticket.of(viewer.field, saved))
  corrected = with_ticket(db, viewer, saved, entered)
  is_unchanged = corrected.has_same_ticket(saved)

  // These steps tie the code's names to the claims'. With fewer, the proof takes minutes.
  prove entered.is_on(saved) == is_unchanged
  prove (old db).field_at(id) is some(terms) and identical(terms, viewer.field)
  prove (old db).load_at(id, number) is some(was) and identical(was, saved)
  if not is_unchanged {
    kept = correction.of(viewer.field, saved, viewer.name(db), tx.now)
    spec row = kept
    db.add_correction(id, number, kept)
    db.put_load(id, Load { ..corrected, is_corrected: true })
    prove db.correction_at(id, number, order) == row
    prove db.corrections.differs_only_at((old db).corrections, (id, number, order))
    prove (old db).corrections.row((id, number, order)) is none
    prove (old db).names.row(user.id) is some(name)
      and row == correction.of(viewer.field, saved, name, tx.now)
  }

  ticket.of(viewer.field, corrected)
}

// For a load that left the field without being taken in the app, as when there's no signal.
export mutation add_missed(
  user: User,
  edit db: State,
  edit tx: Tx,
  id: Text,
  entered: Ticket,
  driver: Name? = none,
) {
  spec number = (old db).load_count(id) + 1
  claim if succeeds {
    db.load_at(id, number) is some(added)
      and entered.is_on(added)
      and added.is_missed
      and added.taken_by == user.id
      and (old db).is_on_crew(user.id, id)
      and db.changed_only_load(old db, id, number)
  }

  // Its driver had no load on the road, whose estimate it might have doubled.
  claim if succeeds and db.load_at(id, number) is some(added) {
    (old db).boss_at(id) is some(crew_id)
      and loads_out.under_same_name(old db, crew_id, (old db).loads_at(id), added.driver) is none
  }

  viewer = access.field_to_haul(db, user, id)
  loads = viewer.loads(db)
  loads_out.check_none_entered_by(viewer, loads)
  started = Load { ..hauling.new_load(db, viewer, tx.now, driver), is_missed: true }
  missed = with_ticket(db, viewer, started, entered)
  loads_out.check_none_under_same_name(db, viewer, loads, missed.driver)
  db.put_load(id, missed)
}

export mutation cancel(user: User, edit db: State, id: Text, seen: Seen<ListedLoad>) {
  spec number = seen.value.number
  claim if succeeds {
    (old db).load_at(id, number) is some(was)
      and may_change(old db, user.id, id, was)
      and (was.status is :on_road or (was.status is :weighed and (old db).boss_at(id) == user.id))
      and db.load_at(id, number) == Load { ..was, status: :canceled }
      and db.changed_only_load(old db, id, number)
  }

  // The field is reopened if this load ended it, and is otherwise left alone.
  claim if succeeds {
    (old db).field_at(id) is some(terms)
      and if terms.stage == :ended_by_load(number) {
        db.field_at(id) == Field { ..terms, stage: :cutting }
          and db.boss_at(id) == (old db).boss_at(id)
          and db.fields.differs_only_at((old db).fields, id)
      } else {
        identical(db.fields, (old db).fields)
      }
  }

  viewer = access.field_to_haul(db, user, id)
  saved = viewer.load_to(db, seen.value.number, :cancel)
  seen.check_unchanged(board.listed(viewer, saved))
  db.put_load(id, Load { ..saved, status: :canceled })
  if viewer.field.stage == :ended_by_load(saved.number) {
    db.put_field(id, viewer.crew_id, Field { ..viewer.field, stage: :cutting })
  }
}

fn with_ticket(db: State, viewer: Viewer, hauled: Load, entered: Ticket) -> Load {
  claim if succeeds {
    result == hauled.weighed(result.portions, entered.number) and entered.is_on(result)
  }

  holders = db.loads_with_ticket(viewer.field_id(), entered.number)
  if holders.first_where(number => number != hauled.number) is some(other) {
    fail calls.invalid(
      "Ticket {entered.number.trim()} is already on load {other}. If this one is from another elevator, add its name."
    )
  }

  hauled.weighed(entered.portions(viewer.field), entered.number)
}
