// What the crew does once a truck has been over the scale, or won't be.
import calls { Edit, Seen }
import server/backend { Tx, User }
import ./access { Viewer }
import ./board { ListedLoad }
import ./field { Field }
import ./hauling
import ./load { Load }
import ./state { Name, State }
import ./ticket { Ticket }

export mutation weigh(user: User, edit db: State, id: Text, number: Int, entered: Ticket) {
  viewer = access.field_to_haul(db, user, id)
  saved = viewer.load_to(db, number, :weigh)
  db.put_load(id, with_ticket(db, viewer, saved, entered))
}

export mutation correct(
  user: User,
  edit db: State,
  id: Text,
  number: Int,
  change: Edit<Ticket>,
) -> Ticket {
  viewer = access.field_to_haul(db, user, id)
  saved = viewer.load_to(db, number, :correct)
  corrected = with_ticket(db, viewer, saved, change.over(ticket.of(viewer.field, saved)))
  if corrected != saved { db.put_load(id, Load { ..corrected, is_corrected: true }) }
  ticket.of(viewer.field, corrected)
}

// For a load that left the field without being taken in the app, as when there's no signal.
export mutation add_missed(
  user: User,
  edit db: State,
  edit tx: Tx,
  id: Text,
  entered: Ticket,
  driver: Name? = none,
) {
  viewer = access.field_to_haul(db, user, id)
  db.put_load(id, with_ticket(db, viewer, hauling.new_load(db, viewer, tx.now, driver), entered))
}

export mutation cancel(user: User, edit db: State, id: Text, seen: Seen<ListedLoad>) {
  viewer = access.field_to_haul(db, user, id)
  saved = viewer.load_to(db, seen.value.number, :cancel)
  seen.check_unchanged(board.listed(viewer, saved))
  db.put_load(id, Load { ..saved, status: :canceled })
  if viewer.field.stage == :ended_by_load(saved.number) {
    db.put_field(id, viewer.crew_id, Field { ..viewer.field, stage: :cutting })
  }
}

fn with_ticket(db: State, viewer: Viewer, hauled: Load, entered: Ticket) -> Load {
  if db.load_with_ticket(viewer.field_id(), entered.number) is some(other)
      and other != hauled.number {
    fail calls.invalid(
      "Ticket {entered.number.trim()} is already on load {other}. If this one is from another elevator, add its name."
    )
  }

  hauled.weighed(entered.portions(viewer.field), entered.number)
}
