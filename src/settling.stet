// How the boss settles up a field that ended uneven.
import calls
import server/backend { Tx, User }
import ./access { Viewer }
import ./carrying
import ./field { Field, Share }
import ./load
import ./owing { Pounds }
import ./settlement { Kind, Note, Party, Place, Settlement }
import ./settlements { NamedField }
import ./state { State }

// `debtor` and `creditor` are the ids of shares in the field that's being settled.
pub data Transfer { debtor: Int, creditor: Int, pounds: Pounds }

export mutation pay(
  user: User,
  edit db: State,
  edit tx: Tx,
  id: Text,
  entered: Transfer,
  note: Note = "",
) {
  viewer = access.field_to_manage(db, user, id)
  check_is_owed(db, viewer, entered)
  db.add_settlement(id, new_settlement(db, viewer, tx.now, entered, :paid(note)))
}

// The fields to which what one owner owes another may be carried. Gives the newest first.
export query destinations(
  user: User,
  db: State,
  id: Text,
  debtor: Int,
  creditor: Int,
) -> List<NamedField> {
  field = access.field_to_manage(db, user, id).field
  (owing_share, owed_share) = (share_of(field, debtor), share_of(field, creditor))
  access.own_fields(db, user).filter_map(other => {
    if other.field_id() == id { return none }
    _ = carrying.shares_in(other.field, field, owing_share, owed_share) catch _ { return none }
    NamedField { id: other.field_id(), name: other.field.name }
  })
}

export mutation carry(
  user: User,
  edit db: State,
  edit tx: Tx,
  id: Text,
  entered: Transfer,
  to_id: Text,
) {
  viewer = access.field_to_manage(db, user, id)
  check_is_owed(db, viewer, entered)
  if to_id == id {
    fail calls.invalid("Pounds can't be carried to the field that they're from.")
  }

  receiver = access.field_to_carry_to(db, user, to_id)
  (debtor, creditor) = carrying.shares_in(
    receiver.field,
    viewer.field,
    share_of(viewer.field, entered.debtor),
    share_of(viewer.field, entered.creditor),
  )

  carrying.check_has_room(receiver.field, receiver.settlements(db), entered.pounds)
  here = Place { field_id: id, number: db.settlement_count(id) + 1 }
  there = Place { field_id: to_id, number: db.settlement_count(to_id) + 1 }
  sent = new_settlement(db, viewer, tx.now, entered, :carried_out(there))
  received = Settlement {
    ..sent,
    kind: :carried_in(here),
    debtor: party(debtor),
    creditor: party(creditor),
  }

  db.add_settlement(id, sent)
  db.add_settlement(to_id, received)
}

// A settlement is never edited, so its number says all that the boss saw of it.
export mutation undo(user: User, edit db: State, edit tx: Tx, id: Text, number: Int) {
  saved = access.field_to_manage(db, user, id).settlement(db, number)
  if not saved.counts() {
    fail calls.invalid("That settlement has already been undone.")
  }

  if saved.other_half() is some(there) {
    half = access.field_to_manage(db, user, there.field_id).settlement(db, there.number)
    if not saved.pairs_with(Place { field_id: id, number }, half) {
      panic("a carry's halves agree")
    }

    db.put_settlement(there.field_id, there.number, Settlement { ..half, undone_at: tx.now })
  }

  db.put_settlement(id, number, Settlement { ..saved, undone_at: tx.now })
}

// This goes by the gaps as they are now, so the same pounds can't be settled from two screens.
fn check_is_owed(db: State, viewer: Viewer, entered: Transfer) {
  (field, loads, earlier) = (viewer.field, viewer.loads(db), viewer.settlements(db))
  if not field.is_finished() {
    fail calls.invalid("A field can't be settled until it's finished.")
  }

  if loads.first_where(it => it.status is :on_road) is some(out) {
    fail calls.invalid("Load {out.number} is still on the road, so what's owed may change.")
  }

  (debtor, creditor) = (share_of(field, entered.debtor), share_of(field, entered.creditor))
  over = load.gap(field, loads, earlier, entered.debtor)
  short = -load.gap(field, loads, earlier, entered.creditor)
  if over <= 0 {
    fail calls.invalid("{debtor.name} isn't over, and so owes nothing.")
  }

  if short <= 0 {
    fail calls.invalid("{creditor.name} isn't short, and so is owed nothing.")
  }

  if entered.pounds > min(over, short) {
    fail calls.invalid(
      "{debtor.name} is {over.with_commas()} lb over and {creditor.name} is {short.with_commas()} lb short, so this can be at most {min(over, short).with_commas()} lb."
    )
  }
}

fn share_of(field: Field, id: Int) -> Share {
  field.shares.first_where(it => it.id == id)
    else fail calls.invalid("The field's owners have changed. Check the names, and try again.")
}

fn party(share: Share) -> Party { Party { share_id: share.id, name: share.name } }

fn new_settlement(
  db: State,
  viewer: Viewer,
  now: Moment,
  entered: Transfer,
  take kind: Kind,
) -> Settlement {
  Settlement {
    kind,
    debtor: party(share_of(viewer.field, entered.debtor)),
    creditor: party(share_of(viewer.field, entered.creditor)),
    pounds: entered.pounds,
    recorded_by: viewer.name(db),
    recorded_at: now,
  }
}
