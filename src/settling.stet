// How the boss settles up a field that ended uneven.
import calls
import server/backend { Tx, User }
import ./access { Viewer }
import ./carrying
import ./field { Field, Share }
import ./load
import ./matching
import ./owing { Pounds }
import ./settlement { Kind, Note, Party, Place, Settlement }
import ./settlements { NamedField }
import ./state { State }

// `debtor` and `creditor` are the ids of shares in the field that's being settled.
pub data Transfer { debtor: Int, creditor: Int, pounds: Pounds }

// What the claims mean by the boss settling no more than is owed, once every ticket is in.
spec fn may_settle(db: State, user_id: Str, id: Str, entered: Transfer) -> Bool {
  db.may_see(user_id, id)
    and db.boss_at(id) == user_id
    and db.is_all_in(id)
    and entered.pounds <= db.gap_at(id, entered.debtor)
    and entered.pounds <= -db.gap_at(id, entered.creditor)
}

// Whether a field's next settlement counts, and is just as it was entered.
spec fn is_added(was: State, now: State, id: Str, entered: Transfer, kind: Kind) -> Bool {
  number = was.settlement_count(id) + 1
  was.settlements.row((id, number)) is none
    and now.settlement_at(id, number) is some(added)
    and (added.debtor.share_id, added.creditor.share_id) == (entered.debtor, entered.creditor)
    and (added.pounds, added.kind) == (entered.pounds, kind)
    and added.undone_at is none
}

export mutation pay(
  user: User,
  edit db: State,
  edit tx: Tx,
  id: Text,
  entered: Transfer,
  note: Note = "",
) {
  claim succeeds == may_settle(old db, user.id, id, entered)
  claim if succeeds {
    is_added(old db, db, id, entered, :paid(note))
      and db.settlements.differs_only_at(
        (old db).settlements,
        (id, (old db).settlement_count(id) + 1),
      )
  }

  // No ticket changes.
  claim identical(db, State { ..old db, settlements: db.settlements })

  viewer = access.field_to_manage(db, user, id)
  check_is_owed(db, viewer, entered)
  db.add_settlement(id, new_settlement(db, viewer, tx.now, entered, :paid(note)))
}

// The fields to which what one owner owes another may be carried. Gives the newest first.
export query destinations(
  user: User,
  db: State,
  id: Text,
  debtor: Int,
  creditor: Int,
) -> List<NamedField> {
  claim if succeeds {
    every other in result { db.boss_at(other.id) == user.id }
  }

  field = access.field_to_manage(db, user, id).field
  (owing_share, owed_share) = (share_of(field, debtor), share_of(field, creditor))
  access.own_fields(db, user).filter_map(other => {
    if other.field_id() == id { return none }
    _ = carrying.shares_in(other.field, field, owing_share, owed_share) catch _ { return none }
    NamedField { id: other.field_id(), name: other.field.name }
  })
}

export mutation carry(
  user: User,
  edit db: State,
  edit tx: Tx,
  id: Text,
  entered: Transfer,
  to_id: Text,
) {
  claim if succeeds {
    may_settle(old db, user.id, id, entered) and db.boss_at(to_id) == user.id
  }

  claim if succeeds { has_new_carry(old db, db, id, entered, to_id) }

  // The other field qualifies, and its half is between the same two owners.
  spec to_number = (old db).settlement_count(to_id) + 1
  claim if succeeds {
    db.settlement_at(to_id, to_number) is some(half)
      and (old db).field_at(id) is some(settled)
      and (old db).field_at(to_id) is some(receiving)
      and carrying.may_receive(receiving, settled)
      and matching.are_one_owner(settled, entered.debtor, receiving, half.debtor.share_id)
      and matching.are_one_owner(settled, entered.creditor, receiving, half.creditor.share_id)
  }

  // No ticket changes.
  claim identical(db, State { ..old db, settlements: db.settlements })

  viewer = access.field_to_manage(db, user, id)
  check_is_owed(db, viewer, entered)
  if to_id == id {
    fail calls.invalid("Pounds can't be carried to the field that they're from.")
  }

  receiver = access.field_to_carry_to(db, user, to_id)
  (debtor, creditor) = carrying.shares_in(
    receiver.field,
    viewer.field,
    share_of(viewer.field, entered.debtor),
    share_of(viewer.field, entered.creditor),
  )

  carrying.check_has_room(receiver.field, receiver.settlements(db), entered.pounds)
  add_halves(edit db, viewer, tx.now, entered, to_id, party(debtor), party(creditor))
}

// What the claims mean by a carry's two halves being added, and nothing else.
spec fn has_new_carry(was: State, now: State, id: Str, entered: Transfer, to_id: Str) -> Bool {
  (number, to_number) = (was.settlement_count(id) + 1, was.settlement_count(to_id) + 1)
  now.settlement_at(id, number) is some(out)
    and now.settlement_at(to_id, to_number) is some(half)
    and out.kind is :carried_out(there)
    and half.kind is :carried_in(here)
    and (here.field_id, here.number) == (id, number)
    and (there.field_id, there.number) == (to_id, to_number)
    and is_added(was, now, id, entered, out.kind)
    and was.settlements.row((to_id, to_number)) is none
    and (half.pounds, half.undone_at) == (out.pounds, out.undone_at)
    and now.changed_only_settlements(was, here, there)
}

// `debtor` and `creditor` are as they're known in the field that receives the carry.
fn add_halves(
  edit db: State,
  viewer: Viewer,
  now: Moment,
  entered: Transfer,
  to_id: Str,
  debtor: Party,
  creditor: Party,
) {
  require to_id != viewer.field_id()
  claim if succeeds { has_new_carry(old db, db, viewer.field_id(), entered, to_id) }
  claim if succeeds {
    db.settlement_at(to_id, (old db).settlement_count(to_id) + 1) is some(half)
      and (half.debtor, half.creditor) == (debtor, creditor)
  }

  claim identical(db, State { ..old db, settlements: db.settlements })

  here = db.next_settlement(viewer.field_id())
  there = db.next_settlement(to_id)
  sent = new_settlement(db, viewer, now, entered, :carried_out(there))
  db.put_settlement(there.field_id, there.number, Settlement {
    ..sent,
    kind: :carried_in(here),
    debtor,
    creditor,
  })

  db.put_settlement(here.field_id, here.number, sent)
}

// A settlement is never edited, so its number says all that the boss saw of it.
export mutation undo(user: User, edit db: State, edit tx: Tx, id: Text, number: Int) {
  // Just this one is undone, with its other half if it has one, and no ticket changes.
  claim if succeeds {
    (old db).settlement_at(id, number) is some(was)
      and was.counts()
      and db.settlement_at(id, number) == Settlement { ..was, undone_at: tx.now }
      and db.changed_only_settlements(old db, Place { field_id: id, number }, was.other_half())
  }

  // A carry's halves agreed, and both are now undone.
  claim if succeeds
      and (old db).settlement_at(id, number) is some(was)
      and was.kind is :carried_out(there) | :carried_in(there) {
    (old db).settlement_at(there.field_id, there.number) is some(half)
      and was.pairs_with(Place { field_id: id, number }, half)
      and db.settlement_at(there.field_id, there.number) == Settlement { ..half, undone_at: tx.now }
  }

  claim identical(db, State { ..old db, settlements: db.settlements })

  saved = access.field_to_manage(db, user, id).settlement(db, number)
  if not saved.counts() {
    fail calls.invalid("That settlement has already been undone.")
  }

  if saved.other_half() is some(there) {
    half = access.field_to_manage(db, user, there.field_id).settlement(db, there.number)
    if not saved.pairs_with(Place { field_id: id, number }, half) {
      panic("a carry's halves agree")
    }

    db.put_settlement(there.field_id, there.number, Settlement { ..half, undone_at: tx.now })
  }

  db.put_settlement(id, number, Settlement { ..saved, undone_at: tx.now })
}

// This goes by the gaps as they are now, so the same pounds can't be settled from two screens.
fn check_is_owed(db: State, viewer: Viewer, entered: Transfer) {
  spec hauled = viewer.loads(db)
  spec settled = viewer.settlements(db)
  claim succeeds
    == (viewer.field.is_finished()
      and hauled.all(it => it.status is not :on_road)
      and entered.pounds <= load.gap(viewer.field, hauled, settled, entered.debtor)
      and entered.pounds <= -load.gap(viewer.field, hauled, settled, entered.creditor))

  (field, loads, earlier) = (viewer.field, viewer.loads(db), viewer.settlements(db))
  if not field.is_finished() {
    fail calls.invalid("A field can't be settled until it's finished.")
  }

  if loads.first_where(it => it.status is :on_road) is some(out) {
    fail calls.invalid("Load {out.number} is still on the road, so what's owed may change.")
  }

  (debtor, creditor) = (share_of(field, entered.debtor), share_of(field, entered.creditor))
  over = load.gap(field, loads, earlier, entered.debtor)
  short = -load.gap(field, loads, earlier, entered.creditor)
  if over <= 0 {
    fail calls.invalid("{debtor.name} isn't over, and so owes nothing.")
  }

  if short <= 0 {
    fail calls.invalid("{creditor.name} isn't short, and so is owed nothing.")
  }

  if entered.pounds > min(over, short) {
    fail calls.invalid(
      "{debtor.name} is {over.with_commas()} lb over and {creditor.name} is {short.with_commas()} lb short, so this can be at most {min(over, short).with_commas()} lb."
    )
  }
}

fn share_of(field: Field, id: Int) -> Share {
  claim succeeds == field.has_share(id)
  claim if succeeds { result.id == id and field.shares.has(result) }

  field.shares.first_where(it => it.id == id)
    else fail calls.invalid("The field's owners have changed. Check the names, and try again.")
}

fn party(share: Share) -> Party { Party { share_id: share.id, name: share.name } }

fn new_settlement(
  db: State,
  viewer: Viewer,
  now: Moment,
  entered: Transfer,
  take kind: Kind,
) -> Settlement {
  Settlement {
    kind,
    debtor: party(share_of(viewer.field, entered.debtor)),
    creditor: party(share_of(viewer.field, entered.creditor)),
    pounds: entered.pounds,
    recorded_by: viewer.name(db),
    recorded_at: now,
  }
}
