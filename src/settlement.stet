// A settlement as it's saved, and how settlements add up. They're kept apart from the loads, so
// none can change a ticket, or what was hauled.
import ./field { Field, Share }
import ./owing { Pounds }
import ./state { Name }

pub type Note = Text where it.char_count() <= 100, "Keep this to 100 characters."

// An owner is known by their share's id, so a settlement follows them if they're renamed. `name` is
// for when they've been removed.
pub data Party { share_id: Int, name: Name }

// Where a settlement is saved.
pub data Place { field_id: Text, number: Int }

// A carry is saved in both of its fields, each time with that field's own shares, and with the
// place of its other half.
pub type Kind = paid(note: Note) | carried_out(Place) | carried_in(Place)

pub data Settlement {
  kind: Kind,
  debtor: Party,
  creditor: Party,
  pounds: Pounds,
  recorded_by: Name,
  recorded_at: Moment,
  undone_at: Moment? = none,
}

pub fn Settlement.counts(self) -> Bool { @undone_at is none }

// What this adds to one owner's standing in its field, which is negative if it takes pounds off.
pub fn Settlement.pounds_for(self, share_id: Int) -> Int {
  if not @counts() { return 0 }
  gained = if @creditor.share_id == share_id { @pounds } else { 0 }
  lost = if @debtor.share_id == share_id { @pounds } else { 0 }
  if @kind is :carried_in(_) { lost - gained } else { gained - lost }
}

pub fn Settlement.is_party(self, share_id: Int) -> Bool {
  share_id == @debtor.share_id or share_id == @creditor.share_id
}

// Whether its field's terms may change like this.
pub fn Settlement.outlasts(self, was: Field, now: Field) -> Bool {
  if not @counts() { return true }
  was.shares.all(share => now.has_share(share.id) or not @is_party(share.id))
    and (@kind is :paid(_) or now.crop == was.crop)
}

pub fn Settlement.other_half(self) -> Place? {
  match @kind {
    :paid(_) => none
    :carried_out(place) | :carried_in(place) => place
  }
}

// Whether this, which is saved at `place`, and `other` are the two halves of one carry.
pub fn Settlement.pairs_with(self, place: Place, other: Settlement) -> Bool {
  are_opposite = match @kind {
    :paid(_) => false
    :carried_out(_) => other.kind == :carried_in(place)
    :carried_in(_) => other.kind == :carried_out(place)
  }

  are_opposite and @pounds == other.pounds and @undone_at == other.undone_at
}

// What the claims mean by an owner's settled pounds.
pub spec fn settled(settlements: [Settlement], share_id: Int) -> Int {
  settlements.sum(it => counted(it, share_id))
}

spec fn counted(one: Settlement, share_id: Int) -> Int {
  if one.undone_at is not none { return 0 }
  (giver, taker) = if one.kind is :carried_in(_) {
    (one.creditor.share_id, one.debtor.share_id)
  } else {
    (one.debtor.share_id, one.creditor.share_id)
  }

  (if share_id == taker { one.pounds } else { 0 })
    - (if share_id == giver { one.pounds } else { 0 })
}

// Settling never makes or loses a pound. The rules keep each settlement's owners in its field for
// as long as it counts.
pub proof fn settling_adds_up_to_nothing(field: Field, settlements: [Settlement]) {
  require every one in settlements {
    if one.counts() {
      field.has_share(one.debtor.share_id) and field.has_share(one.creditor.share_id)
    }
  }

  claim field.shares.sum(share => settled(settlements, share.id)) == 0

  prove every one in settlements { field.shares.sum(share => counted(one, share.id)) == 0 } by {
    counted_by_owners(field.shares, one)
  }

  proof sum_by_rows_or_columns(
    field.shares,
    settlements,
    (share, one) => counted(one, share.id),
    share => settled(settlements, share.id),
    _ => 0,
  )
}

proof fn counted_by_owners(shares: [Share], one: Settlement) {
  spec creditors = shares.count(it => it.id == one.creditor.share_id)
  spec debtors = shares.count(it => it.id == one.debtor.share_id)
  claim shares.sum(share => counted(one, share.id))
    == (creditors - debtors) * counted(one, one.creditor.share_id)

  if shares.size > 0 { counted_by_owners(shares[..shares.size - 1], one) }
}
