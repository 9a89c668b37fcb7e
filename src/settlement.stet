// A settlement as it's saved, and how settlements add up. They're kept apart from the loads, so
// none can change a ticket, or what was hauled.
import ./owing { Pounds }
import ./state { Name }

pub type Note = Text where it.char_count() <= 100, "Keep this to 100 characters."

// An owner is known by their share's id, so a settlement follows them if they're renamed. `name` is
// for when they've been removed.
pub data Party { share_id: Int, name: Name }

// Where a settlement is saved.
pub data Place { field_id: Text, number: Int }

// A carry is saved in both of its fields, each time with that field's own shares, and with the
// place of its other half.
pub type Kind = paid(note: Note) | carried_out(Place) | carried_in(Place)

pub data Settlement {
  kind: Kind,
  debtor: Party,
  creditor: Party,
  pounds: Pounds,
  recorded_by: Name,
  recorded_at: Moment,
  undone_at: Moment? = none,
}

pub fn Settlement.counts(self) -> Bool { @undone_at is none }

// What this adds to one owner's standing in its field, which is negative if it takes pounds off.
pub fn Settlement.pounds_for(self, share_id: Int) -> Int {
  if not @counts() { return 0 }
  gained = if @creditor.share_id == share_id { @pounds } else { 0 }
  lost = if @debtor.share_id == share_id { @pounds } else { 0 }
  if @kind is :carried_in(_) { lost - gained } else { gained - lost }
}

pub fn Settlement.is_party(self, share_id: Int) -> Bool {
  share_id == @debtor.share_id or share_id == @creditor.share_id
}

pub fn Settlement.other_half(self) -> Place? {
  match @kind {
    :paid(_) => none
    :carried_out(place) | :carried_in(place) => place
  }
}

// Whether this, which is saved at `place`, and `other` are the two halves of one carry.
pub fn Settlement.pairs_with(self, place: Place, other: Settlement) -> Bool {
  are_opposite = match @kind {
    :paid(_) => false
    :carried_out(_) => other.kind == :carried_in(place)
    :carried_in(_) => other.kind == :carried_out(place)
  }

  are_opposite and @pounds == other.pounds and @undone_at == other.undone_at
}

// What the claims mean by an owner's settled pounds.
pub spec fn settled(settlements: [Settlement], share_id: Int) -> Int {
  settlements.sum(it => if it.undone_at is none { moved(it, share_id) } else { 0 })
}

pub spec fn moved(one: Settlement, share_id: Int) -> Int {
  (giver, taker) = if one.kind is :carried_in(_) {
    (one.creditor.share_id, one.debtor.share_id)
  } else {
    (one.debtor.share_id, one.creditor.share_id)
  }

  (if share_id == taker { one.pounds } else { 0 })
    - (if share_id == giver { one.pounds } else { 0 })
}
