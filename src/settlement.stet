// A settlement as it's saved, and how settlements add up. They're kept apart from the loads, so
// none can change a ticket, or what was hauled.
import ./owing { Pounds }
import ./state { Name }

pub type Note = Text where it.char_count() <= 100, "Keep this to 100 characters."

// An owner is known by their share's id, so a settlement follows them if they're renamed. `name` is
// for when they've been removed.
pub data Party { share_id: Int, name: Name }

pub type Kind = | paid(note: Note)

pub data Settlement {
  kind: Kind,
  debtor: Party,
  creditor: Party,
  pounds: Pounds,
  recorded_by: Name,
  recorded_at: Moment,
  undone_at: Moment? = none,
}

pub fn Settlement.counts(self) -> Bool { @undone_at is none }

// What this adds to one owner's standing in its field, which is negative if it takes pounds off.
pub fn Settlement.pounds_for(self, share_id: Int) -> Int {
  if not @counts() { return 0 }
  gained = if @creditor.share_id == share_id { @pounds } else { 0 }
  lost = if @debtor.share_id == share_id { @pounds } else { 0 }
  gained - lost
}

// What the claims mean by an owner's settled pounds.
pub spec fn settled(settlements: [Settlement], share_id: Int) -> Int {
  settlements.sum(it => if it.undone_at is none { moved(it, share_id) } else { 0 })
}

pub spec fn moved(one: Settlement, share_id: Int) -> Int {
  (if share_id == one.creditor.share_id { one.pounds } else { 0 })
    - (if share_id == one.debtor.share_id { one.pounds } else { 0 })
}
