// Which fields can receive what's owed in another, and under which of their owners.
import calls
import ./field { Field, Share }
import ./matching
import ./owing { Pounds }
import ./settlement { Settlement }

// Carrying pounds on, and then undoing the carry that brought them, can double them without end.
// Far past this they'd overflow the arithmetic, and break the first screen of everyone in the
// field.
const max_settled = 1_000_000_000_000

// What the claims mean by a field that a carry may go to, whoever its owners are.
pub spec fn may_receive(receiving: Field, settled: Field) -> Bool {
  receiving.crop == settled.crop and receiving.stage is :cutting
}

// Returns the debtor's and the creditor's shares in `receiving`, or fails with why it can't be
// used.
pub fn shares_in(
  receiving: Field,
  settled: Field,
  debtor: Share,
  creditor: Share,
) -> (Share, Share) {
  require settled.shares.has(debtor) and settled.shares.has(creditor)
  claim if succeeds {
    may_receive(receiving, settled)
      and matching.are_one_owner(settled, debtor.id, receiving, result.0.id)
      and matching.are_one_owner(settled, creditor.id, receiving, result.1.id)
  }

  if receiving.crop != settled.crop {
    fail calls.invalid(
      "{receiving.name} has a different crop, so its pounds aren't worth the same."
    )
  }

  if receiving.is_finished() {
    fail calls.invalid("{receiving.name} is finished, so no load there can make up the difference.")
  }

  matched = matching.counterparts(settled, receiving)
  (
    matched[position_of(settled, debtor)] else fail unmatched(settled, debtor, receiving),
    matched[position_of(settled, creditor)] else fail unmatched(settled, creditor, receiving),
  )
}

fn position_of(field: Field, share: Share) -> Size {
  field.shares.find(share) else panic("it's one of the field's own")
}

fn unmatched(settled: Field, share: Share, receiving: Field) -> calls.CallError {
  calls.invalid(match matching.why_unmatched(share, receiving) {
    :listed_twice =>
      "{share.name} is listed twice in {settled.name}, and other fields match only the first."
    :other_address =>
      "{share.name} has a different email address in {receiving.name}, and so may be someone else."
    :no_such_name => "{receiving.name} has no owner named {share.name}."
  })
}

pub fn check_has_room(receiving: Field, settlements: [Settlement], pounds: Pounds) {
  if pounds > max_settled - settlements.sum(it => if it.counts() { it.pounds } else { 0 }) {
    fail calls.invalid(
      "{receiving.name} can't take that many pounds, since they'd be too many to count."
    )
  }
}
