// Which fields can receive what's owed in another, and under which of their owners.
import calls
import unicode
import ./field { Field, Share }
import ./owing { Pounds }
import ./settlement { Settlement }

// Carrying pounds on, and then undoing the carry that brought them, can double them without end.
// Far past this they'd overflow the arithmetic, and break the first screen of everyone in the
// field.
const max_settled = 1_000_000_000_000

// What the claims mean by one owner's shares in two fields.
pub spec fn are_one_owner(field: Field, id: Int, other: Field, other_id: Int) -> Bool {
  any share in field.shares {
    share.id == id and any namesake in other.shares {
      namesake.id == other_id and is_same_owner(share, namesake)
    }
  }
}

pub spec fn may_receive(receiving: Field, settled: Field) -> Bool {
  receiving.crop == settled.crop and receiving.stage is :cutting
}

pub spec fn is_same_owner(one: Share, other: Share) -> Bool {
  unicode.name_key(one.name) == unicode.name_key(other.name)
    and (one.address is none or other.address is none or one.address == other.address)
}

// Returns the debtor's and the creditor's shares in `receiving`, or fails with why it can't be
// used.
pub fn shares_in(
  receiving: Field,
  settled: Field,
  debtor: Share,
  creditor: Share,
) -> (Share, Share) {
  require settled.shares.has(debtor) and settled.shares.has(creditor)
  claim if succeeds {
    may_receive(receiving, settled)
      and are_one_owner(settled, debtor.id, receiving, result.0.id)
      and are_one_owner(settled, creditor.id, receiving, result.1.id)
  }

  if receiving.crop != settled.crop {
    fail calls.invalid(
      "{receiving.name} has a different crop, so its pounds aren't worth the same."
    )
  }

  if receiving.is_finished() {
    fail calls.invalid("{receiving.name} is finished, so no load there can make up the difference.")
  }

  (namesake(receiving, debtor), namesake(receiving, creditor))
}

fn namesake(receiving: Field, share: Share) -> Share {
  claim if succeeds {
    receiving.shares.has(result) and is_same_owner(share, result)
  }

  if same_owner_in(receiving, share) is some(found) { return found }
  if receiving.shares.any(it => unicode.name_key(it.name) == unicode.name_key(share.name)) {
    fail calls.invalid(
      "{share.name} has a different email address in {receiving.name}, and so may be someone else."
    )
  }

  fail calls.invalid("{receiving.name} has no owner named {share.name}.")
}

// The share in `field` of whoever has `share` in another. A year's total matches owners by this
// too.
pub fn same_owner_in(field: Field, share: Share) -> Share? {
  claim result == field.shares.first_where(it => is_same_owner(share, it))

  name = unicode.name_key(share.name)
  copy field.shares.first_where(it => {
    (share.address is none or it.address is none or it.address == share.address)
      and unicode.name_key(it.name) == name
  })
}

pub fn check_has_room(receiving: Field, settlements: [Settlement], pounds: Pounds) {
  if pounds > max_settled - settlements.sum(it => if it.counts() { it.pounds } else { 0 }) {
    fail calls.invalid(
      "{receiving.name} can't take that many pounds, since they'd be too many to count."
    )
  }
}
