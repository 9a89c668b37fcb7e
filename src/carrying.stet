// Which fields can receive what's owed in another, and under which of their owners.
import calls
import ./field { Field, Share, share_ids_differ }
import ./owing { Pounds }
import ./settlement { Settlement }
import ./spelling

// Carrying pounds on, and then undoing the carry that brought them, can double them without end.
// Far past this they'd overflow the arithmetic, and break the first screen of everyone in the
// field.
const max_settled = 1_000_000_000_000

// What the claims mean by one owner's shares in two fields.
pub spec fn are_one_owner(field: Field, id: Int, other: Field, other_id: Int) -> Bool {
  any share in field.shares {
    share.id == id and counterpart(field, share, other)?.id == other_id
  }
}

pub spec fn may_receive(receiving: Field, settled: Field) -> Bool {
  receiving.crop == settled.crop and receiving.stage is :cutting
}

spec fn is_same_owner(one: Share, other: Share) -> Bool {
  spelling.is_same(one.name, other.name)
    and (one.address is none or other.address is none or one.address == other.address)
}

// What the claims mean by the share in `other` of whoever has `share` in `field`. A field from an
// earlier release may list one name twice, and then only the first that fits is matched.
pub spec fn counterpart(field: Field, share: Share, other: Field) -> Share? {
  theirs = try other.shares.first_where(it => is_same_owner(share, it))
  ours = try field.shares.first_where(it => is_same_owner(theirs, it))
  if ours.id == share.id { theirs } else { none }
}

// So no ticket counts in two owners' years, and no carry is from an owner to herself.
pub proof fn two_owners_never_match_one(field: Field, one: Share, another: Share, other: Field) {
  claim if counterpart(field, one, other) is some(first)
      and counterpart(field, another, other) is some(second) {
    one.id == another.id or first.id != second.id
  }

  proof share_ids_differ(other)
}

// Returns the debtor's and the creditor's shares in `receiving`, or fails with why it can't be
// used.
pub fn shares_in(
  receiving: Field,
  settled: Field,
  debtor: Share,
  creditor: Share,
) -> (Share, Share) {
  require settled.shares.has(debtor) and settled.shares.has(creditor)
  claim if succeeds {
    may_receive(receiving, settled)
      and are_one_owner(settled, debtor.id, receiving, result.0.id)
      and are_one_owner(settled, creditor.id, receiving, result.1.id)
  }

  if receiving.crop != settled.crop {
    fail calls.invalid(
      "{receiving.name} has a different crop, so its pounds aren't worth the same."
    )
  }

  if receiving.is_finished() {
    fail calls.invalid("{receiving.name} is finished, so no load there can make up the difference.")
  }

  matched = counterparts(settled, receiving)
  (
    matched[position_of(settled, debtor)] else fail no_namesake(settled, debtor, receiving),
    matched[position_of(settled, creditor)] else fail no_namesake(settled, creditor, receiving),
  )
}

fn position_of(field: Field, share: Share) -> Size {
  field.shares.find(share) else panic("it's one of the field's own")
}

fn no_namesake(settled: Field, share: Share, receiving: Field) -> calls.CallError {
  calls.invalid(
    if receiving.shares.any(it => identity(it).fits(identity(share))) {
      "{share.name} is listed twice in {settled.name}, and other fields match only the first."
    } else if receiving.shares.any(it => spelling.is_same(it.name, share.name)) {
      "{share.name} has a different email address in {receiving.name}, and so may be someone else."
    } else {
      "{receiving.name} has no owner named {share.name}."
    }
  )
}

// The share in `other` of each of `field`'s owners. A year's total matches owners by this too.
pub fn counterparts(field: Field, other: Field) -> List<Share?> {
  claim result.size == field.shares.size
  claim every i, share in field.shares { result[i] == counterpart(field, share, other) }

  proof share_ids_differ(field)
  (ours, theirs) = (field.shares.map(identity), other.shares.map(identity))
  List.filled_by(ours.size, i => {
    j = try theirs.find_where(it => ours[i].fits(it))
    if ours.find_where(it => theirs[j].fits(it)) == i { other.shares[j] } else { none }
  })
}

// What an owner is known by. A name's key is slow to work out, so that's done once for each.
data Identity { name_key: Text, address: Text? }

fn identity(share: Share) -> Identity {
  Identity { name_key: spelling.key(share.name), address: share.address }
}

fn Identity.fits(self, other: Identity) -> Bool {
  @name_key == other.name_key
    and (@address is none or other.address is none or @address == other.address)
}

pub fn check_has_room(receiving: Field, settlements: [Settlement], pounds: Pounds) {
  if pounds > max_settled - settlements.sum(it => if it.counts() { it.pounds } else { 0 }) {
    fail calls.invalid(
      "{receiving.name} can't take that many pounds, since they'd be too many to count."
    )
  }
}
