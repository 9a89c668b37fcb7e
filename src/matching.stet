// Which owner in one field is which in another. A carry and a year's total both go by this.
//
// Two shares are one owner's if they have the same name, and not two different email addresses.
//
// A field can't be given one name twice. But an earlier release took some spellings of a name for
// two, so an old field may list a name twice, and all that's special about that is here:
// - Only the first of the two that fits is matched with another field's owner (`counterparts`).
// - The other is refused a carry, with that as the reason (`why_unmatched`).
// - The field can still be edited, if both names stay as they are (`is_newly_listed_twice`).
//
// So don't match a field with itself, which would leave the second with nobody.
import ./field { Field, Share, share_ids_differ }
import ./field_setup { OwnerDetails }
import ./spelling

// The share in `other` of each of `field`'s owners. It's none for one who has no match.
pub fn counterparts(field: Field, other: Field) -> List<Share?> {
  claim result.size == field.shares.size
  claim every i, share in field.shares { result[i] == counterpart(field, share, other) }

  proof share_ids_differ(field)
  (ours, theirs) = (field.shares.map(identity), other.shares.map(identity))
  List.filled_by(ours.size, i => {
    // A match has to be the first that fits in both directions.
    j = try theirs.find_where(it => ours[i].fits(it))
    if ours.find_where(it => theirs[j].fits(it)) == i { other.shares[j] } else { none }
  })
}

pub type Mismatch = listed_twice | other_address | no_such_name

// Why `counterparts` found nobody in `other` for this share.
pub fn why_unmatched(share: Share, other: Field) -> Mismatch {
  if other.shares.any(it => identity(it).fits(identity(share))) { return :listed_twice }
  if other.shares.any(it => spelling.is_same(it.name, share.name)) { return :other_address }
  :no_such_name
}

// Whether two owners that the boss has entered have one name. It's false if the field's `saved`
// shares already have both of them, spelled just so.
pub fn is_newly_listed_twice(one: OwnerDetails, other: OwnerDetails, saved: [Share]) -> Bool {
  spelling.is_same(one.name, other.name)
    and not [one, other].all(owner => saved.any(it => it.id == owner.id and it.name == owner.name))
}

// What an owner is known by. A name's key is slow to work out, so that's done once for each.
data Identity { name_key: Text, address: Text? }

fn identity(share: Share) -> Identity {
  Identity { name_key: spelling.key(share.name), address: share.address }
}

fn Identity.fits(self, other: Identity) -> Bool {
  @name_key == other.name_key
    and (@address is none or other.address is none or @address == other.address)
}

// ## What the claims mean by a match

spec fn is_same_owner(one: Share, other: Share) -> Bool {
  spelling.is_same(one.name, other.name)
    and (one.address is none or other.address is none or one.address == other.address)
}

// The share in `other` of whoever has `share` in `field`.
pub spec fn counterpart(field: Field, share: Share, other: Field) -> Share? {
  theirs = try other.shares.first_where(it => is_same_owner(share, it))
  ours = try field.shares.first_where(it => is_same_owner(theirs, it))
  if ours.id == share.id { theirs } else { none }
}

// So no ticket counts in two owners' years, and no carry is from an owner to herself.
pub proof fn two_owners_never_match_one(field: Field, one: Share, another: Share, other: Field) {
  claim if counterpart(field, one, other) is some(first)
      and counterpart(field, another, other) is some(second) {
    one.id == another.id or first.id != second.id
  }

  proof share_ids_differ(other)
}

// Whether these are one owner's shares in two fields.
pub spec fn are_one_owner(field: Field, id: Int, other: Field, other_id: Int) -> Bool {
  any share in field.shares {
    share.id == id and counterpart(field, share, other)?.id == other_id
  }
}
