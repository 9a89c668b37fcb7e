// A field and its owners, as they're saved.
import ../share/crops { Crop }
import ../share/fractions { Parts }
import ./address { Address }
import ./state { Name }

pub type Weight = Int where 1 <= it <= 200_000, "Enter a weight from 1 to 200,000 lb."
pub type Directions = Text where it.char_count() <= 200, "Keep this to 200 characters."

// Loads refer to a share by its id, so an owner's name can be corrected at any time.
pub data Share { id: Int, name: Name, parts: Parts, address: Address?, deliver_to: Directions }

pub type Stage = cutting | ended_by_load(number: Int) | ended_by_boss

// The whole crop is the sum of the shares' parts, so their fractions can't fail to add up.
pub data Field {
  name: Name,
  crop: Crop,
  usual_load: Weight,
  shares: List<Share>,
  stage: Stage = :cutting,
}
  where 1 <= shares.size <= max_owners
    and shares.all(share => shares.count(other => other.id == share.id) == 1)

pub const max_owners = 12

pub proof fn share_ids_differ(field: Field) {
  claim every i in 0..field.shares.size {
    every j in 0..i { field.shares[i].id != field.shares[j].id }
  }
}

pub fn Field.is_finished(self) -> Bool { @stage is not :cutting }

pub fn Field.has_owner(self, address: Str) -> Bool {
  @shares.any(share => share.address == address)
}

pub fn Field.has_share(self, id: Int) -> Bool { @shares.any(share => share.id == id) }

pub fn Field.whole(self) -> Int { @shares.sum(share => share.parts) }
