// How weights and owners are shown, wherever they appear.
import ../../share/crops { Crop }
import ../../share/dividing { Stake }
import ../../share/standing { Owner }
import ../../src/board { ListedLoad }
import ../../src/fields { Summary }

pub fn pounds(amount: Int) -> Text { "{amount.with_commas()} lb" }

// Rounds to the nearest bushel.
pub fn bushels(amount: Int, crop: Crop) -> Text {
  "{((amount + crop.pounds_per_bushel / 2) / crop.pounds_per_bushel).with_commas()} bu"
}

// Describes a difference from a fair share.
pub fn balance(over: Int) -> Text {
  if over == 0 { return "Even" }
  if over > 0 { "{pounds(over)} over" } else { "{pounds(-over)} short" }
}

// Only a canceled load can name an owner who has been removed.
pub fn name_of(field: Summary, share_id: Int) -> Text {
  field.owners.first_where(owner => owner.id == share_id)?.name else "A former owner"
}

// Whether this person has the load on the road, whether they took it or the boss did.
pub fn is_in_your_truck(field: Summary, load: ListedLoad) -> Bool {
  (load.is_yours and load.status is :on_road)
    or field.taken_for_you.any(it => it.number == load.number)
}

// What this load adds to the owner's total.
pub fn pounds_for(owner: Owner, load: ListedLoad) -> Int {
  if load.status is :canceled { return 0 }
  load.portions.sum(portion => if portion.share_id == owner.id { portion.pounds } else { 0 })
}

// What each owner has apart from `load`.
pub fn stakes_without(field: Summary, load: read ListedLoad?) -> List<Stake> {
  claim result.size == field.owners.size
  claim every i, owner in field.owners { result[i].parts == owner.stake.parts }

  // A claim on board.get says that this difference is the total of the other loads and of what's
  // been settled.
  claim every i, owner in field.owners {
    if load is some(listed) and listed.status is :on_road | :weighed {
      theirs = listed.portions.filter(portion => portion.share_id == owner.id)
      result[i].pounds == owner.stake.pounds - theirs.sum(portion => portion.pounds)
    } else {
      result[i].pounds == owner.stake.pounds
    }
  }

  field.owners.map(owner => {
    in_load = if load is some(counted) { pounds_for(owner, counted) } else { 0 }
    Stake { ..owner.stake, pounds: owner.stake.pounds - in_load }
  })
}

// The colors in style.css, which start again after the last.
const colors: List<Literal> = ["owner-0", "owner-1", "owner-2", "owner-3", "owner-4", "owner-5"]

// The class that gives an owner's color. `position` is their place in the field.
pub fn color(position: Size) -> Literal { colors[position % colors.size] }

// An owner's name, after the color that stands for them.
pub view OwnerName(owner: Owner, position: Size) {
  <span class="owner-name {color(position)}">{owner.name}</span>
}
