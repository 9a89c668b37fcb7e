// How weights and owners are shown, wherever they appear.
import ../../share/crops { Crop }
import ../../src/fields { Owner }

pub fn pounds(amount: Int) -> Text { "{amount.with_commas()} lb" }

// Rounds to the nearest bushel.
pub fn bushels(amount: Int, crop: Crop) -> Text {
  "{((amount + crop.pounds_per_bushel / 2) / crop.pounds_per_bushel).with_commas()} bu"
}

// Describes a difference from a fair share.
pub fn balance(over: Int) -> Text {
  if over == 0 { return "Even" }
  if over > 0 { "{pounds(over)} over" } else { "{pounds(-over)} short" }
}

// An owner's name, after the color that stands for them. `position` is their place in the field.
pub view OwnerName(owner: Owner, position: Int) {
  <span class="owner-name owner-{position % 6}">{owner.name}</span>
}
