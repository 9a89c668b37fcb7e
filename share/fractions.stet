// Shares of a crop, as a lease writes them. They're kept exactly, as whole numbers of equal parts,
// so a third and two thirds are 1 part and 2 parts.

// The most parts that a crop can be cut into.
const max_parts = 1_000_000

pub type Parts = Int where 1 <= it <= max_parts

pub data Fraction { top: Parts, bottom: Parts } where top <= bottom

pub type FractionText = Text where parse(it) is not none, "Write a share such as 1/3 or 40%."

// Reads a share such as "1/3", "40%" or "37.5%".
pub fn parse(text: Str) -> Fraction? {
  if text.trim().strip_suffix("%") is some(percent) {
    return reduced((try Percent.read(percent.trim())).units, 100_00)
  }

  (top, some(bottom)) = text.cut('/') else return none
  reduced(try top.trim().to_int(), try bottom.trim().to_int())
}

type Percent = Decimal(2)

fn reduced(top: Int, bottom: Int) -> Fraction? {
  if not (0 < top <= bottom) { return none }
  divisor = common_divisor(top, bottom)
  Fraction { top: try Parts.of(top / divisor), bottom: try Parts.of(bottom / divisor) }
}

fn common_divisor(a: Int, b: Int) -> Int {
  var larger = a, smaller = b
  while smaller > 0 { (larger, smaller) = (smaller, larger % smaller) }
  larger
}

// Why some fractions aren't a way to divide a crop. `amount` is written as a share is.
pub type Misfit = short(amount: Text) | over(amount: Text) | too_fine

pub fn Misfit.message(self) -> Text {
  match self {
    :short(amount) => "These shares leave {amount} of the crop to nobody."
    :over(amount) => "These shares add up to {amount} more than the whole crop."
    :too_fine => "These shares are too fine to add up. Use simpler fractions."
  }
}

// Gives each fraction as a number of equal parts, or fails unless they add up to exactly one.
pub fn to_parts(fractions: [Fraction]) -> List<Parts> fails Misfit {
  var whole = 1
  for fraction in fractions {
    whole *= fraction.bottom / common_divisor(whole, fraction.bottom)
    if whole > max_parts { fail Misfit.too_fine }
  }

  parts = fractions.map(fraction => Parts(fraction.top * whole / fraction.bottom))
  total = parts.sum()
  if total < whole { fail Misfit.short(written(whole - total, whole)) }
  if total > whole { fail Misfit.over(written(total - whole, whole)) }
  parts
}

// Writes a share as people say it. A crop that's cut in fifths, tenths or the like is in percent,
// and any other is in fractions, so all of a field's shares are written in the same way.
pub fn written(parts: Int, whole: Int) -> Text {
  if whole == 1 or (whole % 5 == 0 and 100_00 % whole == 0) {
    percent = "{Percent.units(parts * 100_00 / whole)}"
    return "{percent.strip_suffix(".00") else percent.strip_suffix("0") else percent}%"
  }

  divisor = common_divisor(parts, whole)
  "{parts / divisor}/{whole / divisor}"
}
