// Shares of a crop, as a lease writes them. They're kept exactly, as whole numbers of equal parts,
// so a third and two thirds are 1 part and 2 parts.
part fraction_lemmas

// The most parts that a crop can be cut into.
const max_parts = 1_000_000

pub type Parts = Int where 1 <= it <= max_parts

pub data Fraction { top: Parts, bottom: Parts } where top <= bottom

pub type FractionText = Text where parse(it) is not none, "Write a share such as 1/3 or 40%."

// What the claims mean by a share's text: that it stands for exactly `parts` out of `whole`.
pub spec fn means(text: Str, parts: Int, whole: Int) -> Bool {
  if text.trim().strip_suffix("%") is some(percent) {
    return Percent.read(percent.trim()) is some(number) and parts * 100_00 == number.units * whole
  }

  (above, some(below)) = text.cut('/') else return false
  (some(top), some(bottom)) = (parsed_int(above.trim()), parsed_int(below.trim())) else return false
  bottom > 0 and parts * bottom == top * whole
}

// Reads a share such as "1/3", "40%" or "37.5%".
pub fn parse(text: Str) -> Fraction? {
  claim if result is some(share) { means(text, share.top, share.bottom) }

  if text.trim().strip_suffix("%") is some(percent) {
    return reduced((try Percent.read(percent.trim())).units, 100_00)
  }

  (top, some(bottom)) = text.cut('/') else return none
  reduced(try top.trim().to_int(), try bottom.trim().to_int())
}

// No share that's written with a slash is refused or misread.
pub proof fn reads_any_fraction(top: Parts, bottom: Parts) {
  require top <= bottom
  claim parse("{top}/{bottom}") is some(share) and share.top * bottom == top * share.bottom

  text = "{top}/{bottom}"
  prove text.trim().strip_suffix("%") is none
  prove text.cut('/') is (above, some(below))
    and above.trim().to_int() == top
    and below.trim().to_int() == bottom
}

type Percent = Decimal(2)

fn reduced(top: Int, bottom: Int) -> Fraction? {
  claim if result is some(share) { bottom > 0 and share.top * bottom == top * share.bottom }
  claim if 0 < top <= bottom <= max_parts { result is not none }

  if not (0 < top <= bottom) { return none }
  divisor = common_divisor(top, bottom)
  Fraction { top: try Parts.of(top / divisor), bottom: try Parts.of(bottom / divisor) }
}

fn common_divisor(a: Int, b: Int) -> Int {
  require a > 0 and b > 0
  claim result > 0 and a % result == 0 and b % result == 0
  claim terminates

  var larger = a, smaller = b
  while smaller > 0 {
    decreases smaller
    invariant larger > 0 and smaller >= 0
    invariant every divisor: Int {
      if divisor > 0 and larger % divisor == 0 and smaller % divisor == 0 {
        a % divisor == 0 and b % divisor == 0
      }
    }

    proof remainder_adds_no_divisor(larger, smaller)
    (larger, smaller) = (smaller, larger % smaller)
  }

  larger
}

// Why some fractions aren't a way to divide a crop. `amount` is written as a share is.
pub type Misfit = short(amount: Text) | over(amount: Text) | too_fine

pub fn Misfit.message(self) -> Text {
  match self {
    :short(amount) => "These shares leave {amount} of the crop to nobody."
    :over(amount) => "These shares add up to {amount} more than the whole crop."
    :too_fine => "These shares are too fine to add up. Use simpler fractions."
  }
}

// Gives each fraction as a number of equal parts, or fails unless they add up to exactly one.
pub fn to_parts(fractions: [Fraction]) -> List<Parts> fails Misfit {
  claim if succeeds {
    result.size == fractions.size and every i, fraction in fractions {
      result[i] * fraction.bottom == fraction.top * result.sum()
    }
  }

  var whole = 1
  for done, fraction in fractions {
    invariant whole > 0 and every i in 0..done { whole % fractions[i].bottom == 0 }

    divisor = common_divisor(whole, fraction.bottom)
    factor = fraction.bottom / divisor
    proof division_is_unique(whole * factor, fraction.bottom, whole / divisor, 0)
    prove every i in 0..done { whole * factor % fractions[i].bottom == 0 } by {
      divides_multiples(fractions[i].bottom, whole, factor)
    }

    whole *= factor
    if whole > max_parts { fail Misfit.too_fine }
  }

  prove every fraction in fractions { fraction.top * whole % fraction.bottom == 0 } by {
    divides_multiples(fraction.bottom, whole, fraction.top)
  }

  parts = fractions.map(fraction => Parts(fraction.top * whole / fraction.bottom))
  total = parts.sum()
  if total < whole { fail Misfit.short(written(whole - total, whole)) }
  if total > whole { fail Misfit.over(written(total - whole, whole)) }
  parts
}

// Writes a share as people say it. A crop that's cut in fifths, tenths or the like is in percent,
// and any other is in fractions, so all of a field's shares are written in the same way.
pub fn written(parts: Int, whole: Int) -> Text {
  if whole == 1 or (whole % 5 == 0 and 100_00 % whole == 0) {
    percent = "{Percent.units(parts * 100_00 / whole)}"
    return "{percent.strip_suffix(".00") else percent.strip_suffix("0") else percent}%"
  }

  divisor = common_divisor(parts, whole)
  "{parts / divisor}/{whole / divisor}"
}
