// The arithmetic of dividing a crop. An owner is a position in a list of stakes.
import ./fractions { Parts }

// One owner's fraction of a field, and the pounds that count as theirs so far. Settlements move
// pounds between owners, which can leave one below zero, but never changes what they add up to.
pub data Stake { parts: Parts, pounds: Int }

fn all_parts(stakes: [Stake]) -> Int { stakes.sum(stake => stake.parts) }
pub fn all_pounds(stakes: [Stake]) -> Int { stakes.sum(stake => stake.pounds) }

// ## Whose load is next

// How many pounds an owner is below their fraction, times the number of parts, so that it's exact.
pub spec fn shortfall(stakes: [Stake], stake: Stake) -> Int {
  stakes.sum(it => it.pounds) * stake.parts - stake.pounds * stakes.sum(it => it.parts)
}

// Returns the owner who is furthest below their fraction.
pub fn furthest_below(stakes: [Stake]) -> Size {
  require not stakes.is_empty()
  claim result < stakes.size
  claim every other in stakes {
    shortfall(stakes, other) <= shortfall(stakes, stakes[result])
  }

  // A tie goes to the larger fraction, and then to whoever is listed first.
  claim every i in 0..stakes.size {
    if shortfall(stakes, stakes[i]) == shortfall(stakes, stakes[result]) {
      stakes[i].parts < stakes[result].parts
        or (stakes[i].parts == stakes[result].parts and result <= i)
    }
  }

  (total, whole) = (all_pounds(stakes), all_parts(stakes))
  var chosen: Size = 0
  for i, stake in stakes {
    invariant chosen < stakes.size and chosen <= i
    invariant every j in 0..i {
      shortfall(stakes, stakes[j]) <= shortfall(stakes, stakes[chosen])
    }

    invariant every j in 0..i {
      if shortfall(stakes, stakes[j]) == shortfall(stakes, stakes[chosen]) {
        stakes[j].parts < stakes[chosen].parts
          or (stakes[j].parts == stakes[chosen].parts and chosen <= j)
      }
    }

    short = total * stake.parts - stake.pounds * whole
    shortest = total * stakes[chosen].parts - stakes[chosen].pounds * whole
    if short > shortest or (short == shortest and stake.parts > stakes[chosen].parts) { chosen = i }
  }

  chosen
}

// A load never goes to an owner who already has more than their fraction.
pub proof fn next_owner_is_not_over(stakes: [Stake]) {
  require not stakes.is_empty()
  claim shortfall(stakes, stakes[furthest_below(stakes)]) >= 0

  (total, whole) = (stakes.sum(it => it.pounds), stakes.sum(it => it.parts))
  if shortfall(stakes, stakes[furthest_below(stakes)]) < 0 {
    all_over_adds_up(stakes, total, whole)
  }
}

// If each of some owners is over their fraction of `total`, then so are they all together.
proof fn all_over_adds_up(stakes: [Stake], total: Int, whole: Int) {
  require not stakes.is_empty()
  require every stake in stakes { total * stake.parts < stake.pounds * whole }
  claim total * stakes.sum(it => it.parts) < stakes.sum(it => it.pounds) * whole

  if stakes.size > 1 { all_over_adds_up(stakes[..stakes.size - 1], total, whole) }
}

// ## Fair shares, and the last load

// Divides `pounds` in proportion to `weights`. Each share's rounding is carried to the next.
fn apportion(pounds: Size, weights: [Size]) -> List<Size> {
  require weights.sum() > 0
  claim result.size == weights.size and result.sum() == pounds
  claim every i in 0..weights.size {
    (result[i] * weights.sum() - pounds * weights[i]).abs() < weights.sum()
  }

  claim every i in 0..weights.size {
    if weights[i] == 0 or weights.sum() == pounds { result[i] == weights[i] }
  }

  claim every i in 0..weights.size {
    if pounds <= weights.sum() { result[i] <= weights[i] }
  }

  whole = weights.sum()
  var shares = List<Size>(), carry = whole / 2
  for done, weight in weights {
    invariant shares.size == done and 0 <= carry < whole
    invariant shares.sum() * whole + carry == pounds * weights[..done].sum() + whole / 2
    invariant every i in 0..done { (shares[i] * whole - pounds * weights[i]).abs() < whole }
    invariant every i in 0..done {
      if weights[i] == 0 or whole == pounds { shares[i] == weights[i] }
    }

    due = pounds * weight + carry
    shares.push(due / whole)
    carry = due % whole
  }

  shares
}

// Each owner's fraction of `total`, to within a pound.
pub fn fair_shares(stakes: [Stake], total: Size) -> List<Size> {
  require not stakes.is_empty()
  claim result.size == stakes.size and result.sum() == total
  spec whole = stakes.sum(it => it.parts)
  claim every i in 0..stakes.size { (result[i] * whole - total * stakes[i].parts).abs() < whole }

  apportion(total, stakes.map(stake => Size(stake.parts)))
}

// Returns each owner's pounds of a last load that weighs `pounds`, and isn't in `stakes` yet.
pub fn split_last_load(stakes: [Stake], pounds: Size) -> List<Size> {
  require not stakes.is_empty() and pounds > 0 and all_pounds(stakes) >= 0
  spec due = fair_shares(stakes, stakes.sum(it => it.pounds) + pounds)

  // No pound is made or lost.
  claim result.size == stakes.size and result.sum() == pounds

  // An owner who already has their share gets none of it.
  claim every i in 0..stakes.size {
    if stakes[i].pounds >= due[i] { result[i] == 0 }
  }

  // Everyone ends up even, unless someone is already past their share of the whole crop.
  claim if every i in 0..stakes.size { stakes[i].pounds <= due[i] } {
    every i in 0..stakes.size { stakes[i].pounds + result[i] == due[i] }
  }

  // Even a load that's too small for that never puts an owner over their share.
  claim every i in 0..stakes.size {
    if result[i] > 0 { stakes[i].pounds + result[i] <= due[i] }
  }

  // Those who are short share it by how short they are, to within a pound.
  spec short = range_list(0, stakes.size).map(i => max(0, due[i] - stakes[i].pounds))
  claim every i in 0..stakes.size {
    (result[i] * short.sum() - pounds * short[i]).abs() < short.sum()
  }

  fair = fair_shares(stakes, all_pounds(stakes) + pounds)
  var needs = List<Size>()
  for done, stake in stakes {
    invariant needs.size == done
    invariant every i in 0..done { needs[i] == max(0, fair[i] - stakes[i].pounds) }
    invariant needs.sum() >= fair[..done].sum() - stakes[..done].sum(it => it.pounds)
    invariant if every i in 0..done { stakes[i].pounds <= fair[i] } {
      needs.sum() == fair[..done].sum() - stakes[..done].sum(it => it.pounds)
    }

    needs.push(max(0, fair[done] - stake.pounds))
  }

  prove needs.sum() == short.sum()
  apportion(pounds, needs)
}
