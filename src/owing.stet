// Who owes whom in a field that ended uneven. An owner is a position in a list of gaps, each of
// which is the pounds that they're over their fair share, and is negative if they're short.

pub type Pounds = Int where it >= 1, "Enter a whole number of pounds, from 1 up."

pub data Debt { debtor: Size, creditor: Size, pounds: Pounds }

// What the claims mean by the list of what's owed.
pub spec fn are_owed(lines: [Debt], gaps: [Int]) -> Bool {
  only_even_up(lines, gaps)
    and are_in_order(lines)
    and every i in 0..gaps.size { handed_over(lines, i) == gaps[i] }
}

// Each line goes from someone who's over to someone who's short, and fits both of their gaps.
spec fn only_even_up(lines: [Debt], gaps: [Int]) -> Bool {
  every line in lines {
    line.debtor < gaps.size
      and line.creditor < gaps.size
      and line.pounds <= gaps[line.debtor]
      and line.pounds <= -gaps[line.creditor]
  }
}

// Each line moves on to a later debtor, a later creditor or both.
spec fn are_in_order(lines: [Debt]) -> Bool {
  every i in 1..lines.size {
    (was, now) = (lines[i - 1], lines[i])
    was.debtor <= now.debtor
      and was.creditor <= now.creditor
      and (was.debtor < now.debtor or was.creditor < now.creditor)
  }
}

// What an owner would give up if every line were settled, less what they'd get.
spec fn handed_over(lines: [Debt], owner: Int) -> Int {
  lines.sum(line => if line.debtor == owner { line.pounds } else { 0 })
    - lines.sum(line => if line.creditor == owner { line.pounds } else { 0 })
}

pub fn debts(gaps: [Int]) -> List<Debt> {
  require gaps.sum() == 0
  claim are_owed(result, gaps)

  var left: List<Int> = copy gaps, lines = List<Debt>()
  loop {
    invariant left.size == gaps.size and left.sum() == 0
    invariant every i in 0..gaps.size {
      left[i] == gaps[i] - handed_over(lines, i) and min(gaps[i], 0) <= left[i] <= max(gaps[i], 0)
    }

    invariant only_even_up(lines, gaps) and are_in_order(lines)
    invariant if lines.last() is some(last) {
      (left[last.debtor] == 0 or left[last.creditor] == 0)
        and left[..last.debtor].all(gap => gap <= 0)
        and left[..last.creditor].all(gap => gap >= 0)
    }

    debtor = left.find_where(gap => gap > 0) else return lines
    creditor = left.find_where(gap => gap < 0) else panic("the gaps add up to nothing")
    pounds = min(left[debtor], -left[creditor])
    lines.push(Debt { debtor, creditor, pounds })
    left[debtor] -= pounds
    left[creditor] += pounds
  }
}
