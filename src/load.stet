// A truckload as it's saved, and how loads add up. No total is ever saved. A load has one set of
// weights, whether estimated or real, so there's nothing to count twice.
import unicode
import ../share/dividing { Stake, shortfall }
import ./field { Field, Weight, share_ids_differ }
import ./settlement { Settlement, settled }
import ./state { Name }

pub type Status = on_road | weighed | canceled
pub type TicketNumber = Text where it.char_count() <= 40, "Keep this to 40 characters."

// The pounds of a load that are under one owner's name.
pub data Portion { share_id: Int, pounds: Weight }

// A whole load has one portion. Its pounds are an estimate while it's on the road.
pub data Load {
  number: Int,
  taken_by: Text,  // A user's id. The boss may take a load for a driver who has no account.
  driver: Name,
  taken_at: Moment,
  status: Status,
  portions: List<Portion> = [],
  ticket: TicketNumber = "",
  is_corrected: Bool = false,
  is_missed: Bool = false,    // It was added from its ticket, and not taken in the app.
  is_for_boss: Bool = false,  // The boss named nobody, so it isn't for a driver who has their name.
}

pub fn Load.pounds(self) -> Size { @portions.sum(portion => portion.pounds) }

pub fn Load.weighed(self, take portions: List<Portion>, ticket: TicketNumber) -> Load {
  Load { ..self, status: :weighed, portions, ticket }
}

// A split's portions may be listed in any order.
pub fn Load.has_same_ticket(self, other: Load) -> Bool {
  claim result
    == (@ticket == other.ticket and every share_id: Int {
      under(@portions, share_id) == under(other.portions, share_id)
    })

  @ticket == other.ticket and (@portions + other.portions).all(portion => {
    pounds_in(@portions, portion.share_id) == pounds_in(other.portions, portion.share_id)
  })
}

// Two spellings of a ticket's number have the same key.
pub fn ticket_key(number: Str) -> Text { unicode.name_key(number) }

// What this load adds to one owner's total.
pub fn Load.pounds_for(self, share_id: Int) -> Size {
  if @status is :canceled { 0 } else { pounds_in(@portions, share_id) }
}

fn pounds_in(portions: [Portion], share_id: Int) -> Size {
  portions.sum(portion => if portion.share_id == share_id { portion.pounds } else { 0 })
}

// What the claims mean by an owner's total: each load once, on the road or weighed.
pub spec fn credited(loads: [Load], share_id: Int) -> Int {
  loads.sum(load => if load.status is :on_road | :weighed {
    under(load.portions, share_id)
  } else {
    0
  })
}

pub spec fn under(portions: [Portion], share_id: Int) -> Int {
  portions.sum(portion => if portion.share_id == share_id { portion.pounds } else { 0 })
}

// What the claims mean by an owner's weighed pounds: each ticket once, and nothing else.
pub spec fn ticketed(loads: [Load], share_id: Int) -> Int {
  loads.sum(load => if load.status is :weighed { under(load.portions, share_id) } else { 0 })
}

pub fn weighed_under(loads: [Load], share_id: Int) -> Int {
  claim result == ticketed(loads, share_id)

  loads.sum(load => if load.status is :weighed { load.pounds_for(share_id) } else { 0 })
}

// Weighing a load changes an owner's total by just the difference between ticket and estimate.
pub proof fn ticket_replaces_estimate(
  earlier: [Load],
  out: Load,
  later: [Load],
  real: List<Portion>,
  number: TicketNumber,
  share_id: Int,
) {
  require out.status is :on_road
  claim credited(earlier + [out.weighed(real, number)] + later, share_id)
    == credited(earlier + [out] + later, share_id)
      - under(out.portions, share_id)
      + under(real, share_id)
}

// What each owner has from these loads and settlements, in the order of the field's shares.
pub fn stakes(field: Field, loads: [Load], settlements: [Settlement]) -> List<Stake> {
  claim result.size == field.shares.size
  claim every i in 0..result.size {
    result[i].parts == field.shares[i].parts
      and result[i].pounds
        == credited(loads, field.shares[i].id) + settled(settlements, field.shares[i].id)
  }

  field.shares.map(share => Stake {
    parts: share.parts,
    pounds: loads.sum(load => load.pounds_for(share.id))
      + settlements.sum(it => it.pounds_for(share.id)),
  })
}

// Each owner's fraction of what was hauled, which no settlement changes.
pub fn fair_shares(field: Field, loads: [Load]) -> List<Size> {
  // The rules and the code both call this, so only these claims would notice a mistake in it.
  spec total = field.shares.sum(it => credited(loads, it.id))
  spec whole = field.shares.sum(it => it.parts)
  claim result.size == field.shares.size and result.sum() == total
  claim every i, share in field.shares { (result[i] * whole - total * share.parts).abs() < whole }

  hauled = stakes(field, loads, [])
  dividing.fair_shares(hauled, dividing.all_pounds(hauled))
}

// The pounds that an owner is over their fair share. It's negative if they're short.
pub fn gap(field: Field, loads: [Load], settlements: [Settlement], share_id: Int) -> Int {
  // The rules and the code both call this, so only these claims would notice a mistake in it.
  claim field.has_share(share_id) or result == 0
  claim every i, share in field.shares {
    if share.id == share_id {
      result
        == credited(loads, share_id) + settled(settlements, share_id) - fair_shares(field, loads)[i]
    }
  }

  position = field.shares.find_where(it => it.id == share_id) else return 0
  stakes(field, loads, settlements)[position].pounds - fair_shares(field, loads)[position]
}

// A settlement that fits both gaps, as the rules require, closes each by just its pounds. So it
// takes neither owner past their fair share.
pub proof fn settling_takes_nobody_past(
  field: Field,
  loads: [Load],
  settlements: [Settlement],
  added: Settlement,
) {
  require settlements.last() == added and added.counts() and added.kind is not :carried_in(_)

  spec earlier = settlements[..settlements.size - 1]
  claim if gap(field, loads, earlier, added.debtor.share_id) returns debtors
      and gap(field, loads, earlier, added.creditor.share_id) returns creditors
      and gap(field, loads, settlements, added.debtor.share_id) returns debtors_after
      and gap(field, loads, settlements, added.creditor.share_id) returns creditors_after
      and added.pounds <= min(debtors, -creditors) {
    0 <= debtors_after == debtors - added.pounds
      and creditors + added.pounds == creditors_after <= 0
  }
}

// The share whose owner is furthest below their fraction.
pub fn next_share_id(field: Field, earlier: [Load], settlements: [Settlement]) -> Int {
  // The rules and the code both call this, so only this claim would notice a mistake in it.
  spec all = stakes(field, earlier, settlements)
  claim any i in 0..all.size {
    field.shares[i].id == result
      and every other in all { shortfall(all, other) <= shortfall(all, all[i]) }
  }

  field.shares[dividing.furthest_below(stakes(field, earlier, settlements))].id
}

// Splits the last load among the owners who are short.
pub fn last_portions(
  field: Field,
  earlier: [Load],
  settlements: [Settlement],
  estimate: Weight,
) -> List<Portion> {
  // The rules and the code both call this, so only these claims would notice a mistake in it.
  spec split = dividing.split_last_load(stakes(field, earlier, settlements), estimate)
  claim every i in 0..field.shares.size { under(result, field.shares[i].id) == split[i] }
  claim every portion in result { field.has_share(portion.share_id) }
  claim result.sum(portion => portion.pounds) == estimate

  proof share_ids_differ(field)
  var portions = List<Portion>()
  for i, due in dividing.split_last_load(stakes(field, earlier, settlements), estimate) {
    invariant portions.sum(portion => portion.pounds) == split[..i].sum()
    invariant every j in 0..field.shares.size {
      under(portions, field.shares[j].id) == if j < i { split[j] } else { 0 }
    }

    if due > 0 {
      portions.push(Portion { share_id: field.shares[i].id, pounds: Weight(due) })
    }
  }

  portions
}
