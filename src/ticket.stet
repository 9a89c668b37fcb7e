// A scale ticket as a form has it, and how that becomes a load's portions.
import calls
import ./field { Field, Weight }
import ./load { Load, Portion, TicketNumber }

pub type LinePounds = Int where 0 <= it <= 200_000, "Enter a weight from 0 to 200,000 lb."
pub data SplitLine { key share_id: Int, pounds: LinePounds }

// `under` is the share whose name is on the ticket. If it's none, `split` says who got what.
pub data Ticket {
  pounds: Weight,
  under: Int?,
  number: TicketNumber = "",
  split: List<SplitLine> = [],
}

pub fn of(field: Field, saved: Load) -> Ticket {
  // The last load starts as a split even if its estimate all went to one owner, since its real
  // weight may not.
  is_to_split = saved.status is :on_road and field.stage == :ended_by_load(saved.number)
  (pounds, number) = (Weight(saved.pounds()), saved.ticket)
  if saved.portions is [whole] and not is_to_split {
    return Ticket { pounds, under: whole.share_id, number }
  }

  split = field.shares.map(share => SplitLine {
    share_id: share.id,
    pounds: LinePounds(saved.pounds_for(share.id)),
  })

  Ticket { pounds, under: none, number, split }
}

// What the claims mean by the pounds that a ticket has under one owner's name.
pub spec fn Ticket.pounds_under(self, share_id: Int) -> Int {
  match @under {
    some(named) => if named == share_id { @pounds } else { 0 }
    none => on_lines(@split, share_id)
  }
}

// Whether `saved` is weighed, and has just what this ticket says.
pub spec fn Ticket.is_on(self, saved: Load) -> Bool {
  saved.status is :weighed and saved.ticket == @number and every share_id: Int {
    load.under(saved.portions, share_id) == @pounds_under(share_id)
  }
}

spec fn on_lines(lines: [SplitLine], share_id: Int) -> Int {
  lines.sum(line => if line.share_id == share_id { line.pounds } else { 0 })
}

pub fn Ticket.portions(self, field: Field) -> List<Portion> {
  // The owners are credited with exactly the ticket's weight.
  claim if succeeds { result.sum(portion => portion.pounds) == @pounds }

  // Each is credited with what the ticket has under their name, and it names only owners.
  claim if succeeds {
    every share_id: Int { load.under(result, share_id) == @pounds_under(share_id) }
  }

  claim if succeeds {
    every portion in result { field.has_share(portion.share_id) }
  }

  claim if @under is some(share_id) and field.has_share(share_id) { succeeds }

  portions: List<Portion> = if @under is some(share_id) {
    [Portion { share_id, pounds: @pounds }]
  } else {
    split_portions(@split)
  }

  total = portions.sum(portion => portion.pounds)
  if total != @pounds {
    fail calls.invalid(
      "The owners' pounds add up to {total.with_commas()}, but the net weight is {@pounds.with_commas()}."
    )
  }

  names_owners_once = portions.all(portion => {
    field.has_share(portion.share_id) and portions.count(it => it.share_id == portion.share_id) == 1
  })

  if not names_owners_once {
    fail calls.invalid("The field's owners have changed. Check the names, and try again.")
  }

  portions
}

// Leaves out the owners who got nothing.
fn split_portions(lines: [SplitLine]) -> List<Portion> {
  claim every share_id: Int { load.under(result, share_id) == on_lines(lines, share_id) }

  var portions = List<Portion>()
  for done, line in lines {
    invariant every share_id: Int {
      load.under(portions, share_id) == on_lines(lines[..done], share_id)
    }

    pounds = Weight.of(line.pounds) else continue
    portions.push(Portion { share_id: line.share_id, pounds })
  }

  portions
}
