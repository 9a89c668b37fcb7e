// A scale ticket as a form has it, and how that becomes a load's portions.
import calls
import ./field { Field, Weight }
import ./load { Load, Portion, TicketNumber }

pub type LinePounds = Int where 0 <= it <= 200_000, "Enter a weight from 0 to 200,000 lb."
pub data SplitLine { key share_id: Int, pounds: LinePounds }

// `under` is the share whose name is on the ticket. If it's none, `split` says who got what.
pub data Ticket {
  pounds: Weight,
  under: Int?,
  number: TicketNumber = "",
  split: List<SplitLine> = [],
}

pub fn of(field: Field, saved: Load) -> Ticket {
  // The last load starts as a split even if its estimate all went to one owner, since its real
  // weight may not.
  is_to_split = saved.status is :on_road and field.stage == :ended_by_load(saved.number)
  Ticket {
    pounds: Weight(saved.pounds()),
    under: if saved.portions is [whole] and not is_to_split { whole.share_id } else { none },
    number: saved.ticket,
    split: field.shares.map(share => SplitLine {
      share_id: share.id,
      pounds: LinePounds(saved.pounds_for(share.id)),
    }),
  }
}

pub fn Ticket.portions(self, field: Field) -> List<Portion> {
  // The owners are credited with exactly the ticket's weight.
  claim if succeeds { result.sum(portion => portion.pounds) == @pounds }

  portions: List<Portion> = if @under is some(share_id) {
    [Portion { share_id, pounds: @pounds }]
  } else {
    @split.filter_map(line => Portion {
      share_id: line.share_id,
      pounds: try Weight.of(line.pounds),
    })
  }

  total = portions.sum(portion => portion.pounds)
  if total != @pounds {
    fail calls.invalid(
      "The owners' pounds add up to {total.with_commas()}, but the net weight is {@pounds.with_commas()}."
    )
  }

  owners_named = field.shares.count(share => portions.any(it => it.share_id == share.id))
  if owners_named != portions.size {
    fail calls.invalid("The field's owners have changed. Check the names, and try again.")
  }

  portions
}
