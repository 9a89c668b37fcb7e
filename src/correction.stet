// What a ticket said before it was corrected, as that's saved. It's kept apart from the loads, so
// nothing that adds them up, or looks for a ticket's number, can come across it.
import ./field { Field, Weight }
import ./load { Load, TicketNumber }
import ./state { Name }

// This has the name itself and not a share's id, since its owner may be renamed or removed.
pub data NamedPounds { name: Name, pounds: Weight }

pub data Correction {
  ticket: TicketNumber,
  portions: List<NamedPounds>,
  corrected_by: Name,
  corrected_at: Moment,
}

// Whether this has just the figures of `replaced`, under the names that its owners have in `field`.
pub fn Correction.records(self, field: Field, replaced: Load) -> Bool {
  if @ticket != replaced.ticket or @portions.size != replaced.portions.size { return false }
  for i, was in replaced.portions {
    kept = @portions[i]
    is_named = field.shares.any(share => share.id == was.share_id and share.name == kept.name)
    if not is_named or kept.pounds != was.pounds { return false }
  }

  true
}
