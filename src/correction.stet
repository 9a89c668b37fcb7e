// What a ticket said before it was corrected, as that's saved. It's kept apart from the loads, so
// nothing that adds them up, or looks for a ticket's number, can come across it.
import ./field { Field, Weight }
import ./load { Load, TicketNumber }
import ./state { Name }

// This has the name itself and not a share's id, since its owner may be renamed or removed.
pub data NamedPounds { name: Name, pounds: Weight }

pub data Correction {
  ticket: TicketNumber,
  portions: List<NamedPounds>,
  corrected_by: Name,
  corrected_at: Moment,
}

pub fn of(field: Field, replaced: Load, corrected_by: Name, corrected_at: Moment) -> Correction {
  // The rules and the code both call this, so only these claims would notice a mistake in it.
  claim (result.ticket, result.corrected_by, result.corrected_at)
    == (replaced.ticket, corrected_by, corrected_at)
  claim result.portions.size == replaced.portions.size and every i, was in replaced.portions {
    result.portions[i].pounds == was.pounds and any share in field.shares {
      share.id == was.share_id and share.name == result.portions[i].name
    }
  }

  portions = replaced.portions.map(portion => {
    share = field.shares.first_where(it => it.id == portion.share_id)
      else panic("every pound is under an owner's name")
    NamedPounds { name: share.name, pounds: portion.pounds }
  })

  Correction { ticket: replaced.ticket, portions, corrected_by, corrected_at }
}
