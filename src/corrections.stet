// A ticket's earlier figures, for everyone who sees its field.
import server/backend { User }
import ./access
import ./correction { NamedPounds }
import ./state { State }

pub data ListedCorrection {
  ticket: Text,
  portions: List<NamedPounds>,
  corrected_by: Text,
  corrected_at: Moment,
}

// Gives the oldest first.
export query list(user: User, db: State, id: Text, number: Int) -> List<ListedCorrection> {
  claim succeeds == db.may_see(user.id, id)
  claim if succeeds {
    result.size == db.correction_count(id, number) and every i, shown in result {
      db.correction_at(id, number, i + 1) is some(saved)
        and (shown.ticket, shown.portions, shown.corrected_by, shown.corrected_at)
          == (saved.ticket, saved.portions, saved.corrected_by, saved.corrected_at)
    }
  }

  access.field_to_see(db, user, id).corrections(db, number).map(saved => ListedCorrection {
    ticket: saved.ticket,
    portions: saved.portions,
    corrected_by: saved.corrected_by,
    corrected_at: saved.corrected_at,
  })
}
