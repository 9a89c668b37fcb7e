// A field's settlements, as they're listed for everyone who sees it.
import server/backend { User }
import ./access { Viewer }
import ./field { Field }
import ./settlement { Party, Settlement }
import ./state { State }

pub data NamedField { key id: Text, name: Text }

// A carry's other field is none for someone who may not see that.
pub type ListedKind = paid(note: Text) | carried_out(NamedField?) | carried_in(NamedField?)

pub data ListedSettlement {
  key number: Int,
  kind: ListedKind,
  debtor: Text,
  creditor: Text,
  pounds: Int,
  recorded_by: Text,
  recorded_at: Moment,
  undone_at: Moment?,
}

pub fn listed(
  db: State,
  user: User,
  viewer: Viewer,
  number: Int,
  saved: Settlement,
) -> ListedSettlement {
  ListedSettlement {
    number,
    kind: match saved.kind {
      :paid(note) => :paid(note)
      :carried_out(place) => :carried_out(named_field(db, user, place.field_id))
      :carried_in(place) => :carried_in(named_field(db, user, place.field_id))
    },
    debtor: name_of(viewer.field, saved.debtor),
    creditor: name_of(viewer.field, saved.creditor),
    pounds: saved.pounds,
    recorded_by: saved.recorded_by,
    recorded_at: saved.recorded_at,
    undone_at: saved.undone_at,
  }
}

fn named_field(db: State, user: User, id: Str) -> NamedField? {
  other = access.field_to_see(db, user, id) catch _ { return none }
  NamedField { id, name: other.field.name }
}

fn name_of(field: Field, party: Party) -> Text {
  field.shares.first_where(it => it.id == party.share_id)?.name else party.name
}
