// A field's settlements, as they're listed for everyone who sees it.
import ./access { Viewer }
import ./field { Field }
import ./settlement { Party, Settlement }

pub type ListedKind = | paid(note: Text)

pub data ListedSettlement {
  key number: Int,
  kind: ListedKind,
  debtor: Text,
  creditor: Text,
  pounds: Int,
  recorded_by: Text,
  recorded_at: Moment,
  undone_at: Moment?,
}

pub fn listed(viewer: Viewer, number: Int, saved: Settlement) -> ListedSettlement {
  ListedSettlement {
    number,
    kind: match saved.kind {
      :paid(note) => :paid(note)
    },
    debtor: name_of(viewer.field, saved.debtor),
    creditor: name_of(viewer.field, saved.creditor),
    pounds: saved.pounds,
    recorded_by: saved.recorded_by,
    recorded_at: saved.recorded_at,
    undone_at: saved.undone_at,
  }
}

fn name_of(field: Field, party: Party) -> Text {
  field.shares.first_where(it => it.id == party.share_id)?.name else party.name
}
