// A field's settlements, as they're listed for everyone who sees it.
import server/backend { User }
import ./access { Viewer }
import ./field { Field }
import ./settlement { Party, Settlement }
import ./state { State }

pub data NamedField { key id: Text, name: Text }

// A carry's other field is none for someone who may not see that.
pub type ListedKind = paid(note: Text) | carried_out(NamedField?) | carried_in(NamedField?)

pub data ListedSettlement {
  key number: Int,
  kind: ListedKind,
  debtor: Text,
  creditor: Text,
  pounds: Int,
  recorded_by: Text,
  recorded_at: Moment,
  undone_at: Moment?,
}

// What the claims mean by a settlement that's listed truly, under its owners' present names.
pub spec fn ListedSettlement.shows(
  self,
  saved: Settlement,
  terms: Field,
  db: State,
  user_id: Str,
) -> Bool {
  has_kind = match saved.kind {
    :paid(note) => @kind == :paid(note)
    :carried_out(place) =>
      @kind is :carried_out(other) and is_named_if_seen(other, place.field_id, db, user_id)
    :carried_in(place) =>
      @kind is :carried_in(other) and is_named_if_seen(other, place.field_id, db, user_id)
  }

  has_kind
    and (@pounds, @recorded_by, @recorded_at, @undone_at)
      == (saved.pounds, saved.recorded_by, saved.recorded_at, saved.undone_at)
    and every share in terms.shares {
      (share.id != saved.debtor.share_id or share.name == @debtor)
        and (share.id != saved.creditor.share_id or share.name == @creditor)
    }
}

spec fn is_named_if_seen(shown: NamedField?, id: Str, db: State, user_id: Str) -> Bool {
  named = shown else return not db.may_see(user_id, id)
  db.may_see(user_id, id) and named.id == id and db.field_at(id)?.name == named.name
}

pub fn listed(
  db: State,
  user: User,
  viewer: Viewer,
  number: Int,
  saved: Settlement,
) -> ListedSettlement {
  claim result.number == number and result.shows(saved, viewer.field, db, user.id)

  ListedSettlement {
    number,
    kind: match saved.kind {
      :paid(note) => :paid(note)
      :carried_out(place) => :carried_out(named_field(db, user, place.field_id))
      :carried_in(place) => :carried_in(named_field(db, user, place.field_id))
    },
    debtor: name_of(viewer.field, saved.debtor),
    creditor: name_of(viewer.field, saved.creditor),
    pounds: saved.pounds,
    recorded_by: saved.recorded_by,
    recorded_at: saved.recorded_at,
    undone_at: saved.undone_at,
  }
}

fn named_field(db: State, user: User, id: Str) -> NamedField? {
  other = access.field_to_see(db, user, id) catch _ { return none }
  NamedField { id, name: other.field.name }
}

fn name_of(field: Field, party: Party) -> Text {
  field.shares.first_where(it => it.id == party.share_id)?.name else party.name
}
