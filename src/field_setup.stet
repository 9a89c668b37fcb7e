// How a boss enters a field and its owners.
import calls { Edit, Seen }
import server/backend { Tx, User }
import server/private_rows { Private }
import ../share/crops { Crop }
import ../share/fractions { FractionText }
import ./access
import ./address { TypedAddress }
import ./field { Directions, Field, Share, Weight, max_owners }
import ./load { Load }
import ./matching
import ./settlement { Settlement }
import ./state { Name, State }

pub data OwnerDetails {
  key id: Int,
  name: Name,
  share: FractionText,
  email: TypedAddress? = none,
  deliver_to: Directions = "",
}

pub data Details { name: Name, crop: Crop, usual_load: Weight, owners: List<OwnerDetails> }

// What the claims mean by a field that's just as the boss typed it.
spec fn is_as_typed(saved: Field, entered: Details) -> Bool {
  (saved.name, saved.crop, saved.usual_load) == (entered.name, entered.crop, entered.usual_load)
    and are_as_typed(saved.shares, entered.owners)
}

spec fn are_as_typed(shares: [Share], owners: [OwnerDetails]) -> Bool {
  shares.size == owners.size and every i, owner in owners {
    share = shares[i]
    (share.id, share.name, share.deliver_to) == (owner.id, owner.name, owner.deliver_to)
      and share.address == owner.email.map(email => address.of(email))
      and fractions.means(owner.share, share.parts, shares.sum(it => it.parts))
  }
}

export query details(user: User, db: State, id: Text) -> Details {
  // These have the owners' email addresses.
  claim if succeeds { db.boss_at(id) == user.id }

  details_of(access.field_to_manage(db, user, id).field)
}

// The field that a new one is to be like, if there is one.
export query model(user: User, db: State, id: Text?) -> Details? {
  claim if succeeds and id is some(asked) { db.boss_at(asked) == user.id }

  access.check_runs_a_crew(db, user)
  details_of(access.field_to_manage(db, user, try id).field)
}

export mutation add(user: User, edit db: State, edit tx: Tx, entered: Details) -> Text {
  claim if succeeds {
    db.field_at(result) is some(saved) and is_as_typed(saved, entered) and saved.stage is :cutting
  }

  access.check_runs_a_crew(db, user)
  id = tx.new_id()
  db.fields.insert(id, Private(user.id, field_from(entered)))
  id
}

export mutation update(user: User, edit db: State, id: Text, change: Edit<Details>) -> Details {
  claim if succeeds {
    (old db).field_at(id) is some(was)
      and db.field_at(id) is some(saved)
      and is_as_typed(saved, change.over(details_of(was)))
      and saved.stage == was.stage
  }

  // It keeps the owners of each settlement that counts, and a carry's crop.
  claim if succeeds and (old db).field_at(id) is some(was) and db.field_at(id) is some(saved) {
    every settled in db.settlements_at(id) { settled.outlasts(was, saved) }
  }

  viewer = access.field_to_manage(db, user, id)
  edited = field_from(change.over(details_of(viewer.field)), viewer.field.shares)
  check_no_grain_is_stranded(viewer.field, edited, viewer.loads(db))
  check_settlements_stand(viewer.field, edited, viewer.settlements(db))
  db.put_field(id, viewer.crew_id, Field { ..edited, stage: viewer.field.stage })
  details_of(edited)
}

export mutation delete(user: User, edit db: State, id: Text, seen: Seen<Details>) {
  viewer = access.field_to_manage(db, user, id)
  seen.check_unchanged(details_of(viewer.field))
  if not viewer.loads(db).is_empty() {
    fail calls.invalid(
      "A field that has had loads can't be deleted, since its owners rely on them."
    )
  }

  if not viewer.settlements(db).is_empty() {
    fail calls.invalid(
      "A field that has settlements can't be deleted, since its owners rely on them."
    )
  }

  db.fields.remove(id)
}

fn check_no_grain_is_stranded(saved: Field, edited: Field, loads: [Load]) {
  for share in saved.shares {
    if edited.has_share(share.id) { continue }
    theirs = loads.first_where(it => it.pounds_for(share.id) > 0) else continue
    fail calls.invalid("{share.name}'s name is on load {theirs.number}, so they can't be removed.")
  }
}

fn check_settlements_stand(saved: Field, edited: Field, settlements: [Settlement]) {
  claim succeeds == settlements.all(it => it.outlasts(saved, edited))

  for share in saved.shares {
    if edited.has_share(share.id) { continue }
    position = settlements.find_where(it => it.counts() and it.is_party(share.id)) else continue
    fail calls.invalid(
      "{share.name} is in settlement {position + 1}, so they can't be removed unless that's undone."
    )
  }

  if edited.crop == saved.crop { return }
  position = settlements.find_where(it => it.counts() and it.kind is not :paid(_)) else return
  fail calls.invalid(
    "Settlement {position + 1} is a carry between two fields, so the crop can't change unless that's undone."
  )
}

fn details_of(saved: Field) -> Details {
  owners = saved.shares.map(share => OwnerDetails {
    id: share.id,
    name: share.name,
    share: fractions.written(share.parts, saved.whole()),
    email: share.address,
    deliver_to: share.deliver_to,
  })

  Details { name: saved.name, crop: saved.crop, usual_load: saved.usual_load, owners }
}

// `saved` has the field's present shares, if it isn't new.
fn field_from(entered: Details, saved: [Share] = []) -> Field {
  Details { name, crop, usual_load, owners } = entered
  Field { name, crop, usual_load, shares: shares_from(owners, saved) }
}

fn shares_from(owners: [OwnerDetails], saved: [Share]) -> List<Share> {
  claim if succeeds { are_as_typed(result, owners) }

  check_owners(owners, saved)
  typed = owners.map(owner => fractions.parse(owner.share) else panic("its type says it's a share"))
  parts = fractions.to_parts(typed) catch misfit { fail calls.invalid(misfit.message()) }
  prove every i in 0..owners.size { fractions.means(owners[i].share, parts[i], parts.sum()) } by {
    fractions.means_equal_fractions(owners[i].share, typed[i], parts[i], parts.sum())
  }

  List.filled_by(owners.size, i => Share {
    id: owners[i].id,
    name: owners[i].name,
    parts: parts[i],
    address: owners[i].email.map(email => address.of(email)),
    deliver_to: owners[i].deliver_to,
  })
}

fn check_owners(owners: [OwnerDetails], saved: [Share]) {
  if not (1 <= owners.size <= max_owners) {
    fail calls.invalid("A field has from 1 to {max_owners} owners.")
  }

  for i, owner in owners {
    earlier = owners[..i]
    if earlier.any(it => it.id == owner.id or matching.is_newly_listed_twice(it, owner, saved)) {
      fail calls.invalid("{owner.name} is listed twice, and drivers have to tell the names apart.")
    }
  }
}
