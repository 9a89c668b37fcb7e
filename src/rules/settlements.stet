// The rules about settling up.
part of state

// Only the boss settles a field.
fn boss_settles(before: State, after: State, user_id: Str) -> Bool {
  after.settlements.all_changes(before.settlements, ((field_id, _), _, _) => {
    before.is_boss_of(user_id, field_id)
  })
}

// A settlement may be undone, but never edited or erased.
fn settlements_stay_listed(before: State, after: State, changed_at: Moment) -> Bool {
  after.settlements.all_changes(before.settlements, ((field_id, number), was, now) => {
    later = now else return false
    later.owner == field_id
      and if was is some(earlier) {
        opened(earlier).counts()
          and opened(later) == Settlement { ..opened(earlier), undone_at: changed_at }
      } else {
        opened(later).counts() and number == before.settlement_count(field_id) + 1
      }
  })
}

// A settlement is between its field's owners.
fn parties_are_owners(before: State, after: State) -> Bool {
  after.settlements.all_changes(before.settlements, ((field_id, _), was, now) => {
    added = opened(now else return true)
    was is not none
      or (after.fields.get(field_id) is some(terms)
        and opened(terms).has_share(added.debtor.share_id)
        and opened(terms).has_share(added.creditor.share_id))
  })
}

// A settlement takes neither owner past their fair share.
fn only_owed_is_settled(before: State, after: State) -> Bool {
  after.settlements.all_changes(before.settlements, ((field_id, _), was, now) => {
    added = opened(now else return true)
    was is not none or added.kind is :carried_in(_) or before.is_owed(field_id, added)
  })
}

// Whether a field's tickets are all in, and a new settlement fits both of its owners' gaps.
fn State.is_owed(self, field_id: Str, added: Settlement) -> Bool {
  terms = opened(@fields.get(field_id) else return false)
  reader = private_rows.read_as(field_id)
  (hauled, earlier) = (@loads_for(reader), @settlements_for(reader))
  terms.is_finished()
    and hauled.all(it => it.status is not :on_road)
    and added.pounds <= load.gap(terms, hauled, earlier, added.debtor.share_id)
    and added.pounds <= -load.gap(terms, hauled, earlier, added.creditor.share_id)
}

// A carry counts in both of its fields or in neither.
fn carries_are_paired(before: State, after: State) -> Bool {
  after.settlements.all_changes(before.settlements, ((field_id, number), _, now) => {
    saved = opened(now else return true)
    there = saved.other_half() else return true
    half = after.settlements.get((there.field_id, there.number)) else return false
    saved.pairs_with(Place { field_id, number }, opened(half))
  })
}

// A settlement keeps its field, its owners and a carry's crop.
fn settlements_outlast_edits(before: State, after: State) -> Bool {
  after.fields.all_changes(before.fields, (id, was, now) => {
    earlier = was else return true
    later = now else return after.settlement_count(id) == 0
    after.settlements_for(private_rows.read_as(id))
      .all(it => it.outlasts(opened(earlier), opened(later)))
  })
}
