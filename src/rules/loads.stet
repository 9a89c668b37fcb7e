// The rules about who enters a load, whose name it's under, and how it may change.
part of state

// Only its driver or the boss can enter or change a load.
fn crew_handles_loads(before: State, after: State, user_id: Str) -> Bool {
  after.loads.all_changes(before.loads, (key, was, now) => {
    before.may_handle(user_id, key.0, was) and before.may_handle(user_id, key.0, now)
  })
}

// `stored` is none for a load that isn't there yet.
fn State.may_handle(self, user_id: Str, field_id: Str, stored: Private<Load>?) -> Bool {
  crew_id = @fields.get(field_id)?.owner else return false
  is_own = if stored is some(row) { opened(row).taken_by == user_id } else { true }
  user_id == crew_id or (@drives_for(user_id, crew_id) and is_own)
}

// Only the boss can cancel a weighed load.
fn boss_cancels_tickets(before: State, after: State, user_id: Str) -> Bool {
  after.loads.all_changes(before.loads, (key, _, _) => {
    before.status_of(key.0, key.1) != :weighed
      or after.status_of(key.0, key.1) != :canceled
      or before.is_boss_of(user_id, key.0)
  })
}

// A load that's added already weighed is marked as missed.
fn missed_are_marked(before: State, after: State) -> Bool {
  after.loads.all_changes(before.loads, (_, was, now) => {
    added = opened(now else return true)
    was is not none or added.is_missed == (added.status is :weighed)
  })
}

// The next load goes to the owner who is furthest below.
fn loads_are_steered(before: State, after: State) -> Bool {
  after.loads.all_changes(before.loads, (key, was, now) => {
    was is not none or (now is some(added) and is_steered(before, after, key.0, opened(added)))
  })
}

// Whether a new load has the name or the split that's due, given every load before it. Only the
// load that finishes a field is split, and none is taken after that.
fn is_steered(before: State, after: State, field_id: Str, added: Load) -> Bool {
  if added.status is :weighed { return true }  // A missed ticket says what has already happened.

  (some(was), some(now)) =
    (before.fields.get(field_id), after.fields.get(field_id)) else return false
  if opened(was).is_finished() { return false }
  earlier = before.loads_for(private_rows.read_as(field_id))
  settled = before.settlements_for(private_rows.read_as(field_id))
  if opened(now).stage == :ended_by_load(added.number) {
    estimate = Weight.of(added.pounds()) else return false
    return added.portions == load.last_portions(opened(was), earlier, settled, estimate)
  }

  added.portions is [whole] and whole.share_id == load.next_share_id(opened(was), earlier, settled)
}

// A load is never erased, or made an estimate again.
fn loads_move_forward(before: State, after: State) -> Bool {
  after.loads.all_changes(before.loads, (_, was, now) => {
    earlier = was else return true
    now is some(later) and may_become(opened(earlier).status, opened(later).status)
  })
}

table may_become(was: load.Status, now: load.Status) -> Bool {
  :on_road or :weighed | :weighed or :canceled => true
  _                    | _                     => false
}

// A load's record is never changed quietly.
fn loads_change_openly(before: State, after: State) -> Bool {
  after.loads.all_changes(before.loads, (_, was, now) => {
    (some(earlier), some(later)) = (was, now) else return true
    is_changed_openly(opened(earlier), opened(later))
  })
}

// Who took a load, and when, never changes. Its figures change only by a ticket, and any ticket but
// its first is marked as a correction.
fn is_changed_openly(was: Load, now: Load) -> Bool {
  if now == was { return true }
  if now.status is :canceled { return now == Load { ..was, status: :canceled } }
  is_corrected = was.is_corrected or was.status is :weighed
  now
    == Load { ..was, status: now.status, portions: now.portions, ticket: now.ticket, is_corrected }
}

// A ticket's number is used once in a field.
fn numbers_used_once(before: State, after: State) -> Bool {
  after.loads.all_changes(before.loads, (key, _, now) => {
    saved = opened(now else return true)
    saved.status is :canceled or after.loads_with_ticket(key.0, saved.ticket).size <= 1
  })
}

// Every pound is under the name of one of the field's owners.
fn pounds_have_owners(before: State, after: State) -> Bool {
  after.loads.all_changes(before.loads, (key, _, _) => after.has_all_owners(key.0))
    and after.fields.all_changes(before.fields, (id, _, _) => after.has_all_owners(id))
}

fn State.has_all_owners(self, field_id: Str) -> Bool {
  hauled = @loads_for(private_rows.read_as(field_id))
  stored = @fields.get(field_id) else return hauled.is_empty()
  hauled.all(it => {
    it.status is :canceled or it.portions.all(portion => opened(stored).has_share(portion.share_id))
  })
}
