// The rules about who changes a field, and how it's finished and reopened.
part of state

// Only the boss can change a field's terms.
fn boss_sets_terms(before: State, after: State, user_id: Str) -> Bool {
  after.fields.all_changes(before.fields, (_, was, now) => {
    before.may_change_field(user_id, was, now)
  })
}

// A driver changes only a field's stage, and `may_move_stage` says when.
fn State.may_change_field(self, user_id: Str, was: Private<Field>?, now: Private<Field>?) -> Bool {
  if (was?.owner else user_id) == user_id and (now?.owner else user_id) == user_id { return true }
  (some(earlier), some(later)) = (was, now) else return false
  later.owner == earlier.owner
    and @drives_for(user_id, earlier.owner)
    and opened(later) == Field { ..opened(earlier), stage: opened(later).stage }
}

// A driver finishes or reopens a field only by its last load.
fn stage_follows_last_load(before: State, after: State, user_id: Str) -> Bool {
  after.fields.all_changes(before.fields, (id, was, now) => {
    (some(earlier), some(later)) = (was, now) else return true
    is_boss = earlier.owner == user_id
    may_move_stage(before, after, id, is_boss, opened(earlier).stage, opened(later).stage)
  })
}

// The last load is taken or canceled in the same change, so the rules for loads say by whom.
fn may_move_stage(
  before: State,
  after: State,
  field_id: Str,
  is_boss: Bool,
  was: Stage,
  now: Stage,
) -> Bool {
  if was == now { return true }
  match (was, now) {
    (_, :ended_by_load(last)) =>
      before.status_of(field_id, last) is none and after.status_of(field_id, last) == :on_road
    (:ended_by_load(last), :cutting) if not is_boss =>
      before.status_of(field_id, last) == :on_road and after.status_of(field_id, last) == :canceled
    else => is_boss
  }
}

// Canceling the last load reopens its field.
fn canceling_reopens(before: State, after: State) -> Bool {
  after.loads.all_changes(before.loads, (key, _, _) => {
    stored = after.fields.get(key.0) else return true
    opened(stored).stage != :ended_by_load(key.1) or after.status_of(key.0, key.1) != :canceled
  })
}
