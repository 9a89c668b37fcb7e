// The rules about what's kept of a ticket that's corrected.
part of state

// A correction keeps the figures that it replaces.
fn corrections_are_recorded(before: State, after: State, user_id: Str, changed_at: Moment) -> Bool {
  after.loads.all_changes(before.loads, (key, was, now) => {
    not is_correction(was, now) or is_recorded(before, after, key.0, key.1, user_id, changed_at)
  })
}

// Whether a load's newest correction has what its ticket said, with who changed that and when.
fn is_recorded(
  before: State,
  after: State,
  field_id: Str,
  number: Int,
  user_id: Str,
  now: Moment,
) -> Bool {
  terms = before.fields.get(field_id) else return false
  replaced = before.loads.get((field_id, number)) else return false
  name = before.names.get(user_id) else return false
  order = before.correction_count(field_id, number) + 1
  kept = after.corrections.get((field_id, number, order)) else return false
  kept.owner == field_id
    and opened(kept) == correction.of(opened(terms), opened(replaced), name, now)
}

// Earlier figures are never lost, altered or made up.
fn earlier_figures_stand(before: State, after: State) -> Bool {
  after.corrections.all_changes(before.corrections, ((field_id, number, order), was, _) => {
    was is none
      and order == before.correction_count(field_id, number) + 1
      and is_correction(before.loads.get((field_id, number)), after.loads.get((field_id, number)))
  })
}

fn is_correction(was: Private<Load>?, now: Private<Load>?) -> Bool {
  (some(earlier), some(later)) = (was, now) else return false
  opened(earlier).status is :weighed
    and opened(later).status is :weighed
    and opened(earlier) != opened(later)
}
