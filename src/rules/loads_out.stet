// The three rules against counting one truck twice. src/loads_out.stet says how they differ.
part of state

// A driver with a load on the road adds no other. Otherwise, a driver's ticket could be saved
// beside its own estimate.
fn none_entered_by_user(before: State, after: State, user_id: Str) -> Bool {
  after.loads.all_changes(before.loads, (key, was, _) => {
    was is not none
      or before.is_boss_of(user_id, key.0)
      or not before.has_out_entered_by(key.0, user_id)
  })
}

fn State.has_out_entered_by(self, field_id: Str, user_id: Str) -> Bool {
  hauled = @loads_for(private_rows.read_as(field_id))
  hauled.any(it => it.status is :on_road and it.taken_by == user_id)
}

// No load is taken for a driver who has one on the road. Otherwise one truck could count twice, if
// the boss took either of its loads.
fn none_for_same_driver(before: State, after: State) -> Bool {
  after.loads.all_changes(before.loads, (key, was, now) => {
    was is not none or not before.has_out_for_same_driver(key.0, opened(now else return true))
  })
}

fn State.has_out_for_same_driver(self, field_id: Str, added: Load) -> Bool {
  crew_id = @fields.get(field_id)?.owner else return false
  hauled = @loads_for(private_rows.read_as(field_id))
  loads_out.for_same_driver(self, crew_id, hauled, added) is not none
}

// A missed ticket waits for its driver's load. A ticket could also be saved beside its estimate
// whenever the boss enters one of the two.
fn none_under_same_name(before: State, after: State) -> Bool {
  after.loads.all_changes(before.loads, (key, was, now) => {
    added = opened(now else return true)
    was is not none
      or not added.is_missed
      or not before.has_out_under_same_name(key.0, added.driver)
  })
}

fn State.has_out_under_same_name(self, field_id: Str, name: Str) -> Bool {
  crew_id = @fields.get(field_id)?.owner else return false
  hauled = @loads_for(private_rows.read_as(field_id))
  loads_out.under_same_name(self, crew_id, hauled, name) is not none
}
