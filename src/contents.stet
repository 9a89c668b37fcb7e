// How the claims on queries and mutations speak of what's saved. None of this is ever run.
part of state

pub spec fn State.field_at(self, id: Str) -> Field? {
  stored = try @fields.row(id)
  try stored.read(private_rows.read_as(stored.owner))
}

pub spec fn State.boss_at(self, field_id: Str) -> Text? { @fields.row(field_id)?.owner }

// Whether someone has an account, and is a field's boss or one of that boss's drivers.
pub spec fn State.is_on_crew(self, user_id: Str, field_id: Str) -> Bool {
  (some(own), some(boss)) = (@addresses.row(user_id), @boss_at(field_id)) else return false
  user_id == boss or @drivers.row((boss, own)) is not none
}

pub spec fn State.may_see(self, user_id: Str, field_id: Str) -> Bool {
  (some(own), some(terms)) = (@addresses.row(user_id), @field_at(field_id)) else return false
  @is_on_crew(user_id, field_id) or any share in terms.shares { share.address == own }
}

pub spec fn State.load_at(self, field_id: Str, number: Int) -> Load? {
  stored = try @loads.contents().get((field_id, number))
  try stored.read(private_rows.read_as(field_id))
}

pub spec fn State.loads_at(self, field_id: Str) -> [Load] {
  @loads_for(private_rows.read_as(field_id))
}

// The year in UTC of a field's first load, whatever became of that.
pub spec fn State.year_at(self, field_id: Str) -> Int? {
  Int(time.date((try @load_at(field_id, 1)).taken_at).year)
}

pub spec fn State.settlements_at(self, field_id: Str) -> [Settlement] {
  @settlements_for(private_rows.read_as(field_id))
}

pub spec fn State.settlement_at(self, field_id: Str, number: Int) -> Settlement? {
  stored = try @settlements.row((field_id, number))
  try stored.read(private_rows.read_as(field_id))
}

// The pounds that an owner is over their fair share. It's negative if they're short.
pub spec fn State.gap_at(self, field_id: Str, share_id: Int) -> Int {
  terms = @field_at(field_id) else return 0
  load.gap(terms, @loads_at(field_id), @settlements_at(field_id), share_id)
}

// Whether every settlement is as it `was`, apart from those at these places.
pub spec fn State.changed_only_settlements(self, was: State, one: Place, other: Place?) -> Bool {
  every field_id: Text {
    every number: Int {
      Place { field_id, number } == one
        or Place { field_id, number } == other
        or identical(@settlements.row((field_id, number)), was.settlements.row((field_id, number)))
    }
  }
}

// Whether a field is finished, with no load on the road.
pub spec fn State.is_all_in(self, field_id: Str) -> Bool {
  @field_at(field_id) is some(terms)
    and terms.stage is not :cutting
    and every hauled in @loads_at(field_id) { hauled.status is not :on_road }
}

pub spec fn State.correction_at(self, field_id: Str, number: Int, order: Int) -> Correction? {
  stored = try @corrections.row((field_id, number, order))
  try stored.read(private_rows.read_as(field_id))
}

// What one saved load counts for under an owner's name.
pub spec fn State.pounds_at(self, field_id: Str, number: Int, share_id: Int) -> Int {
  saved = @load_at(field_id, number) else return 0
  if saved.status is :canceled { 0 } else { load.under(saved.portions, share_id) }
}

// An owner's total, counting the trucks on the road.
pub spec fn State.total_at(self, field_id: Str, share_id: Int) -> Int {
  range_list(0, @load_count(field_id)).sum(i => @pounds_at(field_id, i + 1, share_id))
}

// Whether no other load has been added, changed or removed since `was`.
pub spec fn State.changed_only_load(self, was: State, field_id: Str, number: Int) -> Bool {
  @loads.differs_only_at(was.loads, (field_id, number))
}

// Saving a load over another changes each total by just the difference between the two.
pub proof fn replacing_moves_totals(was: State, now: State, id: Str, number: Int) {
  require now.changed_only_load(was, id, number)
  require 1 <= number <= was.load_count(id)
  require was.load_at(id, number) is not none and now.load_at(id, number) is not none
  claim every share_id: Int {
    now.total_at(id, share_id) - was.total_at(id, share_id)
      == now.pounds_at(id, number, share_id) - was.pounds_at(id, number, share_id)
  } by {
    prove now.load_count(id) == was.load_count(id)
    sum_differs_at(
      range_list(0, was.load_count(id)),
      number - 1,
      i => now.pounds_at(id, i + 1, share_id),
      i => was.pounds_at(id, i + 1, share_id),
    )
  }
}

// Adding up the list that the code reads gives the totals of what's saved.
pub proof fn listed_loads_add_up(saved: State, id: Str, loads: [Load]) {
  require loads.size == saved.load_count(id)
  require every i in 0..loads.size { saved.load_at(id, i + 1) == loads[i] }
  claim every share_id: Int {
    load.credited(loads, share_id) == saved.total_at(id, share_id)
  }
}
