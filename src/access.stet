// Who may see and do what. Queries and mutations get their rows from these functions, and don't
// test the user themselves.
import calls
import server/backend { User }
import server/private_rows { Reader }
import ./address { Address }
import ./correction { Correction }
import ./field { Field, Share }
import ./load { Load, Status }
import ./loads_out
import ./settlement { Settlement }
import ./state { Crew, Name, State }

// ## Crews

pub fn own_crew(db: State, user: User) -> Crew? { db.crews.get(user.id) }

pub fn check_runs_a_crew(db: State, user: User) {
  if not db.crews.has(user.id) { fail calls.forbidden("Only a crew's boss can do that.") }
}

pub fn own_drivers(db: State, user: User) -> List<(Address, Name)> {
  db.drivers.all().under(user.id).map(row => (row.key().1, row.value()))
}

// The ids of the crews that have the user as a driver.
pub fn employers(db: State, user: User) -> List<Text> {
  address = db.addresses.get(user.id) else return []
  db.drivers.all_with_key(it => it.address, address).keys().map(((crew_id, _)) => crew_id)
}

pub fn may_hide(db: State, user: User, crew_id: Str) -> Bool {
  crew_id != user.id and db.crews.has(crew_id)
}

pub fn has_hidden(db: State, user: User, crew_id: Str) -> Bool {
  db.hidden_crews.has((user.id, crew_id))
}

// ## Fields

type Role = boss | driver | owner

// Someone who has been let in to one field. Only this module can make one.
pub check Viewer {
  pub readonly field: Field,
  pub readonly crew_id: Text,
  pub readonly user_id: Text,
  role: Role,
  address: Address,
  reader: Reader,  // for the rows that are private to the field
}

// A field that the user may not see gets the same answer as one that doesn't exist.
pub fn field_to_see(db: State, user: User, id: Str) -> Viewer {
  claim if succeeds {
    result.reader.owner == id
      and db.fields.row(id) is some(row)
      and row.read(private_rows.read_as(result.crew_id)) == result.field
  }

  // Apart from its crew, only those who have a share in a field see it.
  claim if succeeds {
    user.id == result.crew_id
      or (db.addresses.row(user.id) is some(own)
        and (db.drivers.row((result.crew_id, own)) is not none
          or any share in result.field.shares { share.address == own }))
  }

  // All of those are let in, and none with a higher role than their own.
  claim succeeds == db.may_see(user.id, id)
  claim if succeeds {
    result.may_haul() == db.is_on_crew(user.id, id)
      and result.may_manage() == (db.boss_at(id) == user.id)
  }

  missing = calls.not_found("There's no such field, or it isn't shared with you.")
  stored = db.fields.get(id) else fail missing
  saved = stored.read(private_rows.read_as(stored.owner)) else fail missing
  address = db.addresses.get(user.id) else fail missing
  role: Role = if stored.owner == user.id {
    :boss
  } else if db.drives_for(user.id, stored.owner) {
    :driver
  } else if saved.has_owner(address) {
    :owner
  } else {
    fail missing
  }

  reader = private_rows.read_as(id)
  Viewer { field: saved, crew_id: stored.owner, role, user_id: user.id, address, reader }
}

pub fn field_to_haul(db: State, user: User, id: Str) -> Viewer {
  viewer = field_to_see(db, user, id)
  if not viewer.may_haul() { fail calls.forbidden("Only the crew can do that.") }
  viewer
}

pub fn field_to_manage(db: State, user: User, id: Str) -> Viewer {
  viewer = field_to_see(db, user, id)
  if not viewer.may_manage() { fail calls.forbidden("Only the crew's boss can do that.") }
  viewer
}

// The ids of the fields that the user may see, under each crew that they run, drive for or have a
// share with.
pub fn fields_by_crew(db: State, user: User) -> Map<Text, List<Text>> {
  var found = Map<Text, List<Text>>()
  address = db.addresses.get(user.id) else return found
  for id in db.fields.all_with_key(it => it.owner, address).keys() {
    found.get_or_insert(crew_of(db, id), []).push(id)
  }

  var crew_ids = employers(db, user)
  if db.crews.has(user.id) { crew_ids.push(user.id) }
  for crew_id in crew_ids {
    found[crew_id] = db.fields.all_with_key(it => it.crew, crew_id).keys()
  }

  found
}

// The fields that the user may see, apart from those of hidden crews. Gives the newest first.
pub fn shown_fields(db: State, user: User) -> List<Viewer> {
  ids = fields_by_crew(db, user).values().flat_map(it => copy it).sorted().reversed()
  shown = ids.filter(id => not has_hidden(db, user, crew_of(db, id)))
  shown.map(id => field_to_see(db, user, id))
}

fn crew_of(db: State, field_id: Str) -> Text {
  db.fields.get(field_id)?.owner else panic("an index has only the fields that exist")
}

pub fn Viewer.field_id(self) -> Str { @reader.owner }
pub fn Viewer.may_haul(self) -> Bool { @role is :boss | :driver }
pub fn Viewer.may_manage(self) -> Bool { @role is :boss }
pub fn Viewer.holds(self, share: Share) -> Bool { share.address == @address }

// ## Loads

// Whoever sees a field sees all of its loads. These are oldest first.
pub fn Viewer.loads(self, db: State) -> List<Load> { db.loads_for(@reader) }

pub fn Viewer.first_load(self, db: State) -> Load? {
  stored = try db.loads.get((@field_id(), 1))
  copy (stored.read(@reader) else panic("a load is private to its own field"))
}

pub fn Viewer.corrections(self, db: State, number: Int) -> List<Correction> {
  db.corrections_for(@reader, number)
}

// A load stops being a driver's own when they leave the crew, though they may still see it.
pub fn Viewer.drives(self, hauled: Load) -> Bool { @may_haul() and hauled.taken_by == @user_id }

// Whether the boss has this load on the road for the viewer, who may not weigh or cancel it.
pub fn Viewer.was_given(self, db: State, hauled: Load) -> Bool {
  @role is :driver and not @drives(hauled) and loads_out.is_out_for(db, @crew_id, @address, hauled)
}

pub type LoadAction = weigh | correct | cancel

// Returns why the viewer may not do `action` to this load, or none if they may. The page is told
// this too, so it offers only what the server would allow.
pub fn Viewer.refusal(self, hauled: Load, action: LoadAction) -> Str? {
  load_rules(@role, @drives(hauled), hauled.status, action)
}

// The first row that matches wins.
table load_rules(role: Role, is_own: Bool, status: Status, action: LoadAction) -> Str? {
  :owner  | _     | _         | _        => "Only the crew can do that."
  :driver | false | _         | _        => "That's another driver's load."
  _       | _     | :canceled | _        => "That load has been canceled."
  _       | _     | :weighed  | :weigh   => "That load has already been weighed."
  _       | _     | :on_road  | :correct => "That load hasn't been weighed yet."
  :driver | _     | :weighed  | :cancel  => "Only the boss can cancel a weighed load."
  _       | _     | _         | _        => none
}

pub fn Viewer.load_to(self, db: State, number: Int, action: LoadAction) -> Load {
  claim if succeeds {
    db.loads.row((@reader.owner, number)) is some(row)
      and row.read(@reader) is some(found)
      and identical(found, result)
      and result.number == number
  }

  claim if succeeds {
    @role is :boss or (@role is :driver and result.taken_by == @user_id)
  }

  stored = db.loads.get((@field_id(), number)) else fail calls.not_found("There's no such load.")
  saved = stored.read(@reader) else panic("a load is private to its own field")
  if saved.number != number { panic("a load is saved under its own number") }
  if not (1 <= number <= db.load_count(@field_id())) { panic("loads are numbered in order") }
  if @refusal(saved, action) is some(reason) { fail calls.forbidden(reason) }
  saved
}

// The number of a load that the viewer took, and has to weigh before entering another. The boss
// may have several out.
pub fn Viewer.load_to_weigh_first(self, loads: [Load]) -> Int? {
  if @role is :boss { return none }
  loads.first_where(it => it.status is :on_road and @drives(it))?.number
}

pub fn Viewer.name(self, db: State) -> Name {
  db.names.get(@user_id) else panic("every account has a name")
}

// Who to list as a new load's driver. That's the viewer, unless the boss names someone else.
pub fn Viewer.driver_name(self, db: State, other: Name?) -> Name {
  name = other else return @name(db)
  if @role is not :boss {
    fail calls.forbidden("Only the boss can enter a load for someone else.")
  }

  name
}

// ## Settlements

// The fields of the crew that the user runs. Gives the newest first.
pub fn own_fields(db: State, user: User) -> List<Viewer> {
  ids = db.fields.all_with_key(it => it.crew, user.id).keys().reversed()
  ids.map(id => field_to_manage(db, user, id))
}

// Another crew's field gets the same answer as one that doesn't exist.
pub fn field_to_carry_to(db: State, user: User, id: Str) -> Viewer {
  field_to_manage(db, user, id) catch _ {
    fail calls.not_found("Pounds can only be carried to one of your own crew's fields.")
  }
}

// Whoever sees a field sees all of its settlements. These are oldest first.
pub fn Viewer.settlements(self, db: State) -> List<Settlement> { db.settlements_for(@reader) }

pub fn Viewer.settlement(self, db: State, number: Int) -> Settlement {
  stored = db.settlements.get((@field_id(), number))
    else fail calls.not_found("There's no such settlement.")
  copy (stored.read(@reader) else panic("a settlement is private to its own field"))
}
