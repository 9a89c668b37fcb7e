// Whether a driver has a load out, which keeps one truck from counting twice in a field.
//
// A driver who has entered a load has to weigh or cancel it before entering anything else. But the
// boss enters loads for others too, so there's a second check, which depends on what's being added:
//
// - A new load goes by driver. It waits only for a load that's out for the same person on the crew,
//   since a refusal keeps a truck standing in the field.
// - A missed ticket goes by name. It waits for any load that's listed under a name that its driver
//   may have, since it may be that very load's ticket, and it can be entered later.
//
// So each of these holds up a missed ticket, and doesn't hold up a new load:
// - a load that another driver took, if the two have a name in common
// - the boss's own load, if the driver has the boss's name
// - a load for someone who isn't on the crew, if the boss enters another under that name
import calls
import ./access { Viewer }
import ./account
import ./load { Load }
import ./roster
import ./state { State }

// ## By who entered it

// This stops a second tap, or a second phone, from counting one truck twice.
pub fn check_none_entered_by(viewer: Viewer, loads: [Load]) {
  if viewer.load_to_weigh_first(loads) is some(number) {
    fail calls.invalid(
      "Your load {number} is still on the road. Enter its ticket or cancel it first."
    )
  }
}

// ## By driver, for a new load

pub fn check_none_for_same_driver(db: State, viewer: Viewer, loads: [Load], added: Load) {
  if for_same_driver(db, viewer.crew_id, loads, added) is some(out) {
    fail still_on_road(db, viewer.crew_id, out)
  }
}

// The first of `loads` that's out for one of the crew's drivers whom `added` is for too.
pub fn for_same_driver(db: State, crew_id: Str, loads: [Load], added: Load) -> Load? {
  // The rules and the code both call this, so only this claim would notice a mistake in it.
  claim (result is none) == every driver: Text {
    not is_out_for(db, crew_id, driver, added)
      or not loads.any(it => is_out_for(db, crew_id, driver, it))
  }

  crew = db.drivers.all().under(crew_id).keys()
  keys = crew.filter(key => is_out_for(db, crew_id, key.1, added))
  prove every driver: Text {
    keys.has((crew_id, driver)) == is_out_for(db, crew_id, driver, added)
  }

  if keys.is_empty() { return none }
  copy loads.first_where(it => keys.any(key => is_out_for(db, crew_id, key.1, it)))
}

// Whether a load is on the road for the crew's driver who has this address. One that a driver took
// is theirs alone, and one that the boss took is for every driver who goes by the name that was
// typed.
pub fn is_out_for(db: State, crew_id: Str, driver: Str, hauled: Load) -> Bool {
  // The rules and the code both call this, so only these claims would notice a mistake in it.
  claim if result {
    hauled.status is :on_road and db.drivers.row((crew_id, driver)) is not none
  }

  claim if hauled.status is :on_road and db.drivers.row((crew_id, driver)) is not none {
    is_named = not hauled.is_for_boss and roster.goes_by(db, crew_id, driver, hauled.driver)
    result
      == if hauled.taken_by == crew_id {
        is_named
      } else {
        db.addresses.row(hauled.taken_by) == driver
      }
  }

  hauled.status is :on_road
    and if hauled.taken_by == crew_id {
      not hauled.is_for_boss and roster.goes_by(db, crew_id, driver, hauled.driver)
    } else {
      db.addresses.get(hauled.taken_by) == driver and db.drivers.has((crew_id, driver))
    }
}

// ## By name, for a missed ticket

pub fn check_none_under_same_name(db: State, viewer: Viewer, loads: [Load], name: Str) {
  claim succeeds == (under_same_name(db, viewer.crew_id, loads, name) is none)

  if under_same_name(db, viewer.crew_id, loads, name) is some(out) {
    fail still_on_road(db, viewer.crew_id, out)
  }
}

// The first of `loads` that's out under this name, or under the other name of a driver who has it.
// It doesn't matter who took the load.
pub fn under_same_name(db: State, crew_id: Str, loads: [Load], name: Str) -> Load? {
  // The rules and the code both call this, so only this claim would notice a mistake in it.
  claim (result is none) == every hauled in loads {
    hauled.status is not :on_road
      or not roster.aliases(roster.members(db, crew_id), name).has(hauled.driver)
  }

  aliases = roster.aliases(roster.members(db, crew_id), name)
  copy loads.first_where(it => it.status is :on_road and aliases.has(it.driver))
}

// ## The refusal, by driver or by name

fn still_on_road(db: State, crew_id: Str, out: Load) -> calls.CallError {
  calls.invalid(
    "{out.driver} still has load {out.number} on the road, and this may be the same truck. {who_may_weigh(db, crew_id, out)} can enter its ticket."
  )
}

fn who_may_weigh(db: State, crew_id: Str, out: Load) -> Text {
  boss = account.name_of(db, crew_id)
  if not db.drives_for(out.taken_by, crew_id) { return "Only the boss, {boss}," }
  "{account.name_of(db, out.taken_by)} or the boss, {boss},"
}
