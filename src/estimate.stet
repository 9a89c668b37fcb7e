// What a truck is likely to weigh. Trucks differ, so its driver's latest whole ticket is a better
// guess than the field's usual load.
import server/backend { User }
import ./access { Viewer }
import ./field { Weight }
import ./load { Load }
import ./roster
import ./state { Name, State }

// The page asks for one name at a time. A list of the crew's account names would tell a boss whose
// account any address is.
export query for_driver(user: User, db: State, id: Text, driver: Name?) -> Weight {
  viewer = access.field_to_manage(db, user, id)
  by_name(db, viewer, viewer.loads(db), viewer.driver_name(db, driver))
}

// The boss enters loads for others too, so theirs are the ones that are listed under their name.
pub fn for_viewer(db: State, viewer: Viewer, loads: [Load]) -> Weight {
  if viewer.may_manage() { return by_name(db, viewer, loads, viewer.name(db)) }
  latest_whole(viewer, loads, it => viewer.drives(it))
}

fn by_name(db: State, viewer: Viewer, loads: [Load], driver: Str) -> Weight {
  aliases = roster.aliases(roster.members(db, viewer.crew_id), driver)
  latest_whole(viewer, loads, it => aliases.has(it.driver))
}

fn latest_whole(viewer: Viewer, loads: [Load], is_theirs: fn(Load) -> Bool) -> Weight {
  latest = loads.last_where(it => it.status is :weighed and it.portions.size == 1 and is_theirs(it))
  latest?.portions[0].pounds else viewer.field.usual_load
}
