// What the crew does as trucks leave a field.
import calls
import server/backend { Tx, User }
import ./access { Viewer }
import ./field { Weight }
import ./load { Load }
import ./state { Name, State }

// Returns the id of the share that the load goes to. That's chosen here and not on the page, so two
// drivers who ask at once are each given a name that counts the other's load.
export mutation take_next(
  user: User,
  edit db: State,
  edit tx: Tx,
  id: Text,
  estimate: Weight,
  driver: Name? = none,
) -> Int {
  viewer = access.field_to_haul(db, user, id)
  earlier = viewer.loads(db)
  check_has_no_load_out(viewer, earlier)
  portions = load.next_portions(viewer.field, earlier, estimate)
  db.put_load(id, Load {
    number: db.next_load_number(id),
    taken_by: user.id,
    driver: viewer.driver_name(db, driver),
    taken_at: tx.now,
    status: :on_road,
    portions,
  })

  portions[0].share_id
}

// This stops a second tap, or a second phone, from counting one truck twice.
pub fn check_has_no_load_out(viewer: Viewer, loads: [Load]) {
  if viewer.load_to_weigh_first(loads) is some(number) {
    fail calls.invalid(
      "Your load {number} is still on the road. Enter its ticket or cancel it first."
    )
  }
}
