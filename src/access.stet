// Who may see and do what. Queries and mutations get their rows from these functions, and don't
// test the user themselves.
import calls
import server/backend { User }
import ./address { Address }
import ./state { Crew, Name, State }

// ## Crews

pub fn own_crew(db: State, user: User) -> Crew? { db.crews.get(user.id) }

pub fn check_runs_a_crew(db: State, user: User) {
  if not db.crews.has(user.id) { fail calls.forbidden("Only a crew's boss can do that.") }
}

pub fn own_drivers(db: State, user: User) -> List<(Address, Name)> {
  db.drivers.all().under(user.id).map(row => (row.key().1, row.value()))
}

// The ids of the crews that have the user as a driver.
pub fn employers(db: State, user: User) -> List<Text> {
  address = db.addresses.get(user.id) else return []
  db.drivers.all_with_key(it => it.address, address).keys().map(((crew_id, _)) => crew_id)
}
