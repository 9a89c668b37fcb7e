// A boss's crew and its drivers.
import calls { Edit }
import server/backend { User }
import ./access
import ./address { TypedAddress }
import ./state { Crew, State }

pub type Name = state.Name

pub data Driver { key email: Text, name: Text }
pub data OwnCrew { name: Name, drivers: List<Driver> }
pub data Employer { key id: Text, name: Text }

export query own(user: User, db: State) -> OwnCrew? {
  crew = try access.own_crew(db, user)
  drivers = access.own_drivers(db, user).map(((email, name)) => Driver { email, name })
  OwnCrew { name: crew.name, drivers: drivers.sorted_by(driver => driver.name.lower_ascii()) }
}

export query employers(user: User, db: State) -> List<Employer> {
  access.employers(db, user).map(id => Employer { id, name: db.crew_name(id) })
}

export mutation start(user: User, edit db: State, name: Name) {
  if access.own_crew(db, user) is not none { fail calls.invalid("You already run a crew.") }
  db.crews.insert(user.id, Crew { name })
}

export mutation rename(user: User, edit db: State, change: Edit<Name>) -> Name {
  access.check_runs_a_crew(db, user)
  name = change.over(db.crew_name(user.id))
  db.crews.put(user.id, Crew { name })
  name
}

export mutation add_driver(user: User, edit db: State, name: Name, email: TypedAddress) {
  access.check_runs_a_crew(db, user)
  driver = address.of(email)
  if db.drivers.has((user.id, driver)) or db.addresses.get(user.id) == driver {
    fail calls.invalid("That address is already on your crew.", field: "email")
  }

  db.drivers.insert((user.id, driver), name)
}

export mutation remove_driver(user: User, edit db: State, email: Text) {
  access.check_runs_a_crew(db, user)
  db.drivers.remove((user.id, address.of(email)))
}

export mutation leave(user: User, edit db: State, crew_id: Text) {
  if db.addresses.get(user.id) is some(driver) { db.drivers.remove((crew_id, driver)) }
}
