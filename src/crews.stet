// A boss's own crew.
import calls
import server/backend { User }
import ./access
import ./state { Crew, State }

pub type Name = state.Name

export query own_name(user: User, db: State) -> Text? { access.own_crew(db, user)?.name }

export mutation start(user: User, edit db: State, name: Name) {
  if access.own_crew(db, user) is not none { fail calls.invalid("You already run a crew.") }
  db.crews.insert(user.id, Crew { name })
}
