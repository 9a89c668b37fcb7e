// Who may see and do what. Queries and mutations get their rows from these functions, and don't
// test the user themselves.
import server/backend { User }
import ./state { Crew, State }

pub fn own_crew(db: State, user: User) -> Crew? { db.crews.get(user.id) }
