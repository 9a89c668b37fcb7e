// Anyone can enter anyone's address on a field, so people choose whose fields they're shown.
import calls
import server/backend { User }
import ./access
import ./account
import ./state { State }

pub data ListedCrew { key id: Text, name: Text, boss: Text, field_count: Int, is_hidden: Bool }

// The crews that the user drives for or has a share with, apart from their own.
export query crews(user: User, db: State) -> List<ListedCrew> {
  listed = access.fields_by_crew(db, user).map((id, field_ids) => ListedCrew {
    id,
    name: db.crew_name(id),
    boss: account.name_of(db, id),
    field_count: field_ids.size,
    is_hidden: access.has_hidden(db, user, id),
  })

  others = listed.filter(crew => access.may_hide(db, user, crew.id))
  others.sorted_by(crew => (crew.name.lower_ascii(), crew.boss.lower_ascii()))
}

export mutation set_hidden(user: User, edit db: State, crew_id: Text, is_hidden: Bool) {
  claim succeeds == (crew_id != user.id and (old db).crews.row(crew_id) is not none)

  // Only this one choice changes, and so nobody's shares or access do.
  claim if succeeds {
    (db.hidden_crews.row((user.id, crew_id)) is not none) == is_hidden
  }

  claim db.hidden_crews.differs_only_at((old db).hidden_crews, (user.id, crew_id))
  claim identical(db, State { ..old db, hidden_crews: db.hidden_crews })

  if not access.may_hide(db, user, crew_id) {
    fail calls.invalid("You can only hide a crew that someone else runs.")
  }

  key = (user.id, crew_id)
  if is_hidden { db.hidden_crews.put(key, ()) } else { db.hidden_crews.remove(key) }
}
