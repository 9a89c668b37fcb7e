// What the crew does as trucks leave a field.
import calls
import server/backend { Tx, User }
import ./access { Viewer }
import ./field { Weight }
import ./load { Load, Portion }
import ./loads_out
import ./roster
import ./state { Name, State }

// Returns the id of the share that the load goes to. That's chosen here and not on the page, so two
// drivers who ask at once are each given a name that counts the other's load.
export mutation take_next(
  user: User,
  edit db: State,
  edit tx: Tx,
  id: Text,
  estimate: Weight,
  driver: Name? = none,
) -> Int {
  // One load is added, at the driver's estimate and under the name that they're told.
  spec number = (old db).load_count(id) + 1
  claim if succeeds {
    db.load_at(id, number) is some(taken)
      and taken.status is :on_road
      and is_listed_truly(taken, old db, user.id, id, driver)
      and taken.portions == [Portion { share_id: result, pounds: estimate }]
      and db.changed_only_load(old db, id, number)
  }

  claim if succeeds {
    (old db).field_at(id) is some(terms)
      and result == load.next_share_id(terms, (old db).loads_at(id), (old db).settlements_at(id))
  }

  claim succeeds == may_take(old db, user.id, id, driver)

  viewer = access.field_to_haul(db, user, id)
  loads = viewer.loads(db)
  started = leaving_load(db, viewer, loads, tx.now, driver)
  share_id = load.next_share_id(viewer.field, loads, viewer.settlements(db))
  portions: List<Portion> = [Portion { share_id, pounds: estimate }]
  db.put_load(id, Load { ..started, portions })
  share_id
}

// What the claims mean by someone who may take a load now, for themselves or for whoever is
// `named`.
pub spec fn may_take(db: State, user_id: Str, id: Str, named: Name?) -> Bool {
  (some(crew_id), some(own)) = (db.boss_at(id), db.addresses.row(user_id)) else return false
  if not db.is_on_crew(user_id, id) or db.field_at(id)?.stage != :cutting { return false }
  if user_id != crew_id { return named is none and is_back(db, id, crew_id, own) }
  name = named else return true
  every driver: Text {
    not roster.goes_by(db, crew_id, driver, name) or is_back(db, id, crew_id, driver)
  }
}

spec fn is_back(db: State, id: Str, crew_id: Str, driver: Str) -> Bool {
  not db.loads_at(id).any(it => loads_out.is_out_for(db, crew_id, driver, it))
}

// What the claims mean by a load that says whom it's for, and so will hold up their next.
pub spec fn is_listed_truly(taken: Load, db: State, user_id: Str, id: Str, named: Name?) -> Bool {
  taken.taken_by == user_id
    and taken.is_for_boss == (db.boss_at(id) == user_id and named is none)
    and (named is none or named == taken.driver)
}

// Starts a load that's leaving the field now, whole or last.
pub fn leaving_load(db: State, viewer: Viewer, loads: [Load], now: Moment, driver: Name?) -> Load {
  loads_out.check_none_entered_by(viewer, loads)
  started = new_load(db, viewer, now, driver)
  loads_out.check_none_for_same_driver(db, viewer, loads, started)
  if viewer.field.is_finished() {
    fail calls.invalid("This field is finished. If there's more to haul, the boss can reopen it.")
  }

  started
}

// Starts a load, which isn't under anyone's name yet.
pub fn new_load(db: State, viewer: Viewer, now: Moment, driver: Name?) -> Load {
  Load {
    number: db.next_load_number(viewer.field_id()),
    taken_by: viewer.user_id,
    driver: viewer.driver_name(db, driver),
    taken_at: now,
    status: :on_road,
    is_for_boss: viewer.may_manage() and driver is none,
  }
}
