// What the crew does as trucks leave a field.
import calls
import server/backend { Tx, User }
import ./access { Viewer }
import ./field { Field, Weight }
import ./load { Load, Portion }
import ./state { Name, State }

// Returns the id of the share that the load goes to. That's chosen here and not on the page, so two
// drivers who ask at once are each given a name that counts the other's load.
export mutation take_next(
  user: User,
  edit db: State,
  edit tx: Tx,
  id: Text,
  estimate: Weight,
  driver: Name? = none,
) -> Int {
  // One load is added, at the driver's estimate and under the name that they're told.
  spec number = (old db).load_count(id) + 1
  claim if succeeds {
    db.load_at(id, number) is some(taken)
      and taken.status is :on_road
      and taken.portions == [Portion { share_id: result, pounds: estimate }]
      and db.changed_only_load(old db, id, number)
  }

  claim if succeeds {
    (old db).field_at(id) is some(terms)
      and result == load.next_share_id(terms, (old db).loads_at(id), (old db).settlements_at(id))
  }

  claim if driver is none { succeeds == may_take(old db, user.id, id) }

  viewer = access.field_to_haul(db, user, id)
  check_is_cutting(viewer.field)
  share_id = load.next_share_id(viewer.field, viewer.loads(db), viewer.settlements(db))
  portions: List<Portion> = [Portion { share_id, pounds: estimate }]
  db.put_load(id, Load { ..new_load(db, viewer, tx.now, driver), portions })
  share_id
}

// What the claims mean by someone who may take a load now.
pub spec fn may_take(db: State, user_id: Str, id: Str) -> Bool {
  db.is_on_crew(user_id, id)
    and db.field_at(id)?.stage == :cutting
    and (db.boss_at(id) == user_id
      or not db.loads_at(id).any(it => it.status is :on_road and it.taken_by == user_id))
}

pub fn check_is_cutting(field: Field) {
  if field.is_finished() {
    fail calls.invalid("This field is finished. If there's more to haul, the boss can reopen it.")
  }
}

// Starts a load, which isn't under anyone's name yet.
pub fn new_load(db: State, viewer: Viewer, now: Moment, driver: Name?) -> Load {
  // This stops a second tap, or a second phone, from counting one truck twice.
  if viewer.load_to_weigh_first(viewer.loads(db)) is some(number) {
    fail calls.invalid(
      "Your load {number} is still on the road. Enter its ticket or cancel it first."
    )
  }

  Load {
    number: db.next_load_number(viewer.field_id()),
    taken_by: viewer.user_id,
    driver: viewer.driver_name(db, driver),
    taken_at: now,
    status: :on_road,
    is_for_boss: viewer.may_manage() and driver is none,
  }
}
