// How a field ends: a driver takes its last load, which is split, or the boss says that it's done.
import server/backend { Tx, User }
import ./access
import ./field { Field, Stage, Weight }
import ./hauling
import ./load { Load }
import ./state { Name, State }

export mutation take_last(
  user: User,
  edit db: State,
  edit tx: Tx,
  id: Text,
  estimate: Weight,
  driver: Name? = none,
) {
  // One load is added, at the driver's estimate, and it ends the field. The rules say how it's
  // split.
  spec number = (old db).load_count(id) + 1
  claim if succeeds {
    db.load_at(id, number) is some(taken)
      and taken.status is :on_road
      and hauling.is_listed_truly(taken, old db, user.id, id, driver)
      and taken.portions.sum(portion => portion.pounds) == estimate
      and db.field_at(id)?.stage == :ended_by_load(taken.number)
      and db.changed_only_load(old db, id, number)
  }

  claim if succeeds {
    (old db).field_at(id) is some(terms)
      and db.field_at(id) == Field { ..terms, stage: :ended_by_load(number) }
      and db.boss_at(id) == (old db).boss_at(id)
      and db.fields.differs_only_at((old db).fields, id)
      and (old db).is_on_crew(user.id, id)
  }

  claim succeeds == hauling.may_take(old db, user.id, id, driver)

  viewer = access.field_to_haul(db, user, id)
  loads = viewer.loads(db)
  started = hauling.leaving_load(db, viewer, loads, tx.now, driver)
  portions = load.last_portions(viewer.field, loads, viewer.settlements(db), estimate)
  last = Load { ..started, portions }
  db.put_field(id, viewer.crew_id, Field { ..viewer.field, stage: :ended_by_load(last.number) })
  db.put_load(id, last)
}

export mutation set_finished(user: User, edit db: State, id: Text, is_finished: Bool) {
  viewer = access.field_to_manage(db, user, id)
  if viewer.field.is_finished() == is_finished { return }
  stage: Stage = if is_finished { :ended_by_boss } else { :cutting }
  db.put_field(id, viewer.crew_id, Field { ..viewer.field, stage })
}
