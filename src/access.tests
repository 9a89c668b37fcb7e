import calls { Edit, Seen }
import server/access_test { Customer }
import server/request_search
import server/scenarios { TestClient, anonymous }
import server/two_worlds
import ./account { joined, signed_in }
import ./crews
import ./field_setup { Details }
import ./finishing
import ./hauling
import ./helpers/harvest {
  Harvest, cancel_load, correct_load, delete_field, edit_field, lenas, load_of, north_quarter,
  start_harvest, toms,
}
import ./helpers/uneven { east, lena_to_tom, north, uneven_north }
import ./hiding
import ./main { play }
import ./people { invited }
import ./settling
import ./ticket { Ticket }
import ./weighing

// This fails if a user can see or change what's another's, or use what's only for staff. It finds
// each export by itself.
test "each route keeps users apart" with scenarios {
  set_time_limit(5m)
  access_test.run(play, set_up_users, [
    :shared("/_calls/account/join"),
    :shared("/_calls/reset/*"),

    // Anyone may hide a crew that they don't run, which changes only their own first screen.
    :shared_input("POST /_calls/hiding/set_hidden", "crew_id"),
    :outlives_removal("POST /_calls/hiding/set_hidden"),
  ])
}

test "no request breaks a rule or crashes" (seed: request_search.Seed) with scenarios {
  set_time_limit(5m)
  request_search.run(play, seed, set_up_users)
}

// The next tests each play a scene twice, changing only a secret, and fail if any route then sends
// an outsider something different.
test "an owner can't tell what's hauled from a field in which they have no share" with scenarios {
  set_time_limit(5m)
  two_worlds.run(play, worlds => {
    Harvest { ann, bo, lena, id, .. } = start_harvest()

    // This gives her field a year, so that Tom's total for it could give the other away.
    ann.send(Server.weighing.add_missed(id, lenas(50_000)))
    other = ann.send(Server.field_setup.add(owned_by("max")))
    _ = worlds.secretly(
      owner: bo,
      outsiders: [lena, signed_in("admin"), anonymous()],
      () => bo.post_call(Server.hauling.take_next(other, 51_234)),
    )

    made_up = toms(100)
    _ = lena.post_call(Server.weighing.weigh(other, 1, made_up))
    _ = lena.post_call(Server.weighing.add_missed(other, made_up))
    _ = lena.post_call(Server.field_setup.delete(other, Seen.of(owned_by("max"))))
  })
}

test "an outsider can't tell whether a field exists, even with its id" with scenarios {
  set_time_limit(5m)
  two_worlds.run(play, worlds => {
    Harvest { ann, lena, id, .. } = start_harvest()
    lena.send(Server.crews.start("Lena's"))
    _ = ann.send(Server.hauling.take_next(id, 50_000))
    other = ann.send(Server.field_setup.add(owned_by("max")))
    _ = worlds.secretly(
      owner: ann,
      outsiders: [lena, signed_in("admin"), anonymous()],
      () => ann.post_call(Server.field_setup.delete(other, Seen.of(owned_by("max")))),
    )

    seen = load_of(lena, id, 1)
    _ = lena.post_call(Server.weighing.cancel(other, Seen.of(seen)))
    _ = lena.post_call(Server.weighing.correct(other, 1, Edit.of(seen.ticket, seen.ticket)))
    _ = lena.post_call(Server.weighing.add_missed(other, seen.ticket))
    _ = lena.post_call(Server.field_setup.update(other, Edit.of(owned_by("max"), north_quarter())))
  })
}

test "only the boss can tell what an owner's email address is" with scenarios {
  set_time_limit(5m)
  two_worlds.run(play, worlds => {
    Harvest { ann, bo, lena, id, .. } = start_harvest()
    var first = north_quarter(), second = north_quarter()
    first.owners[0].email = "tom@example.com"
    second.owners[0].email = "tim@example.com"
    _ = worlds.secretly_either(
      owner: ann,
      outsiders: [bo, lena],
      () => ann.post_call(Server.field_setup.update(id, Edit.of(north_quarter(), first))),
      () => ann.post_call(Server.field_setup.update(id, Edit.of(north_quarter(), second))),
    )

    _ = bo.post_call(Server.weighing.add_missed(id, toms(100)))
    _ = bo.post_call(Server.field_setup.update(id, Edit.of(first, first)))
    _ = bo.post_call(Server.field_setup.delete(id, Seen.of(first)))
  })
}

test "an owner can't tell the name of the field that a carry came from" with scenarios {
  set_time_limit(5m)
  two_worlds.run(play, worlds => {
    Harvest { ann, id, .. } = uneven_north()
    (uma, east_id) = (joined("Uma"), ann.send(Server.field_setup.add(east())))
    ann.send(Server.settling.carry(id, lena_to_tom(10_000), east_id))
    renaming = Edit.of(north(), Details { ..north(), name: "Creek Bottom" })
    _ = worlds.secretly(
      owner: ann,
      outsiders: [uma],
      () => ann.post_call(Server.field_setup.update(id, renaming)),
    )
    _ = uma.post_call(Server.settling.undo(east_id, 1))
    _ = uma.post_call(Server.settling.carry(east_id, lena_to_tom(1), id))
  })
}

test "a boss can't tell that their crew has been hidden" with scenarios {
  set_time_limit(5m)
  two_worlds.run(play, worlds => {
    Harvest { ann, bo, lena, .. } = start_harvest()
    crew_id = copy lena.send(Server.hiding.crews())[0].id
    _ = worlds.secretly(
      owner: lena,
      outsiders: [ann, bo],
      () => lena.post_call(Server.hiding.set_hidden(crew_id, true)),
    )
  })
}

test "only staff can tell what a member's email address is" with scenarios {
  set_time_limit(5m)
  two_worlds.run(play, worlds => {
    (admin, (bo, _)) = (signed_in("admin"), invited("bo"))
    _ = worlds.secretly_either(
      owner: admin,
      outsiders: [bo, anonymous()],
      () => admin.post_call(Server.people.invite("Ann", "ann@example.com", :member)),
      () => admin.post_call(Server.people.invite("Ann", "amy@example.com", :member)),
    )
  })
}

// List what a lower role may use after `except`, so that a route that's added later is refused too.
const only_for_admins = """
  /_calls/people/* except /_calls/people/list /_calls/people/invite /_calls/people/withdraw
  /_calls/people/set_disabled
  """

const only_for_the_crew =
  "/_calls/hauling/* /_calls/weighing/* /_calls/finishing/* /_calls/settling/*"

// This is called for each of two users, on one server. If the test can't make an export work, it
// prints a line to add here, and a release waits for that.
fn set_up_users(name: Str) -> Customer {
  (user, signed_out, admin) = (joined(name), joined("old-{name}"), signed_in("admin"))
  expect signed_out.post("/_calls/sign_out", "").status() == 204
  ((clerk, _), (leaver, leaver_id)) =
    (invited("clerk-{name}", :staff), invited("left-{name}", :staff))
  user.send(Server.crews.start("{name}'s crew"))
  for job in ["driver", "left", "fired"] {
    user.send(Server.crews.add_driver("{job}-{name}", "{job}-{name}@example.com"))
  }

  (driver, owner, fired) = (joined("driver-{name}"), joined("owner-{name}"), joined("fired-{name}"))
  set_up_mistaken_field(user, name)
  settled_id = set_up_settlements(user, name)
  id = user.send(Server.field_setup.add(owned_by("owner-{name}")))
  crew_id = copy owner.send(Server.hiding.crews())[0].id
  for is_hidden in [true, false] { owner.send(Server.hiding.set_hidden(crew_id, is_hidden)) }
  set_up_loads(user, name, id)
  user.send(Server.settling.undo(settled_id, 2))
  Customer {
    people: [user, driver, owner],
    staff: [copy admin, copy clerk],
    staff_only: ["/_calls/people/*"],
    refused: [
      (signed_out, "/_calls/account/my_name"),
      (clerk, only_for_admins),
      (owner, only_for_the_crew),
    ],
    leavers: [
      (leaver, admin.new_call(Server.people.set_disabled(leaver_id, true))),
      (fired, user.new_call(Server.crews.remove_driver("fired-{name}@example.com"))),
    ],
  }
}

fn owned_by(landlord: Str) -> Details {
  var details = Details { ..north_quarter(), name: "{landlord}'s field" }
  details.owners[1].email = "{landlord}@example.com"
  details
}

fn set_up_mistaken_field(boss: TestClient, name: Str) {
  id = boss.send(Server.field_setup.add(owned_by(name)))
  edit_field(boss, id, details => { details.crop = :corn })
  delete_field(boss, id)
}

// Leaves the field with a corrected load, a missed one, a canceled one and one on the road.
fn set_up_loads(boss: TestClient, name: Str, id: Str) {
  entered = toms(48_000)
  _ = boss.send(Server.hauling.take_next(id, 50_000))
  boss.send(Server.weighing.weigh(id, 1, entered))
  correct_load(boss, id, 1, Ticket { ..entered, number: name })
  boss.send(Server.weighing.add_missed(id, entered, "helper-{name}"))
  boss.send(Server.finishing.take_last(id, 30_000))
  cancel_load(boss, id, 3)
  _ = boss.send(Server.hauling.take_next(id, 50_000))
}

// Returns a finished field in which some of what's owed has been settled.
fn set_up_settlements(boss: TestClient, name: Str) -> Text {
  id = boss.send(Server.field_setup.add(owned_by("owner-{name}")))
  boss.send(Server.weighing.add_missed(id, lenas(150_000)))
  boss.send(Server.finishing.set_finished(id, true))
  boss.send(Server.settling.pay(id, lena_to_tom(100), "paid-{name}"))
  boss.send(Server.settling.pay(id, lena_to_tom(200)))
  next_id = boss.send(Server.field_setup.add(owned_by("owner-{name}")))
  boss.send(Server.settling.carry(id, lena_to_tom(300), next_id))
  id
}
