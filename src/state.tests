// These tests break each rule in `State.rules` on purpose. The mutations never do, so nothing else
// would notice if a rule were weakened or removed.
import ./field { Share }
import ./load { Portion }

const toms_share = 10
const cys_share = 20

// Returns whether the rules let `user_id` make this edit, starting from a State in which Ann runs
// a crew, Bo drives for it, and Cy has a third of its field. Bo has load 1 on the road.
fn is_allowed(user_id: Str, role: Int = 0, make_edit: fn(edit State)) -> Bool {
  var before = State {}
  before.crews.insert("ann", Crew { name: "Ann's" })
  for name in ["ann", "bo", "cy"] { before.addresses.insert(name, "{name}@example.com") }
  before.drivers.insert(("ann", "bo@example.com"), "Bo")
  before.fields.insert("north", Private("ann", north()))
  before.put_load("north", on_road(1, "bo", toms_share))
  var after = copy before, tx = saved_state.fake_tx(user_id, Moment.epoch(), role)
  make_edit(edit after)
  saved_state.run_rules(before, after, edit tx)
  tx.broken_rule is none  // It's an Error, whose text() is the rule's message, or else its name.
}

fn north() -> Field {
  shares: List<Share> = [
    Share { id: toms_share, name: "Tom", parts: 2, address: none, deliver_to: "" },
    Share { id: cys_share, name: "Cy", parts: 1, address: "cy@example.com", deliver_to: "" },
  ]

  Field { name: "North", crop: :wheat, usual_load: 50_000, shares }
}

fn on_road(number: Int, taken_by: Str, share_id: Int) -> Load {
  portions: List<Portion> = [Portion { share_id, pounds: 50_000 }]
  Load { number, taken_by, driver: "Someone", taken_at: Moment.epoch(), status: :on_road, portions }
}

fn may_save(user_id: Str, saved: Load) -> Bool {
  is_allowed(user_id, current => current.put_load("north", saved))
}

test "only staff can set someone else's name" {
  expect is_allowed("ann", current => current.names.put("ann", "Ann"))
  expect not is_allowed("bo", current => current.names.put("ann", "Ann"))
  expect is_allowed("bo", Role.staff.rank(), current => current.names.put("ann", "Ann"))
}

test "only its boss can change a crew" {
  expect is_allowed("ann", current => current.crews.put("ann", Crew { name: "Renamed" }))
  expect not is_allowed("bo", current => current.crews.put("ann", Crew { name: "Renamed" }))
  expect not is_allowed("bo", current => current.crews.remove("ann"))
}

test "nobody can take over someone else's address" {
  expect not is_allowed("cy", current => current.addresses.put("cy", "bo@example.com"))
}

test "the boss chooses the drivers, who may leave" {
  expect is_allowed("ann", current => current.drivers.put(("ann", "cy@example.com"), "Cy"))
  expect not is_allowed(
    each("bo", "cy"),
    current => current.drivers.put(("ann", "cy@example.com"), "Cy"),
  )
  expect is_allowed(each("ann", "bo"), current => current.drivers.remove(("ann", "bo@example.com")))
  expect not is_allowed("cy", current => current.drivers.remove(("ann", "bo@example.com")))
}

test "only the boss can change a field's terms" {
  var edited = north()
  edited.shares[1].parts = 9
  expect is_allowed("ann", current => current.fields.put("north", Private("ann", edited)))
  other = each("bo", "cy")
  expect not is_allowed(other, current => current.fields.put("north", Private("ann", edited)))
  expect not is_allowed(other, current => current.fields.put("north", Private(other, north())))
  expect not is_allowed(other, current => current.fields.put("south", Private("ann", north())))
  expect not is_allowed(other, current => current.fields.remove("north"))
}

test "only its driver or the boss can enter or change a load" {
  expect may_save("bo", on_road(2, "bo", cys_share))
  expect not may_save("bo", on_road(2, "ann", cys_share))
  expect not may_save("cy", on_road(2, "cy", cys_share))

  weighed = Load { ..on_road(1, "bo", toms_share), status: :weighed }
  expect may_save(each("ann", "bo"), weighed) and not may_save("cy", weighed)
}

test "the next load goes to the owner who is furthest below" {
  expect may_save("ann", on_road(2, "ann", cys_share))
  expect not may_save("ann", on_road(2, "ann", toms_share))
}

// Whether Ann may finish the field with a load 2 that has these pounds under these shares.
fn may_end_with(split: [(Int, Int)]) -> Bool {
  portions = split.map(((share_id, pounds)) => Portion { share_id, pounds })
  is_allowed("ann", current => {
    current.put_field("north", "ann", Field { ..north(), stage: :ended_by_load(2) })
    current.put_load("north", Load { ..on_road(2, "ann", cys_share), portions })
  })
}

test "the load that finishes a field has the split that's due" {
  expect may_end_with([(toms_share, 10_000), (cys_share, 30_000)])
  expect may_end_with([(cys_share, 20_000)])
  expect not may_end_with([(toms_share, 10_001), (cys_share, 29_999)])
  expect not may_end_with([(each(toms_share, cys_share), 40_000)])
  expect not may_end_with([])
}

test "a load is never erased, or made an estimate again" {
  expect not is_allowed("ann", current => current.loads.remove(("north", 1)))
  expect not may_save("ann", on_road(1, "bo", cys_share))
  expect not may_become(:weighed, :on_road) and not may_become(:canceled, each(:on_road, :weighed))
}

test "every pound is under the name of one of the field's owners" {
  expect not may_save("ann", Load { ..on_road(1, "bo", 99), status: :weighed })
  expect not is_allowed("ann", current => current.fields.remove("north"))

  var without_tom = north()
  _ = without_tom.shares.remove(0)
  expect not is_allowed("ann", current => current.fields.put("north", Private("ann", without_tom)))
}

test "a driver can finish a field, and nobody takes a load from it then" {
  finished = Field { ..north(), stage: :ended_by_boss }
  expect is_allowed("bo", current => current.put_field("north", "ann", finished))
  expect not is_allowed("cy", current => current.put_field("north", "ann", finished))

  var saved = State {}
  saved.put_field("north", "ann", north())
  expect is_steered(saved, saved, "north", on_road(1, "bo", toms_share))
  saved.put_field("north", "ann", finished)
  expect not is_steered(saved, saved, "north", on_road(1, "bo", toms_share))
}
