// These tests break each rule in `State.rules` on purpose. The mutations never do, so nothing else
// would notice if a rule were weakened or removed.
import ./correction { NamedPounds }
import ./field { Share }
import ./load { Portion }
import ./settlement { Party }

const toms_share = 10
const cys_share = 20

// Ann runs a crew, Bo drives for it, and Cy has a third of its field. Bo has load 1 on the road.
fn one_load_out() -> State {
  var before = State {}
  before.crews.insert("ann", Crew { name: "Ann's" })
  for name in ["ann", "bo", "cy"] { before.addresses.insert(name, "{name}@example.com") }
  before.names.insert("bo", "Bo Larsen")
  before.drivers.insert(("ann", "bo@example.com"), "Bo")
  before.fields.insert("north", Private("ann", north()))
  before.put_load("north", on_road(1, "bo", toms_share))
  before
}

// The same, once load 1 has been weighed.
fn one_load_in() -> State {
  var before = one_load_out()
  before.set_status(:weighed)
  before
}

// Returns the name of the first rule that `user_id` would break by this edit.
fn rule_broken(before: State, user_id: Str, role: Int = 0, make_edit: fn(edit State)) -> Text? {
  var after = copy before, tx = saved_state.fake_tx(user_id, Moment.epoch(), role)
  make_edit(edit after)
  saved_state.run_rules(before, after, edit tx)
  tx.broken_rule.map(error => "{error.text()}")
}

fn is_allowed(user_id: Str, role: Int = 0, make_edit: fn(edit State)) -> Bool {
  rule_broken(one_load_out(), user_id, role, make_edit) is none
}

fn north() -> Field {
  shares: List<Share> = [
    Share { id: toms_share, name: "Tom", parts: 2, address: none, deliver_to: "" },
    Share { id: cys_share, name: "Cy", parts: 1, address: "cy@example.com", deliver_to: "" },
  ]

  Field { name: "North", crop: :wheat, usual_load: 50_000, shares }
}

fn on_road(number: Int, taken_by: Str, share_id: Int) -> Load {
  portions: List<Portion> = [Portion { share_id, pounds: 50_000 }]
  Load { number, taken_by, driver: "Someone", taken_at: Moment.epoch(), status: :on_road, portions }
}

fn missed(number: Int, taken_by: Str) -> Load {
  Load { ..on_road(number, taken_by, toms_share), status: :weighed, is_missed: true }
}

fn rule_against(user_id: Str, before: State, saved: Load) -> Text? {
  rule_broken(before, user_id, current => current.put_load("north", saved))
}

fn may_save(user_id: Str, saved: Load) -> Bool {
  rule_against(user_id, one_load_out(), saved) is none
}

test "only staff can set someone else's name" {
  expect is_allowed("ann", current => current.names.put("ann", "Ann"))
  expect not is_allowed("bo", current => current.names.put("ann", "Ann"))
  expect is_allowed("bo", Role.staff.rank(), current => current.names.put("ann", "Ann"))
}

test "only its boss can change a crew" {
  expect is_allowed("ann", current => current.crews.put("ann", Crew { name: "Renamed" }))
  expect not is_allowed("bo", current => current.crews.put("ann", Crew { name: "Renamed" }))
  expect not is_allowed("bo", current => current.crews.remove("ann"))
}

test "nobody can take over someone else's address" {
  expect not is_allowed("cy", current => current.addresses.put("cy", "bo@example.com"))
}

test "the boss chooses the drivers, who may leave" {
  expect is_allowed("ann", current => current.drivers.put(("ann", "cy@example.com"), "Cy"))
  expect not is_allowed(
    each("bo", "cy"),
    current => current.drivers.put(("ann", "cy@example.com"), "Cy"),
  )
  expect is_allowed(each("ann", "bo"), current => current.drivers.remove(("ann", "bo@example.com")))
  expect not is_allowed("cy", current => current.drivers.remove(("ann", "bo@example.com")))
}

test "people hide crews only for themselves, and not their own" {
  expect is_allowed("cy", current => current.hidden_crews.put(("cy", "ann"), ()))
  expect not is_allowed("ann", current => current.hidden_crews.put((each("cy", "ann"), "ann"), ()))

  var before = one_load_out()
  before.hidden_crews.put(("cy", "ann"), ())
  expect rule_broken(before, "cy", current => current.hidden_crews.remove(("cy", "ann"))) is none
  expect rule_broken(before, "ann", current => current.hidden_crews.remove(("cy", "ann")))
    == "people hide crews only for themselves, and not their own"
}

test "only the boss can change a field's terms" {
  var edited = north()
  edited.shares[1].parts = 9
  expect is_allowed("ann", current => current.fields.put("north", Private("ann", edited)))
  other = each("bo", "cy")
  expect not is_allowed(other, current => current.fields.put("north", Private("ann", edited)))
  expect not is_allowed(other, current => current.fields.put("north", Private(other, north())))
  expect not is_allowed(other, current => current.fields.put("south", Private("ann", north())))
  expect not is_allowed(other, current => current.fields.remove("north"))
}

test "only its driver or the boss can enter or change a load" {
  expect rule_against("bo", one_load_in(), on_road(2, "bo", cys_share)) is none
  expect rule_against("bo", one_load_in(), on_road(2, "ann", cys_share))
    == "only its driver or the boss can enter or change a load"
  expect not may_save("cy", on_road(2, "cy", cys_share))

  weighed = Load { ..on_road(1, "bo", toms_share), status: :weighed }
  expect may_save(each("ann", "bo"), weighed) and not may_save("cy", weighed)

  var before = one_load_out()
  anns = on_road(2, "ann", cys_share)
  before.put_load("north", anns)
  expect rule_against("bo", before, Load { ..anns, status: each(:weighed, :canceled) })
    == "only its driver or the boss can enter or change a load"
}

test "the next load goes to the owner who is furthest below" {
  expect may_save("ann", on_road(2, "ann", cys_share))
  expect not may_save("ann", on_road(2, "ann", toms_share))
}

// Whether Ann may finish the field with a load 2 that has these pounds under these shares.
fn may_end_with(split: [(Int, Int)]) -> Bool {
  portions = split.map(((share_id, pounds)) => Portion { share_id, pounds })
  is_allowed("ann", current => {
    current.put_field("north", "ann", Field { ..north(), stage: :ended_by_load(2) })
    current.put_load("north", Load { ..on_road(2, "ann", cys_share), portions })
  })
}

test "the load that finishes a field has the split that's due" {
  expect may_end_with([(toms_share, 10_000), (cys_share, 30_000)])
  expect may_end_with([(cys_share, 20_000)])
  expect not may_end_with([(toms_share, 10_001), (cys_share, 29_999)])
  expect not may_end_with([(each(toms_share, cys_share), 40_000)])
  expect not may_end_with([])
}

test "a load is never erased, or made an estimate again" {
  expect not is_allowed("ann", current => current.loads.remove(("north", 1)))
  expect not may_save("ann", on_road(1, "bo", cys_share))
  expect not may_become(:weighed, :on_road) and not may_become(:canceled, each(:on_road, :weighed))
}

test "every pound is under the name of one of the field's owners" {
  expect not may_save("ann", Load { ..on_road(1, "bo", 99), status: :weighed })
  expect not is_allowed("ann", current => current.fields.remove("north"))

  var without_tom = north()
  _ = without_tom.shares.remove(0)
  expect not is_allowed("ann", current => current.fields.put("north", Private("ann", without_tom)))
}

test "a ticket's number is used once in a field" {
  first = Load { ..on_road(1, "bo", toms_share), status: :weighed, ticket: "É7" }
  second = Load { ..missed(2, "bo"), ticket: "é7" }
  var before = one_load_out()
  before.put_load("north", first)
  expect rule_against("ann", before, Load { ..second, ticket: each("É8", "") }) is none
  expect rule_against("ann", before, second) == "a ticket's number is used once in a field"

  // If two are saved already, either can be canceled.
  before.put_load("north", second)
  expect rule_against("ann", before, Load { ..each(first, second), status: :canceled }) is none
}

test "nobody takes a load from a finished field" {
  var saved = State {}
  saved.put_field("north", "ann", north())
  expect is_steered(saved, saved, "north", on_road(1, "bo", toms_share))
  saved.set_stage(:ended_by_boss)
  expect not is_steered(saved, saved, "north", on_road(1, "bo", toms_share))
}

fn State.set_stage(edit self, stage: Stage) {
  @put_field("north", "ann", Field { ..north(), stage })
}

// Gives Bo's load 1 this status.
fn State.set_status(edit self, status: load.Status) {
  @put_load("north", Load { ..on_road(1, "bo", toms_share), status })
}

const stage_rule = "a driver finishes or reopens a field only by its last load"

test "a driver finishes a field only by taking its last load" {
  portions: List<Portion> = [Portion { share_id: cys_share, pounds: 20_000 }]
  last = Load { ..on_road(2, "bo", cys_share), portions }
  status = each(load.Status.on_road, :weighed)
  broken = rule_broken(one_load_in(), "bo", current => {
    current.set_stage(:ended_by_load(2))
    current.put_load("north", Load { ..last, status })
  })

  expect if status is :on_road { broken is none } else { broken == stage_rule }
}

test "only the boss finishes a field without a load" {
  expect is_allowed("ann", current => current.set_stage(:ended_by_boss))
  expect not is_allowed("cy", current => current.set_stage(:ended_by_boss))
  expect not is_allowed("ann", current => current.set_stage(:ended_by_load(2)))
  stage = each(Stage.ended_by_boss, :ended_by_load(1), :ended_by_load(2))
  expect rule_broken(one_load_out(), "bo", current => current.set_stage(stage)) == stage_rule
}

test "a driver reopens a field only by canceling its last load, which always does" {
  var ended = one_load_out()
  stage = each(Stage.ended_by_load(1), :ended_by_load(2), :ended_by_boss)
  ended.set_stage(stage)
  expect rule_broken(ended, "ann", current => current.set_stage(:cutting)) is none
  expect rule_broken(ended, "bo", current => current.set_stage(:cutting)) == stage_rule

  by_canceling = rule_broken(ended, "bo", current => current.set_status(:canceled))
  by_both = rule_broken(ended, "bo", current => {
    current.set_status(:canceled)
    current.set_stage(:cutting)
  })

  if stage == :ended_by_load(1) {
    expect by_both is none and by_canceling == "canceling the last load reopens its field"
  } else {
    expect by_both == stage_rule and by_canceling is none
  }
}

test "only the boss can cancel a weighed load" {
  expect is_allowed("bo", current => current.set_status(:canceled))
  expect rule_broken(one_load_in(), "ann", current => current.set_status(:canceled)) is none
  expect rule_broken(one_load_in(), "bo", current => current.set_status(:canceled))
    == "only the boss can cancel a weighed load"
}

test "a driver with a load on the road adds no other, not even as a ticket" {
  second = each(on_road(2, "bo", cys_share), missed(2, "bo"))
  expect rule_against("bo", one_load_in(), second) is none
  expect rule_against("bo", one_load_out(), second)
    == "a driver with a load on the road adds no other"
}

test "no load is taken for a driver who has one on the road, whoever takes either" {
  rule = "no load is taken for a driver who has one on the road"
  for_bo = Load { ..on_road(2, "ann", cys_share), driver: each("bo", "Bo Larsen") }
  expect rule_against("ann", one_load_in(), for_bo) is none
  expect rule_against("ann", one_load_out(), for_bo) == rule
  expect may_save("ann", Load { ..for_bo, is_for_boss: true })

  var before = one_load_in()
  before.put_load("north", for_bo)
  expect rule_against("bo", before, on_road(3, "bo", toms_share)) == rule
  expect rule_against("ann", before, Load { ..on_road(3, "ann", toms_share), driver: "Bo" }) == rule
  expect rule_against("ann", before, on_road(3, "ann", toms_share)) is none
}

test "a load that's added already weighed is marked as missed" {
  added = each(on_road(2, "bo", cys_share), missed(2, "bo"))
  expect rule_against("bo", one_load_in(), Load { ..added, is_missed: not added.is_missed })
    == "a load that's added already weighed is marked as missed"
}

test "a missed ticket waits for its driver's load, whoever enters either" {
  var before = one_load_in()
  before.put_load("north", Load { ..on_road(2, "ann", cys_share), driver: each("bo", "Bo Larsen") })
  user_id = each("ann", "bo")
  expect rule_against(user_id, before, missed(3, user_id)) is none
  expect rule_against(user_id, before, Load {
    ..missed(3, user_id),
    driver: each("Bo", "BO LARSEN"),
  }) == "a missed ticket waits for its driver's load"
}

test "a load's record is never changed quietly" {
  saved = Load { ..on_road(1, "bo", toms_share), status: :weighed }
  moved = Load { ..on_road(1, "bo", cys_share), status: :weighed }
  corrected = Load { ..moved, is_corrected: true }
  expect rule_against("bo", one_load_out(), moved) is none
  expect rule_against_correcting(toms_ticket()) is none
  for quiet in [
    moved,
    Load { ..saved, ticket: "A7" },
    Load { ..moved, status: :canceled },
    Load { ..corrected, taken_by: "ann" },
    Load { ..corrected, driver: "Gus" },
    Load { ..corrected, is_missed: true },
    Load { ..corrected, is_for_boss: true },
    Load { ..corrected, taken_at: Moment.epoch() + 1h },
  ] {
    expect rule_against("ann", one_load_in(), quiet) == "a load's record is never changed quietly"
  }
}

// What load 1's ticket said, as it's kept when Bo corrects that.
fn toms_ticket() -> Correction {
  portions: List<NamedPounds> = [NamedPounds { name: "Tom", pounds: 50_000 }]
  Correction { ticket: "", portions, corrected_by: "Bo Larsen", corrected_at: Moment.epoch() }
}

fn rule_against_correcting(kept: Correction?) -> Text? {
  rule_broken(one_load_in(), "bo", current => {
    current.put_load("north", Load {
      ..on_road(1, "bo", cys_share),
      status: :weighed,
      is_corrected: true,
    })

    if kept is some(row) {
      current.corrections.put(("north", 1, 1), Private("north", row))
    }
  })
}

test "a correction keeps the figures that it replaces" {
  rule = "a correction keeps the figures that it replaces"
  expect rule_against_correcting(none) == rule
  for wrong in [
    Correction { ..toms_ticket(), ticket: "A7" },
    Correction { ..toms_ticket(), portions: [] },
    Correction { ..toms_ticket(), portions: [NamedPounds { name: "Cy", pounds: 50_000 }] },
    Correction { ..toms_ticket(), portions: [NamedPounds { name: "Tom", pounds: 1 }] },
    Correction { ..toms_ticket(), corrected_by: "Ann" },
    Correction { ..toms_ticket(), corrected_at: Moment.epoch() + 1h },
  ] {
    expect rule_against_correcting(wrong) == rule
  }
}

test "earlier figures are never lost, altered or made up" {
  rule = "earlier figures are never lost, altered or made up"
  var before = one_load_in()
  before.corrections.put(("north", 1, 1), Private("north", toms_ticket()))
  other = Private("north", Correction { ..toms_ticket(), ticket: "A7" })
  expect rule_broken(before, "ann", current => current.corrections.remove(("north", 1, 1))) == rule
  order = each(1, 2)
  expect rule_broken(before, "ann", current => current.corrections.put(("north", 1, order), other))
    == rule
}

// ## Settlements

// North is finished with all 50,000 lb under Tom's name, so he owes Cy 16,667 lb.
fn uneven() -> State {
  var before = one_load_in()
  before.set_stage(:ended_by_boss)
  before
}

fn tom_pays(pounds: Int) -> Settlement {
  Settlement {
    kind: :paid(""),
    debtor: Party { share_id: toms_share, name: "Tom" },
    creditor: Party { share_id: cys_share, name: "Cy" },
    pounds,
    recorded_by: "Ann",
    recorded_at: Moment.epoch(),
  }
}

// The same, once Tom has paid 10,000 lb of that.
fn partly_paid() -> State {
  var before = uneven()
  before.add_settlement("north", tom_pays(10_000))
  before
}

fn rule_against_settling(before: State, added: Settlement, user_id: Str = "ann") -> Text? {
  rule_broken(before, user_id, current => current.add_settlement("north", added))
}

test "only the boss settles a field" {
  expect rule_against_settling(uneven(), tom_pays(1)) is none
  expect rule_against_settling(uneven(), tom_pays(1), each("bo", "cy"))
    == "only the boss settles a field"
}

test "a settlement takes neither owner past their fair share" {
  rule = "a settlement takes neither owner past their fair share"
  expect rule_against_settling(partly_paid(), tom_pays(6_667)) is none
  expect rule_against_settling(partly_paid(), tom_pays(6_668)) == rule

  one = tom_pays(1)
  for wrong in [
    Settlement { ..one, debtor: one.creditor },
    Settlement { ..one, creditor: one.debtor },
  ] {
    expect rule_against_settling(uneven(), wrong) == rule
  }

  // Until every ticket is in, nobody knows what those shares are.
  var waiting = one_load_out()
  waiting.set_stage(:ended_by_boss)
  expect rule_against_settling(each(waiting, one_load_in()), one) == rule
}

fn undone(saved: Settlement) -> Settlement { Settlement { ..saved, undone_at: Moment.epoch() } }

fn rule_against_changing(before: State, saved: Settlement, user_id: Str = "ann") -> Text? {
  rule_broken(before, user_id, current => current.put_settlement("north", 1, saved))
}

test "a settlement may be undone, but never edited or erased" {
  rule = "a settlement may be undone, but never edited or erased"
  paid = tom_pays(10_000)
  expect rule_against_changing(partly_paid(), undone(paid)) is none
  expect rule_against_changing(partly_paid(), undone(paid), "bo") == "only the boss settles a field"
  backdated = Settlement { ..paid, undone_at: Moment.epoch() - 1h }
  expect rule_against_changing(partly_paid(), undone(tom_pays(1))) == rule
  expect rule_against_changing(partly_paid(), backdated) == rule
  expect rule_against_settling(uneven(), undone(paid)) == rule

  var taken_back = uneven()
  taken_back.add_settlement("north", backdated)
  for again in [paid, undone(paid)] { expect rule_against_changing(taken_back, again) == rule }

  expect rule_broken(partly_paid(), "ann", current => current.settlements.remove(("north", 1)))
    == rule
  (number, other) = (each(1, 3), Private("north", tom_pays(1)))
  expect rule_broken(
    partly_paid(),
    "ann",
    current => current.settlements.put(("north", number), other),
  ) == rule
}

test "the next load's name counts settlements" {
  var before = uneven()
  before.add_settlement("north", tom_pays(16_667))
  before.set_stage(:cutting)
  expect rule_against("ann", before, on_road(2, "ann", toms_share)) is none
  expect rule_against("ann", before, on_road(2, "ann", cys_share)) is not none
}

// The two halves of a carry of 10,000 lb from North to South, which has the same owners.
fn sent_south() -> Settlement {
  Settlement { ..tom_pays(10_000), kind: :carried_out(Place { field_id: "south", number: 1 }) }
}

fn received_from_north() -> Settlement {
  Settlement { ..tom_pays(10_000), kind: :carried_in(Place { field_id: "north", number: 1 }) }
}

fn State.save_halves(edit self, in_north: Settlement?, in_south: Settlement?) {
  if in_north is some(half) { @put_settlement("north", 1, half) }
  if in_south is some(half) { @put_settlement("south", 1, half) }
}

test "a carry counts in both of its fields or in neither" {
  rule = "a carry counts in both of its fields or in neither"
  (sent, received) = (sent_south(), received_from_north())
  var before = uneven()
  before.put_field("south", "ann", north())
  expect rule_broken(before, "ann", current => current.save_halves(sent, received)) is none
  expect rule_broken(before, "ann", current => current.save_halves(sent, none)) == rule
  expect rule_broken(before, "ann", current => current.save_halves(none, received)) == rule
  smaller = Settlement { ..received, pounds: 1 }
  expect rule_broken(before, "ann", current => current.save_halves(sent, smaller)) == rule
  also_received = Settlement { ..sent, kind: :carried_in(Place { field_id: "south", number: 1 }) }
  expect rule_broken(before, "ann", current => current.save_halves(also_received, received)) == rule

  before.save_halves(sent, received)
  expect rule_broken(before, "ann", current => current.save_halves(undone(sent), undone(received)))
    is none
  expect rule_broken(before, "ann", current => current.save_halves(undone(sent), none)) == rule
  expect rule_broken(before, "ann", current => current.save_halves(none, undone(received))) == rule
}

test "a settlement keeps its field, its owners and a carry's crop" {
  rule = "a settlement keeps its field, its owners and a carry's crop"
  var carried = uneven(), taken_back = uneven(), without_one = north()
  carried.put_field("south", "ann", north())
  carried.save_halves(sent_south(), received_from_north())
  taken_back.put_field("south", "ann", north())
  taken_back.save_halves(undone(sent_south()), undone(received_from_north()))
  _ = without_one.shares.remove(each(0, 1))
  for edited in [without_one, Field { ..north(), crop: :corn }] {
    expect rule_broken(carried, "ann", current => current.put_field("south", "ann", edited)) == rule
    expect rule_broken(taken_back, "ann", current => current.put_field("south", "ann", edited))
      is none
  }

  expect rule_broken(taken_back, "ann", current => current.fields.remove("south")) == rule
}

test "a settlement is between its field's owners" {
  rule = "a settlement is between its field's owners"
  (nobody, received) = (Party { share_id: 99, name: "Nobody" }, received_from_north())
  expect rule_against_settling(uneven(), Settlement { ..tom_pays(1), creditor: nobody }) == rule

  var before = uneven()
  before.put_field("south", "ann", north())
  stray =
    each(Settlement { ..received, debtor: nobody }, Settlement { ..received, creditor: nobody })
  expect rule_broken(before, "ann", current => current.save_halves(sent_south(), stray)) == rule
}
