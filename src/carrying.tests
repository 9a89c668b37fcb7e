import tasks
import test_tabs { css }
import server/scenarios { TestClient, kill, start }
import ./account { joined }
import ./board
import ./crews
import ./field_setup { Details }
import ./fields
import ./finishing
import ./hauling
import ./helpers/harvest { Harvest, gaps, load_of, owed }
import ./helpers/uneven { add_west, east, lena_to_tom, north, south, uneven_north }
import ./main { play }
import ./settling
import ./ticket { Ticket }
import ./weighing

with scenarios

test "a carry evens one field, and the other's loads make up the difference" with test_tabs {
  play(() => {
    Harvest { ann, bo, id, .. } = uneven_north()
    south_id = ann.send(Server.field_setup.add(south()))
    tab = bo.open_tab("/fields/{south_id}")
    expect tab.texts(css(".big-name")) == ["lena"]

    ann.send(Server.settling.carry(id, lena_to_tom(10_000), south_id))
    kill()
    start([])
    tab.reload()
    expect gaps(bo, id) == [0, 0] and tab.texts(css(".big-name")) == ["Tom"]
    expect tab.texts(css(".totals strong")) == ["0 lb", "0 lb"]
    expect tab.texts(css(".balance")) == ["10,000 lb over", "10,000 lb short"]
    expect tab.attribute(css(".owner-0 .settled"), "style") == "width: 100%;"
    expect tab.attribute(css(".owner-0 .mark"), "style") == "inset-inline-start: 0%;"
    expect tab.attribute(css(".owner-1 .mark"), "style") == "inset-inline-start: 100%;"
    expect tab.texts(css(".last-load strong")) == ["15,000 lb", "35,000 lb"]
    expect bo.open_tab("/").texts(css(".news > *")) == ["Next load: Tom", "Everyone is even"]

    expect bo.send(Server.hauling.take_next(south_id, 50_000)) == 2
    bo.send(Server.weighing.weigh(south_id, 1, Ticket { pounds: 50_000, under: 2 }))
    bo.send(Server.finishing.take_last(south_id, 40_000))
    last = load_of(bo, south_id, 2).ticket
    expect last.split.map(it => Int(it.pounds)) == [35_000, 5_000]
    bo.send(Server.weighing.weigh(south_id, 2, last))
    expect gaps(bo, south_id) == [0, 0]

    owners =
      bo.send(Server.board.get(id)).field.owners + bo.send(Server.board.get(south_id)).field.owners
    expect ["tom", "lena"].map(
      name => owners.filter(it => it.name.lower_ascii() == name).sum(it => it.weighed)
    ) == [125_000, 85_000]
  })
}

// Adds a field for each reason why North's pounds can't go there, and returns its id and that
// reason.
fn add_unfit_fields(harvest: Harvest) -> List<(Text, Text)> {
  Harvest { ann, lena, id, .. } = harvest
  var without_lena = south(), other_lena = south(), lenas_own = south()
  without_lena.owners[0].name = "Max"
  other_lena.owners[0].email = "other@example.com"
  lenas_own.owners[1].email = "ann@example.com"
  finished = ann.send(Server.field_setup.add(south()))
  ann.send(Server.finishing.set_finished(finished, true))
  lena.send(Server.crews.start("Lena's"))
  not_ours = "Pounds can only be carried to one of your own crew's fields."
  [
    (id, "Pounds can't be carried to the field that they're from."),
    (
      ann.send(Server.field_setup.add(Details { ..south(), crop: :wheat })),
      "South has a different crop, so its pounds aren't worth the same.",
    ),
    (finished, "South is finished, so no load there can make up the difference."),
    (ann.send(Server.field_setup.add(without_lena)), "South has no owner named Lena."),
    (
      ann.send(Server.field_setup.add(other_lena)),
      "Lena has a different email address in South, and so may be someone else.",
    ),
    (lena.send(Server.field_setup.add(south())), not_ours),
    (lena.send(Server.field_setup.add(lenas_own)), not_ours),
    ("no-such-field", not_ours),
  ]
}

test "a carry is refused to a field that doesn't qualify, and for more than is owed" {
  play(() => {
    harvest = uneven_north()
    Harvest { ann, bo, id, .. } = harvest
    for (to_id, why) in add_unfit_fields(harvest) {
      expect ann.send(Server.settling.carry(id, lena_to_tom(10_000), to_id)) fails e
        and e.message == why
    }

    south_id = ann.send(Server.field_setup.add(south()))
    expect ann.send(Server.settling.carry(id, lena_to_tom(10_001), south_id)) fails e
      and e.kind is :invalid
    expect bo.send(Server.settling.carry(id, lena_to_tom(1), south_id)) fails e
      and e.kind is :forbidden
    expect owed(ann, id) == ["Lena owes Tom 10000"]
  })
}

test "the same pounds can't be carried to two fields at once" {
  play(() => {
    Harvest { ann, id, .. } = uneven_north()
    both = [ann.send(Server.field_setup.add(south())), ann.send(Server.field_setup.add(east()))]
    sent = both.map(to_id => Server.settling.carry(id, lena_to_tom(10_000), to_id))
    _ = simulate(only: [], () => tasks.map_index(2, i => ann.post_call(sent[i])))
    expect gaps(ann, id) == [0, 0]
    expect both.map(to_id => gaps(ann, to_id).max() else 0).sorted() == [0, 10_000]
  })
}

test "a carry is undone in both of its fields, from either" {
  play(() => {
    Harvest { ann, id, .. } = uneven_north()
    south_id = ann.send(Server.field_setup.add(south()))
    ann.send(Server.settling.pay(id, lena_to_tom(1_000)))
    ann.send(Server.settling.carry(id, lena_to_tom(9_000), south_id))
    ann.send(
      if each(true, false) {
        Server.settling.undo(id, 2)
      } else {
        Server.settling.undo(south_id, 1)
      }
    )
    expect owed(ann, id) == ["Lena owes Tom 9000"] and gaps(ann, south_id) == [0, 0]
  })
}

test "a carry names its other field only to those who may see that" with test_tabs {
  play(() => {
    Harvest { ann, lena, id, .. } = uneven_north()
    east_id = ann.send(Server.field_setup.add(east()))
    ann.send(Server.settling.carry(id, lena_to_tom(10_000), east_id))
    tab = lena.open_tab("/fields/{east_id}")
    expect tab.texts(css(".what p")) == ["10,000 lb owed by Lena to Tom was carried in from North"]
    tab.click("North")
    expect tab.texts(css(".what p")) == ["10,000 lb owed by Lena to Tom was carried to East"]

    uma = joined("Uma")
    umas = uma.open_tab("/fields/{east_id}")
    expect umas.texts(css(".balance")) == ["10,000 lb short", "10,000 lb over", "Even"]
    expect umas.texts(css(".what p"))
      == ["10,000 lb owed by Lena to Tom was carried in from another field"]
    for reply in [uma.post_call(Server.board.get(east_id)), uma.post_call(Server.fields.list())] {
      expect reply.contains("East") and not reply.contains("North") and not reply.contains(id)
    }
  })
}

test "the boss is offered only the fields that qualify, and carries to one" with test_tabs {
  play(() => {
    harvest = uneven_north()
    Harvest { ann, id, .. } = harvest
    _ = add_unfit_fields(harvest)
    tab = ann.open_tab("/fields/{id}")
    tab.click("Settle what Lena owes Tom")
    tab.type("How", "Carried to another field")
    expect tab.texts(css("select[name=to_id] option")) == ["Choose a field"]
    expect tab.has_text(css("dialog"), "You have no such field yet.") and not tab.is_visible("Note")

    for details in [south(), east()] { _ = ann.send(Server.field_setup.add(details)) }
    scenarios.wait(2s)
    expect tab.texts(css("select[name=to_id] option")) == ["Choose a field", "East", "South"]
    tab.click("Save settlement")
    expect owed(ann, id) == ["Lena owes Tom 10000"]

    tab.type("Carry to", "South")
    tab.click("Save settlement")
    expect tab.texts(css(".what p")) == ["10,000 lb owed by Lena to Tom was carried to South"]
    expect tab.texts(css(".balance")) == ["Even", "Even"] and tab.count(css("dialog[open]")) == 0
  })
}

test "the fields that are offered follow the owners who are chosen" with test_tabs {
  play(() => {
    ann = uneven_north().ann
    _ = ann.send(Server.field_setup.add(east()))
    tab = ann.open_tab("/fields/{add_west(ann)}")
    tab.click("Settle what Tom owes Uma")
    tab.type("How", "Carried to another field")
    expect tab.texts(css("select[name=to_id] option")) == ["Choose a field", "East"]
    tab.type("Owed to", "Vic")
    expect tab.texts(css("select[name=to_id] option")) == ["Choose a field"]

    tab.type("How", "Paid, at the elevator or in cash")
    tab.click("Save settlement")
    expect tab.texts(css(".what p")) == ["15,000 lb owed by Tom to Vic was paid"]
  })
}

// Settling a field, undoing that and settling it again moves the same pounds twice, so each round
// here doubles them. Returns the last two fields, of which the first is finished.
fn double_until_refused(boss: TestClient, north_id: Str) -> (Text, Text) {
  var details = north(), from = Text(north_id), pounds = 10_000
  details.owners[0].share = "999999/1000000"
  details.owners[1].share = "1/1000000"
  loop {
    (between, next) =
      (boss.send(Server.field_setup.add(details)), boss.send(Server.field_setup.add(details)))
    entered = lena_to_tom(pounds)
    boss.send(Server.settling.carry(from, entered, between))
    boss.send(Server.finishing.set_finished(between, true))
    boss.send(Server.settling.carry(between, entered, next))
    boss.send(Server.settling.undo(between, 1))
    boss.send(Server.settling.carry(from, entered, next)) catch e {
      expect e.message == "North can't take that many pounds, since they'd be too many to count."
      return (from, next)
    }

    boss.send(Server.finishing.set_finished(next, true))
    (from, pounds) = (next, pounds * 2)
  }
}

test "no run of carries makes figures too large for an owner's screens" with test_tabs {
  set_time_limit(2m)
  play(() => {
    Harvest { ann, lena, id, .. } = uneven_north()
    (finished, cutting) = double_until_refused(ann, id)
    tab = lena.open_tab("/")
    expect tab.is_visible("671,088,640,000 lb to even up")
    tab.visit("/fields/{finished}")
    expect tab.texts(css(".owed span"))
      == ["Lena owes Tom 671,088,640,000 lb, or 11,983,725,714 bu"]
    tab.visit("/fields/{cutting}")
    expect tab.texts(css(".last-load strong")) == ["50,000 lb", "0 lb"]
  })
}
