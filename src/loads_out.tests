// A driver on the crew has one load on the road from a field, whoever takes it.
import tasks
import test_tabs { css }
import server/scenarios { TestClient, wait }
import ./account { joined, joined_as }
import ./board
import ./crews
import ./field_setup
import ./finishing
import ./hauling
import ./helpers/harvest { Harvest, corn_field, lenas_share, start_corn_harvest, toms, toms_share }
import ./main { play }
import ./weighing

with scenarios

fn take_for(boss: TestClient, id: Str, driver: Text?) {
  _ = boss.send(Server.hauling.take_next(id, 50_000, driver))
}

fn take_own(driver: TestClient, id: Str) { take_for(driver, id, none) }

fn listed_drivers(person: TestClient, id: Str) -> List<Text> {
  person.send(Server.board.get(id)).loads.map(it => it.driver)
}

const only_ann = "Bo still has load 1 on the road, and this may be the same truck. Only the boss, Ann, can enter its ticket."

test "a driver is refused a load while the boss has one out for him" {
  play(() => {
    Harvest { ann, bo, cy, id, .. } = start_corn_harvest()
    expect ann.send(Server.hauling.take_next(id, 50_000, "Bo")) == toms_share
    expect take_own(bo, id) fails e and e.message == only_ann
    expect bo.send(Server.finishing.take_last(id, 50_000)) fails e and e.message == only_ann
    shown = bo.send(Server.board.get(id))
    expect shown.loads.size == 1 and not shown.field.is_finished and not shown.may_take
    expect bo.send(Server.weighing.weigh(id, 1, toms(51_000))) fails e and e.kind is :forbidden

    expect cy.send(Server.hauling.take_next(id, 50_000)) == lenas_share
    ann.send(Server.weighing.weigh(id, 1, toms(51_000)))
    expect bo.send(Server.hauling.take_next(id, 50_000)) == toms_share
  })
}

test "the refusal names the load, even if that has just finished the field" {
  play(() => {
    Harvest { ann, bo, id, .. } = start_corn_harvest()
    ann.send(Server.finishing.take_last(id, 50_000, "Bo"))
    expect take_own(bo, id) fails e and e.message == only_ann
    expect bo.send(Server.finishing.take_last(id, 50_000)) fails e and e.message == only_ann
  })
}

test "the boss is refused a second load for a driver on the crew, and for nobody else" {
  play(() => {
    Harvest { ann, bo, id, .. } = start_corn_harvest()
    take_own(bo, id)
    why = "Bo Larsen still has load 1 on the road, and this may be the same truck. Bo Larsen or the boss, Ann, can enter its ticket."
    expect take_for(ann, id, "bo") fails e and e.message == why
    expect ann.send(Server.finishing.take_last(id, 50_000, "Bo Larsen")) fails e
      and e.message == why
    for _ in 0..2 {
      take_for(ann, id, "Dee")
      take_own(ann, id)
    }

    expect listed_drivers(ann, id) == ["Bo Larsen", "Dee", "Ann", "Dee", "Ann"]

    second = ann.send(Server.field_setup.add(corn_field()))
    take_for(ann, second, "Bo")
    expect take_for(ann, second, "Bo") fails e and e.message == only_ann
  })
}

test "if the boss and a driver take his load at once, exactly one is saved" {
  play(() => {
    Harvest { ann, bo, id, .. } = start_corn_harvest()
    replies = simulate(only: [], () => tasks.map_index(2, i => if i == 0 {
      ann.post_call(Server.hauling.take_next(id, 50_000, "Bo"))
    } else {
      bo.post_call(Server.hauling.take_next(id, 50_000))
    }))

    expect replies.count(it => it.contains("still has load 1")) == 1
    expect listed_drivers(ann, id).size == 1
  })
}

// Both accounts say "Mike".
fn add_mikes(boss: TestClient, crew_names: [Str]) -> (TestClient, TestClient) {
  boss.send(Server.crews.add_driver(crew_names[0], "one@example.com"))
  boss.send(Server.crews.add_driver(crew_names[1], "two@example.com"))
  (joined_as("one", "Mike"), joined_as("two", "Mike"))
}

test "two drivers with one name take their own loads, but the boss's may be for either" {
  play(() => {
    Harvest { ann, id, .. } = start_corn_harvest()
    (one, two) = add_mikes(ann, ["Mike", "Mike"])
    take_own(one, id)
    expect take_for(ann, id, "Mike") fails e and e.message.contains("load 1")
    take_own(two, id)
    expect take_for(ann, id, "Mike") fails e and e.message.contains("load 1")

    second = ann.send(Server.field_setup.add(corn_field()))
    take_for(ann, second, "Mike")
    for mike in [one, two] {
      expect take_own(mike, second) fails e and e.message.contains("load 1")
    }
  })
}

test "for a new load, their names on the Crew screen tell two drivers with one name apart" {
  play(() => {
    Harvest { ann, id, .. } = start_corn_harvest()
    (big, little) = add_mikes(ann, ["Big Mike", "Little Mike"])
    take_own(big, id)
    take_for(ann, id, "Little Mike")
    expect take_own(little, id) fails e and e.message.contains("load 2")
    big.send(Server.weighing.weigh(id, 1, toms(51_000)))
    take_own(big, id)
  })
}

// She's "Ann" on her account and on the Crew screen.
fn add_niece(boss: TestClient) -> TestClient {
  boss.send(Server.crews.add_driver("Ann", "niece@example.com"))
  joined_as("niece", "Ann")
}

test "the boss's own loads don't stop a driver who has the boss's name from taking one" {
  play(() => {
    Harvest { ann, id, .. } = start_corn_harvest()
    niece = add_niece(ann)
    for person in [ann, niece, ann] { take_own(person, id) }
    expect take_for(ann, id, "Ann") fails e and e.message.contains("load 2")

    niece.send(Server.weighing.weigh(id, 2, toms(51_000)))
    take_for(ann, id, "Ann")
    expect take_own(niece, id) fails e and e.message.contains("load 4")
  })
}

test "a driver is on the crew from when they're added until they're removed, joined or not" {
  play(() => {
    Harvest { ann, id, .. } = start_corn_harvest()
    for _ in 0..2 { take_for(ann, id, "Dee") }
    ann.send(Server.crews.add_driver("Dee", "dee@example.com"))
    expect take_for(ann, id, "Dee") fails e and e.message.contains("load 1")

    // Loads that were already on the road stay as they are.
    ann.send(Server.weighing.weigh(id, 1, toms(51_000)))
    expect take_own(joined("Dee", "Okafor"), id) fails e and e.message.contains("load 2")
    ann.send(Server.crews.remove_driver("dee@example.com"))
    take_for(ann, id, "Dee")
  })
}

// ## Where a missed ticket differs from a new load

test "a missed ticket waits for a namesake's load, though a new load doesn't" {
  play(() => {
    Harvest { ann, id, .. } = start_corn_harvest()
    (big, little) = add_mikes(ann, ["Big Mike", "Little Mike"])
    take_own(big, id)
    why = "Mike still has load 1 on the road, and this may be the same truck. Mike or the boss, Ann, can enter its ticket."
    expect little.send(Server.weighing.add_missed(id, toms(50_000))) fails e and e.message == why
    expect ann.send(Server.weighing.add_missed(id, toms(50_000), "Little Mike")) fails e
      and e.message == why
    expect little.send(Server.hauling.take_next(id, 50_000)) == lenas_share
    expect listed_drivers(ann, id) == ["Mike", "Mike"]
  })
}

test "the boss's own load holds up the missed ticket of a driver who has the boss's name" {
  play(() => {
    Harvest { ann, id, .. } = start_corn_harvest()
    niece = add_niece(ann)
    take_own(ann, id)
    why = "Ann still has load 1 on the road, and this may be the same truck. Only the boss, Ann, can enter its ticket."
    expect niece.send(Server.weighing.add_missed(id, toms(50_000))) fails e and e.message == why
    for person in [niece, ann] { take_own(person, id) }
    expect ann.send(Server.board.get(id)).loads.map(it => it.is_yours) == [true, false, true]
  })
}

test "a request with several reasons to be refused is told the one that comes first" {
  play(() => {
    Harvest { ann, bo, cy, id, .. } = start_corn_harvest()
    ann.send(Server.weighing.add_missed(id, toms(50_000, "101"), "Ed"))
    take_own(bo, id)
    take_for(ann, id, "Cy")
    ann.send(Server.finishing.set_finished(id, true))
    again = Server.weighing.add_missed(id, toms(50_000, "101"))

    bos_own = "Your load 2 is still on the road. Enter its ticket or cancel it first."
    expect take_own(bo, id) fails e and e.message == bos_own
    expect bo.send(again) fails e and e.message == bos_own

    for_cy = "Cy still has load 3 on the road, and this may be the same truck. Only the boss, Ann, can enter its ticket."
    expect take_own(cy, id) fails e and e.message == for_cy
    used = "Ticket 101 is already on load 1. If this one is from another elevator, add its name."
    expect cy.send(again) fails e and e.message == used
  })
}

// ## Through the page

const out_for_you =
  "Load 1 is on the road for you. The boss took it, so only the boss can enter its ticket."

test "a driver's screens show the boss's load for him, in place of the next name" with test_tabs {
  play(() => {
    Harvest { ann, bo, cy, id, .. } = start_corn_harvest()
    (tab, home) = (bo.open_tab("/fields/{id}"), bo.open_tab("/"))
    take_for(ann, id, "Bo")
    wait(2s)
    expect tab.texts(css(".placard > *")) == ["Deliver load 1 under", "Tom", "Farmers Co-op"]
    expect tab.is_visible(out_for_you) and tab.texts(css(".big-name")) == ["Tom"]
    expect tab.count(css(".panels button")) == 0 and tab.count(css(".trucks-out")) == 0
    expect home.texts(css(".news")) == ["Load 1 is on the road for you, under Tom"]

    cys = cy.open_tab("/fields/{id}")
    expect cys.texts(css(".big-name")) == ["Lena"] and not cys.is_visible(out_for_you)
    expect cys.texts(css(".trucks-out span")) == ["Bo, for Tom", "about 50,000 lb"]
    cys.click("Take this load")

    ann.send(Server.weighing.weigh(id, 1, toms(51_000)))
    wait(2s)
    expect home.texts(css(".news")) == ["Next load: Tom"] and not tab.is_visible(out_for_you)
    tab.click("Take this load")
    expect tab.texts(css(".placard > *")) == ["Deliver load 3 under", "Tom", "Farmers Co-op"]
  })
}

test "from a screen that hasn't caught up, he's told who can enter the ticket" with test_tabs {
  play(() => {
    Harvest { ann, bo, id, .. } = start_corn_harvest()
    tab = bo.open_tab("/fields/{id}")
    if each(false, true) { tab.click("This is the field's last load, so split it") }
    tab.set_network(:late_request(2s))
    tab.click("Take this load")
    take_for(ann, id, "Bo")
    wait(5s)
    expect tab.has_text(css("body"), only_ann) and tab.is_visible(out_for_you)
    expect listed_drivers(ann, id) == ["Bo"]
  })
}

test "if the boss's load for a driver is the last, he's told to ask for its split" with test_tabs {
  play(() => {
    Harvest { ann, bo, id, .. } = start_corn_harvest()
    if each(false, true) {
      ann.send(Server.finishing.take_last(id, 50_000, "Bo"))
      expect bo.open_tab("/").texts(css(".news")) == ["Load 1 is on the road for you, to be split"]
    } else {
      take_for(ann, id, "Bo")
      ann.send(Server.finishing.set_finished(id, true))
    }

    card = bo.open_tab("/fields/{id}").texts(css(".own-load"))[0].lower_ascii()
    expect card.contains("split it") and card.contains("give the boss")
    expect not card.contains("below")
  })
}
