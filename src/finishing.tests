import random
import tasks
import test_tabs { css }
import server/scenarios { TestClient }
import ./board
import ./helpers/harvest {
  Harvest, cancel_load, edit_field, load_of, start_harvest, toms, toms_share, totals,
}
import ./main { play }
import ./weighing

with scenarios

test "the last load is split to even everyone up, counting the trucks on the road" {
  play(() => {
    Harvest { bo, cy, id, .. } = start_harvest()
    _ = bo.send(Server.hauling.take_next(id, 50_000))
    cy.send(Server.finishing.take_last(id, 40_000))
    expect totals(cy, id) == [60_000, 30_000]
  })
}

test "of two drivers who take the last load at once, one is told that the field is finished" {
  play(() => {
    Harvest { bo, cy, id, .. } = start_harvest()
    (both, taking) = ([bo, cy], Server.finishing.take_last(id, 30_000))
    replies = simulate(only: [], () => tasks.map_index(2, i => both[i].post_call(taking)))
    expect replies.count(reply => reply.contains("This field is finished.")) == 1
    expect totals(both[0], id) == [20_000, 10_000]
  })
}

test "canceling the last load reopens the field, but canceling another doesn't" {
  play(() => {
    Harvest { bo, cy, id, .. } = start_harvest()
    _ = bo.send(Server.hauling.take_next(id, 50_000))
    cy.send(Server.finishing.take_last(id, 40_000))
    cancel_load(bo, id, 1)
    expect bo.send(Server.board.get(id)).last_load == 2
    cancel_load(cy, id, 2)
    expect bo.send(Server.hauling.take_next(id, 50_000)) == toms_share
  })
}

test "a finished field takes tickets and edits, but no new load until the boss reopens it" {
  play(() => {
    Harvest { ann, bo, id, .. } = start_harvest()
    _ = bo.send(Server.hauling.take_next(id, 50_000))
    ann.send(Server.finishing.set_finished(id, true))
    bo.send(Server.weighing.weigh(id, 1, toms(48_000)))
    edit_field(ann, id, details => { details.name = "North 160" })

    expect bo.send(Server.hauling.take_next(id, 50_000)) fails e
      and e.message.starts_with("This field is finished.")
    expect bo.send(Server.finishing.set_finished(id, false)) fails e and e.kind is :forbidden
    ann.send(Server.finishing.set_finished(id, false))
    _ = bo.send(Server.hauling.take_next(id, 50_000))
  })
}

test "if the boss finishes a field, its last load is the newest that counts" {
  play(() => {
    Harvest { ann, id, .. } = start_harvest()
    for _ in 0..3 { _ = ann.send(Server.hauling.take_next(id, 50_000)) }
    cancel_load(ann, id, 3)
    ann.send(Server.finishing.set_finished(id, true))
    expect ann.send(Server.board.get(id)).last_load == 2
  })
}

// ## Through the page

// Tom has one load of 50,000 lb.
fn one_load_in() -> Harvest {
  harvest = start_harvest()
  harvest.bo.send(Server.weighing.add_missed(harvest.id, toms(50_000)))
  harvest
}

test "an owner sees how a last load of any weight would be split" with test_tabs {
  play(() => {
    Harvest { lena, id, .. } = one_load_in()
    tab = lena.open_tab("/fields/{id}")
    expect tab.texts(css(".last-load .number")) == ["33.3%", "16,667 lb", "66.7%", "33,333 lb"]
    expect tab.count(css(".last-load small")) == 0

    tab.type("If the next load is the last, and weighs (lb)", "10000")
    expect tab.texts(css(".last-load strong")) == ["0 lb", "10,000 lb"]
    expect tab.texts(css(".last-load small")) == ["Still 10,000 lb over", "Still 10,000 lb short"]
  })
}

test "the last driver is given the split for the real weight, and all come out even"
    with test_tabs {
  play(() => {
    Harvest { bo, id, .. } = one_load_in()
    tab = bo.open_tab("/fields/{id}")

    // At this estimate it would all be Lena's.
    tab.type("Estimate (lb)", "20000")
    tab.click("This is the field's last load, so split it")
    tab.click("Take this load")
    expect tab.texts(css(".big-name")) == ["Split it"] and tab.is_visible("This field is finished")
    expect tab.is_visible("Load 2 is on the road. If it weighs 20,000 lb, split it like this.")

    tab.type("Net weight (lb)", "28000")
    expect tab.value("Pounds for Tom") == "2000" and tab.value("Pounds for Lena") == "26000"
    tab.click("Save ticket")
    expect tab.texts(css(".totals strong")) == ["52,000 lb", "26,000 lb"]
    expect tab.texts(css(".balance")) == ["Even", "Even"]
    expect tab.is_visible("Load 2 was split just as it should be.")
  })
}

test "if the last load went whole, the field says how to rewrite its ticket" with test_tabs {
  play(() => {
    Harvest { ann, id, .. } = one_load_in()
    tab = ann.open_tab("/fields/{id}")
    tab.click("Finish field")
    tab.click("Finish")
    expect tab.is_visible("To even up, ask the elevator to rewrite load 1 like this.")
    expect tab.texts(css(".last-load strong")) == ["33,333 lb", "16,667 lb"]

    tab.click("Change load 1")
    tab.type("Name on the ticket", "Split between owners")
    tab.click("Save correction")
    expect tab.texts(css(".balance")) == ["Even", "Even"]
    tab.click("Reopen field")
    expect tab.is_visible("Take this load")
  })
}

test "a reload quotes a split's weight, and a canceled last load doesn't leave its box ticked"
    with test_tabs {
  play(() => {
    Harvest { bo, id, .. } = one_load_in()
    tab = bo.open_tab("/fields/{id}")
    tab.click("This is the field's last load, so split it")
    tab.click("Take this load")
    tab.type("Net weight (lb)", "28000")
    tab.reload()

    // Stet doesn't type it in again, since that would work out the split afresh.
    expect tab.value("Net weight (lb)") == "" and tab.screen().contains("28000")

    tab.click("Cancel load 2")
    tab.click("Cancel it")
    expect not tab.is_checked("This is the field's last load, so split it")
  })
}

test "if an earlier ticket differs from its estimate, owners see how to rewrite the split one"
    with test_tabs {
  play(() => {
    Harvest { bo, cy, lena, id, .. } = start_harvest()
    _ = bo.send(Server.hauling.take_next(id, 50_000))
    cy.send(Server.finishing.take_last(id, 40_000))
    cy.send(Server.weighing.weigh(id, 2, load_of(cy, id, 2).ticket))
    tab = lena.open_tab("/fields/{id}")
    expect tab.is_visible("Load 2 was split just as it should be.")
    expect tab.texts(css(".last-load strong")) == ["10,000 lb", "30,000 lb"]

    bo.send(Server.weighing.weigh(id, 1, toms(44_000)))
    tab.reload()
    expect tab.is_visible("To even up, ask the elevator to rewrite load 2 like this.")
    expect tab.texts(css(".last-load strong")) == ["12,000 lb", "28,000 lb"]
  })
}

test "if the boss finishes a field behind a truck, its driver is told to split the load"
    with test_tabs {
  play(() => {
    Harvest { ann, bo, id, .. } = one_load_in()
    _ = bo.send(Server.hauling.take_next(id, 50_000))
    ann.send(Server.finishing.set_finished(id, true))
    tab = bo.open_tab("/fields/{id}")
    expect tab.is_visible("Load 2 is on the road. If it weighs 50,000 lb, split it like this.")
    expect tab.has_text(css(".placard"), "Split")

    // He may have been over the scale already, so the form doesn't assume a split.
    expect tab.texts(css(".big-name")) == ["Lena"] and not tab.is_visible("Pounds for Tom")
    tab.type("Net weight (lb)", "40000")
    tab.type("Name on the ticket", "Split between owners")
    tab.click("Save ticket")
    expect tab.texts(css(".balance")) == ["Even", "Even"]
  })
}

type Event = bo_takes | bo_takes_last | bo_cancels | cy_takes | cy_cancels | finish | reopen

fn cancel_own_load(driver: TestClient, id: Str) {
  loads = driver.send(Server.board.get(id)).loads
  own = loads.first_where(it => it.is_yours and it.status is :on_road) else return
  cancel_load(driver, id, own.number)
}

// Taking a load may be refused, and then nothing happens.
fn let_happen(harvest: Harvest, event: Event) {
  Harvest { ann, bo, cy, id, .. } = harvest
  match event {
    :bo_takes => _ = bo.post_call(Server.hauling.take_next(id, 50_000))
    :bo_takes_last => _ = bo.post_call(Server.finishing.take_last(id, 20_000))
    :bo_cancels => cancel_own_load(bo, id)
    :cy_takes => _ = cy.post_call(Server.hauling.take_next(id, 30_000))
    :cy_cancels => cancel_own_load(cy, id)
    :finish | :reopen => ann.send(Server.finishing.set_finished(id, event is :finish))
  }
}

test "however a load comes to be the last, its driver is told to split it" with test_tabs {
  set_time_limit(5m)
  play(() => {
    harvest = one_load_in()
    tab = harvest.bo.open_tab("/fields/{harvest.id}")
    var dice = random.new(each(1, 2, 3)), times_last = 0
    for _ in 0..100 {
      let_happen(harvest, Event.all[dice.below(Event.all.size)])
      scenarios.wait(2s)
      shown = harvest.bo.send(Server.board.get(harvest.id))
      own = shown.loads.first_where(it => it.is_yours and it.status is :on_road) else continue
      if tab.has_text(css("main"), "Load {own.number} is on the road. If it weighs") {
        expect tab.has_text(css(".placard"), "Split")
        times_last += 1
      } else if own.portions.size == 1 {
        expect not tab.has_text(css(".placard"), "Split")
      }
    }

    expect times_last > 0
  })
}
