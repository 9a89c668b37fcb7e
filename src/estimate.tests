// The weight that's suggested for a load that's about to be taken.
import random
import test_tabs { css }
import server/scenarios
import ./board
import ./hauling
import ./helpers/harvest { Harvest, load_of, start_corn_harvest, toms, toms_and_lenas }
import ./main { play }
import ./weighing

with scenarios

const estimate = "Estimate (lb)"
const driver = "Driver, if not you"

// Ann has taken and weighed Ed's 8,000 lb, and then Flo's 54,000 lb.
fn two_trucks_weighed() -> Harvest {
  harvest = start_corn_harvest()
  for (number, name, pounds) in [(1, "Ed", 8_000), (2, "Flo", 54_000)] {
    _ = harvest.ann.send(Server.hauling.take_next(harvest.id, 50_000, name))
    harvest.ann.send(Server.weighing.weigh(harvest.id, number, toms(pounds)))
  }

  harvest
}

test "the boss is offered the weight of the truck that they name, until they type one"
    with test_tabs {
  play(() => {
    Harvest { ann, id, .. } = two_trucks_weighed()
    tab = ann.open_tab("/fields/{id}")
    expect tab.value(estimate) == "50000"
    for (name, offered) in [("ed", "8000"), ("Flo", "54000"), ("Gus", "50000")] {
      tab.type(driver, name)
      expect tab.value(estimate) == offered
    }

    tab.type(estimate, "52,000")
    tab.type(driver, "Ed")
    expect tab.value(estimate) == "52,000"
    tab.click("Take this load")
    expect load_of(ann, id, 3).ticket.pounds == 52_000 and load_of(ann, id, 3).driver == "Ed"

    expect tab.value(driver) == "" and tab.value(estimate) == "50000"
    tab.type(driver, "Ed")
    expect tab.value(estimate) == "8000"
  })
}

// What the boss may type as the driver, and whose truck that is.
table Typed | text: Str   | truck: Str {
  blank     | ""          | "ann"
  spaces    | "  "        | "ann"
  ann       | "ANN"       | "ann"
  bo        | "bo"        | "bo"
  bo_larsen | "Bo Larsen" | "bo"
  ed        | "Ed "       | "ed"
}

type Step =
  | type_name
  | type_estimate
  | take_load
  | boss_adds_whole
  | boss_adds_split
  | bo_adds_whole

test "whatever happens, the boss's estimate is the one typed, or else the named truck's"
    with test_tabs {
  set_time_limit(5m)
  play(() => {
    Harvest { ann, bo, id, .. } = start_corn_harvest()
    tab = ann.open_tab("/fields/{id}")
    var dice = random.new(each(1, 2)), latest = Map<Text, Int>()
    var named = Typed.blank, typed: Int? = none
    for turn in 1..=60 {
      (pounds, other) = (1_000 * turn + 1, Typed.all[dice.below(Typed.all.size)])
      others_name: Text? = if other.text.is_blank() { none } else { Text(other.text) }
      match Step.all[dice.below(Step.all.size)] {
        :type_name => {
          tab.type(driver, other.text)
          named = other
        }
        :type_estimate => {
          tab.type(estimate, "{pounds}")
          typed = pounds
        }
        :take_load => {
          tab.click("Take this load")
          taken = copy (ann.send(Server.board.get(id)).loads.last() else panic("it was taken"))
          expect taken.ticket.pounds == (typed else latest.get(named.truck) else 50_000)
          ann.send(Server.weighing.weigh(id, taken.number, toms(pounds)))
          latest[named.truck] = pounds
          (named, typed) = (:blank, none)
        }
        :boss_adds_whole => {
          ann.send(Server.weighing.add_missed(id, toms(pounds), others_name))
          latest[other.truck] = pounds
        }
        :boss_adds_split =>
          ann.send(Server.weighing.add_missed(id, toms_and_lenas(pounds - 1, 1), others_name))
        :bo_adds_whole => {
          bo.send(Server.weighing.add_missed(id, toms(pounds)))
          latest["bo"] = pounds
        }
      }

      scenarios.wait(2s)
      expect tab.value(estimate) == "{typed else latest.get(named.truck) else 50_000}"
    }
  })
}

test "a typed estimate stays, even if it's the one that was offered" with test_tabs {
  play(() => {
    Harvest { ann, id, .. } = two_trucks_weighed()
    tab = ann.open_tab("/fields/{id}")
    tab.type(estimate, "50000")
    tab.type(driver, "Ed")
    expect tab.value(estimate) == "50000"
  })
}

test "a load that's taken before its suggestion has come is still taken at that" with test_tabs {
  play(() => {
    Harvest { ann, id, .. } = two_trucks_weighed()
    tab = ann.open_tab("/fields/{id}")
    tab.type(driver, "Flo")
    tab.set_network(:late_request(5s), only: "Ed")
    tab.type(driver, "Ed")
    expect tab.value(estimate) == ""
    tab.click("Take this load")
    scenarios.wait(30s)
    expect load_of(ann, id, 3).ticket.pounds == 8_000
  })
}

test "the name and its suggestion are back after a reload, and a cleared estimate is refused"
    with test_tabs {
  play(() => {
    Harvest { ann, id, .. } = two_trucks_weighed()
    tab = ann.open_tab("/fields/{id}")
    tab.type(driver, "Ed")
    tab.reload()
    expect tab.value(driver) == "Ed" and tab.value(estimate) == "8000"
    tab.type(estimate, "")
    tab.click("Take this load")
    expect tab.count(css(".field-error")) == 1 and ann.send(Server.board.get(id)).loads.size == 2
  })
}

test "a driver's own suggestion leaves out the loads that the boss took for them" {
  play(() => {
    Harvest { ann, bo, id, .. } = start_corn_harvest()
    ann.send(Server.weighing.add_missed(id, toms(8_000), "Bo"))
    expect bo.send(Server.board.get(id)).estimate == 50_000
    expect bo.send(Server.estimate.for_driver(id, "Bo")) fails e and e.kind is :forbidden
  })
}
