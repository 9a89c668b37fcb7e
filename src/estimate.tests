// The weight that's suggested for a load that's about to be taken.
import test_tabs
import server/scenarios
import ./harvest { Harvest, load_of, start_corn_harvest, toms }
import ./hauling
import ./main { play }
import ./weighing

with scenarios

const estimate = "Estimate (lb)"
const driver = "Driver, if not you"

// Ann has taken and weighed Ed's 8,000 lb, and then Flo's 54,000 lb.
fn two_trucks_weighed() -> Harvest {
  harvest = start_corn_harvest()
  for (number, name, pounds) in [(1, "Ed", 8_000), (2, "Flo", 54_000)] {
    _ = harvest.ann.send(Server.hauling.take_next(harvest.id, 50_000, name))
    harvest.ann.send(Server.weighing.weigh(harvest.id, number, toms(pounds)))
  }

  harvest
}

test "the boss is offered the weight of the truck that they name, until they type one"
    with test_tabs {
  play(() => {
    Harvest { ann, id, .. } = two_trucks_weighed()
    tab = ann.open_tab("/fields/{id}")
    expect tab.value(estimate) == "50000"
    for (name, offered) in [("ed", "8000"), ("Flo", "54000"), ("Gus", "50000")] {
      tab.type(driver, name)
      expect tab.value(estimate) == offered
    }

    tab.type(estimate, "52,000")
    tab.type(driver, "Ed")
    expect tab.value(estimate) == "52,000"
    tab.click("Take this load")
    expect load_of(ann, id, 3).ticket.pounds == 52_000 and load_of(ann, id, 3).driver == "Ed"

    expect tab.value(driver) == "" and tab.value(estimate) == "50000"
    tab.type(driver, "Ed")
    expect tab.value(estimate) == "8000"
  })
}
