// What a ticket's form does when the field changes under the split that it has suggested.
import calls { Edit }
import test_tabs { BrowserTab, css }
import server/scenarios { wait }
import ./field_setup
import ./finishing
import ./harvest { Harvest, corn_field, lenas, start_corn_harvest, toms }
import ./hauling
import ./main { play }
import ./uneven { owed }
import ./weighing

with scenarios, test_tabs

const net = "Net weight (lb)"
const take_new = "Use the new split"

fn lines(tab: BrowserTab) -> List<Text> {
  ["Tom", "Lena"].map(name => tab.value("Pounds for {name}"))
}

// The pounds that the notice gives. There are none if there's no notice.
fn noticed(tab: BrowserTab) -> List<Text> { tab.texts(css("form .new-split li")) }

// Cy has load 2 out for Lena at 30,000 lb, and Bo has typed the last load's net weight.
fn last_load_on_the_scale() -> (Harvest, BrowserTab) {
  harvest = start_corn_harvest()
  Harvest { bo, cy, id, .. } = harvest
  _ = bo.send(Server.hauling.take_next(id, 50_000))
  bo.send(Server.weighing.weigh(id, 1, toms(50_000)))
  _ = cy.send(Server.hauling.take_next(id, 30_000))
  bo.send(Server.finishing.take_last(id, 50_000))
  tab = bo.open_tab("/fields/{id}")
  tab.type(net, "50000")
  expect lines(tab) == ["36667", "13333"] and noticed(tab).is_empty()
  (harvest, tab)
}

fn weigh_cys(harvest: Harvest) {
  harvest.cy.send(Server.weighing.weigh(harvest.id, 2, lenas(42_000)))
  wait(2s)
}

fn set_shares(harvest: Harvest, shares: [Str]) {
  Harvest { ann, id, .. } = harvest
  var edited = corn_field()
  for i, share in shares { edited.owners[i].share = share }
  _ = ann.send(
    Server.field_setup.update(id, Edit.of(ann.send(Server.field_setup.details(id)), edited))
  )
  wait(2s)
}

test "a ticket that comes in leaves the suggestion, with a notice whose pounds one tap takes" {
  play(() => {
    (harvest, tab) = last_load_on_the_scale()
    weigh_cys(harvest)
    expect lines(tab) == ["36667", "13333"]
    expect noticed(tab) == ["Tom 44,667 lb", "Lena 5,333 lb"]
    expect tab.has_text(css(".new-split"), "This split is out of date.")

    tab.click(take_new)
    expect lines(tab) == ["44667", "5333"] and noticed(tab).is_empty()
    tab.click("Save ticket")
    expect tab.is_visible("Every ticket is in.") and owed(harvest.ann, harvest.id).is_empty()
  })
}

test "the pounds that were read out can still be saved" {
  play(() => {
    (harvest, tab) = last_load_on_the_scale()
    weigh_cys(harvest)
    tab.click("Save ticket")
    expect owed(harvest.ann, harvest.id) == ["Lena owes Tom 8000"]
  })
}

test "a new net weight brings a fresh suggestion, and no notice" {
  play(() => {
    (harvest, tab) = last_load_on_the_scale()
    weigh_cys(harvest)
    tab.type(net, "53000")
    expect lines(tab) == ["46667", "6333"] and noticed(tab).is_empty()
  })
}

test "the notice comes and goes with the fractions, and typed pounds get none" {
  play(() => {
    (harvest, tab) = last_load_on_the_scale()
    set_shares(harvest, ["3/4", "1/4"])
    expect noticed(tab) == ["Tom 47,500 lb", "Lena 2,500 lb"]
    set_shares(harvest, ["2/3", "1/3"])
    expect lines(tab) == ["36667", "13333"] and noticed(tab).is_empty()

    tab.type("Pounds for Tom", "36660")
    tab.type("Pounds for Lena", "13340")
    weigh_cys(harvest)
    expect lines(tab) == ["36660", "13340"] and noticed(tab).is_empty()
  })
}
