// Which load is to be split in a field that the boss has finished.
import test_tabs { css }
import server/scenarios
import ./finishing
import ./hauling
import ./helpers/harvest { Harvest, cancel_load, lenas_share, start_corn_harvest, toms }
import ./main { play }
import ./weighing

with scenarios

// Load 1 is weighed, Bo has load 2 on the road, and load 3 is Ed's missed ticket.
fn finished_with_a_missed_ticket(is_added_first: Bool) -> Harvest {
  harvest = start_corn_harvest()
  Harvest { ann, bo, id, .. } = harvest
  _ = bo.send(Server.hauling.take_next(id, 50_000))
  bo.send(Server.weighing.weigh(id, 1, toms(51_000)))
  expect bo.send(Server.hauling.take_next(id, 39_000)) == lenas_share

  adding = Server.weighing.add_missed(id, toms(3_000), "Ed")
  if is_added_first { ann.send(adding) }
  ann.send(Server.finishing.set_finished(id, true))
  if not is_added_first { ann.send(adding) }
  harvest
}

test "a missed ticket doesn't take over as the last load" with test_tabs {
  play(() => {
    Harvest { bo, id, .. } = finished_with_a_missed_ticket(each(false, true))
    tab = bo.open_tab("/fields/{id}")
    expect tab.is_visible("Load 2 is on the road. If it weighs 39,000 lb, split it like this.")
    expect tab.texts(css(".last-load strong")) == ["8,000 lb", "31,000 lb"]
    expect tab.has_text(css(".placard"), "This is now the field's last load.")
  })
}

test "a missed ticket is the last load once all that were taken are canceled" with test_tabs {
  play(() => {
    Harvest { ann, lena, id, .. } = finished_with_a_missed_ticket(false)
    cancel_load(ann, id, 2)
    tab = lena.open_tab("/fields/{id}")
    expect tab.is_visible("To even up, ask the elevator to rewrite load 1 like this.")
    expect tab.texts(css(".last-load strong")) == ["33,000 lb", "18,000 lb"]

    cancel_load(ann, id, 1)
    tab.reload()
    expect tab.is_visible("To even up, ask the elevator to rewrite load 3 like this.")
    expect tab.texts(css(".last-load strong")) == ["2,000 lb", "1,000 lb"]
  })
}
