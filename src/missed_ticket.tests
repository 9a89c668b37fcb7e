// A missed ticket mustn't count beside the estimate for the same truck.
import tasks
import test_tabs { css }
import server/scenarios
import ./board
import ./crews
import ./field_setup
import ./finishing
import ./hauling
import ./helpers/harvest {
  Harvest, cancel_load, corn_field, lenas, start_corn_harvest, toms, toms_share, totals,
}
import ./main { play }
import ./weighing

with scenarios

test "a load that the boss took for a driver can't be added again as missed" {
  play(() => {
    Harvest { ann, bo, id, .. } = start_corn_harvest()
    expect ann.send(Server.hauling.take_next(id, 50_000, "bo")) == toms_share
    ticket = toms(51_000, "101")
    expect bo.send(Server.weighing.add_missed(id, ticket)) fails e and e.message.contains("load 1")
    expect ann.send(Server.weighing.add_missed(id, ticket, "BO LARSEN")) fails e
      and e.message.contains("load 1")
    expect totals(ann, id) == [50_000, 0]

    ann.send(Server.weighing.weigh(id, 1, ticket))
    expect totals(ann, id) == [51_000, 0]
    bo.send(Server.weighing.add_missed(id, lenas(49_000, "102")))
    expect totals(ann, id) == [51_000, 49_000]
  })
}

test "the boss can't add a missed ticket for a driver who is on the road, but can for another" {
  play(() => {
    Harvest { ann, bo, id, .. } = start_corn_harvest()
    _ = bo.send(Server.hauling.take_next(id, 50_000))
    expect ann.send(Server.weighing.add_missed(id, toms(51_000), "Bo")) fails e
      and e.message.contains("load 1")
    ann.send(Server.weighing.add_missed(id, lenas(48_000), "Ed"))
    expect totals(ann, id) == [50_000, 48_000]
    field = ann.send(Server.board.get(id)).field
    expect field.owners[field.next_owner].name == "Tom"
  })
}

test "the refusal says who can enter the load's ticket" with test_tabs {
  play(() => {
    Harvest { ann, bo, cy, id, .. } = start_corn_harvest()
    _ = cy.send(Server.hauling.take_next(id, 50_000))
    ann.send(Server.finishing.take_last(id, 50_000, "Bo"))
    tab = bo.open_tab("/fields/{id}")
    tab.click("Missed ticket")
    tab.type("Net weight (lb)", "51000")
    tab.click("Add ticket")
    expect tab.texts(css(".form-error")) == [
      "Bo still has load 2 on the road, and this may be the same truck. Only the boss, Ann, can enter its ticket.",
    ]

    for_cy = Server.weighing.add_missed(id, toms(51_000), "Cy")
    expect ann.send(for_cy) fails e
      and e.message.ends_with("truck. Cy or the boss, Ann, can enter its ticket.")
    ann.send(Server.crews.remove_driver("cy@example.com"))
    expect ann.send(for_cy) fails e
      and e.message.ends_with("truck. Only the boss, Ann, can enter its ticket.")
  })
}

test "a canceled load, another field's load or another crew's name holds up no ticket" {
  play(() => {
    Harvest { ann, bo, cy, id, .. } = start_corn_harvest()
    cy.send(Server.crews.start("Cy's"))
    cy.send(Server.crews.add_driver("Ed", "bo@example.com"))
    for driver in ["Bo", "Ed"] { _ = ann.send(Server.hauling.take_next(id, 50_000, driver)) }
    bo.send(Server.weighing.add_missed(ann.send(Server.field_setup.add(corn_field())), toms(900)))
    cancel_load(ann, id, 1)
    bo.send(Server.weighing.add_missed(id, toms(900)))
    expect totals(ann, id) == [900, 50_000]
  })
}

test "if a load and a missed ticket for one driver come at once, the ticket is first or refused" {
  play(() => {
    Harvest { ann, bo, id, .. } = start_corn_harvest()
    replies = simulate(only: [], () => tasks.map_index(2, i => if i == 0 {
      ann.post_call(Server.hauling.take_next(id, 50_000, "Bo"))
    } else {
      bo.post_call(Server.weighing.add_missed(id, toms(51_000)))
    }))

    saved = ann.send(Server.board.get(id)).loads.map(it => it.status)
    expect if replies[1].contains("load 1") {
      saved == [:on_road]
    } else {
      saved == [:weighed, :on_road]
    }
  })
}
