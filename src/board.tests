import test_tabs { css }
import server/scenarios { becomes_true }
import ./field_setup { Details, OwnerDetails }
import ./finishing
import ./hauling
import ./helpers/harvest { Harvest, corn_field, harvest_of, start_harvest }
import ./main { play }
import ./weighing

with scenarios

test "a driver takes a load, and the others' screens move on to the next name" with test_tabs {
  play(() => {
    Harvest { bo, cy, id, .. } = start_harvest()
    (first, second) = (bo.open_tab("/fields/{id}"), cy.open_tab("/fields/{id}"))
    expect second.texts(css(".big-name")) == ["Tom"]
    expect second.texts(css(".balance")) == ["Even", "Even"]

    first.type("Estimate (lb)", "48,000")
    first.click("Take this load")
    expect first.texts(css(".big-name")) == ["Tom"] and first.is_visible("Farmers Co-op")
    expect not first.is_visible("Take this load")

    expect becomes_true(2s, () => second.texts(css(".big-name")) == ["Lena"])
    expect second.texts(css(".trucks-out span")) == ["Bo, for Tom", "about 48,000 lb"]
    expect second.texts(css(".balance")) == ["16,000 lb over", "16,000 lb short"]
    expect second.texts(css(".totals"))
      == ["0 lb · 0 bu · about 48,000 lb more on the road", "0 lb · 0 bu"]
  })
}

test "a driver who is overtaken is told that their load has a different name" with test_tabs {
  play(() => {
    Harvest { bo, cy, id, .. } = start_harvest()
    slow = cy.open_tab("/fields/{id}")
    slow.set_network(:late_request(2s))
    slow.click("Take this load")
    _ = bo.send(Server.hauling.take_next(id, 50_000))
    expect becomes_true(8s, () => slow.has_text(css("body"), "your load has a different name"))
    expect slow.texts(css(".big-name")) == ["Lena"]
  })
}

test "one tap takes one load, whatever the network does" with test_tabs {
  play(() => {
    Harvest { ann, id, .. } = start_harvest()
    tab = ann.open_tab("/fields/{id}")
    tab.type("Driver, if not you", "Gus")
    tab.set_network(each(:lost_request(1), :lost_reply(1), :repeat(5s)))
    tab.click("Take this load")
    scenarios.wait(45s)
    expect ann.send(Server.board.get(id)).loads.map(it => it.driver) == ["Gus"]
  })
}

test "an owner sees which share is theirs, and no buttons" with test_tabs {
  play(() => {
    Harvest { lena, id, .. } = start_harvest()
    tab = lena.open_tab("/fields/{id}")
    expect tab.texts(css(".standing.owner-1 .badge")) == ["You"]
      and tab.count(css(".standing .badge")) == 1
    expect not tab.is_visible("Take this load") and not tab.is_visible("Edit")
  })
}

test "the seventh owner has the first's color, wherever it's shown" with test_tabs {
  play(() => {
    owners = List.filled_by(7, i => OwnerDetails { id: i + 1, name: "No. {i + 1}", share: "1/7" })
    Harvest { ann, bo, id, .. } =
      harvest_of(Details { ..corn_field(), owners }, bos_surname: "Larsen")
    for under in 1..=6 {
      ann.send(Server.weighing.add_missed(id, Ticket { pounds: 35_000, under }))
    }

    tab = bo.open_tab("/fields/{id}")
    expect tab.texts(css(".standing.owner-0 .owner-name.owner-0")) == ["No. 1", "No. 7"]
    expect tab.texts(css(".standing.owner-5 .owner-name.owner-5")) == ["No. 6"]
    expect tab.texts(css(".standing.owner-0 .balance")) == ["5,000 lb over", "30,000 lb short"]
    expect tab.texts(css(".next-load.owner-0 .big-name")) == ["No. 7"]

    tab.click("Take this load")
    expect tab.texts(css(".placard.owner-0 > *")) == ["Deliver load 7 under", "No. 7"]
    tab.click("Cancel load 7")
    tab.click("Cancel it")

    ann.send(Server.weighing.add_missed(id, Ticket { pounds: 7_000, under: 1 }))
    ann.send(Server.finishing.set_finished(id, true))
    expect ann.open_tab("/").texts(css(".news")) == ["31,000 lb to even up"]
  })
}
