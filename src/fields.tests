import test_tabs { css }
import server/scenarios
import ./crews
import ./field_setup { Details }
import ./finishing
import ./hauling
import ./helpers/harvest { Harvest, load_of, north_quarter, start_harvest, toms }
import ./main { play }
import ./weighing

test "the first screen has each field's bushels, and what it's waiting for"
    with scenarios, test_tabs {
  play(() => {
    Harvest { ann, bo, lena, id, .. } = start_harvest()
    corn =
      ann.send(Server.field_setup.add(Details { ..north_quarter(), name: "Pivot", crop: :corn }))
    ann.send(Server.weighing.add_missed(corn, toms(42_000)))
    ann.send(Server.finishing.set_finished(corn, true))
    _ = bo.send(Server.hauling.take_next(id, 50_000))

    tab = lena.open_tab("/")
    expect tab.texts(css("h2, h3")) == ["Being cut", "North Quarter", "Finished", "Pivot"]
    expect tab.texts(css(".field-card .number")) == ["0 bu", "0 bu", "750 bu", "0 bu"]
    expect tab.texts(css(".news > *")) == ["Next load: Lena", "14,000 lb to even up"]
    expect tab.texts(css(".badge")) == ["1 on the road"]
    expect bo.open_tab("/").is_visible("Enter your ticket")
  })
}

test "a finished field isn't called even until its last ticket is in" with scenarios, test_tabs {
  play(() => {
    Harvest { bo, lena, id, .. } = start_harvest()
    bo.send(Server.finishing.take_last(id, 30_000))
    expect lena.open_tab("/").texts(css(".news > *")) == ["Waiting for tickets"]
    bo.send(Server.weighing.weigh(id, 1, load_of(bo, id, 1).ticket))
    expect lena.open_tab("/").texts(css(".news > *")) == ["Everyone is even"]
  })
}

test "a driver who holds shares sees the field once, and only watches it after leaving"
    with scenarios {
  play(() => {
    Harvest { ann, bo, .. } = start_harvest()
    var own = Details { ..north_quarter(), name: "Bo's Eighty" }
    for edit owner in own.owners { owner.email = "BO@example.com" }
    id = ann.send(Server.field_setup.add(own))
    expect bo.send(Server.fields.list()).map(it => it.name) == ["Bo's Eighty", "North Quarter"]
    _ = bo.send(Server.hauling.take_next(id, 50_000))

    bo.send(Server.crews.leave(bo.send(Server.crews.employers())[0].id))
    expect bo.send(Server.fields.list()).map(it => it.name) == ["Bo's Eighty"]
    weighing = Server.weighing.weigh(id, 1, toms(42_000))
    expect bo.send(weighing) fails e and e.kind is :forbidden
    ann.send(weighing)
  })
}

test "an owner who no longer drives isn't asked for a ticket that they can't enter"
    with scenarios, test_tabs {
  play(() => {
    Harvest { ann, lena, id, .. } = start_harvest()
    ann.send(Server.crews.add_driver("Lena", "lena@example.com"))
    _ = lena.send(Server.hauling.take_next(id, 50_000))
    ann.send(Server.crews.remove_driver("lena@example.com"))

    tab = lena.open_tab("/")
    expect tab.texts(css(".news > *")) == ["Next load: Lena"]
    tab.click("North Quarter")
    expect not tab.is_visible("Save ticket") and not tab.is_visible("Cancel load 1")
    expect tab.texts(css(".trucks-out span")) == ["Lena, for Tom", "about 50,000 lb"]
  })
}
