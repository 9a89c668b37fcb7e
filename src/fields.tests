import test_tabs { css }
import server/scenarios
import ./field_setup { Details }
import ./finishing
import ./harvest { Harvest, north_quarter, start_harvest, toms_share }
import ./hauling
import ./main { play }
import ./ticket { Ticket }
import ./weighing

test "the first screen has each field's bushels, and what it's waiting for"
    with scenarios, test_tabs {
  play(() => {
    Harvest { ann, bo, lena, id, .. } = start_harvest()
    corn =
      ann.send(Server.field_setup.add(Details { ..north_quarter(), name: "Pivot", crop: :corn }))
    ann.send(Server.weighing.add_missed(corn, Ticket { pounds: 42_000, under: toms_share }))
    ann.send(Server.finishing.set_finished(corn, true))
    _ = bo.send(Server.hauling.take_next(id, 50_000))

    tab = lena.open_tab("/")
    expect tab.texts(css("h2, h3")) == ["Being cut", "North Quarter", "Finished", "Pivot"]
    expect tab.texts(css(".field-card .number")) == ["0 bu", "0 bu", "750 bu", "0 bu"]
    expect tab.texts(css(".news > *")) == ["Next load: Lena", "14,000 lb to even up"]
    expect tab.texts(css(".badge")) == ["1 on the road"]
    expect bo.open_tab("/").is_visible("Enter your ticket")
  })
}
