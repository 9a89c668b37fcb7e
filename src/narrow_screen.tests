// What a driver reads on a phone that's 360 pixels wide. These tests run in Chromium.
import test_tabs { BrowserTab, css }
import server/scenarios { wait }
import ./finishing
import ./hauling
import ./helpers/harvest { Harvest, corn_field, edit_field, harvest_of, lenas }
import ./main { play }
import ./weighing

with scenarios, test_tabs

fn expect_to_fit(tab: BrowserTab) {
  expect tab.count(css(".placard")) == 1
  expect not tab.overflows_horizontally(css(".own-load, .own-load :not(select, option)"))
  expect not tab.overflows_horizontally(css("html"))
}

test "a map link and a long name wrap inside the driver's card" {
  set_time_limit(2m)
  play(() => {
    var details = corn_field()
    details.owners[0].deliver_to = "https://maps.example.com/Xk7pQ2mWz9RtB4nLw"
    Harvest { ann, bo, id, .. } = harvest_of(details, bos_surname: "Larsen")
    tab = bo.open_tab("/fields/{id}")
    tab.resize(360, 740)
    tab.click("Take this load")
    expect tab.texts(css(".directions")) == [details.owners[0].deliver_to]
    expect_to_fit(tab)

    long_name = "Hendrickson Family Irrevocable Trust, c/o FirstNationalBankOfNebraska"
    edit_field(ann, id, edited => { edited.owners[0].name = long_name })
    wait(2s)
    expect tab.texts(css(".big-name")) == [long_name]
    expect_to_fit(tab)
  })
}

type Card = own | given_by_boss | last_by_finishing | split_with_notice

test "every kind of card fits, when each text on it is one word of the greatest length" {
  set_time_limit(2m)
  play(() => {
    var details = corn_field()
    for i, edit owner in details.owners {
      (owner.name, owner.deliver_to) = ("{i}{"W".repeat(99)}", "W".repeat(200))
    }

    Harvest { ann, bo, id, .. } = harvest_of(details, bos_surname: "W".repeat(97))
    card = each(Card.all)
    match card {
      :own | :last_by_finishing => _ = bo.send(Server.hauling.take_next(id, 50_000))
      :given_by_boss => _ = ann.send(Server.hauling.take_next(id, 50_000, "Bo"))
      :split_with_notice => bo.send(Server.finishing.take_last(id, 50_000))
    }

    if card is :last_by_finishing { ann.send(Server.finishing.set_finished(id, true)) }
    tab = bo.open_tab("/fields/{id}")
    tab.resize(360, 740)
    if card is :split_with_notice {
      tab.type("Net weight (lb)", "50000")
      ann.send(Server.weighing.add_missed(id, lenas(3_000)))
      wait(2s)
      expect tab.is_visible("Use the new split")
    }

    expect_to_fit(tab)

    // The first screen's card also gives a name to deliver under.
    tab.visit("/")
    expect not tab.overflows_horizontally(css("html, .field-card, .news"))
  })
}
