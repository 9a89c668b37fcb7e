// What a driver reads on a phone that's 360 pixels wide. These tests run in Chromium.
import calls { Edit }
import test_tabs { BrowserTab, css }
import server/scenarios { wait }
import ./field_setup
import ./harvest { Harvest, corn_field, harvest_of }
import ./main { play }

with scenarios, test_tabs

fn expect_to_fit(tab: BrowserTab) {
  expect tab.count(css(".placard")) == 1
  for part in [".placard", ".placard *", ".own-load", "html"] {
    expect not tab.overflows_horizontally(css(part))
  }
}

test "a map link and a long name wrap inside the driver's card" {
  set_time_limit(2m)
  play(() => {
    var details = corn_field()
    details.owners[0].deliver_to = "https://maps.example.com/Xk7pQ2mWz9RtB4nLw"
    Harvest { ann, bo, id, .. } = harvest_of(details, bos_surname: "Larsen")
    tab = bo.open_tab("/fields/{id}")
    tab.resize(360, 740)
    tab.click("Take this load")
    expect tab.texts(css(".directions")) == [details.owners[0].deliver_to]
    expect_to_fit(tab)

    var renamed = copy details
    renamed.owners[0].name = "Hendrickson Family Irrevocable Trust, c/o FirstNationalBankOfNebraska"
    _ = ann.send(Server.field_setup.update(id, Edit.of(details, renamed)))
    wait(2s)
    expect tab.texts(css(".big-name")) == [renamed.owners[0].name]
    expect_to_fit(tab)
  })
}
