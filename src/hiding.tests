// Keeping a crew's fields off one's first screen.
import test_tabs { BrowserTab, css }
import server/scenarios { TestClient, kill, start }
import ./account { joined }
import ./crews
import ./field_setup { Details }
import ./fields
import ./harvest { Harvest, corn_field, start_corn_harvest }
import ./main { play }

with scenarios

fn add_junk_field(boss: TestClient) {
  _ = boss.send(Server.field_setup.add(Details { ..corn_field(), name: "Junk" }))
}

fn listed_crews(tab: BrowserTab) -> List<Text> { tab.texts(css(".crews li > div > *")) }

fn expect_only_anns_field(lena: TestClient) {
  expect lena.send(Server.fields.list()).map(it => it.name) == ["North Quarter"]
  expect lena.open_tab("/").texts(css(".field-card h3")) == ["North Quarter"]
}

test "an owner hides a stranger's crew, which stays hidden until she shows it" with test_tabs {
  set_time_limit(3m)
  play(() => {
    Harvest { lena, .. } = start_corn_harvest()
    max = joined("Max")
    max.send(Server.crews.start("Ann's Harvesting"))
    for _ in 0..300 { add_junk_field(max) }
    maxs_screens = ["/crew", "/crews"].map(address => max.open_tab(address).screen())

    tab = lena.open_tab("/crews")
    expect listed_crews(tab)
      == ["Ann's Harvesting", "Run by Ann · 1 field", "Ann's Harvesting", "Run by Max · 300 fields"]
    tab.click("Hide Ann's Harvesting, run by Max")
    expect_only_anns_field(lena)
    expect ["/crew", "/crews"].map(address => max.open_tab(address).screen()) == maxs_screens

    add_junk_field(max)
    expect_only_anns_field(lena)
    max.send(Server.crews.add_driver("Lena", "lena@example.com"))
    expect_only_anns_field(lena)
    kill()
    start([])
    expect_only_anns_field(lena)

    tab.reload()
    tab.click("Show Ann's Harvesting, run by Max")
    tab.click("Fields")
    expect tab.count(css(".field-card")) == 302
  })
}
