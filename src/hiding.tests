// Keeping a crew's fields off one's first screen.
import test_tabs { BrowserTab, css }
import server/scenarios { TestClient, kill, start }
import ./account { joined }
import ./board
import ./crews
import ./field_setup { Details }
import ./fields
import ./hauling
import ./helpers/harvest { Harvest, corn_field, delete_field, start_corn_harvest }
import ./main { play }

with scenarios

fn add_junk_field(boss: TestClient) {
  _ = boss.send(Server.field_setup.add(Details { ..corn_field(), name: "Junk" }))
}

fn listed_crews(tab: BrowserTab) -> List<Text> { tab.texts(css(".crews li > div > *")) }

fn expect_only_anns_field(lena: TestClient) {
  expect lena.send(Server.fields.list()).map(it => it.name) == ["North Quarter"]
  expect lena.open_tab("/").texts(css(".field-card h3")) == ["North Quarter"]
}

test "an owner hides a stranger's crew, which stays hidden until she shows it" with test_tabs {
  set_time_limit(3m)
  play(() => {
    Harvest { lena, .. } = start_corn_harvest()
    max = joined("Max")
    max.send(Server.crews.start("Ann's Harvesting"))
    for _ in 0..300 { add_junk_field(max) }
    maxs_screens = ["/crew", "/crews"].map(address => max.open_tab(address).screen())

    tab = lena.open_tab("/crews")
    expect listed_crews(tab)
      == ["Ann's Harvesting", "Run by Ann · 1 field", "Ann's Harvesting", "Run by Max · 300 fields"]
    tab.click("Hide Ann's Harvesting, run by Max")
    expect_only_anns_field(lena)
    expect ["/crew", "/crews"].map(address => max.open_tab(address).screen()) == maxs_screens

    add_junk_field(max)
    expect_only_anns_field(lena)
    max.send(Server.crews.add_driver("Lena", "lena@example.com"))
    expect_only_anns_field(lena)
    kill()
    start([])
    expect_only_anns_field(lena)

    tab.reload()
    tab.click("Show Ann's Harvesting, run by Max")
    tab.click("Fields")
    expect tab.count(css(".field-card")) == 302
  })
}

test "a driver who has hidden every field can still haul, and finds the way back" with test_tabs {
  play(() => {
    Harvest { bo, id, .. } = start_corn_harvest()
    tab = bo.open_tab("/crew")
    tab.click("Hide or show crews")
    tab.click("Hide Ann's Harvesting, run by Ann")
    expect tab.texts(css(".crews .badge")) == ["Hidden"]
    tab.click("Fields")
    expect tab.count(css(".field-card")) == 0 and tab.screen().contains("unless you've hidden")
    _ = bo.send(Server.hauling.take_next(id, 50_000))

    tab.click("Hide or show crews")
    tab.click("Show Ann's Harvesting, run by Ann")
    expect tab.count(css(".crews .badge")) == 0
    tab.click("Fields")
    expect tab.is_visible("Enter your ticket")
  })
}

test "a boss can't hide their own crew, even if they have a share with it" with test_tabs {
  play(() => {
    Harvest { ann, lena, .. } = start_corn_harvest()
    var own = corn_field()
    own.owners[0].email = "ann@example.com"
    _ = ann.send(Server.field_setup.add(own))
    expect ann.open_tab("/crews")
      .is_visible("You don't drive for anyone else's crew, or have a share with one.")
    crew_id = each(copy lena.send(Server.hiding.crews())[0].id, Text("no-such-crew"))
    expect ann.send(Server.hiding.set_hidden(crew_id, true)) fails e and e.kind is :invalid
  })
}

// What Max may do to Lena, and she to his crew.
type Step = add_field(shares: Shares) | delete_newest | hire | fire | set_hidden(Bool)
type Shares = Int where 0 <= it <= 2

fn field_with(shares: Shares) -> Details {
  var details = Details { ..corn_field(), name: "Max's" }
  for i in 0..2 {
    details.owners[i].email = if i < shares { Text("LENA@example.com") } else { none }
  }

  details
}

test "whatever a boss does, the crews and fields that someone is sent follow their choice" (
  steps: [Step; 20],
) {
  play(() => {
    (Harvest { lena, id, .. }, max) = (start_corn_harvest(), joined("Max"))
    max.send(Server.crews.start("Max's"))
    max.send(Server.crews.add_driver("Lena", "lena@example.com"))
    crew_id = copy lena.send(Server.crews.employers())[0].id
    var added = List<(Text, Shares)>(), drives = true, is_hidden = false
    for step in steps {
      match step {
        :add_field(shares) =>
          added.push((max.send(Server.field_setup.add(field_with(shares))), shares))
        :delete_newest => if added.pop() is some((newest, _)) { delete_field(max, newest) }
        :hire => if not drives {
          max.send(Server.crews.add_driver("Lena", "lena@example.com"))
        }
        :fire => max.send(Server.crews.remove_driver("lena@example.com"))
        :set_hidden(chosen) => {
          lena.send(Server.hiding.set_hidden(crew_id, chosen))
          is_hidden = chosen
        }
      }

      if step is :hire | :fire { drives = step is :hire }
      hers = added.filter(((_, shares)) => drives or shares > 0).map(it => copy it.0).reversed()
      sent = lena.send(Server.fields.list()).map(it => copy it.id)
      expect sent == if is_hidden { [id] } else { hers + [id] }
      for field_id in hers {
        expect lena.send(Server.board.get(field_id)).field.may_haul == drives
      }

      listed = lena.send(Server.hiding.crews()).map(it => (it.boss, it.field_count, it.is_hidden))
      expect listed[0] == ("Ann", 1, false)
      expect listed[1..]
        == if drives or hers.size > 0 { [("Max", hers.size, is_hidden)] } else { [] }
    }
  })
}
