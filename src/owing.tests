import test_tabs { css }
import server/scenarios
import ./helpers/harvest { Harvest, toms }
import ./helpers/uneven { add_west, north_with_last_load_out, uneven_north }
import ./main { play }
import ./weighing

fn lines_for(gaps: [Int]) -> List<(Int, Int, Int)> {
  debts(gaps).map(it => (Int(it.debtor), Int(it.creditor), Int(it.pounds)))
}

test "debts go by the owners' listed order, and not by their size" {
  expect lines_for([-1, 2, 0, -9, 8]) == [(1, 0, 1), (1, 3, 1), (4, 3, 8)]
  expect lines_for([5, -5, 7, -7]) == [(0, 1, 5), (2, 3, 7)]
  expect lines_for([0, 0]).is_empty() and lines_for([0]).is_empty()
}

test "once the last ticket is in, everyone who sees the field reads who owes whom"
    with scenarios, test_tabs {
  play(() => {
    Harvest { ann, bo, lena, id, .. } = north_with_last_load_out()
    expect not ann.open_tab("/fields/{id}").is_visible("What's owed")

    bo.send(Server.weighing.weigh(id, 3, toms(20_000)))
    for person in [ann, bo, lena] {
      tab = person.open_tab("/")
      expect tab.texts(css(".news > *")) == ["10,000 lb to even up"]
      tab.click("North")
      expect tab.texts(css(".owed span")) == ["Lena owes Tom 10,000 lb, or 179 bu"]
      expect tab.texts(css(".last-load p")) == ["Load 3 was too small to even everyone up."]
      expect not tab.screen().contains("split just as it should be")
    }
  })
}

test "nothing is owed in a field that's been reopened" with scenarios, test_tabs {
  play(() => {
    Harvest { ann, id, .. } = uneven_north()
    tab = ann.open_tab("/fields/{id}")
    tab.click("Reopen field")
    expect not tab.is_visible("What's owed")
  })
}

test "the first who's over owes the first who's short, and so on" with scenarios, test_tabs {
  play(() => {
    ann = uneven_north().ann
    expect ann.open_tab("/fields/{add_west(ann)}").texts(css(".owed span")) == [
      "Tom owes Uma 15,000 lb, or 268 bu",
      "Tom owes Vic 5,000 lb, or 89 bu",
      "Lena owes Vic 15,000 lb, or 268 bu",
    ]
  })
}
