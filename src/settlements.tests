import test_tabs { css }
import server/scenarios { wait }
import ./helpers/harvest { Harvest, correct_load, lenas }
import ./helpers/uneven { add_west, lena_to_tom, paid_north, uneven_north }
import ./main { play }
import ./settling { Transfer }

with scenarios, test_tabs

test "everyone who sees a field reads its settlements, oldest first" {
  play(() => {
    Harvest { ann, bo, lena, id, .. } = uneven_north()
    expect not lena.open_tab("/fields/{id}").is_visible("Settlements")

    ann.send(Server.settling.pay(id, lena_to_tom(4_000), "Co-op transfer 88"))
    wait(24h)
    ann.send(Server.settling.pay(id, lena_to_tom(1_000)))
    for person in [ann, bo, lena] {
      tab = person.open_tab("/fields/{id}")
      expect tab.texts(css(".what p")) == [
        "4,000 lb owed by Lena to Tom was paid",
        "Co-op transfer 88",
        "1,000 lb owed by Lena to Tom was paid",
      ]
      expect tab.texts(css(".recorded"))
        == ["Ann, Mar 1, 2027, 9:00 AM", "Ann, Mar 2, 2027, 9:00 AM"]
    }
  })
}

test "a field that's paid up is even on every screen, and its tickets are their own" {
  play(() => {
    Harvest { lena, id, .. } = paid_north()
    tab = lena.open_tab("/")
    expect tab.texts(css(".news > *")) == ["Everyone is even"]
    expect tab.texts(css(".field-card .number")) == ["1,250 bu", "893 bu"]

    tab.visit("/fields/{id}")
    expect tab.texts(css(".balance")) == ["Even", "Even"] and not tab.is_visible("What's owed")
    expect tab.texts(css(".totals")) == [
      "70,000 lb · 1,250 bu · 10,000 lb added by settling",
      "50,000 lb · 893 bu · 10,000 lb taken off by settling",
    ]
    expect tab.texts(css(".last-load p")) == ["Load 3 was split just as it should be."]
    tab.click("Download tickets")
    expect tab.downloads()[0].text().replace("\"", "").lines()[1..] == [
      "1,2027-03-01,,Bo,Tom,50000,892.86",
      "2,2027-03-01,,Bo,Lena,50000,892.86",
      "3,2027-03-01,,Bo,Tom,20000,357.14",
    ]
  })
}

test "the bars of owners who have settled up end at their marks" {
  play(() => {
    Harvest { lena, id, .. } = paid_north()
    tab = lena.open_tab("/fields/{id}")
    expect tab.attribute(css(".owner-0 .settled"), "style") == "width: 12.5%;"
    expect tab.attribute(css(".owner-0 .mark"), "style") == "inset-inline-start: 100%;"
    expect tab.attribute(css(".owner-1 .block"), "style") == "width: 62.5%;"
    expect tab.attribute(css(".owner-1 .mark"), "style") == "inset-inline-start: 62.5%;"
  })
}

test "after a correction, the boss may rewrite a ticket or undo a settlement" {
  play(() => {
    Harvest { ann, id, .. } = paid_north()
    correct_load(ann, id, 2, lenas(47_000))
    tab = ann.open_tab("/fields/{id}")
    expect tab.texts(css(".owed span")) == ["Tom owes Lena 2,000 lb, or 36 bu"]
    expect tab.texts(css(".last-load strong")) == ["18,000 lb", "2,000 lb"]
    expect tab.texts(css(".last-load p")) == [
      "To even up, ask the elevator to rewrite load 3 like this.",
      "You can rewrite the ticket or settle what's owed, but don't do both for the same pounds.",
    ]

    wait(1h)
    tab.click("Undo settlement 1")
    tab.click("Undo it")
    expect tab.texts(css(".owed span")) == ["Lena owes Tom 2,000 lb, or 36 bu"]
    expect tab.texts(css(".settlements .status")) == ["Undone Mar 1, 2027, 10:00 AM", "Counts"]
    expect tab.is_visible("Co-op transfer 88") and not tab.is_visible("Undo settlement 1")
  })
}

test "no rewrite is asked for that would only leave an owner who was paid short again" {
  play(() => {
    ann = uneven_north().ann
    id = add_west(ann)
    ann.send(Server.settling.pay(id, Transfer { debtor: 1, creditor: 4, pounds: 20_000 }))
    tab = ann.open_tab("/fields/{id}")
    expect tab.texts(css(".last-load p")) == ["Rewriting load 4 wouldn't lessen what's owed."]
    expect tab.count(css(".last-load li")) == 0
  })
}
