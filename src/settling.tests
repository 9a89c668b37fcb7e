import tasks
import test_tabs { css }
import server/scenarios { kill, start }
import ./board
import ./finishing
import ./hauling
import ./helpers/harvest { Harvest, gaps, lenas_share, owed, toms, toms_share }
import ./helpers/uneven { add_west, lena_to_tom, north_with_last_load_out, uneven_north }
import ./main { play }
import ./weighing

with scenarios

test "a field can't be settled until it's finished, with no load on the road" {
  play(() => {
    Harvest { ann, bo, id, .. } = north_with_last_load_out()
    paying = Server.settling.pay(id, lena_to_tom(1))
    expect ann.send(paying) fails e
      and e.message == "Load 3 is still on the road, so what's owed may change."

    bo.send(Server.weighing.weigh(id, 3, toms(20_000)))
    ann.send(Server.finishing.set_finished(id, false))
    expect ann.send(paying) fails e and e.message == "A field can't be settled until it's finished."
  })
}

test "only the boss settles, and only what's owed" {
  play(() => {
    Harvest { ann, bo, lena, id, .. } = uneven_north()
    for (debtor, creditor, pounds, why) in [
      (lenas_share, toms_share, 10_001, "so this can be at most 10,000 lb."),
      (toms_share, lenas_share, 1, "Tom isn't over, and so owes nothing."),
      (lenas_share, lenas_share, 1, "Lena isn't short, and so is owed nothing."),
      (lenas_share, 99, 1, "Check the names, and try again."),
    ] {
      expect ann.send(Server.settling.pay(id, Transfer { debtor, creditor, pounds })) fails e
        and e.message.ends_with(why)
    }

    for other in [bo, lena] {
      expect other.send(Server.settling.pay(id, lena_to_tom(10_000))) fails e
        and e.kind is :forbidden
    }

    expect owed(lena, id) == ["Lena owes Tom 10000"]
  })
}

test "of two screens that settle the rest at once, one is saved, and lasts through a restart" {
  play(() => {
    Harvest { ann, lena, id, .. } = uneven_north()
    tickets = lena.send(Server.board.get(id)).loads
    ann.send(Server.settling.pay(id, lena_to_tom(4_000), "Co-op transfer 88"))
    expect owed(lena, id) == ["Lena owes Tom 6000"]

    paying = Server.settling.pay(id, lena_to_tom(6_000))
    replies = simulate(only: [], () => tasks.map_index(2, _ => ann.post_call(paying)))
    expect replies.count(reply => reply.contains("Lena isn't over")) == 1

    kill()
    start([])
    shown = lena.send(Server.board.get(id))
    expect shown.field.owners.map(it => (it.weighed, it.settled, it.gap()))
      == [(70_000, 10_000, 0), (50_000, -10_000, 0)]
    expect shown.owed.is_empty() and shown.loads == tickets
  })
}

test "settlements still count once a field is reopened" {
  play(() => {
    Harvest { ann, bo, id, .. } = uneven_north()
    for pounds in [4_000, 6_000] { ann.send(Server.settling.pay(id, lena_to_tom(pounds))) }
    ann.send(Server.finishing.set_finished(id, false))
    expect bo.send(Server.hauling.take_next(id, 3_000)) == toms_share
    expect gaps(bo, id) == [1_000, -1_000]
    expect ann.send(Server.hauling.take_next(id, 3_000)) == lenas_share
  })
}

test "only the boss undoes a settlement, even with a truck on the road, and only once" {
  play(() => {
    Harvest { ann, bo, lena, id, .. } = uneven_north()
    ann.send(Server.settling.pay(id, lena_to_tom(10_000)))
    ann.send(Server.finishing.set_finished(id, false))
    _ = bo.send(Server.hauling.take_next(id, 3_000))
    undoing = Server.settling.undo(id, 1)
    for other in [bo, lena] { expect other.send(undoing) fails e and e.kind is :forbidden }
    expect ann.send(Server.settling.undo(id, 2)) fails e and e.kind is :not_found

    replies = simulate(only: [], () => tasks.map_index(2, _ => ann.post_call(undoing)))
    expect replies.count(reply => reply.contains("has already been undone")) == 1
    expect gaps(lena, id) == [-9_000, 9_000]
  })
}

test "any owner who's over may settle with any who's short, up to the smaller gap" {
  play(() => {
    ann = uneven_north().ann
    (id, tom, lena, uma, vic) = (add_west(ann), 1, 2, 3, 4)
    for (debtor, creditor) in [(tom, uma), (lena, vic)] {
      expect ann.send(Server.settling.pay(id, Transfer {
        debtor,
        creditor,
        pounds: 15_001,
      })) fails e and e.message.ends_with("at most 15,000 lb.")
    }

    ann.send(Server.settling.pay(id, Transfer { debtor: tom, creditor: vic, pounds: 20_000 }))
    expect owed(ann, id) == ["Lena owes Uma 15000"]
  })
}

// ## Through the page

test "the boss's form starts from a line of what's owed, and says why it's refused" with test_tabs {
  play(() => {
    Harvest { ann, bo, lena, id, .. } = uneven_north()
    for other in [bo, lena] {
      expect other.open_tab("/fields/{id}").count(css(".owed button")) == 0
    }

    tab = ann.open_tab("/fields/{id}")
    tab.click("Settle what Lena owes Tom")
    expect tab.value("Pounds") == "10000"
    for (pounds, note, why) in [
      (
        "10001",
        "",
        "Lena is 10,000 lb over and Tom is 10,000 lb short, so this can be at most 10,000 lb.",
      ),
      ("0", "", "Enter a whole number of pounds, from 1 up."),
      ("4000", "é".repeat(101), "Keep this to 100 characters."),
    ] {
      tab.type("Pounds", pounds)
      tab.type("Note", note)
      tab.click("Save settlement")
      expect tab.is_visible(why)
    }

    tab.type("Note", "é".repeat(100))
    tab.click("Save settlement")
    expect tab.texts(css(".what p")) == ["4,000 lb owed by Lena to Tom was paid", "é".repeat(100)]
    tab.click("Settle what Lena owes Tom")
    expect tab.value("Pounds") == "6000" and tab.value("Note") == ""
  })
}

test "the form offers whoever is over, and whoever is short" with test_tabs {
  play(() => {
    ann = uneven_north().ann
    tab = ann.open_tab("/fields/{add_west(ann)}")
    tab.click("Settle what Tom owes Uma")
    expect tab.texts(css("dialog .input-pair option")) == ["Tom", "Lena", "Uma", "Vic"]
    tab.type("Owed to", "Vic")
    expect tab.texts(css("dialog small")) == ["20,000 lb over", "20,000 lb short"]
    tab.type("Pounds", "20,000")
    tab.click("Save settlement")
    expect tab.texts(css(".owed span")) == ["Lena owes Uma 15,000 lb, or 268 bu"]
  })
}

test "a form that another screen has overtaken is told why it's refused" with test_tabs {
  play(() => {
    Harvest { ann, id, .. } = uneven_north()
    tab = ann.open_tab("/fields/{id}")
    tab.click("Settle what Lena owes Tom")
    ann.send(Server.settling.pay(id, lena_to_tom(10_000)))
    scenarios.wait(2s)
    tab.click("Save settlement")
    expect tab.is_visible("Lena isn't over, and so owes nothing.")
  })
}

test "one press saves one settlement, whatever the network does" with test_tabs {
  play(() => {
    Harvest { ann, id, .. } = uneven_north()
    tab = ann.open_tab("/fields/{id}")
    tab.click("Settle what Lena owes Tom")
    tab.type("Pounds", "4000")
    tab.set_network(each(:lost_request(1), :lost_reply(1), :repeat(5s)))
    tab.click("Save settlement")
    scenarios.wait(45s)
    expect owed(ann, id) == ["Lena owes Tom 6000"]
  })
}
