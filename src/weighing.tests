import tasks
import test_tabs { css }
import server/scenarios { TestClient, wait }
import ./helpers/harvest {
  Harvest, cancel_load, correct_load, delete_field, edit_field, keep_only, lenas, load_of,
  start_corn_harvest, start_harvest, toms, toms_and_lenas, totals,
}
import ./main { play }
import ./ticket

with scenarios

// Bo has load 1 on the road for Tom, at an estimated 50,000 lb.
fn one_load_out() -> Harvest {
  harvest = start_harvest()
  _ = harvest.bo.send(Server.hauling.take_next(harvest.id, 50_000))
  harvest
}

test "a real weight replaces its estimate, under the name that's on the ticket" {
  play(() => {
    Harvest { bo, id, .. } = one_load_out()
    bo.send(Server.weighing.weigh(id, 1, lenas(47_120)))
    expect totals(bo, id) == [0, 47_120]
    expect bo.send(Server.weighing.weigh(id, 1, toms(47_120))) fails e
      and e.message == "That load has already been weighed."
  })
}

test "a driver's next estimate is their own latest ticket" {
  play(() => {
    Harvest { bo, cy, id, .. } = one_load_out()
    bo.send(Server.weighing.weigh(id, 1, toms(31_000)))
    expect bo.send(Server.board.get(id)).estimate == 31_000
    expect cy.send(Server.board.get(id)).estimate == 50_000
  })
}

test "if the driver and the boss enter a ticket at once, it counts once" {
  play(() => {
    Harvest { ann, bo, id, .. } = one_load_out()
    (both, weighing) = ([copy ann, bo], Server.weighing.weigh(id, 1, toms(47_120)))
    replies = simulate(only: [], () => tasks.map_index(2, i => both[i].post_call(weighing)))
    expect replies.count(reply => reply.status() == 200) == 1
    expect totals(ann, id) == [47_120, 0]
  })
}

test "another driver or an owner can't weigh, correct or cancel a load" {
  play(() => {
    Harvest { bo, cy, lena, id, .. } = one_load_out()
    other = if each(true, false) { cy } else { copy lena }
    expect other.send(Server.weighing.weigh(id, 1, toms(1))) fails e and e.kind is :forbidden
    expect cancel_load(other, id, 1) fails e and e.kind is :forbidden
    bo.send(Server.weighing.weigh(id, 1, toms(47_120)))
    expect correct_load(other, id, 1, toms(1)) fails e and e.kind is :forbidden
    expect lena.send(Server.weighing.add_missed(id, toms(1))) fails e and e.kind is :forbidden
  })
}

test "only the boss cancels a weighed load, and not from a screen that still has it on the road" {
  play(() => {
    Harvest { ann, bo, id, .. } = one_load_out()
    on_road = Seen.of(load_of(ann, id, 1))
    bo.send(Server.weighing.weigh(id, 1, toms(47_120)))
    expect ann.send(Server.weighing.cancel(id, on_road)) fails e and e.code == "changed_elsewhere"
    expect cancel_load(bo, id, 1) fails e
      and e.message == "Only the boss can cancel a weighed load."
    cancel_load(ann, id, 1)
    expect totals(ann, id) == [0, 0]
    expect bo.send(Server.weighing.weigh(id, 1, toms(47_120))) fails e
      and e.message == "That load has been canceled."
  })
}

test "a correction replaces a ticket, unless someone else has corrected it meanwhile" {
  play(() => {
    Harvest { ann, bo, id, .. } = one_load_out()
    bo.send(Server.weighing.weigh(id, 1, toms(4_712, "A7")))
    mistyped = load_of(bo, id, 1).ticket
    _ = ann.send(Server.weighing.correct(id, 1, Edit.of(mistyped, toms(47_120, "A7"))))
    expect bo.send(Server.weighing.correct(id, 1, Edit.of(mistyped, toms(47_000)))) fails e
      and e.code == "changed_elsewhere"
    expect totals(ann, id) == [47_120, 0] and load_of(ann, id, 1).is_corrected
  })
}

test "a missed ticket can't repeat a number, or double a load that's on the road" {
  play(() => {
    Harvest { ann, bo, cy, id, .. } = one_load_out()
    expect bo.send(Server.weighing.add_missed(id, toms(47_120))) fails e
      and e.message.starts_with("Your load 1 is still on the road.")
    bo.send(Server.weighing.weigh(id, 1, toms(47_120, "A7")))
    again = Server.weighing.add_missed(id, toms(40_000, " a7"))
    expect cy.send(again) fails e and e.message.starts_with("Ticket a7 is already on load 1.")
    cancel_load(ann, id, 1)
    cy.send(again)
    expect totals(ann, id) == [40_000, 0]
  })
}

test "a ticket isn't counted twice for an accented capital, or a space that was pasted with it" {
  play(() => {
    Harvest { bo, id, .. } = one_load_out()
    bo.send(Server.weighing.weigh(id, 1, toms(47_120, "Coopérative 7")))
    again = each("COOPÉRATIVE 7", "Coopérative 7\u{a0}", "Coope\u{301}rative 7")
    expect bo.send(Server.weighing.add_missed(id, toms(47_120, again))) fails e
      and e.message.contains("is already on load 1.")
  })
}

test "a split ticket has to add up, and a ticket has to name the field's owners" {
  play(() => {
    Harvest { bo, id, .. } = one_load_out()
    right = toms_and_lenas(30_000, 10_000)
    expect bo.send(Server.weighing.weigh(id, 1, Ticket { ..right, pounds: 41_000 })) fails e
      and e.message == "The owners' pounds add up to 40,000, but the net weight is 41,000."
    expect bo.send(Server.weighing.weigh(id, 1, Ticket { pounds: 40_000, under: 99 })) fails e
      and e.message.starts_with("The field's owners have changed.")
    twice = Ticket { ..right, pounds: 80_000, split: right.split + right.split }
    expect bo.send(Server.weighing.weigh(id, 1, twice)) fails e
      and e.message.starts_with("The field's owners have changed.")
    bo.send(Server.weighing.weigh(id, 1, right))
    expect totals(bo, id) == [30_000, 10_000]
  })
}

test "an owner with grain can't be removed, nor a field with loads deleted" {
  play(() => {
    Harvest { ann, id, .. } = one_load_out()
    expect edit_field(ann, id, details => keep_only(edit details, 1)) fails e
      and e.message.starts_with("Tom's name is on load 1")
    cancel_load(ann, id, 1)
    edit_field(ann, id, details => keep_only(edit details, 1))
    expect delete_field(ann, id) fails e
      and e.message.starts_with("A field that has had loads can't be deleted")
  })
}

// ## Through the page

test "a driver enters their ticket, and is warned of a weight that looks wrong" with test_tabs {
  play(() => {
    Harvest { bo, id, .. } = one_load_out()
    tab = bo.open_tab("/fields/{id}")
    expect tab.value("Net weight (lb)") == ""
    tab.type("Net weight (lb)", "4715")
    expect tab.has_text(css(".own-load"), "That's far from the estimate.")
    tab.type("Net weight (lb)", "471500")
    tab.click("Save ticket")
    expect tab.is_visible("Enter a weight from 1 to 200,000 lb.")

    tab.type("Net weight (lb)", "47150")
    expect not tab.has_text(css(".own-load"), "That's far from the estimate.")
    tab.click("Save ticket")
    expect tab.texts(css(".totals")) == ["47,150 lb · 786 bu", "0 lb · 0 bu"]
    expect tab.texts(css(".stats dd")) == ["47,150 lb", "786 bu", "1", "0"]
    expect tab.texts(css(".big-name")) == ["Lena"] and tab.value("Estimate (lb)") == "47150"
  })
}

test "the warning is for a weight that's more than a third away from the estimate" with test_tabs {
  play(() => {
    Harvest { bo, id, .. } = start_corn_harvest()
    _ = bo.send(Server.hauling.take_next(id, 48_000))
    tab = bo.open_tab("/fields/{id}")
    for (typed, is_far) in [("31999", true), ("32000", false), ("64000", false), ("64001", true)] {
      tab.type("Net weight (lb)", typed)
      expect tab.has_text(css(".own-load"), "That's far from the estimate.") == is_far
    }
  })
}

test "a ticket's number has up to 40 characters, however many bytes those take" with test_tabs {
  play(() => {
    Harvest { bo, id, .. } = one_load_out()
    tab = bo.open_tab("/fields/{id}")
    tab.type("Net weight (lb)", "50000")
    tab.type("Ticket number", "é".repeat(41))
    tab.click("Save ticket")
    expect tab.is_visible("Keep this to 40 characters.") and load_of(bo, id, 1).status is :on_road
    tab.type("Ticket number", "é".repeat(40))
    tab.click("Save ticket")
    expect load_of(bo, id, 1).ticket.number == "é".repeat(40)
  })
}

test "a ticket that's typed where there's no signal is kept, and saved once" with test_tabs {
  play(() => {
    Harvest { bo, id, .. } = one_load_out()
    tab = bo.open_tab("/fields/{id}")
    tab.type("Net weight (lb)", "47150")
    tab.type("Name on the ticket", "Lena")
    tab.reload()
    tab.set_network(:offline)
    tab.click("Save ticket")
    wait(2m)
    expect tab.value("Net weight (lb)") == "47150"
    tab.set_network(:lost_reply(1))
    tab.click("Save ticket")
    wait(45s)
    expect totals(bo, id) == [0, 47_150] and tab.is_visible("Take this load")
  })
}

test "a driver cancels a load, and its name is next again" with test_tabs {
  play(() => {
    Harvest { bo, id, .. } = one_load_out()
    tab = bo.open_tab("/fields/{id}")
    tab.click("Cancel load 1")
    tab.click("Cancel it")
    expect tab.is_visible("Take this load") and tab.texts(css(".big-name")) == ["Tom"]
    expect tab.count(css(".bar .block")) == 0
  })
}
