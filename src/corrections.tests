// What a ticket said before it was corrected.
import calls { Edit }
import tasks
import test_tabs { css }
import server/scenarios { TestClient, kill, start, wait }
import ./field_setup { OwnerDetails }
import ./finishing
import ./hauling
import ./helpers/harvest {
  Harvest, cancel_load, correct_load, edit_field, lenas, lenas_share, load_of, split_ticket,
  start_corn_harvest, toms, toms_share, totals,
}
import ./main { play }
import ./weighing

with scenarios

// The lines that someone finds for load 1, from the list of loads.
fn earlier_figures(person: TestClient, id: Str) -> List<Text> {
  tab = person.open_tab("/fields/{id}")
  tab.click("Earlier figures for load 1")
  tab.texts(css(".earlier li > div > *"))
}

test "an owner reads what each correction replaced, and none of it counts" with test_tabs {
  play(() => {
    Harvest { ann, bo, lena, id, .. } = start_corn_harvest()
    _ = bo.send(Server.hauling.take_next(id, 50_000))
    bo.send(Server.weighing.weigh(id, 1, lenas(50_000, "101")))
    ann.send(Server.finishing.set_finished(id, true))
    for (person, entered) in [
      (bo, toms(1, "102")),
      (ann, lenas(50_020, "101")),
      (ann, lenas(50_020, "101")),
    ] {
      wait(1h)
      correct_load(person, id, 1, entered)
    }

    both: List<Text> = [
      "Ticket 101: 50,000 lb for Lena",
      "Corrected by Bo Larsen, Mar 1, 2027, 10:00 AM",
      "Ticket 102: 1 lb for Tom",
      "Corrected by Ann, Mar 1, 2027, 11:00 AM",
    ]
    expect earlier_figures(lena, id) == both
    expect totals(lena, id) == [0, 50_020]
    tab = lena.open_tab("/fields/{id}")
    tab.click("Download tickets")
    expect tab.downloads()[0].text().replace("\"", "").lines()[1..]
      == ["1,2027-03-01,101,Bo Larsen,Lena,50020,893.21"]
    ann.send(Server.weighing.add_missed(id, lenas(900, "102")))

    kill()
    start([])
    expect earlier_figures(lena, id) == both

    // Uma may be given a new line of the form, or Tom's.
    uma = OwnerDetails { id: each(30, toms_share), name: "Uma", share: "2/3" }
    edit_field(ann, id, details => { details.owners[0] = uma })
    expect earlier_figures(lena, id) == both
  })
}

// Bo's load 1 is split, and its ticket lists the owners in another order than the field does.
fn one_split_load() -> Harvest {
  harvest = start_corn_harvest()
  lena_first = split_ticket([(lenas_share, 30_000), (toms_share, 10_000)])
  harvest.bo.send(Server.weighing.add_missed(harvest.id, lena_first))
  harvest
}

test "a split ticket that's saved unchanged has no earlier figures" with test_tabs {
  play(() => {
    Harvest { bo, id, .. } = one_split_load()
    tab = bo.open_tab("/fields/{id}")
    tab.click("Change load 1")
    tab.click("Save correction")
    expect not tab.is_visible("Close") and not tab.is_visible("Earlier figures for load 1")
    correct_load(bo, id, 1, load_of(bo, id, 1).ticket)
    expect bo.send(Server.corrections.list(id, 1)).is_empty()
  })
}

test "a canceled load's earlier figures can still be read" with test_tabs {
  play(() => {
    Harvest { ann, bo, cy, lena, id } = one_split_load()
    correct_load(bo, id, 1, toms(40_000))
    cancel_load(ann, id, 1)
    for person in [ann, cy, lena] {
      expect earlier_figures(person, id) == [
        "No ticket number: 30,000 lb for Lena, 10,000 lb for Tom",
        "Corrected by Bo Larsen, Mar 1, 2027, 9:00 AM",
      ]
    }
  })
}

test "if two people correct a ticket at once, one is saved and the first figures are kept once" {
  play(() => {
    Harvest { ann, bo, id, .. } = one_split_load()
    (both, shown) = ([copy ann, bo], load_of(ann, id, 1).ticket)
    replies = simulate(only: [], () => tasks.map_index(2, i => {
      both[i].post_call(Server.weighing.correct(id, 1, Edit.of(shown, toms(41_000 + i))))
    }))

    expect replies.count(reply => reply.status() == 200) == 1
    winner = if replies[0].status() == 200 { "Ann" } else { "Bo Larsen" }
    expect ann.send(Server.corrections.list(id, 1)).map(it => (it.corrected_by, it.portions.size))
      == [(winner, 2)]
  })
}

test "a correction keeps its earlier figures once, even if the server crashes and it's sent again" {
  play(() => {
    Harvest { bo, id, .. } = one_split_load()
    correcting = Server.weighing.correct(id, 1, Edit.of(load_of(bo, id, 1).ticket, toms(41_000)))
    same_call = bo.with_header("idempotency-key", "first-correction")
    _ = simulate(() => same_call.post_call(correcting))
    _ = same_call.send(correcting)
    kill()
    start([])
    expect totals(bo, id) == [41_000, 0] and bo.send(Server.corrections.list(id, 1)).size == 1
  })
}
