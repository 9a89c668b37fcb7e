// What a ticket said before it was corrected.
import calls { Edit }
import test_tabs { css }
import server/scenarios { TestClient, kill, start, wait }
import ./field_setup { OwnerDetails }
import ./finishing
import ./harvest {
  Harvest, corn_field, lenas, load_of, start_corn_harvest, toms, toms_share, totals,
}
import ./hauling
import ./main { play }
import ./ticket { Ticket }
import ./weighing

with scenarios

fn correct_first(person: TestClient, id: Str, entered: Ticket) {
  _ = person.send(Server.weighing.correct(id, 1, Edit.of(load_of(person, id, 1).ticket, entered)))
}

// The lines that someone finds for load 1, from the list of loads.
fn earlier_figures(person: TestClient, id: Str) -> List<Text> {
  tab = person.open_tab("/fields/{id}")
  tab.click("Earlier figures for load 1")
  tab.texts(css(".earlier li > div > *"))
}

test "an owner reads what each correction replaced, and none of it counts" with test_tabs {
  play(() => {
    Harvest { ann, bo, lena, id, .. } = start_corn_harvest()
    _ = bo.send(Server.hauling.take_next(id, 50_000))
    bo.send(Server.weighing.weigh(id, 1, lenas(50_000, "101")))
    ann.send(Server.finishing.set_finished(id, true))
    for (person, entered) in [
      (bo, toms(1, "102")),
      (ann, lenas(50_020, "101")),
      (ann, lenas(50_020, "101")),
    ] {
      wait(1h)
      correct_first(person, id, entered)
    }

    both: List<Text> = [
      "Ticket 101: 50,000 lb for Lena",
      "Corrected by Bo Larsen, Mar 1, 2027, 10:00 AM",
      "Ticket 102: 1 lb for Tom",
      "Corrected by Ann, Mar 1, 2027, 11:00 AM",
    ]
    expect earlier_figures(lena, id) == both
    expect totals(lena, id) == [0, 50_020]
    tab = lena.open_tab("/fields/{id}")
    tab.click("Download tickets")
    expect tab.downloads()[0].text().replace("\"", "").lines()[1..]
      == ["1,2027-03-01,101,Bo Larsen,Lena,50020,893.21"]
    ann.send(Server.weighing.add_missed(id, lenas(900, "102")))

    kill()
    start([])
    expect earlier_figures(lena, id) == both

    // Uma may be given a new line of the form, or Tom's.
    var sold = corn_field()
    sold.owners[0] = OwnerDetails { id: each(30, toms_share), name: "Uma", share: "2/3" }
    _ = ann.send(Server.field_setup.update(id, Edit.of(corn_field(), sold)))
    expect earlier_figures(lena, id) == both
  })
}
