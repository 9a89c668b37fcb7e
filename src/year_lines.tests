// What a field's screen says of each owner's year.
import test_tabs { BrowserTab, css }
import time
import server/scenarios { TestClient, becomes_true }
import ./account { signed_in }
import ./crews
import ./field_setup { Details }
import ./finishing
import ./hauling
import ./helpers/harvest {
  Harvest, add_hauled, cancel_load, correct_load, edit_field, lenas, owed, toms,
}
import ./helpers/two_fields { north_and_south, other_lenas_east }
import ./helpers/uneven { lena_to_tom, north }
import ./main { play }
import ./settling
import ./ticket { Ticket }
import ./weighing

with scenarios

const toms_year = "2027 corn, 2 fields: 125,000 lb · 2,232 bu"
const lenas_year = "2027 corn, 2 fields: 85,000 lb · 1,518 bu"

// The line under each of a field's two owners, which is blank if there's none.
fn lines(tab: BrowserTab) -> List<Text> {
  [0, 1].map(position => tab.texts(css(".standing.owner-{position} .year-total")).join("|"))
}

fn lines_in(person: TestClient, id: Str) -> List<Text> {
  tab = person.open_tab("/fields/{id}")
  expect tab.count(css(".standing")) == 2
  shown = lines(tab)
  tab.close()
  shown
}

fn expect_first_lines(person: TestClient, north_id: Str, south_id: Str) {
  expect lines_in(person, north_id) == [toms_year, lenas_year]
  expect lines_in(person, south_id) == [lenas_year, toms_year]
}

test "everyone reads each owner's year on both fields' screens" with test_tabs {
  play(() => {
    (Harvest { ann, bo, lena, id, .. }, south_id) = north_and_south()
    for person in [ann, bo, lena] { expect_first_lines(person, id, south_id) }
    tab = bo.open_tab("/fields/{id}")
    expect tab.texts(css(".totals")) == ["70,000 lb · 1,250 bu", "50,000 lb · 893 bu"]
    expect tab.texts(css(".big-name")) == ["Tom"]
    tab.visit("/fields/{south_id}")
    expect tab.texts(css(".big-name")) == ["lena"]
    tab.visit("/")
    expect not tab.screen().contains("2027")
  })
}

test "an open screen follows another field's tickets, and not its estimates" with test_tabs {
  play(() => {
    (Harvest { ann, bo, id, .. }, south_id) = north_and_south()
    tab = ann.open_tab("/fields/{id}")
    expect bo.send(Server.hauling.take_next(south_id, 40_000)) == 1
    scenarios.wait(2s)
    expect lines(tab) == [toms_year, lenas_year]

    weighed = Ticket { pounds: 41_000, under: 1 }
    bo.send(Server.weighing.weigh(south_id, 3, weighed))
    expect becomes_true(
      2s,
      () => lines(tab) == [toms_year, "2027 corn, 2 fields: 126,000 lb · 2,250 bu"],
    )

    correct_load(ann, south_id, 3, Ticket { ..weighed, pounds: 27_000 })
    expect becomes_true(
      2s,
      () => lines(tab) == [toms_year, "2027 corn, 2 fields: 112,000 lb · 2,000 bu"],
    )

    cancel_load(ann, south_id, 3)
    expect becomes_true(2s, () => lines(tab) == [toms_year, lenas_year])
  })
}

test "finishing, paying and carrying change no line" with test_tabs {
  play(() => {
    (Harvest { ann, id, .. }, south_id) = north_and_south()
    ann.send(Server.finishing.set_finished(id, true))
    expect owed(ann, id) == ["Lena owes Tom 10000"]
    ann.send(Server.settling.pay(id, lena_to_tom(4_000)))
    ann.send(Server.settling.carry(id, lena_to_tom(6_000), south_id))
    expect_first_lines(ann, id, south_id)
  })
}

test "another crop's field isn't counted, nor another crew's" with test_tabs {
  play(() => {
    (Harvest { ann, bo, lena, id, .. }, south_id) = north_and_south()
    wheat_id = add_hauled(ann, Details { ..north(), crop: :wheat }, [toms(30_000)])
    expect lines_in(ann, wheat_id) == ["", ""]
    expect_first_lines(ann, id, south_id)

    bo.send(Server.crews.start("Bo's"))
    bos_id = add_hauled(bo, north(), [toms(30_000), lenas(20_000)])
    for person in [ann, bo, lena] { expect_first_lines(person, id, south_id) }
    for person in [bo, lena] { expect lines_in(person, bos_id) == ["", ""] }

    _ = add_hauled(ann, Details { ..north(), crop: :wheat }, [toms(30)])
    expect lines_in(ann, wheat_id)
      == ["2027 wheat, 2 fields: 30,030 lb · 501 bu", "2027 wheat, 2 fields: 0 lb · 0 bu"]
  })
}

test "a field counts from its first load, for the owners who are the same" with test_tabs {
  play(() => {
    (Harvest { ann, lena, id, .. }, south_id) = north_and_south()
    east_id = ann.send(Server.field_setup.add(other_lenas_east()))
    expect lines_in(ann, east_id) == ["", ""]
    expect_first_lines(ann, id, south_id)

    for (entered, toms_line) in [
      (Ticket { pounds: 20_000, under: 2 }, "2027 corn, 3 fields: 125,000 lb · 2,232 bu"),
      (Ticket { pounds: 15_000, under: 1 }, "2027 corn, 3 fields: 140,000 lb · 2,500 bu"),
    ] {
      ann.send(Server.weighing.add_missed(east_id, entered))
      expect lines_in(ann, id) == [toms_line, lenas_year]
      expect lines_in(ann, south_id) == [lenas_year, toms_line]
      expect lines_in(ann, east_id) == [toms_line, ""]
    }

    // She has no share in East.
    expect_first_lines(lena, id, south_id)
  })
}

test "a renamed owner has no line until their names match again" with test_tabs {
  play(() => {
    (Harvest { ann, id, .. }, south_id) = north_and_south()
    edit_field(ann, south_id, details => { details.owners[0].name = "Lena Berg" })
    expect lines_in(ann, id) == [toms_year, ""] and lines_in(ann, south_id) == ["", toms_year]
    edit_field(ann, id, details => { details.owners[1].name = "lena berg" })
    expect_first_lines(ann, id, south_id)
  })
}

test "next year's field is kept apart, and a late ticket counts in its field's year"
    with test_tabs {
  play(() => {
    (Harvest { id, .. }, south_id) = north_and_south()
    scenarios.wait(24h * 320)
    expect time.date(Clock.now()).year == 2028
    ann = signed_in("Ann")
    copied = ann.send(Server.field_setup.model(id)) else panic("North is hers")
    expect lines_in(ann, add_hauled(ann, copied, [toms(50_000)])) == ["", ""]
    expect_first_lines(ann, id, south_id)

    ann.send(Server.weighing.add_missed(id, toms(1_000)))
    toms_line = "2027 corn, 2 fields: 126,000 lb · 2,250 bu"
    expect lines_in(ann, id) == [toms_line, lenas_year]
    expect lines_in(ann, south_id) == [lenas_year, toms_line]
  })
}
