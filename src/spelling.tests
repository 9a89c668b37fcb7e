// Names that look the same are the same, wherever owners' or drivers' names are compared.
import test_tabs { css }
import server/scenarios
import ./board
import ./crews
import ./estimate
import ./field_setup { Details }
import ./finishing
import ./hauling
import ./helpers/harvest {
  Harvest, add_hauled, corn_field, gaps, lenas, owed, start_corn_harvest, toms,
}
import ./helpers/uneven { lena_to_tom }
import ./main { play }
import ./settling
import ./weighing

with scenarios

fn with_lena_as(name: Str) -> Details {
  var details = corn_field()
  details.owners[1].name = name
  details
}

fn with_owners(one: Str, other: Str) -> Details {
  var details = with_lena_as(other)
  details.owners[0].name = one
  details
}

const spellings = ["Lena O'Brien", "Lena O'Brien", "Lena O’Brien", "Lena  O'Brien"]

// Returns the four fields' ids.
fn add_four_fields(harvest: Harvest) -> List<Text> {
  List.filled_by(4, i => add_hauled(harvest.ann, with_lena_as(spellings[i]), [lenas(10_000 << i)]))
}

test "a year's total covers the fields whose names for an owner look the same" with test_tabs {
  play(() => {
    harvest = start_corn_harvest()
    ids = add_four_fields(harvest)
    _ = add_hauled(harvest.ann, with_lena_as("Lena OBrien"), [lenas(1_000)])
    for person in [harvest.ann, harvest.lena] {
      tab = person.open_tab("/")
      for i, id in ids {
        tab.visit("/fields/{id}")
        expect tab.texts(css(".owner-1 .year-total"))
          == ["2027 corn, 4 fields: 150,000 lb · 2,679 bu"]
        expect person.send(Server.board.get(id)).field.owners[1].name == spellings[i]
      }
    }
  })
}

test "pounds can be carried to a field whose name for an owner looks the same" {
  play(() => {
    harvest = start_corn_harvest()
    (ann, ids) = (harvest.ann, add_four_fields(harvest))
    ann.send(Server.finishing.set_finished(ids[0], true))
    expect owed(ann, ids[0]) == ["Lena O'Brien owes Tom 6667"]
    someone_elses = add_hauled(ann, with_lena_as("Lena OBrien"), [])
    expect ann.send(Server.settling.carry(ids[0], lena_to_tom(6_667), someone_elses)) fails e
      and e.message == "North Quarter has no owner named Lena O'Brien."

    (to, lena_over) = each((2, 26_667), (3, 53_333))
    ann.send(Server.settling.carry(ids[0], lena_to_tom(6_667), ids[to]))
    expect gaps(ann, ids[0]) == [0, 0] and gaps(ann, ids[to])[1] == lena_over + 6_667
  })
}

test "a new field can't list two names that look the same" {
  play(() => {
    ann = start_corn_harvest().ann
    expect ann.send(Server.field_setup.add(with_owners("Lena O'Brien", "Lena O’Brien"))) fails e
      and e.message.starts_with("Lena O’Brien is listed twice")
    _ = ann.send(Server.field_setup.add(with_owners("Lena O'Brien", "Lena OBrien")))
  })
}

test "a second space doesn't get a missed ticket past its driver's load" {
  play(() => {
    Harvest { ann, bo, id, .. } = start_corn_harvest()
    _ = bo.send(Server.hauling.take_next(id, 50_000))
    expect ann.send(Server.weighing.add_missed(id, toms(51_000), "Bo  Larsen")) fails e
      and e.message.contains("load 1")
  })
}

test "a ticket's number isn't a name, so its spaces and apostrophes count" {
  play(() => {
    Harvest { ann, id, .. } = start_corn_harvest()
    for number in ["Al's 7", "Al’s 7", "Al's  7"] {
      ann.send(Server.weighing.add_missed(id, toms(1_000, number)))
    }
  })
}

// ## Every spelling, everywhere

// Each choice of how to type a name has an id, which is the same for those that make no difference.
table Gap | text: Str | id: Int {
  one     | " "       | 0
  three   | "   "     | 0
  pasted  | "\u{a0} " | 0
  run_on  | ""        | 1
  hyphen  | "-"       | 2
}

table Mark | text: Str | id: Int {
  straight | "'"       | 0
  opening  | "‘"       | 0
  closing  | "’"       | 0
  left_out | ""        | 1
  backtick | "`"       | 2
  doubled  | "’’"      | 3
}

data Typed { gap: Gap, mark: Mark, is_shouted: Bool, is_padded: Bool }

fn Typed.text(self) -> Text {
  name: Text = "Lena{@gap.text}O{@mark.text}Brien{if @is_padded { "  " } else { "" }}"
  if @is_shouted { name.upper_ascii() } else { name }
}

fn Typed.is_same_as(self, other: Typed) -> Bool {
  (@gap.id, @mark.id) == (other.gap.id, other.mark.id)
}

test "only apostrophes, runs of spaces, case and the ends are ignored" (one: Typed, other: Typed) {
  expect is_same(one.text(), other.text()) == one.is_same_as(other)
}

fn expect_matched_just_if(is_one_name: Bool, one: Text, other: Text) {
  Harvest { ann, id, .. } = start_corn_harvest()
  is_listed_twice = ann.post_call(Server.field_setup.add(with_owners(one, other))).status() != 200

  first = add_hauled(ann, with_lena_as(one), [lenas(3_000)])
  second = add_hauled(ann, with_lena_as(other), [lenas(1_000)])
  has_year = ann.send(Server.board.get(first)).year_totals.any(it => it.pounds == 4_000)
  ann.send(Server.finishing.set_finished(first, true))
  is_carried = ann.post_call(Server.settling.carry(first, lena_to_tom(1), second)).status() == 200

  ann.send(Server.crews.add_driver(one, "driver@example.com"))
  ann.send(Server.weighing.add_missed(id, toms(8_000), one))
  has_estimate = ann.send(Server.estimate.for_driver(id, other)) == 8_000
  _ = ann.send(Server.hauling.take_next(id, 50_000, one))
  ticket_waits = ann.post_call(Server.weighing.add_missed(id, toms(1), other)).status() != 200
  load_waits = ann.post_call(Server.hauling.take_next(id, 50_000, other)).status() != 200

  expect [is_listed_twice, has_year, is_carried, has_estimate, ticket_waits, load_waits]
    == [is_one_name; 6]
}

test "each place that compares names agrees on each way to type one" {
  set_time_limit(2m)
  play(() => {
    plain = Typed { gap: :one, mark: :straight, is_shouted: false, is_padded: false }
    other = each(
      Gap.all.map(gap => Typed { ..plain, gap, is_shouted: true })
        + Mark.all.map(mark => Typed { ..plain, mark, is_padded: true })
    )

    expect_matched_just_if(plain.is_same_as(other), plain.text(), other.text())
  })
}
