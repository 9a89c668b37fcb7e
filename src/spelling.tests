// Names that look the same are the same, wherever owners' or drivers' names are compared.
import test_tabs { css }
import server/scenarios
import ./board
import ./field_setup { Details }
import ./finishing
import ./harvest { Harvest, corn_field, lenas, start_corn_harvest, toms }
import ./hauling
import ./main { play }
import ./settling
import ./two_fields { add_hauled }
import ./uneven { gaps, lena_to_tom, owed }
import ./weighing

with scenarios

fn with_lena_as(name: Str) -> Details {
  var details = corn_field()
  details.owners[1].name = name
  details
}

fn with_owners(one: Str, other: Str) -> Details {
  var details = with_lena_as(other)
  details.owners[0].name = one
  details
}

const spellings = ["Lena O'Brien", "Lena O'Brien", "Lena O’Brien", "Lena  O'Brien"]

// Returns the four fields' ids.
fn add_four_fields(harvest: Harvest) -> List<Text> {
  List.filled_by(4, i => add_hauled(harvest.ann, with_lena_as(spellings[i]), [lenas(10_000 << i)]))
}

test "a year's total covers the fields whose names for an owner look the same" with test_tabs {
  play(() => {
    harvest = start_corn_harvest()
    ids = add_four_fields(harvest)
    _ = add_hauled(harvest.ann, with_lena_as("Lena OBrien"), [lenas(1_000)])
    for person in [harvest.ann, harvest.lena] {
      tab = person.open_tab("/")
      for i, id in ids {
        tab.visit("/fields/{id}")
        expect tab.texts(css(".owner-1 .year-total"))
          == ["2027 corn, 4 fields: 150,000 lb · 2,679 bu"]
        expect person.send(Server.board.get(id)).field.owners[1].name == spellings[i]
      }
    }
  })
}

test "pounds can be carried to a field whose name for an owner looks the same" {
  play(() => {
    harvest = start_corn_harvest()
    (ann, ids) = (harvest.ann, add_four_fields(harvest))
    ann.send(Server.finishing.set_finished(ids[0], true))
    expect owed(ann, ids[0]) == ["Lena O'Brien owes Tom 6667"]
    someone_elses = add_hauled(ann, with_lena_as("Lena OBrien"), [])
    expect ann.send(Server.settling.carry(ids[0], lena_to_tom(6_667), someone_elses)) fails e
      and e.message == "North Quarter has no owner named Lena O'Brien."

    (to, lena_over) = each((2, 26_667), (3, 53_333))
    ann.send(Server.settling.carry(ids[0], lena_to_tom(6_667), ids[to]))
    expect gaps(ann, ids[0]) == [0, 0] and gaps(ann, ids[to])[1] == lena_over + 6_667
  })
}

test "a new field can't list two names that look the same" {
  play(() => {
    ann = start_corn_harvest().ann
    expect ann.send(Server.field_setup.add(with_owners("Lena O'Brien", "Lena O’Brien"))) fails e
      and e.message.starts_with("Lena O’Brien is listed twice")
    _ = ann.send(Server.field_setup.add(with_owners("Lena O'Brien", "Lena OBrien")))
  })
}

test "a second space doesn't get a missed ticket past its driver's load" {
  play(() => {
    Harvest { ann, bo, id, .. } = start_corn_harvest()
    _ = bo.send(Server.hauling.take_next(id, 50_000))
    expect ann.send(Server.weighing.add_missed(id, toms(51_000), "Bo  Larsen")) fails e
      and e.message.contains("load 1")
  })
}

test "a ticket's number isn't a name, so its spaces and apostrophes count" {
  play(() => {
    Harvest { ann, id, .. } = start_corn_harvest()
    for number in ["Al's 7", "Al’s 7", "Al's  7"] {
      ann.send(Server.weighing.add_missed(id, toms(1_000, number)))
    }
  })
}
