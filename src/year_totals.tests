import server/scenarios { TestClient }
import ./account
import ./board
import ./crews
import ./hauling
import ./helpers/harvest { Harvest, add_hauled, cancel_load, toms }
import ./helpers/two_fields { north_and_south, other_lenas_east }
import ./helpers/uneven { north, south }
import ./hiding
import ./main { play }
import ./ticket { Ticket }
import ./weighing

with scenarios

fn sent(person: TestClient, id: Str) -> List<Text> {
  shown = person.send(Server.board.get(id))
  shown.year_totals.map(total => {
    name = shown.field.owners.first_where(it => it.id == total.share_id)?.name else "nobody"
    "{name} {total.year}: {total.pounds} in {total.field_count}"
  })
}

const in_north: List<Text> = ["Tom 2027: 125000 in 2", "Lena 2027: 85000 in 2"]

test "an owner's totals leave out the fields in which they have no share" {
  play(() => {
    (Harvest { ann, bo, lena, id, .. }, _) = north_and_south()
    _ = add_hauled(ann, other_lenas_east(), [Ticket { pounds: 15_000, under: 1 }])
    expect sent(bo, id) == ["Tom 2027: 140000 in 3", "Lena 2027: 85000 in 2"]
    expect sent(lena, id) == in_north

    // This South's lena has no address. So she counts as North's, who still may not see it.
    _ = add_hauled(ann, south(), [Ticket { pounds: 1_000, under: 1 }])
    expect sent(bo, id) == ["Tom 2027: 140000 in 4", "Lena 2027: 86000 in 3"]
    expect sent(lena, id) == in_north
  })
}

test "an owner's totals cover all of the crew's fields only while they drive for it" {
  play(() => {
    (Harvest { ann, lena, id, .. }, _) = north_and_south()
    _ = add_hauled(ann, other_lenas_east(), [Ticket { pounds: 15_000, under: 1 }])
    ann.send(Server.crews.add_driver("Lena", "lena@example.com"))
    expect sent(lena, id) == ["Tom 2027: 140000 in 3", "Lena 2027: 85000 in 2"]
    ann.send(Server.crews.remove_driver("lena@example.com"))
    expect sent(lena, id) == in_north
  })
}

test "hiding a crew changes no total" {
  play(() => {
    (Harvest { lena, id, .. }, _) = north_and_south()
    crew_id = copy lena.send(Server.hiding.crews())[0].id
    lena.send(Server.hiding.set_hidden(crew_id, true))
    expect sent(lena, id) == in_north
  })
}

test "an owner with no address matches two namesakes who don't match each other" {
  play(() => {
    (Harvest { ann, id, .. }, _) = north_and_south()
    east_id = add_hauled(ann, other_lenas_east(), [Ticket { pounds: 20_000, under: 2 }])
    unaddressed = add_hauled(ann, south(), [Ticket { pounds: 1_000, under: 1 }])
    expect sent(ann, unaddressed).has("lena 2027: 106000 in 4")
    expect sent(ann, id).has("Lena 2027: 86000 in 3")
    expect sent(ann, east_id).has("Lena 2027: 21000 in 2")
  })
}

test "a field's year is its first load's, in UTC, even if that was canceled" {
  play(() => {
    (Harvest { ann, id, .. }, _) = north_and_south()
    (late, early) = (add_hauled(ann, north(), []), add_hauled(ann, north(), []))
    new_year = time.parse("2028-01-01T00:00:00Z") else panic("that's a time")
    scenarios.wait(new_year - 1m - Clock.now())
    boss = account.signed_in("Ann")
    _ = boss.send(Server.hauling.take_next(late, 50_000))
    scenarios.wait(1m)
    cancel_load(boss, late, 1)
    boss.send(Server.weighing.add_missed(late, toms(10)))
    boss.send(Server.weighing.add_missed(early, toms(100)))
    _ = add_hauled(boss, north(), [toms(1_000)])
    expect sent(boss, id) == ["Tom 2027: 125010 in 3", "Lena 2027: 85000 in 3"]
    expect sent(boss, late) == sent(boss, id)
    expect sent(boss, early) == ["Tom 2028: 1100 in 2", "Lena 2028: 0 in 2"]
  })
}
