// The fields that the scenes about settling up start from.
import server/scenarios { TestClient }
import ../field_setup { Details, OwnerDetails }
import ../finishing
import ../hauling
import ../settling { Transfer }
import ../ticket { Ticket }
import ../weighing
import ./harvest { Harvest, corn_field, harvest_of, lenas, lenas_share, toms, toms_share }

pub fn north() -> Details { Details { ..corn_field(), name: "North" } }

// Tom and Lena have 50,000 lb each, and Bo has the last load on the road, all for Tom.
pub fn north_with_last_load_out() -> Harvest {
  harvest = harvest_of(north(), bos_surname: "")
  Harvest { bo, id, .. } = harvest
  for i, entered in [toms(50_000), lenas(50_000)] {
    _ = bo.send(Server.hauling.take_next(id, 50_000))
    bo.send(Server.weighing.weigh(id, i + 1, entered))
  }

  bo.send(Server.finishing.take_last(id, 20_000))
  harvest
}

// The same, once that load is weighed. Lena owes Tom 10,000 lb.
pub fn uneven_north() -> Harvest {
  harvest = north_with_last_load_out()
  harvest.bo.send(Server.weighing.weigh(harvest.id, 3, toms(20_000)))
  harvest
}

// Its shares have other ids than North's, and are in the other order.
pub fn south() -> Details {
  owners: List<OwnerDetails> = [
    OwnerDetails { id: 1, name: "lena", share: "1/2" },
    OwnerDetails { id: 2, name: "Tom", share: "1/2" },
  ]

  Details { ..corn_field(), name: "South", owners }
}

pub fn east() -> Details {
  owners: List<OwnerDetails> = [
    OwnerDetails { id: 1, name: "Tom", share: "1/2" },
    OwnerDetails { id: 2, name: "Lena", share: "1/4", email: "LENA@example.com" },
    OwnerDetails { id: 3, name: "Uma", share: "1/4", email: "uma@example.com" },
  ]

  Details { ..corn_field(), name: "East", owners }
}

// A finished field with four equal owners, whose shares have the ids 1 to 4.
pub fn add_west(boss: TestClient) -> Text {
  names = ["Tom", "Lena", "Uma", "Vic"]
  owners = List.filled_by(4, i => OwnerDetails { id: i + 1, name: names[i], share: "1/4" })
  id = boss.send(Server.field_setup.add(Details { ..corn_field(), name: "West", owners }))
  for i, pounds in [50_000, 45_000, 15_000, 10_000] {
    boss.send(Server.weighing.add_missed(id, Ticket { pounds, under: i + 1 }))
  }

  boss.send(Server.finishing.set_finished(id, true))
  id
}

pub fn lena_to_tom(pounds: Int) -> Transfer {
  Transfer { debtor: lenas_share, creditor: toms_share, pounds }
}

// North, once Lena has paid 4,000 lb and then the other 6,000.
pub fn paid_north() -> Harvest {
  harvest = uneven_north()
  harvest.ann.send(Server.settling.pay(harvest.id, lena_to_tom(4_000), "Co-op transfer 88"))
  harvest.ann.send(Server.settling.pay(harvest.id, lena_to_tom(6_000)))
  harvest
}
