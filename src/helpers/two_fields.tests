// The fields that the scenes about a year's totals start from.
import server/scenarios { TestClient }
import ../field_setup { Details, OwnerDetails }
import ../ticket { Ticket }
import ../weighing
import ./harvest { Harvest, add_hauled, harvest_of, lenas, split_ticket, toms }
import ./uneven { north }

// Tom has 70,000 lb in North and 55,000 in South, and Lena has 50,000 and 35,000. Returns North's
// harvest and South's id.
pub fn north_and_south() -> (Harvest, Text) {
  harvest = harvest_of(north(), bos_surname: "")
  Harvest { ann, id, .. } = harvest
  for entered in [toms(70_000), lenas(50_000)] { ann.send(Server.weighing.add_missed(id, entered)) }
  tickets = [Ticket { pounds: 50_000, under: 2 }, split_ticket([(1, 35_000), (2, 5_000)])]
  south_id = add_hauled(ann, lenas_south(), tickets)
  (harvest, south_id)
}

pub fn lenas_south() -> Details {
  var details = uneven.south()
  details.owners[0].email = "lena@example.com"
  details
}

// Its Lena is someone else.
pub fn other_lenas_east() -> Details {
  owners: List<OwnerDetails> = [
    OwnerDetails { id: 1, name: "Tom", share: "1/2" },
    OwnerDetails { id: 2, name: "Lena", share: "1/2", email: "other@example.com" },
  ]

  Details { ..north(), name: "East", owners }
}
