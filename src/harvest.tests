// The people and the field that most scenes start from.
import server/scenarios { TestClient }
import ./account { joined }
import ./board { ListedLoad }
import ./crews
import ./field_setup { Details, OwnerDetails }
import ./ticket { Ticket }

// Ann is the boss, and Bo and Cy drive. Tom farms the field for two thirds of its crop, and Lena
// owns the land.
pub data Harvest { ann: TestClient, bo: TestClient, cy: TestClient, lena: TestClient, id: Text }

pub const toms_share = 10
pub const lenas_share = 20

pub fn start_harvest() -> Harvest { harvest_of(north_quarter(), bos_surname: "") }

// Here Bo's account says "Bo Larsen", though Ann's Crew screen says "Bo".
pub fn start_corn_harvest() -> Harvest { harvest_of(corn_field(), bos_surname: "Larsen") }

pub fn harvest_of(field: Details, bos_surname: Str) -> Harvest {
  ann = joined("Ann")
  ann.send(Server.crews.start("Ann's Harvesting"))
  for name in ["Bo", "Cy"] {
    ann.send(Server.crews.add_driver(name, "{name}@example.com"))
  }

  id = ann.send(Server.field_setup.add(field))
  Harvest { ann, bo: joined("Bo", bos_surname), cy: joined("Cy"), lena: joined("Lena"), id }
}

pub fn north_quarter() -> Details {
  owners: List<OwnerDetails> = [
    OwnerDetails { id: toms_share, name: "Tom", share: "2/3", deliver_to: "Farmers Co-op" },
    OwnerDetails { id: lenas_share, name: "Lena", share: "1/3", email: "lena@example.com" },
  ]

  Details { name: "North Quarter", crop: :wheat, usual_load: 50_000, owners }
}

pub fn corn_field() -> Details { Details { ..north_quarter(), crop: :corn } }

pub fn toms(pounds: Int, number: Str = "") -> Ticket {
  Ticket { pounds, under: toms_share, number }
}

pub fn lenas(pounds: Int, number: Str = "") -> Ticket {
  Ticket { pounds, under: lenas_share, number }
}

// The pounds under each owner's name, counting the trucks on the road.
pub fn totals(person: TestClient, id: Str) -> List<Int> {
  person.send(Server.board.get(id)).field.owners.map(owner => Int(owner.stake.pounds))
}

pub fn load_of(person: TestClient, id: Str, number: Int) -> ListedLoad {
  copy person.send(Server.board.get(id)).loads[number - 1]
}
