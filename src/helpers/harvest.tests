// The people, the field and the tickets that most scenes start from, and the steps that they share.
import calls { Edit, Seen }
import server/scenarios { TestClient }
import ../account { joined }
import ../board { ListedLoad }
import ../crews
import ../field_setup { Details, OwnerDetails }
import ../ticket { SplitLine, Ticket }
import ../weighing

// Ann is the boss, and Bo and Cy drive. Tom farms the field for two thirds of its crop, and Lena
// owns the land.
pub data Harvest { ann: TestClient, bo: TestClient, cy: TestClient, lena: TestClient, id: Text }

pub const toms_share = 10
pub const lenas_share = 20

pub fn start_harvest() -> Harvest { harvest_of(north_quarter(), bos_surname: "") }

// Here Bo's account says "Bo Larsen", though Ann's Crew screen says "Bo".
pub fn start_corn_harvest() -> Harvest { harvest_of(corn_field(), bos_surname: "Larsen") }

pub fn harvest_of(field: Details, bos_surname: Str) -> Harvest {
  ann = joined("Ann")
  ann.send(Server.crews.start("Ann's Harvesting"))
  for name in ["Bo", "Cy"] {
    ann.send(Server.crews.add_driver(name, "{name}@example.com"))
  }

  id = ann.send(Server.field_setup.add(field))
  Harvest { ann, bo: joined("Bo", bos_surname), cy: joined("Cy"), lena: joined("Lena"), id }
}

pub fn north_quarter() -> Details {
  owners: List<OwnerDetails> = [
    OwnerDetails { id: toms_share, name: "Tom", share: "2/3", deliver_to: "Farmers Co-op" },
    OwnerDetails { id: lenas_share, name: "Lena", share: "1/3", email: "lena@example.com" },
  ]

  Details { name: "North Quarter", crop: :wheat, usual_load: 50_000, owners }
}

pub fn corn_field() -> Details { Details { ..north_quarter(), crop: :corn } }

// Gives the whole crop to one of the owners, and removes the rest.
pub fn keep_only(edit details: Details, position: Int) {
  details.owners = [copy details.owners[position]]
  details.owners[0].share = "100%"
}

// ## Tickets

pub fn toms(pounds: Int, number: Str = "") -> Ticket {
  Ticket { pounds, under: toms_share, number }
}

pub fn lenas(pounds: Int, number: Str = "") -> Ticket {
  Ticket { pounds, under: lenas_share, number }
}

// Each of the `lines` is a share's id and its pounds.
pub fn split_ticket(lines: [(Int, Int)]) -> Ticket {
  split = lines.map(((share_id, pounds)) => SplitLine { share_id, pounds })
  Ticket { pounds: split.sum(line => line.pounds), under: none, split }
}

pub fn toms_and_lenas(tom: Int, lena: Int) -> Ticket {
  split_ticket([(toms_share, tom), (lenas_share, lena)])
}

// ## What people do
// These act on what's saved now. To race, or to act from a screen that's behind, send the call
// itself.

// Adds a field with these missed tickets, and returns its id.
pub fn add_hauled(boss: TestClient, details: Details, tickets: [Ticket]) -> Text {
  id = boss.send(Server.field_setup.add(details))
  for entered in tickets { boss.send(Server.weighing.add_missed(id, entered)) }
  id
}

pub fn edit_field(boss: TestClient, id: Str, make_edit: fn(edit Details)) {
  saved = boss.send(Server.field_setup.details(id))
  var edited = copy saved
  make_edit(edit edited)
  _ = boss.send(Server.field_setup.update(id, Edit.of(saved, edited)))
}

pub fn delete_field(boss: TestClient, id: Str) {
  boss.send(Server.field_setup.delete(id, Seen.of(boss.send(Server.field_setup.details(id)))))
}

pub fn correct_load(person: TestClient, id: Str, number: Int, corrected: Ticket) {
  change = Edit.of(load_of(person, id, number).ticket, corrected)
  _ = person.send(Server.weighing.correct(id, number, change))
}

pub fn cancel_load(person: TestClient, id: Str, number: Int) {
  person.send(Server.weighing.cancel(id, Seen.of(load_of(person, id, number))))
}

// ## What they're sent

// The pounds under each owner's name, counting the trucks on the road.
pub fn totals(person: TestClient, id: Str) -> List<Int> {
  person.send(Server.board.get(id)).field.owners.map(owner => Int(owner.stake.pounds))
}

pub fn load_of(person: TestClient, id: Str, number: Int) -> ListedLoad {
  copy person.send(Server.board.get(id)).loads[number - 1]
}

// The pounds that each owner is over, which are negative if they're short.
pub fn gaps(person: TestClient, id: Str) -> List<Int> {
  person.send(Server.board.get(id)).field.owners.map(it => it.gap())
}

pub fn owed(person: TestClient, id: Str) -> List<Text> {
  shown = person.send(Server.board.get(id))
  names = shown.field.owners.map(it => it.name)
  shown.owed.map(it => "{names[it.debtor]} owes {names[it.creditor]} {it.pounds}")
}
