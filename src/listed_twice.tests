// A field that an earlier release saved with two spellings of one name, as two owners. No call can
// make one now, so these tests call the exports on a State of their own.
import calls { CallError, Edit }
import server/backend { fake_user }
import server/saved_state { fake_tx }
import ./board
import ./field { Field, Share }
import ./field_setup { Details }
import ./finishing
import ./settling { Transfer }
import ./state { Crew, State }
import ./ticket { Ticket }
import ./weighing

const straight = "Lena O'Brien"
const curly = "Lena O’Brien"

// The owners have equal shares, whose ids count from 1, and a ticket each unless its pounds are 0.
fn add_field(edit db: State, id: Str, owners: [(Str, Text?, Int)]) {
  shares = List.filled_by(owners.size, i => Share {
    id: i + 1,
    name: owners[i].0,
    parts: 1,
    address: owners[i].1,
    deliver_to: "",
  })

  db.put_field(id, "ann", Field { name: id, crop: :corn, usual_load: 50_000, shares })
  var tx = fake_tx("ann", Moment.epoch())
  for i, (_, _, pounds) in owners {
    if pounds == 0 { continue }
    weighing.add_missed(fake_user("ann"), edit db, edit tx, id, Ticket { pounds, under: i + 1 })
  }
}

// Old lists Lena twice, and New has her once, with the second one's spelling.
fn old_and_new() -> State {
  var db = State {}
  db.crews.insert("ann", Crew { name: "Ann's" })
  db.names.insert("ann", "Ann")
  db.addresses.insert("ann", "ann@example.com")
  add_field(edit db, "Old", [(straight, none, 10_000), (curly, none, 20_000), ("Tom", none, 0)])
  add_field(edit db, "New", [(curly, none, 400), ("Tom", none, 0)])
  db
}

// Each owner who has a year's total, by their share's id, and its pounds.
fn years(db: State, id: Str) -> List<(Int, Int)> {
  board.get(fake_user("ann"), db, id).year_totals.map(it => (it.share_id, it.pounds))
}

test "each keeps her own tickets, and other fields match only the first" {
  db = old_and_new()
  expect board.get(fake_user("ann"), db, "Old").field.owners.map(it => (it.name[..], it.weighed))
    == [(straight, 10_000), (curly, 20_000), ("Tom", 0)]
  expect years(db, "Old") == [(1, 10_400), (3, 0)] and years(db, "New") == [(1, 10_400), (2, 0)]
}

test "the second is matched, with her own tickets, if the first has another address" {
  var db = old_and_new()
  add_field(edit db, "Old too", [(straight, "a@example.com", 1), (curly, none, 2)])
  add_field(edit db, "B's", [(straight, "b@example.com", 30)])
  expect years(db, "Old too") == [(1, 10_401), (2, 32)]
  expect years(db, "B's") == [(1, 10_432)]
}

fn carry(edit db: State, debtor: Int, creditor: Int) {
  var tx = fake_tx("ann", Moment.epoch())
  finishing.set_finished(fake_user("ann"), edit db, "Old", true)
  entered = Transfer { debtor, creditor, pounds: 1 }
  settling.carry(fake_user("ann"), edit db, edit tx, "Old", entered, "New")
}

test "only the first can be in a carry, so none is between the two of them" {
  var db = old_and_new()
  add_field(edit db, "Old", [(straight, none, 0), (curly, none, 0), ("Tom", none, 6_000)])
  why = "Lena O’Brien is listed twice in Old, and other fields match only the first."
  for creditor in [1, 3] {
    expect carry(edit db, 2, creditor) fails CallError(e) and e.message == why
  }

  add_field(edit db, "Old", [(straight, none, 30_000), (curly, none, 0), ("Tom", none, 0)])
  carry(edit db, 1, 3)
  expect board.get(fake_user("ann"), db, "New").field.owners.map(it => it.settled) == [1, -1]
}

fn update(edit db: State, change: fn(edit Details)) {
  saved = field_setup.details(fake_user("ann"), db, "Old")
  var edited = copy saved
  change(edit edited)
  _ = field_setup.update(fake_user("ann"), edit db, "Old", Edit.of(saved, edited))
}

test "the field can still be edited, but not so as to list a name twice anew" {
  var db = old_and_new()
  update(edit db, it => { (it.owners[0].share, it.owners[1].share) = ("1/2", "1/6") })
  for (position, name) in [(1, straight), (2, "Lena O‘Brien")] {
    expect update(edit db, it => { it.owners[position].name = name }) fails CallError(e)
      and e.message.contains("is listed twice")
  }

  update(edit db, it => { it.owners[0].name = "Lena O'Brien Sr." })
  expect years(db, "New") == [(1, 20_400), (2, 0)]
}
