// Plays generated days on the server and in a plain tally book, which is written from NOTES.md and
// calls none of the server's code. They have to agree on what's refused, and on what everyone sees.
import calls { Edit, Seen }
import server/scenarios { TestClient, kill, start }
import ./board
import ./corrections
import ./field_setup
import ./finishing
import ./hauling
import ./helpers/harvest {
  Harvest, corn_field, gaps, lenas, lenas_share, load_of, start_corn_harvest, toms_share,
}
import ./helpers/uneven { lena_to_tom }
import ./load { Status }
import ./main { play }
import ./settling { Transfer }
import ./ticket { SplitLine, Ticket }
import ./weighing

type Person = ann | bo | cy | lena

table Truck | pounds: Int {
  pickup    | 1_001
  tandem    | 31_180
  semi      | 54_000
}

table Lease | toms: Int | lenas: Int {
  thirds    | 2         | 1
  halves    | 1         | 1
  fifths    | 2         | 3
}

table Stamp   | text: Str | id: Int {
  blank       | ""        | 0
  first       | "A7"      | 1
  first_again | " a7"     | 1
  second      | "B2"      | 2
}

// What the boss types as a load's driver, and who that is. Nobody else is asked.
table Called | text: Str    | driver: Str {
  blank      | ""           | "ann"
  ann        | "ANN"        | "ann"
  bo         | "bo"         | "bo"
  bo_larsen  | "Bo Larsen " | "bo"
  cy         | "Cy"         | "cy"
  ed         | "Ed"         | "ed"
}

type Names = tom | lena | both
data Slip { truck: Truck, names: Names, stamp: Stamp }

// A u8 picks a load, counting back from the newest.
type Action =
  | take_next(Truck, Called)
  | take_last(Truck, Called)
  | weigh(u8, Slip)
  | correct(u8, Slip)
  | add_missed(Slip, Called)
  | cancel(u8)
  | set_finished(Bool)
  | set_lease(Lease)

// How a settlement's pounds compare with what's owed.
type Amount = one_pound | half | all | too_much | backwards

// Pounds are carried out to a later field, and in from an earlier one in which Lena owes Tom.
type Settling = pay(Amount) | carry_out(Amount) | carry_in(Truck) | undo(u8)

// ## The book

data Line {
  by: Person,
  driver: Text,
  status: Status,
  tom: Int,
  lena: Int,
  stamp: Stamp = :blank,
  is_corrected: Bool = false,
  is_missed: Bool = false,
}

// A line that was crossed out, and who did that.
data Crossing { number: Int, was: Line, by: Person }

// `to_tom` is what it gave Tom and took from Lena, and is negative if it went the other way.
data Entry { to_tom: Int, how: Settling, is_undone: Bool = false }

data Book {
  lines: List<Line> = [],
  crossings: List<Crossing> = [],
  entries: List<Entry> = [],
  lease: Lease = :thirds,
  is_finished: Bool = false,
  ended_by: Int? = none,
}

fn Called.driver_for(self, who: Person) -> Text {
  if who is :ann { @driver } else { who.name }
}

fn Slip.line(self, by: Person, driver: Str) -> Line {
  tom = match @names {
    :tom => @truck.pounds
    :lena => 0
    :both => 400
  }

  Line { by, driver, status: :weighed, tom, lena: @truck.pounds - tom, stamp: @stamp }
}

fn Book.totals(self, statuses: [Status]) -> List<Int> {
  counted = @lines.filter(line => statuses.has(line.status))
  [counted.sum(line => line.tom), counted.sum(line => line.lena)]
}

fn Book.settled(self, is_wanted: fn(Settling) -> Bool) -> Int {
  @entries.filter(it => not it.is_undone and is_wanted(it.how)).sum(it => it.to_tom)
}

fn Book.standings(self) -> List<Int> {
  (hauled, to_tom) = (@totals([:on_road, :weighed]), @settled(_ => true))
  [hauled[0] + to_tom, hauled[1] - to_tom]
}

// The pounds by which Tom is short, once `more` have been hauled. It's negative if he's over.
fn Book.toms_need(self, more: Int = 0) -> Int {
  (hauled, whole) = (@totals([:on_road, :weighed]).sum() + more, @lease.toms + @lease.lenas)
  (2 * hauled * @lease.toms + whole) / (2 * whole) - @standings()[0]
}

fn Book.is_all_in(self) -> Bool { @is_finished and not @lines.any(it => it.status is :on_road) }

fn Book.is_toms_turn(self) -> Bool {
  has = @standings()
  ahead = has[0] * @lease.lenas - has[1] * @lease.toms
  ahead < 0 or (ahead == 0 and @lease.toms >= @lease.lenas)
}

fn Book.toms_part_of_last(self, pounds: Int) -> Int { @toms_need(pounds).clamp(0, pounds) }

fn Book.number(self, pick: u8) -> Int { @lines.size - Int(pick) % @lines.size }

fn Book.may_add(self, who: Person) -> Bool {
  who is :ann or (who is not :lena and not @lines.any(it => it.by == who and it.status is :on_road))
}

fn Book.is_out(self, driver: Str) -> Bool {
  @lines.any(it => it.driver == driver and it.status is :on_road)
}

fn Book.is_new(self, stamp: Stamp, number: Int) -> Bool {
  holder = @lines.find_where(it => it.stamp.id == stamp.id and it.status is not :canceled)
  stamp is :blank or holder is none or holder == number - 1
}

// A load's status, unless it isn't this person's to change.
fn Book.status_for(self, who: Person, pick: u8) -> Status? {
  line = @lines[@number(pick) - 1]
  if who is :ann or who == line.by { line.status } else { none }
}

fn Book.allows(self, who: Person, action: Action) -> Bool {
  match action {
    :take_next(_, called) | :take_last(_, called) => @may_add(who)
      and not @is_finished
      and not (called.driver_for(who) is "bo" | "cy" and @is_out(called.driver_for(who)))
    :weigh(pick, slip) => @status_for(who, pick) == :on_road and @is_new(slip.stamp, @number(pick))
    :correct(pick, slip) =>
      @status_for(who, pick) == :weighed and @is_new(slip.stamp, @number(pick))
    :add_missed(slip, called) =>
      @may_add(who) and @is_new(slip.stamp, @lines.size + 1) and not @is_out(called.driver_for(who))
    :cancel(pick) =>
      @status_for(who, pick) == :on_road or (who is :ann and @status_for(who, pick) == :weighed)
    :set_finished(_) | :set_lease(_) => who is :ann
  }
}

fn Book.send_out(edit self, by: Person, called: Called, truck: Truck, tom: Int) {
  driver = called.driver_for(by)
  @lines.push(Line { by, driver, status: :on_road, tom, lena: truck.pounds - tom })
}

fn Book.record(edit self, who: Person, action: Action) {
  match action {
    :take_next(truck, called) =>
      @send_out(who, called, truck, if @is_toms_turn() { truck.pounds } else { 0 })
    :take_last(truck, called) => {
      @send_out(who, called, truck, @toms_part_of_last(truck.pounds))
      (@is_finished, @ended_by) = (true, some(@lines.size))
    }
    :weigh(pick, slip) | :correct(pick, slip) => {
      at = @number(pick) - 1
      was = copy @lines[at]
      now = Line { ..slip.line(was.by, was.driver), is_missed: was.is_missed }
      is_crossed_out =
        was.status is :weighed and (was.tom, was.lena, was.stamp) != (now.tom, now.lena, now.stamp)
      if is_crossed_out { @crossings.push(Crossing { number: at + 1, was, by: who }) }
      @lines[at] = Line { ..now, is_corrected: was.is_corrected or is_crossed_out }
    }
    :add_missed(slip, called) =>
      @lines.push(Line { ..slip.line(who, called.driver_for(who)), is_missed: true })
    :cancel(pick) => {
      number = @number(pick)
      @lines[number - 1].status = :canceled
      if @ended_by == number { (@is_finished, @ended_by) = (false, none) }
    }
    :set_finished(is_finished) => if is_finished != @is_finished {
      (@is_finished, @ended_by) = (is_finished, none)
    }
    :set_lease(lease) => @lease = lease
  }
}

fn Book.last_load(self) -> Int? {
  if not @is_finished { return none }
  numbers = List.filled_by(@lines.size, i => i + 1)
  counted = numbers.filter(it => @lines[it - 1].status is not :canceled)
  @ended_by else counted.max_by(it => (not @lines[it - 1].is_missed, it))
}

fn Book.estimate(self, who: Person) -> Int {
  own = @lines.filter(it => if who is :ann { it.driver == "ann" } else { it.by == who })
  whole = own.filter(it => it.status is :weighed and min(it.tom, it.lena) == 0)
  whole.last().map(it => it.tom + it.lena) else 50_000
}

// What a new settlement would give Tom.
fn Book.to_tom(self, how: Settling) -> Int {
  (need, sign) = (@toms_need().abs(), if @toms_need() < 0 { -1 } else { 1 })
  match how {
    :pay(amount) | :carry_out(amount) => sign * match amount {
      :one_pound => 1
      :half => max(1, need / 2)
      :all => max(1, need)
      :too_much => need + 1
      :backwards => -1
    }
    :carry_in(truck) => -truck.pounds
    :undo(_) => 0
  }
}

fn Book.entry_number(self, pick: u8) -> Int { Int(pick) % @entries.size + 1 }

const owed_earlier = 100_000

fn Book.allows_settling(self, how: Settling) -> Bool {
  match how {
    :pay(_) | :carry_out(_) =>
      @is_all_in() and (0 < @to_tom(how) <= @toms_need() or @toms_need() <= @to_tom(how) < 0)
    :carry_in(truck) =>
      not @is_finished and truck.pounds <= owed_earlier + @settled(it => it is :carry_in(_))
    :undo(pick) => not @entries[@entry_number(pick) - 1].is_undone
  }
}

fn Book.record_settling(edit self, how: Settling) {
  if how is :undo(pick) {
    @entries[@entry_number(pick) - 1].is_undone = true
  } else {
    @entries.push(Entry { to_tom: @to_tom(how), how })
  }
}

// ## The server

// This is filled in as the page's form does it.
fn Slip.ticket(self) -> Ticket {
  Line { tom, lena, .. } = @line(:ann, "")
  split: List<SplitLine> = [
    SplitLine { share_id: toms_share, pounds: tom },
    SplitLine { share_id: lenas_share, pounds: lena },
  ]
  under: Int? = match @names {
    :tom => toms_share
    :lena => lenas_share
    :both => none
  }

  Ticket { pounds: @truck.pounds, under, number: @stamp.text, split }
}

fn Called.typed_by(self, who: Person) -> Text? {
  if who is :ann and self is not :blank { Text(@text) } else { none }
}

fn client(harvest: Harvest, who: Person) -> TestClient {
  match who {
    :ann => harvest.ann
    :bo => harvest.bo
    :cy => harvest.cy
    :lena => harvest.lena
  }
}

fn send(harvest: Harvest, book: Book, who: Person, action: Action) {
  (person, id) = (client(harvest, who), harvest.id)
  match action {
    :take_next(truck, called) => {
      given = person.send(Server.hauling.take_next(id, truck.pounds, called.typed_by(who)))
      expect given == if book.is_toms_turn() { toms_share } else { lenas_share }
    }
    :take_last(truck, called) =>
      person.send(Server.finishing.take_last(id, truck.pounds, called.typed_by(who)))
    :weigh(pick, slip) => person.send(Server.weighing.weigh(id, book.number(pick), slip.ticket()))
    :correct(pick, slip) => {
      change = Edit.of(load_of(person, id, book.number(pick)).ticket, slip.ticket())
      _ = person.send(Server.weighing.correct(id, book.number(pick), change))
    }
    :add_missed(slip, called) =>
      person.send(Server.weighing.add_missed(id, slip.ticket(), called.typed_by(who)))
    :cancel(pick) =>
      person.send(Server.weighing.cancel(id, Seen.of(load_of(person, id, book.number(pick)))))
    :set_finished(is_finished) => person.send(Server.finishing.set_finished(id, is_finished))
    :set_lease(lease) => {
      var edited = corn_field()
      edited.owners[0].share = "{lease.toms}/{lease.toms + lease.lenas}"
      edited.owners[1].share = "{lease.lenas}/{lease.toms + lease.lenas}"
      saved = harvest.ann.send(Server.field_setup.details(id))
      _ = person.send(Server.field_setup.update(id, Edit.of(saved, edited)))
    }
  }
}

fn expect_same_screen(harvest: Harvest, book: Book, who: Person) {
  shown = client(harvest, who).send(Server.board.get(harvest.id))
  owners = shown.field.owners
  expect owners.map(it => it.stake.pounds) == book.standings()
  expect owners.map(it => it.gap()) == [-book.toms_need(), book.toms_need()]
  owed =
    shown.owed.map(it => if owners[it.creditor].name == "Tom" { it.pounds } else { -it.pounds })
  expect owed == [book.toms_need()].filter(need => need != 0 and book.is_all_in())
  expect shown.settlements.map(it => (it.pounds, it.undone_at is not none))
    == book.entries.map(it => (it.to_tom.abs(), it.is_undone))
  expect owners.map(it => it.weighed) == book.totals([:weighed])
  expect owners[shown.field.next_owner].name == if book.is_toms_turn() { "Tom" } else { "Lena" }
  expect shown.loads.map(it => (it.status, Int(it.ticket.pounds), it.is_corrected, it.is_yours))
    == book.lines.map(it => (it.status, it.tom + it.lena, it.is_corrected, it.by == who))
  expect (shown.field.is_finished, shown.last_load) == (book.is_finished, book.last_load())
  expect shown.estimate == book.estimate(who)
  expect shown.may_add_missed == book.may_add(who)
  expect shown.may_take == book.allows(who, :take_next(:semi, :blank))
}

fn expect_same_crossings(harvest: Harvest, book: Book, number: Int) {
  shown = harvest.lena.send(Server.corrections.list(harvest.id, number))
  crossings = book.crossings.filter(it => it.number == number)
  expect shown.size == crossings.size
  for i, crossing in crossings {
    Line { tom, lena, stamp, .. } = crossing.was
    pounds = ["Tom", "Lena"].map(
      name => shown[i].portions.filter(it => it.name == name).sum(it => it.pounds)
    )
    expect pounds == [tom, lena] and shown[i].ticket == stamp.text
    expect shown[i].corrected_by.lower_ascii().starts_with(crossing.by.name)
  }
}

fn act(harvest: Harvest, edit book: Book, who: Person, action: Action) {
  if book.lines.is_empty() and action is :weigh(_, _) | :correct(_, _) | :cancel(_) { return }
  if book.allows(who, action) {
    send(harvest, book, who, action)
    book.record(who, action)
  } else {
    expect send(harvest, book, who, action) fails e and e.kind is :forbidden | :invalid
  }

  expect_same_screen(harvest, book, who)
}

// Every day has 40 steps, since a short one seldom gets as far as a second ticket.
test "the server agrees with a plain tally book" (day: [(Person, Action); 40]) with scenarios {
  set_time_limit(2m)
  play(() => {
    harvest = start_corn_harvest()
    var book = Book {}
    for (who, action) in day { act(harvest, edit book, who, action) }

    kill()
    start([])
    for who in Person.all { expect_same_screen(harvest, book, who) }
    for number in 1..=book.lines.size { expect_same_crossings(harvest, book, number) }
  })
}

// ## Settling up

data Neighbors { earlier: Text, later: Text }

const lenas_earlier = owed_earlier * 3 / 2

fn add_neighbors(boss: TestClient) -> Neighbors {
  earlier = boss.send(Server.field_setup.add(corn_field()))
  boss.send(Server.weighing.add_missed(earlier, lenas(lenas_earlier)))
  boss.send(Server.finishing.set_finished(earlier, true))
  Neighbors { earlier, later: boss.send(Server.field_setup.add(corn_field())) }
}

fn send_settling(harvest: Harvest, neighbors: Neighbors, book: Book, how: Settling) {
  Harvest { ann, id, .. } = harvest
  if how is :undo(pick) {
    return ann.send(Server.settling.undo(id, book.entry_number(pick)))
  }

  to_tom = book.to_tom(how)
  entered = if to_tom > 0 {
    lena_to_tom(to_tom)
  } else {
    Transfer { debtor: toms_share, creditor: lenas_share, pounds: -to_tom }
  }

  match how {
    :carry_in(truck) =>
      ann.send(Server.settling.carry(neighbors.earlier, lena_to_tom(truck.pounds), id))
    :carry_out(_) => ann.send(Server.settling.carry(id, entered, neighbors.later))
    else => ann.send(Server.settling.pay(id, entered))
  }
}

fn settle(harvest: Harvest, neighbors: Neighbors, edit book: Book, how: Settling) {
  if book.entries.is_empty() and how is :undo(_) { return }
  if book.allows_settling(how) {
    send_settling(harvest, neighbors, book, how)
    book.record_settling(how)
  } else {
    expect send_settling(harvest, neighbors, book, how) fails e and e.kind is :invalid
  }

  expect_same_screen(harvest, book, :lena)
  still_owed = owed_earlier + book.settled(it => it is :carry_in(_))
  carried_on = book.settled(it => it is :carry_out(_))
  expect gaps(harvest.ann, neighbors.earlier) == [-still_owed, still_owed]
  expect gaps(harvest.ann, neighbors.later) == [-carried_on, carried_on]
  expect_same_year(harvest, neighbors, book)
}

// The earlier field has one ticket, which is Lena's, and the later one has had no load.
fn expect_same_year(harvest: Harvest, neighbors: Neighbors, book: Book) {
  weighed = book.totals([:weighed])
  due: List<(Int, Int)> = [(2, weighed[0]), (2, weighed[1] + lenas_earlier)]
  for id in [harvest.id, neighbors.earlier, neighbors.later] {
    shown = harvest.lena.send(Server.board.get(id)).year_totals
    has_lines = id != neighbors.later and not book.lines.is_empty()
    expect shown.map(it => (it.field_count, it.pounds)) == due.filter(_ => has_lines)
  }
}

// What happens before a settlement. Left to chance, a field would seldom be ready for one.
type Lead = nothing | bring_all_in(Truck, Names) | reopen

test "the server agrees with the tally book while the boss settles up" (
  day: [(Action, Lead, Settling); 15],
) with scenarios {
  set_time_limit(2m)
  play(() => {
    harvest = start_corn_harvest()
    neighbors = add_neighbors(harvest.ann)
    var book = Book {}
    for (action, lead, how) in day {
      act(harvest, edit book, :ann, action)
      if lead is :bring_all_in(truck, names) {
        for back in 0..book.lines.size {
          if book.status_for(:ann, u8(back)) != :on_road { continue }
          act(harvest, edit book, :ann, :weigh(u8(back), Slip { truck, names, stamp: :blank }))
        }
      }

      if lead is not :nothing {
        act(harvest, edit book, :ann, :set_finished(lead is not :reopen))
      }

      settle(harvest, neighbors, edit book, how)
    }

    kill()
    start([])
    for who in Person.all { expect_same_screen(harvest, book, who) }
  })
}
