// What the server saves. Rows are held in memory, and each change is synced to a log on disk before
// the reply is sent.
part contents
part rules
part rules/people
part rules/fields
part rules/loads
part rules/loads_out
part rules/corrections
part rules/settlements

import time
import server/members
import server/private_rows { Private, Reader }
import server/saved_state
import server/store
import ./address { Address }
import ./correction { Correction }
import ./field { Field, Stage, Weight }
import ./load { Load }
import ./loads_out
import ./roles { Role }
import ./settlement { Place, Settlement }

// A form shows the message that follows each `where`.
pub type Name = Text
  where not it.is_blank() and it.char_count() <= 100, "Enter a name of up to 100 characters."

pub data Crew { name: Name }

pub data AddressIndexes { address: store.Index<Text> }

pub AddressIndexes is store.Indexes<Text, Address> {
  fn add_keys(edit self, _user_id: Text, own: Address) { @address.add(own) }
}

pub data DriverIndexes { address: store.Index<Text> }

pub DriverIndexes is store.Indexes<(Text, Address), Name> {
  fn add_keys(edit self, key: (Text, Address), _name: Name) { @address.add(key.1) }
}

pub data FieldIndexes { crew: store.Index<Text>, owner: store.Index<Text> }

pub FieldIndexes is store.Indexes<Text, Private<Field>> {
  fn add_keys(edit self, _id: Text, stored: Private<Field>) {
    claim every crew_id: Text {
      @crew.has(crew_id) == ((old @crew).has(crew_id) or crew_id == stored.owner)
    }

    @crew.add(stored.owner)
    for share in stored.read_for_index(@owner).shares {
      if share.address is some(owner) { @owner.add(owner) }
    }
  }
}

pub data LoadIndexes { ticket: store.Index<(Text, Text)> }

// A rule keeps a ticket's number from being used twice. With `add_unique`, the server wouldn't
// start if two numbers that were saved as different came to have the same key.
pub LoadIndexes is store.Indexes<(Text, Int), Private<Load>> {
  fn add_keys(edit self, key: (Text, Int), stored: Private<Load>) {
    saved = stored.read_for_index(@ticket)
    number = load.ticket_key(saved.ticket)
    if not number.is_empty() and saved.status is not :canceled { @ticket.add((key.0, number)) }
  }
}

pub type State {
  // By user id. Show these to others, and not email addresses.
  pub names: store.Table<Text, Name> = store.Table(),

  // By user id.
  pub addresses: store.Table<Text, Address, store.InMemory, AddressIndexes> = store.Table(),
  pub crews: store.Table<Text, Crew> = store.Table(),  // A crew's id is its boss's user id.

  // What the boss calls each driver, by crew and address.
  pub drivers: store.Table<(Text, Address), Name, store.InMemory, DriverIndexes> = store.Table(),

  // The crews that each person keeps off their first screen, by user id and crew.
  pub hidden_crews: store.Table<(Text, Text), ()> = store.Table(),

  // By id. Each is private to its crew, and only access.stet opens it for anyone.
  pub fields: store.Table<Text, Private<Field>, store.InMemory, FieldIndexes> = store.Table(),

  // By field and number. Each is private to its field.
  pub loads: store.Table<(Text, Int), Private<Load>, store.InMemory, LoadIndexes> = store.Table(),

  // By field, load and order, from 1. Each is private to its field.
  pub corrections: store.Table<(Text, Int, Int), Private<Correction>> = store.Table(),

  // By field and number, from 1. Each is private to its field.
  pub settlements: store.Table<(Text, Int), Private<Settlement>> = store.Table(),
}

pub State is store.Tables

pub fn State.crew_name(self, crew_id: Str) -> Name {
  @crews.get(crew_id)?.name else panic("a crew is never removed")
}

pub fn State.field_ids(self, crew_id: Str) -> List<Text> {
  // The claims and the code both call this, so only these would notice a mistake in it.
  claim every id: Text { result.has(id) == (@boss_at(id) == crew_id) }
  claim every i in 0..result.size {
    every j in 0..i { result[i] != result[j] }
  }

  @fields.all_with_key(it => it.crew, crew_id).keys()
}

pub fn State.drives_for(self, user_id: Str, crew_id: Str) -> Bool {
  // The rules and the code both call this, so only this claim would notice a mistake in it.
  claim result
    == (@addresses.row(user_id) is some(own) and @drivers.row((crew_id, own)) is not none)

  @addresses.get(user_id) is some(driver) and @drivers.has((crew_id, driver))
}

// The loads of the field that `reader` is for, oldest first.
pub fn State.loads_for(self, reader: Reader) -> List<Load> {
  claim result.size == @loads.count_under(reader.owner)
  claim every i in 0..result.size {
    @loads.row((reader.owner, i + 1)) is some(stored)
      and stored.read(reader) is some(saved)
      and identical(saved, result[i])
  }

  List.filled_by(@loads.count_under(reader.owner), i => {
    stored = @loads.get((reader.owner, i + 1)) else panic("loads are numbered in order")
    copy (stored.read(reader) else panic("a load is private to its own field"))
  })
}

// Returns the loads' numbers, leaving out canceled ones. No load is found by a blank.
pub fn State.loads_with_ticket(self, field_id: Str, ticket: Str) -> List<Int> {
  holders = @loads.all_with_key(it => it.ticket, (field_id, load.ticket_key(ticket)))
  holders.keys().map(((_, number)) => number)
}

pub fn State.load_count(self, field_id: Str) -> Int { @loads.count_under(field_id) }

pub fn State.next_load_number(self, field_id: Str) -> Int {
  number = @load_count(field_id) + 1
  if @loads.has((field_id, number)) { panic("loads are numbered in order, and never removed") }
  number
}

pub fn State.correction_count(self, field_id: Str, number: Int) -> Int {
  @corrections.count_under((field_id, number))
}

// The corrections to one load of the field that `reader` is for, oldest first.
pub fn State.corrections_for(self, reader: Reader, number: Int) -> List<Correction> {
  List.filled_by(@correction_count(reader.owner, number), i => {
    stored = @corrections.get((reader.owner, number, i + 1)) else panic("they're numbered in order")
    copy (stored.read(reader) else panic("a correction is private to its own field"))
  })
}

pub fn State.add_correction(edit self, field_id: Str, number: Int, take kept: Correction) {
  order = @correction_count(field_id, number) + 1
  @corrections.insert((field_id, number, order), Private(field_id, kept))
}

pub fn State.settlement_count(self, field_id: Str) -> Int { @settlements.count_under(field_id) }

// The settlements of the field that `reader` is for, oldest first.
pub fn State.settlements_for(self, reader: Reader) -> List<Settlement> {
  claim result.size == @settlements.count_under(reader.owner)
  claim every i in 0..result.size {
    @settlements.row((reader.owner, i + 1)) is some(stored)
      and stored.read(reader) is some(saved)
      and identical(saved, result[i])
  }

  List.filled_by(@settlement_count(reader.owner), i => {
    stored = @settlements.get((reader.owner, i + 1)) else panic("they're numbered in order")
    copy (stored.read(reader) else panic("a settlement is private to its own field"))
  })
}

pub fn State.next_settlement(self, field_id: Str) -> Place {
  number = @settlement_count(field_id) + 1
  if @settlements.has((field_id, number)) { panic("they're numbered in order, and never removed") }
  Place { field_id, number }
}

pub fn State.add_settlement(edit self, field_id: Str, take added: Settlement) {
  spec key = (field_id, (old @settlements).count_under(field_id) + 1)
  claim (old @settlements).row(key) is none and @settlement_at(field_id, key.1) == added
  claim @settlements.differs_only_at(old @settlements, key)
  claim identical(self, State { ..old self, settlements: @settlements })

  @put_settlement(field_id, @next_settlement(field_id).number, added)
}

pub fn State.put_settlement(edit self, field_id: Str, number: Int, take saved: Settlement) {
  @settlements.put((field_id, number), Private(field_id, saved))
}

pub fn State.put_field(edit self, id: Str, crew_id: Str, take saved: Field) {
  @fields.put(id, Private(crew_id, saved))
}

pub fn State.put_load(edit self, field_id: Str, take hauled: Load) {
  @loads.put((field_id, hauled.number), Private(field_id, hauled))
}

// Records who has a new account.
pub fn State.add_person(edit self, accounts: members.Members, user_id: Str, name: Name) {
  account = accounts.get(user_id) else panic("the account is added first")
  @names.put(user_id, name)
  @addresses.put(user_id, address.of(account.name))
}

pub const database = saved_state.Database<State>.new()

// Users sign in with an email address that they've shown is theirs. Their session is in a cookie.
pub const store_options: saved_state.Options = saved_state.Options {
  members: members.Options {
    token_transport: :cookie,
    names: :confirmed_emails,
    // So that an admin who leaves can be removed by another. Any admin can then demote or disable
    // the rest, so say that in your README.
    top_role: Role.admin.rank(),
  },
}
