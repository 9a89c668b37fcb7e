// The names that a crew's drivers go by. A name is all that a load has, if the boss enters it for
// someone.
import ./spelling
import ./state { State }

// Whether the crew's driver who has this address is called `name`, on the Crew screen or on their
// account. They needn't have one.
pub fn goes_by(db: State, crew_id: Str, driver: Str, name: Str) -> Bool {
  // The rules and the code both call this, so only this claim would notice a mistake in it.
  claim result
    == (db.drivers.row((crew_id, driver)) is some(crew_name)
      and (spelling.is_same(crew_name, name) or any user_id: Text {
        db.addresses.row(user_id) == driver
          and db.names.row(user_id) is some(account_name)
          and spelling.is_same(account_name, name)
      }))

  crew_name = db.drivers.get((crew_id, driver)) else return false
  accounts = db.addresses.all_with_key(it => it.address, driver).keys()
  spelling.is_same(crew_name, name) or accounts.any(user_id => {
    db.names.get(user_id) is some(account_name) and spelling.is_same(account_name, name)
  })
}

// ## Names that may be one driver's

// A driver who has an account has two names: their own, and the one on the Crew screen.
pub data Member { account_name: Text, crew_name: Text }

pub type Aliases { keys: List<Text> }

// `name` itself, and the other name of each member who has that one.
pub fn aliases(members: [Member], name: Str) -> Aliases {
  claim every other: Text {
    result.has(other)
      == (spelling.is_same(name, other)
        or any member in members { member.has_name(name) and member.has_name(other) })
  }

  // This is a loop because the claim then proves quickly.
  wanted = spelling.key(name)
  var keys: List<Text> = [wanted]
  for member in members {
    theirs = [spelling.key(member.account_name), spelling.key(member.crew_name)]
    if theirs.has(wanted) { keys += theirs }
  }

  Aliases { keys }
}

pub fn Aliases.has(self, name: Str) -> Bool { @keys.has(spelling.key(name)) }

spec fn Member.has_name(self, name: Str) -> Bool {
  spelling.is_same(@account_name, name) or spelling.is_same(@crew_name, name)
}

// The crew's drivers who have an account.
pub fn members(db: State, crew_id: Str) -> List<Member> {
  // The rules and the code both call this, so only these claims would notice a mistake in it.
  claim every user_id: Text {
    if member_at(db, crew_id, user_id) is some(member) { result.has(member) }
  }

  claim every member in result {
    any user_id: Text { member_at(db, crew_id, user_id) == member }
  }

  keys = db.drivers.all().under(crew_id).keys()
  var found = List<Member>()
  for done, key in keys {
    invariant every member in found {
      any user_id: Text { member_at(db, crew_id, user_id) == member }
    }

    invariant every user_id: Text {
      if db.addresses.row(user_id) is some(own)
          and keys[..done].has((crew_id, own))
          and member_at(db, crew_id, user_id) is some(member) {
        found.has(member)
      }
    }

    found += members_with(db, crew_id, key.1)
  }

  found
}

// Those whose account has this address.
fn members_with(db: State, crew_id: Str, driver: Str) -> List<Member> {
  claim every user_id: Text {
    if db.addresses.row(user_id) == driver and member_at(db, crew_id, user_id) is some(member) {
      result.has(member)
    }
  }

  claim every member in result {
    any user_id: Text { member_at(db, crew_id, user_id) == member }
  }

  crew_name = db.drivers.get((crew_id, driver)) else return []
  accounts = db.addresses.all_with_key(it => it.address, driver).keys()
  accounts.filter_map(user_id => Member { account_name: try db.names.get(user_id), crew_name })
}

// What the claims mean by someone's two names, if they have an account and drive for this crew.
spec fn member_at(db: State, crew_id: Str, user_id: Str) -> Member? {
  crew_name = try db.drivers.row((crew_id, try db.addresses.row(user_id)))
  Member { account_name: try db.names.row(user_id), crew_name }
}
