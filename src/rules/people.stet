// The rules about people and their crews.
part of state

// Only staff can set someone else's name.
fn only_own_name(before: State, after: State, user_id: Str, rank: Int) -> Bool {
  after.names.all_changes(before.names, (member_id, _, _) => member_id == user_id)
    or rank >= Role.staff.rank()
}

// A person's address is the one that they sign in with. An address is the key to someone's fields.
fn addresses_are_genuine(before: State, after: State, accounts: members.Members) -> Bool {
  after.addresses.all_changes(before.addresses, (user_id, _, new_address) => {
    new_address is none
      or new_address == accounts.get(user_id).map(account => address.of(account.name))
  })
}

// Only its boss can change a crew.
fn only_own_crew(before: State, after: State, user_id: Str) -> Bool {
  after.crews.all_changes(before.crews, (crew_id, _, _) => crew_id == user_id)
}

// The boss chooses the drivers, who may leave.
fn boss_chooses_drivers(before: State, after: State, user_id: Str) -> Bool {
  after.drivers.all_changes(before.drivers, (key, _, name) => {
    key.0 == user_id or (name is none and before.addresses.get(user_id) == key.1)
  })
}

// People hide crews only for themselves, and not their own.
fn only_own_hiding(before: State, after: State, user_id: Str) -> Bool {
  after.hidden_crews.all_changes(before.hidden_crews, ((hider, crew_id), _, now) => {
    hider == user_id and (now is none or crew_id != hider)
  })
}
