// What the server saves, and the rules that it follows. Rows are held in memory, and each change is
// synced to a log on disk before the reply is sent.
import server/members
import server/saved_state
import server/store
import ./address { Address }
import ./roles { Role }

// A form shows the message that follows each `where`.
pub type Name = Text
  where not it.is_blank() and it.char_count() <= 100, "Enter a name of up to 100 characters."

pub data Crew { name: Name }

pub data DriverIndexes { address: store.Index<Text> }

pub DriverIndexes is store.Indexes<(Text, Address), Name> {
  fn add_keys(edit self, key: (Text, Address), _name: Name) { @address.add(key.1) }
}

pub type State {
  // By user id. Show these to others, and not email addresses.
  pub names: store.Table<Text, Name> = store.Table(),
  pub addresses: store.Table<Text, Address> = store.Table(),  // by user id
  pub crews: store.Table<Text, Crew> = store.Table(),         // A crew's id is its boss's user id.

  // What the boss calls each driver, by crew and address.
  pub drivers: store.Table<(Text, Address), Name, store.InMemory, DriverIndexes> = store.Table(),
}

pub State is store.Tables

pub fn State.crew_name(self, crew_id: Str) -> Name {
  @crews.get(crew_id)?.name else panic("a crew is never removed")
}

// Records who has a new account.
pub fn State.add_person(edit self, accounts: members.Members, user_id: Str, name: Name) {
  account = accounts.get(user_id) else panic("the account is added first")
  @names.put(user_id, name)
  @addresses.put(user_id, address.of(account.name))
}

pub const database = saved_state.Database<State>.new()

// Users sign in with an email address that they've shown is theirs. Their session is in a cookie.
pub const store_options: saved_state.Options = saved_state.Options {
  members: members.Options {
    token_transport: :cookie,
    names: :confirmed_emails,
    // So that an admin who leaves can be removed by another. Any admin can then demote or disable
    // the rest, so say that in your README.
    top_role: Role.admin.rank(),
  },
}

pub State is saved_state.Stored {
  keeps_members = true
  keeps_jobs = true
  staff_role = Role.staff.rank()  // The lowest rank for an export that takes `Staff`.

  // This runs after every change, whichever mutation, job or sign-up made it. If a rule is broken,
  // nothing is saved. Those with `proved require` are also proved for every mutation.
  fn rules(before: State, after: State, edit tx: saved_state.Tx) {
    // A new table won't compile until it's listed here. Give it a rule, or write `name: _`.
    State { names, addresses, crews, drivers } = after

    only_own_name = names.all_changes(before.names, (member_id, _, _) => member_id == tx.user_id)
    tx.guard_rule(
      "only staff can set someone else's name",
      only_own_name or tx.role >= Role.staff.rank(),
    )

    // An address is the key to someone's fields.
    are_genuine = addresses.all_changes(before.addresses, (user_id, _, new_address) => {
      new_address is none
        or new_address == tx.members.get(user_id).map(account => address.of(account.name))
    })

    tx.guard_rule("a person's address is the one that they sign in with", are_genuine)

    only_own_crew = crews.all_changes(before.crews, (crew_id, _, _) => crew_id == tx.user_id)
    kept_crews = tx.keeps_rule("only its boss can change a crew", only_own_crew)
    proved require kept_crews

    only_own_drivers = drivers.all_changes(before.drivers, (key, _, name) => {
      key.0 == tx.user_id or (name is none and before.addresses.get(tx.user_id) == key.1)
    })

    kept_drivers = tx.keeps_rule("the boss chooses the drivers, who may leave", only_own_drivers)
    proved require kept_drivers
  }
}
