// Tells drivers apart by name, which is all that a load has if the boss enters it for them.
import ./spelling

// A driver who has an account goes by two names: their own, and the one on the Crew screen.
pub data Member { account_name: Text, crew_name: Text }

// The names under which one driver's loads may be listed.
pub type Aliases { keys: List<Text> }

pub fn aliases(members: [Member], name: Str) -> Aliases {
  claim every other: Text {
    result.has(other)
      == (spelling.is_same(name, other)
        or any member in members { member.goes_by(name) and member.goes_by(other) })
  }

  var keys: List<Text> = [spelling.key(name)]
  for member in members {
    if member.goes_by(name) {
      keys += [spelling.key(member.account_name), spelling.key(member.crew_name)]
    }
  }

  Aliases { keys }
}

pub fn Aliases.has(self, name: Str) -> Bool { @keys.has(spelling.key(name)) }

fn Member.goes_by(self, name: Str) -> Bool {
  spelling.is_same(@account_name, name) or spelling.is_same(@crew_name, name)
}
