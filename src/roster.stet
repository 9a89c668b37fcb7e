// Tells drivers apart by name, which is all that a load has if the boss enters it for them.
import unicode

// A driver who has an account goes by two names: their own, and the one on the Crew screen.
pub data Member { account_name: Text, crew_name: Text }

// The names under which one driver's loads may be listed.
pub type Aliases { keys: List<Text> }

pub fn aliases(members: [Member], name: Str) -> Aliases {
  claim every other: Text {
    result.has(other)
      == (is_same_name(name, other)
        or any member in members { member.goes_by(name) and member.goes_by(other) })
  }

  namesakes = members.filter(member => member.goes_by(name))
  Aliases {
    keys: [unicode.name_key(name)]
      + namesakes.map(it => unicode.name_key(it.account_name))
      + namesakes.map(it => unicode.name_key(it.crew_name)),
  }
}

pub fn Aliases.has(self, name: Str) -> Bool { @keys.has(unicode.name_key(name)) }

fn Member.goes_by(self, name: Str) -> Bool {
  is_same_name(@account_name, name) or is_same_name(@crew_name, name)
}

pub fn is_same_name(one: Str, other: Str) -> Bool {
  unicode.name_key(one) == unicode.name_key(other)
}
