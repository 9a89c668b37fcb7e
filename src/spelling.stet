// Which spellings are one name. A claim in main.stet has owners and drivers compared only by this.
import unicode

// Ignores case, spaces at the ends, how many are between words, and which way an apostrophe curls.
pub fn key(name: Str) -> Text {
  unicode.words(unicode.name_key(name)).join(" ").replace("‘", "'").replace("’", "'")
}

pub fn is_same(one: Str, other: Str) -> Bool { key(one) == key(other) }
