// Drivers and owners are matched to their accounts by email address, so that a boss can enter them
// before they've joined. That's safe because nobody gets an account without proving its address.
import email { Email }

// An email address in lower case, so that two spellings of it compare as equal.
pub type Address = Text

pub fn of(spelled: Str) -> Address { spelled.trim().lower_ascii() }

// An address as it's typed in a form.
pub type TypedAddress = Text
  where Email.read(it.trim()) is not none, "Enter an email address, such as pat@example.com."

expect of(" Pat@Example.COM ") == "pat@example.com"
