// The names and numbers that the protocol uses. Each kind has its own type, so that a deal can't be
// passed where a person is expected.

// A name has only one spelling, so that "ACME" can't slip past a restriction on "acme".
pub type Name = Text where is_name(it)

pub type Person = distinct Name
pub type Company = distinct Name
pub type Deal = distinct Name

// Both kinds of number count from 1. A call's room has the call's number.
pub type RecordId = distinct Int
pub type CallId = distinct Int

pub fn join(people: [Person]) -> Text { people.map(person => "{person}").join(" ") }

fn is_name(text: Str) -> Bool {
  1 <= text.size <= 32 and text.bytes.all(c => c is 'a'..='z' | '0'..='9' | '-' | '.')
}
