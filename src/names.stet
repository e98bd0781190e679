// The names and numbers that the protocol uses. Each kind has its own type, so that a deal can't be
// passed where a person is expected.

// A name has only one spelling, so that "ACME" can't slip past a restriction on "acme".
pub type Name = Text where is_name(it)

pub type Person = distinct Name
pub type Company = distinct Name
pub type Deal = distinct Name

pub type RecordId = distinct Int  // These count from 1.

fn is_name(text: Str) -> Bool {
  1 <= text.size <= 32 and text.bytes.all(c => c is 'a'..='z' | '0'..='9' | '-' | '.')
}
