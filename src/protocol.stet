// Parses a line into a request. README.md lists the commands.
import ./books { Fact }
import ./names { Company, Name, RecordId }
import ./rejection { Rejection }

pub type Request = ping | enter(Fact) | records(after: RecordId)

// Returns the token in a connection's first line.
pub fn parse_login(line: [u8]) -> Text? { try (try line.utf8()).strip_prefix("LOGIN ") }

pub fn parse(line: [u8]) -> Request {
  text = line.utf8() else fail Rejection.syntax
  match text.words().list()[..] {
    ["PING"] => :ping
    ["COMPANY", name] => :enter(:company(company(name)))
    ["OWNS", parent, subsidiary] => :enter(:owns(company(parent), company(subsidiary)))
    ["DISOWNS", parent, subsidiary] => :enter(:disowns(company(parent), company(subsidiary)))
    ["RECORDS"] => :records(RecordId(0))
    ["RECORDS", after] => :records(RecordId(number(after)))
    [word, ..] if is_command(word) => fail Rejection.syntax
    else => fail Rejection.unknown
  }
}

fn is_command(word: Str) -> Bool { word is "PING" | "COMPANY" | "OWNS" | "DISOWNS" | "RECORDS" }

fn number(word: Str) -> Int { word.parse_digits(10) else fail Rejection.syntax }
fn parse_name(word: Str) -> Name { Name.of(word) else fail Rejection.syntax }
fn company(word: Str) -> Company { Company(parse_name(word)) }
