// Parses a line into a request. README.md lists the commands.
import ./books { Fact }
import ./names { CallId, Company, Deal, Name, Person, RecordId }
import ./notices { Line }
import ./rejection { Rejection }
import ./reports { Query }
import ./transcripts { Finding }

pub type Request =
  | ping
  | call(List<Person>)
  | say(CallId, Line)
  | join(CallId)
  | leave(CallId)
  | recap(CallId, after: Int)
  | enter(Fact)
  | review(CallId, Finding, note: Line)
  | query(Query)

// Returns the token in a connection's first line.
pub fn parse_login(line: [u8]) -> Text? { try (try line.utf8()).strip_prefix("LOGIN ") }

pub fn parse(line: [u8]) -> Request {
  text = line.utf8() else fail Rejection.syntax
  if text.cut(' ') is (command, some(rest)) and command is "SAY" | "FLAG" | "CLEAR" {
    return parse_with_text(command, rest)
  }

  words = text.words().list()
  match words[..] {
    ["PING"] => :ping
    ["CALL", _, ..] => :call(words[1..].map(who => person(who)))
    ["JOIN", room] => :join(CallId(number(room)))
    ["LEAVE", room] => :leave(CallId(number(room)))
    ["RECAP", call, ..] => :recap(CallId(number(call)), page_start(words[2..]))
    ["COMPANY", name] => :enter(:company(company(name)))
    ["OWNS", parent, subsidiary] => :enter(:owns(company(parent), company(subsidiary)))
    ["DISOWNS", parent, subsidiary] => :enter(:disowns(company(parent), company(subsidiary)))
    ["DEAL", name, target] => :enter(:deal(deal(name), company(target)))
    ["ADVISES", who, name] => :enter(:advises(person(who), deal(name)))
    ["CROSS", who, name] => :enter(:crossed(person(who), deal(name)))
    ["CLOSE", name] => :enter(:closed(deal(name)))
    ["COVERS", who, name] => :enter(:covers(person(who), company(name)))
    ["UNCOVERS", who, name] => :enter(:uncovers(person(who), company(name)))
    ["PERSON", who] => :query(:person(person(who)))
    ["RECORDS", ..] => :query(:records(RecordId(page_start(words[1..]))))
    ["CALLS", ..] => :query(:calls(CallId(page_start(words[1..]))))
    ["ROOMS", ..] => :query(:rooms(CallId(page_start(words[1..]))))
    ["WAITING", ..] => :query(:waiting(CallId(page_start(words[1..]))))
    ["WHY", call] => :query(:why(CallId(number(call)), none))
    ["WHY", call, decision] => :query(:why(CallId(number(call)), number(decision)))
    ["TRANSCRIPT", call, ..] => :query(:transcript(CallId(number(call)), page_start(words[2..])))
    ["TALKS", who, ..] => :query(:talks(person(who), CallId(page_start(words[2..]))))
    ["QUEUE", ..] => :query(:queue(CallId(page_start(words[1..]))))
    [word, ..] if is_command(word) => fail Rejection.syntax
    else => fail Rejection.unknown
  }
}

// A line or a note keeps its spaces.
fn parse_with_text(command: Str, arguments: Str) -> Request {
  (room, text) = arguments.cut(' ')
  line = Line.of(text else fail Rejection.syntax) else fail Rejection.syntax
  call = CallId(number(room))
  match command {
    "FLAG" => :review(call, :flagged, line)
    "CLEAR" => :review(call, :cleared, line)
    else => :say(call, line)
  }
}

fn is_command(word: Str) -> Bool {
  word is "PING" | "CALL" | "SAY" | "JOIN" | "LEAVE" | "COMPANY" | "OWNS" | "DISOWNS" | "DEAL"
    | "ADVISES" | "CROSS" | "CLOSE" | "COVERS" | "UNCOVERS" | "PERSON" | "WHY" | "TRANSCRIPT"
    | "TALKS" | "FLAG" | "CLEAR" | "RECAP"
}

fn page_start(arguments: [Str]) -> Int {
  match arguments {
    [] => 0
    [after] => number(after)
    else => fail Rejection.syntax
  }
}

fn number(word: Str) -> Int { word.parse_digits(10) else fail Rejection.syntax }
fn parse_name(word: Str) -> Name { Name.of(word) else fail Rejection.syntax }
fn company(word: Str) -> Company { Company(parse_name(word)) }
fn deal(word: Str) -> Deal { Deal(parse_name(word)) }
fn person(word: Str) -> Person { Person(parse_name(word)) }
