// What the relay tells people without being asked. Staff get these, so a notice never holds a deal,
// a company or a record.
import ./names { CallId, Person }

// A control character could make part of a line pass for a notice, or for someone else's line.
pub type Line = Text where is_printable(it)

fn is_printable(text: Str) -> Bool {
  not text.is_empty() and not text.char_list().any(c => c.is_unsafe_to_print())
}

pub type Status = open | waiting | chaperoned(by: Person)
pub type Ending = ended | refused

pub type Notice =
  | room(CallId, Status, members: List<Person>)
  | line(CallId, speaker: Person, Line)
  | closed(CallId, Ending)
  | waiting(CallId, members: List<Person>)  // This and the next are for reviewers.
  | refused(CallId, members: List<Person>)

pub fn Status.words(self) -> Text {
  match self {
    :open => "open"
    :waiting => "waiting"
    :chaperoned(reviewer) => "chaperoned {reviewer}"
  }
}

pub fn Notice.words(self) -> Text {
  match self {
    :room(call, status, members) => "ROOM {call} {status.words()} {names.join(members)}"
    :line(call, speaker, line) => "LINE {call} {speaker} {line}"
    :closed(call, ending) => "CLOSED {call} {ending.name}"
    :waiting(call, members) => "WAITING {call} {names.join(members)}"
    :refused(call, members) => "REFUSED {call} {names.join(members)}"
  }
}
