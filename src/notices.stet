// What the relay tells people without being asked. Staff get these, so a notice never holds a deal,
// a company or a record.
import ./names { CallId, Person }

pub type Status = open | waiting

pub type Notice = room(CallId, Status, members: List<Person>) | closed(CallId)

pub fn Notice.words(self) -> Text {
  match self {
    :room(call, status, members) => "ROOM {call} {status.name} {names.join(members)}"
    :closed(call) => "CLOSED {call}"
  }
}
