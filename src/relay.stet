// What the relay does at each event. Every function edits a draft of the State, which is discarded
// if it fails, so none has to undo its earlier edits.
import ./books { Fact, Record }
import ./directory { Reviewer, Role }
import ./names { Person, RecordId }
import ./sessions { Session }
import ./state { State }

// ## Sessions

// This ends the person's earlier session, so a connection that died unnoticed can't lock them out.
pub fn sign_in(edit state: State, session: Session, role: Role) {
  remove_person(edit state, session.person)
  state.sessions.begin(session, role)
}

pub fn sign_out(edit state: State, session: Session) {
  if state.sessions.is_current(session) { remove_person(edit state, session.person) }
}

fn remove_person(edit state: State, person: Person) { state.sessions.end(person) }

// ## Records

pub fn enter(edit state: State, reviewer: Reviewer, fact: Fact, now: Moment) -> RecordId {
  state.books.enter(Record { fact, by: reviewer.name, at: now })
}
