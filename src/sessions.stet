// Who is signed in. None of this is saved, since a restart ends every connection.
import server/store
import ./directory { Role }
import ./names { Person }

// One sign-in. The number tells it from the same person's earlier and later ones.
pub data Session { person: Person, number: Int }

data Presence { number: Int, role: Role }

pub type Sessions { present: store.Table<Person, Presence, store.Unsaved> = store.Table() }

pub Sessions is store.Tables

pub fn Sessions.new() -> Sessions { Sessions {} }

pub fn Sessions.is_current(self, session: Session) -> Bool {
  @present.get(session.person)?.number == session.number
}

pub fn Sessions.begin(edit self, session: Session, role: Role) {
  @present.insert(session.person, Presence { number: session.number, role })
}

pub fn Sessions.end(edit self, person: Person) { @present.remove(person) }
