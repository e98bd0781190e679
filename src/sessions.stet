// Who is signed in, and the notices that they have yet to be sent. None of this is saved, since a
// restart ends every connection.
import server/store
import ./directory { Role }
import ./names { Person }
import ./notices { Notice }
import ./rejection { Rejection }
import ./stalls { Stalls }

// Those who are stalled share this. Each gets less as more of them stall, so even thousands of them
// have only about ten times as many notices waiting.
const max_backlog = 1_000

// One sign-in. The number tells it from the same person's earlier and later ones.
pub data Session { person: Person, number: Int }

// These are counted outside the store, so that a sign-in that fails has used up its number too.
pub shared port SessionNumbers = Counter { next }
default SessionNumbers = Counter {}

type Counter { latest: Int = 0 }

fn Counter.next(edit self) -> Int {
  @latest += 1
  @latest
}

data Presence { number: Int, role: Role, notices_posted: Int = 0 }
data PresenceIndexes { role: store.Index<Text> }

PresenceIndexes is store.Indexes<Person, Presence> {
  fn add_keys(edit self, _person: Person, presence: Presence) { @role.add(presence.role.name) }
}

pub type Sessions {
  present: store.Table<Person, Presence, store.Unsaved, PresenceIndexes> = store.Table(),
  pub readonly outboxes: store.Table<(Person, Int), Notice, store.Unsaved> = store.Table(),
}

pub Sessions is store.Tables

pub fn Sessions.new() -> Sessions { Sessions {} }

pub fn Sessions.is_current(self, session: Session) -> Bool {
  @present.get(session.person)?.number == session.number
}

pub fn Sessions.has_reviewer(self, person: Person) -> Bool {
  @present.get(person)?.role is some(:reviewer)
}

// Whether `rule` holds of each reviewer who has signed in since `was`.
pub fn Sessions.all_new_reviewers(self, was: Sessions, rule: fn(Person) -> Bool) -> Bool {
  @present.all_changes(was.present, (person, earlier, presence) => {
    presence?.role is not some(:reviewer) or earlier?.role is some(:reviewer) or rule(person)
  })
}

pub fn Sessions.begin(edit self, session: Session, role: Role) {
  @present.insert(session.person, Presence { number: session.number, role })
}

pub fn Sessions.end(edit self, person: Person) {
  @present.remove(person)
  _ = @outboxes.remove_range(:under(person))
}

// No notice is ever dropped. Instead, staff can't add to the outbox of someone who is far behind.
// An outbox can't show who that is, since it keeps what has been sent while the disk is failing.
pub fn Sessions.check_reachable(self, people: [Person], stalls: Stalls) {
  claim succeeds or fails :slow or fails :offline

  // **Keeping up.** However far behind others are, it takes a stalled client among these people.
  claim if fails :slow {
    any person in people {
      @present.row(person) is some(presence) and stalls.has(presence.number)
    }
  }

  for person in people {
    presence = @present.get(person) else fail Rejection.offline
    sent = stalls.get(presence.number) else continue
    if (presence.notices_posted - sent) * stalls.size >= max_backlog { fail Rejection.slow }
  }
}

// ## Outboxes

// Whether every line that's in an outbox was there in `was`.
pub spec fn Sessions.has_no_new_line(self, was: Sessions) -> Bool {
  every key: (Person, Int) {
    if @outboxes.row(key) is some(:line(_, _, _)) { was.outboxes.row(key) == @outboxes.row(key) }
  }
}

pub fn Sessions.tell(edit self, people: [Person], notice: Notice) {
  claim every key: (Person, Int) {
    @outboxes.row(key) == (old @outboxes).row(key)
      or (people.has(key.0) and @outboxes.row(key) == notice)
  }

  // Each of them is posted it.
  claim every person in people {
    any number: Int {
      @outboxes.row((person, number)) == notice and (old @outboxes).row((person, number)) is none
    }
  }

  for person in people {
    var presence = @present.get(person) else panic("only those who are signed in are told anything")
    presence.notices_posted += 1
    @outboxes.insert((person, presence.notices_posted), notice)
    @present.put(person, presence)
  }
}

pub fn Sessions.tell_reviewers(edit self, notice: Notice) {
  @tell(@present.all_with_key(it => it.role, Role.reviewer.name).keys(), notice)
}

// Whether the session has ended, or has been posted more than `sent` notices.
pub fn Sessions.has_news(self, session: Session, sent: Int) -> Bool {
  presence = @present.get(session.person) else return true
  presence.number != session.number or presence.notices_posted > sent
}

// The notices that follow a session's first `sent`, or none if it has ended.
pub fn Sessions.unsent(self, session: Session, sent: Int) -> List<Notice>? {
  if not @is_current(session) { return none }
  @outboxes.all().under(session.person).after((session.person, sent)).values()
}

pub fn Sessions.discard_all(edit self, session: Session) {
  if @is_current(session) { _ = @outboxes.remove_range(:under(session.person)) }
}

pub fn Sessions.discard_sent(edit self, session: Session, sent: Int) {
  if not @is_current(session) { return }
  _ = @outboxes.remove_range(:between((session.person, 0), (session.person, sent + 1)))
}
