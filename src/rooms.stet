// One open room. Other modules can't write its fields.
import ./decisions { GroundsKey }
import ./directory { Reviewer }
import ./names { CallId, Person }
import ./notices { Notice, Status }
import ./rejection { Rejection }
import ./wall { Verdict }

pub type Room {
  pub readonly caller: Person,
  pub readonly members: List<Person>,
  pub readonly verdict: Verdict,
  pub readonly grounds_in: GroundsKey,
  pub readonly chaperone: Person? = none,
}
  // **Refusals.** People who are refused never have a room.
  claim @verdict is not :refused

pub fn open(
  caller: Person,
  take members: List<Person>,
  verdict: Verdict,
  grounds_in: GroundsKey,
) -> Room? {
  claim (result is none) == (verdict is :refused)
  claim if result is some(room) {
    room.verdict == verdict and room.grounds_in == grounds_in and room.chaperone is none
  }

  if verdict is :refused { return none }
  Room { caller, members, verdict, grounds_in }
}

// The room under a new judgment, or none if it has to close.
pub fn Room.under(self, verdict: Verdict, grounds_in: GroundsKey) -> Room? {
  claim (result is none) == (verdict is :refused)
  claim if result is some(room) { room.verdict == verdict and room.grounds_in == grounds_in }

  if verdict is :refused { return none }
  Room { ..self, verdict, grounds_in }
}

pub fn Room.status(self) -> Status {
  if @chaperone is some(reviewer) { return :chaperoned(reviewer) }
  if @verdict is :free { :open } else { :waiting }
}

pub fn Room.notice(self, call: CallId) -> Notice { :room(call, @status(), @members) }

pub fn Room.occupants(self) -> List<Person> {
  if @chaperone is some(reviewer) { @members + [reviewer] } else { @members }
}

pub spec fn Room.holds(self, person: Person) -> Bool {
  @members.has(person) or @chaperone == person
}

// Who is to get a line that `speaker` says.
pub fn Room.audience(self, speaker: Person) -> List<Person> {
  // **Chaperones.** Someone in a room can speak exactly when it's free or has its chaperone.
  claim succeeds == (@holds(speaker) and (@verdict is :free or @chaperone is not none))

  // **Privacy.** The line is for everyone else in the room, the chaperone too, and nobody outside.
  claim if succeeds {
    every person: Person { result.has(person) == (@holds(person) and person != speaker) }
  }

  occupants = @occupants()
  if not occupants.has(speaker) { fail Rejection.missing }
  if @status() is :waiting { fail Rejection.waiting }
  occupants.filter(person => person != speaker)
}

// A reviewer can only come into a room that's waiting for one.
pub fn Room.admit(edit self, reviewer: Reviewer) {
  if @status() is not :waiting { fail Rejection.not_waiting }
  @chaperone = reviewer.name
}

pub fn Room.remove(edit self, person: Person) {
  claim not @holds(person)

  @members.retain(member => member != person)
  if @chaperone == person { @chaperone = none }
}
