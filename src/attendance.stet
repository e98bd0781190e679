// Keeps the State's sessions in step with the connections that are really open.
//
// While the disk is failing, the store takes no change, and so can't be told that someone has gone.
// Departures are therefore noted here first, and no line or call is taken until the store has them
// all. Otherwise a line could cross on the word of a chaperone who is no longer there. An urgent
// change, such as a record, sends no line, and goes ahead regardless.
import tasks
import server/marks
import ./books { Fact }
import ./changes { change }
import ./directory { Reviewer, User }
import ./memory { spare_memory }
import ./names { CallId, RecordId }
import ./rejection { Rejection }
import ./relay { Step }
import ./sessions { Session, SessionNumbers }
import ./state { State }
import ./unjudged

// However a connection ends, even in a panic, its Visit is dropped, and that signs it out.
pub unique type Visit { pub readonly user: User, pub readonly session: Session }
  cleanup depart(session)

pub fn arrive(user: User) -> Visit {
  session = Session { person: user.name, number: SessionNumbers.next() }
  visit = Visit { user, session }
  is_urgent = user.role is :reviewer
  take_steps(is_urgent, state => relay.sign_in(edit state, session, user.role)) catch e {
    unjudged.postpone(session)
    fail e
  }

  unjudged.judge_kept_for(session)
  visit
}

// Makes a change on behalf of this visit, if it's still signed in.
pub fn Visit.act<T: Copy + Owned>(
  self,
  apply: pure fn(edit State, Moment) -> T fails Rejection allowing marks.Rows,
  is_urgent: Bool = false,
) -> T fails Rejection {
  is_settled = settle_everyone()
  if not is_settled and not is_urgent { fail Rejection.unavailable }

  session = @session
  change(is_urgent: is_urgent, (state, now) => {
    if not state.sessions.is_current(session) { fail Rejection.replaced }
    apply(edit state, now)
  })
}

pub fn Visit.enter(self, reviewer: Reviewer, fact: Fact) -> RecordId {
  spare = spare_memory()
  id = @act(is_urgent: true, (state, now) => relay.enter(edit state, reviewer, fact, spare, now))

  // This is a change of its own, so that it can't keep the record out.
  if relay.search_for(fact) is :every_room { unjudged.judge_postponed(id) }

  id
}

pub fn Visit.leave(self, call: CallId) {
  person = @user.name
  @act(is_urgent: true, (state, _) => relay.leave(edit state, person, call))
  unjudged.judge([call], :left(person))
}

// ## Ending a session

// The sessions whose connections have closed, until each has seen the store take that in.
shared port Departures = Register { add, remove, has, all }
default Departures = Register {}

type Register { by_number: Map<Int, Session> = Map() }

fn Register.add(edit self, session: Session) { @by_number[session.number] = session }
fn Register.remove(edit self, number: Int) { _ = @by_number.swap_remove(number) }
fn Register.has(self, number: Int) -> Bool { @by_number.has(number) }
fn Register.all(self) -> List<Session> { @by_number.values() }

// Each connection settles just its own, since thousands may end together. It also judges its own
// rooms, so that nobody's request has to wait for that.
fn depart(session: Session) {
  Departures.add(session)
  while not settle([session]) {
    if tasks.sleep(1s) is not :woke { return }
  }

  Departures.remove(session.number)
  unjudged.judge_kept_for(session)
}

// Returns whether the store has taken in every departure so far.
fn settle_everyone() -> Bool {
  departed = Departures.all()
  if departed.is_empty() { return true }
  is_settled = settle(departed)

  // A connection that has finished meanwhile won't come back for rooms that were just kept for it.
  for session in departed {
    if not Departures.has(session.number) { unjudged.judge_kept_for(session) }
  }

  is_settled
}

// Returns whether the store has taken in these departures.
fn settle(departed: [Session]) -> Bool {
  take_steps(is_urgent: true, state => relay.sign_out(edit state, departed)) catch _ {
    return false
  }

  true
}

// Makes one change for each step, until the last. Once someone is out of some of their rooms, it's
// urgent to finish.
fn take_steps(
  is_urgent: Bool,
  take_step: pure fn(edit State) -> Step fails Rejection allowing marks.Rows,
) fails Rejection {
  var has_begun = false
  loop {
    step = change(is_urgent: is_urgent or has_begun, (state, _) => take_step(edit state))
    for (session, calls) in step.rooms_left { unjudged.keep_for(session, calls) }
    if step.progress is :finished { return }
    has_begun = true
  }
}
