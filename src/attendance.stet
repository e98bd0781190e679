// Keeps the State's sessions in step with the connections that are really open.
//
// While the disk is failing, the store takes no change, and so can't be told that someone has gone.
// Departures are therefore noted here first, and no line or call is taken until the store has them
// all. Otherwise a line could cross on the word of a chaperone who is no longer there. An urgent
// change, such as a record, sends no line, and goes ahead regardless.
import tasks
import server/listener
import server/marks
import ./books { Fact }
import ./changes { change }
import ./decisions { Cause }
import ./directory { Reviewer, User }
import ./memory { spare_memory }
import ./names { CallId, RecordId }
import ./rejection { Rejection }
import ./relay
import ./sessions { Session, SessionNumbers }
import ./state { State }

pub shared port Attendance = Register {
  note_departure,
  departures,
  hand_over,
  forget,
  note_unjudged,
  take_unjudged,
}

pub type Register {
  departing: Map<Session, List<CallId>> = Map(),  // Each has the rooms that it has left so far.
  unjudged: Set<CallId> = Set(),                  // These rooms' new judgments couldn't be saved.
}

pub fn Register.new() -> Register { Register {} }

fn Register.note_departure(edit self, session: Session) {
  _ = @departing.get_or_insert(session, [])
}

fn Register.departures(self) -> List<Session> { @departing.keys() }

// Leaves these rooms for the session's own connection to judge, unless it has finished.
fn Register.hand_over(edit self, session: Session, calls: [CallId]) -> Bool {
  edit left = @departing.get(session) else return false
  left.extend(calls)
  true
}

// Returns the rooms that were handed over.
fn Register.forget(edit self, session: Session) -> List<CallId> {
  @departing.swap_remove(session) else []
}

fn Register.note_unjudged(edit self, calls: [CallId]) { @unjudged.extend(calls) }

fn Register.take_unjudged(edit self) -> List<CallId> {
  replace(edit @unjudged, Set()).keys().sorted()
}

// However a connection ends, even in a panic, its Visit is dropped, and that signs it out.
pub unique type Visit { pub readonly user: User, pub readonly session: Session }
  cleanup depart(session)

pub fn arrive(user: User) -> Visit {
  session = Session { person: user.name, number: SessionNumbers.next() }
  visit = Visit { user, session }
  var left = List<CallId>()
  loop {
    (calls, is_done) = change(
      is_urgent: user.role is :reviewer or not left.is_empty(),
      (state, _) => relay.sign_in(edit state, session, user.role),
    ) catch e {
      Attendance.note_unjudged(left)
      fail e
    }

    left.extend(calls)
    if is_done { break }
  }

  judge_again(left, :left(user.name))
  visit
}

// Makes a change on behalf of this visit, if it's still signed in.
pub fn Visit.act<T: Copy + Owned>(
  self,
  apply: pure fn(edit State, Moment) -> T fails Rejection allowing marks.Rows,
  is_urgent: Bool = false,
) -> T fails Rejection {
  settle(Attendance.departures()) catch _ {
    if not is_urgent { fail Rejection.unavailable }
  }

  session = @session
  change(is_urgent: is_urgent, (state, now) => {
    if not state.sessions.is_current(session) { fail Rejection.replaced }
    apply(edit state, now)
  })
}

pub fn Visit.enter(self, reviewer: Reviewer, fact: Fact) -> RecordId {
  spare = spare_memory()
  id = @act(is_urgent: true, (state, now) => relay.enter(edit state, reviewer, fact, spare, now))

  // This is a change of its own, so that it can't keep the record out.
  if relay.search_for(fact) is :every_room { judge_again(Attendance.take_unjudged(), :record(id)) }

  id
}

pub fn Visit.leave(self, call: CallId) {
  person = @user.name
  @act(is_urgent: true, (state, _) => relay.leave(edit state, person, call))
  judge_again([call], :left(person))
}

// A room is never judged more strictly for having fewer people. So if the decision can't be saved,
// the room can safely keep the verdict that it has. In a shutdown every room is ending, and the
// order in which its connections close is no ground for a decision.
fn judge_again(calls: [CallId], cause: Cause) {
  var done = 0
  while done < calls.size and not listener.is_draining() {
    (rest, spare) = (calls[done..], spare_memory())
    done += change((state, now) => relay.judge_some(edit state, rest, cause, spare, now)) catch _ {
      return Attendance.note_unjudged(rest)
    }
  }
}

// Each connection settles just its own, since thousands may end together. It also judges its own
// rooms, so that nobody's request has to wait for that.
fn depart(session: Session) {
  Attendance.note_departure(session)
  loop {
    settle([session]) catch _ {
      if tasks.sleep(1s) is :woke { continue }
      return
    }

    return judge_again(Attendance.forget(session), :left(session.person))
  }
}

fn settle(departed: [Session]) {
  if departed.is_empty() { return }
  loop {
    (left, is_done) = change(is_urgent: true, (state, _) => relay.sign_out(edit state, departed))
    for (session, calls) in left {
      if not Attendance.hand_over(session, calls) { judge_again(calls, :left(session.person)) }
    }

    if is_done { return }
  }
}
