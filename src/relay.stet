// What the relay does at each event. Every function edits a draft of the State, which is discarded
// if it fails, so none has to undo its earlier edits.
import ./books { Fact, Record }
import ./decisions { Cause, Decision }
import ./directory { Reviewer, Role }
import ./names { CallId, Person, RecordId }
import ./notices { Ending, Line, Status }
import ./rejection { Rejection }
import ./rooms { Room }
import ./sessions { Session }
import ./state { State }

const max_room_size = 10
const max_rooms_per_caller = 100

// ## Sessions

// This ends the person's earlier session, so a connection that died unnoticed can't lock them out.
// It returns the rooms that they've left.
pub fn sign_in(edit state: State, session: Session, role: Role) -> List<CallId> {
  calls = remove_person(edit state, session.person)
  state.sessions.begin(session, role)
  calls
}

// Returns the rooms that they've left.
pub fn sign_out(edit state: State, session: Session) -> List<CallId> {
  if state.sessions.is_current(session) { remove_person(edit state, session.person) } else { [] }
}

fn remove_person(edit state: State, person: Person) -> List<CallId> {
  calls = rooms_of(state, person)
  for call in calls { leave(edit state, person, call) }
  state.sessions.end(person)
  calls
}

// ## Records

pub fn enter(edit state: State, reviewer: Reviewer, fact: Fact, now: Moment) -> RecordId {
  id = state.books.enter(Record { fact, by: reviewer.name, at: now })

  // Companies and coverage come by the thousand, so those skip the rooms that they can't affect.
  calls = match fact {
    :company(_) => []
    :covers(person, _) | :uncovers(person, _) => rooms_of(state, person)
    else => state.rooms.all().keys()
  }

  judge_again(edit state, calls, :record(id), now)
  id
}

// ## Rooms

// All that a caller learns of the decision.
pub type Answer = connected(CallId, Status) | refused(CallId)

pub fn place_call(edit state: State, caller: Person, callees: [Person], now: Moment) -> Answer {
  members = [caller] + callees
  if members.size > max_room_size { fail Rejection.limit }
  if Set.of(members).size < members.size { fail Rejection.syntax }
  if state.rooms.count_by(it => it.caller, caller) >= max_rooms_per_caller { fail Rejection.limit }
  for callee in callees { state.sessions.check_reachable(callee) }

  judgment = state.books.judge(members)
  call = state.decisions.add_call(Decision { at: now, cause: :call, people: members, judgment })
  room = rooms.open(caller, members, judgment) else {
    state.sessions.tell_reviewers(:refused(call, members))
    return :refused(call)
  }

  update_room(edit state, call, room)
  :connected(call, room.status())
}

pub fn say(edit state: State, speaker: Person, call: CallId, line: Line) {
  audience = room_with(state, speaker, call).audience(speaker)
  for listener in audience { state.sessions.check_reachable(listener) }
  state.sessions.tell(audience, :line(call, speaker, line))
}

pub fn join(edit state: State, reviewer: Reviewer, call: CallId) {
  var room = state.rooms.get(call) else fail Rejection.missing
  room.admit(reviewer)
  update_room(edit state, call, room)
}

// This saves nothing, so that it works even if the disk is full. Judge the room again afterward.
pub fn leave(edit state: State, person: Person, call: CallId) {
  var room = room_with(state, person, call)
  room.remove(person)
  if room.members.size < 2 {
    close_room(edit state, call, room, :ended)
  } else {
    update_room(edit state, call, room)
  }
}

// Saves a decision for each of these rooms that's still open, if its verdict or grounds have
// changed.
pub fn judge_again(edit state: State, calls: [CallId], cause: Cause, now: Moment) {
  for call in calls {
    room = state.rooms.get(call) else continue
    judgment = state.books.judge(room.members)
    if judgment == room.judgment { continue }

    state.decisions.add(call, Decision { at: now, cause, people: room.members, judgment })
    if room.under(judgment) is some(judged) {
      update_room(edit state, call, judged)
    } else {
      close_room(edit state, call, room, :refused)
      state.sessions.tell_reviewers(:refused(call, room.members))
    }
  }
}

pub fn rooms_of(state: State, person: Person) -> List<CallId> {
  state.rooms.all_with_key(it => it.occupant, person).keys()
}

// To an outsider, a room looks the same as one that doesn't exist.
fn room_with(state: State, person: Person, call: CallId) -> Room {
  room = state.rooms.get(call) else fail Rejection.missing
  if not room.occupants().has(person) { fail Rejection.missing }
  room
}

// Saves a room, and tells those in it if they'd see a difference.
fn update_room(edit state: State, call: CallId, room: Room) {
  notice = room.notice(call)
  if state.rooms.get(call)?.notice(call) != notice {
    state.sessions.tell(room.occupants(), notice)
    if room.status() is :waiting { state.sessions.tell_reviewers(:waiting(call, room.members)) }
  }

  state.rooms.put(call, room)
}

fn close_room(edit state: State, call: CallId, room: Room, ending: Ending) {
  state.rooms.remove(call)
  state.sessions.tell(room.occupants(), :closed(call, ending))
}
