// What the relay does at each event. Every function edits a draft of the State, which is discarded
// if it fails, so none has to undo its earlier edits.
import ./books { DeskCache, Fact, Judgment, Record }
import ./decisions { Cause, SavedGrounds }
import ./directory { Reviewer, Role }
import ./names { CallId, Person, RecordId }
import ./notices { Ending, Line, Status }
import ./privacy
import ./rejection { Rejection }
import ./rooms { Room }
import ./sessions { Session, Sessions }
import ./stalls { Stalls }
import ./state { State }
import ./transcripts { Finding, Review, Speech }

const max_room_size = 10
const max_rooms_per_caller = 100

// Someone may be in any number of rooms, so when their session ends, it may take several changes to
// leave them and to judge them again. These keep each change small and brief.
const max_rooms_left = 50
const max_rooms_judged = 500
const max_grounds_judged = 200_000

// ## Sessions

// While rooms remain, the session hasn't ended, and it takes another change like the last.
pub type Progress = rooms_remain | finished

// What one change did toward signing in or out. `rooms_left` has each person's session, with the
// rooms that they were taken out of.
pub data Step { rooms_left: List<(Session, List<CallId>)>, progress: Progress }

// This ends the person's earlier session, so a connection that died unnoticed can't lock them out.
pub fn sign_in(edit state: State, session: Session, role: Role) -> Step {
  (calls, progress) = remove_person(edit state, session.person, max_rooms_left)
  if progress is :finished { state.sessions.begin(session, role) }
  Step { rooms_left: [(session, calls)], progress }
}

pub fn sign_out(edit state: State, departed: [Session]) -> Step {
  claim if succeeds { state.keeps_wall(old state) }
  claim identical(state.books, old state.books)

  // Nobody will read these, and they'd pile up while those who went together leave the same rooms.
  for session in departed { state.sessions.discard_all(session) }

  var rooms_left = List<(Session, List<CallId>)>(), most: Size = max_rooms_left
  for session in departed {
    if not state.sessions.is_current(session) { continue }
    (calls, progress) = remove_person(edit state, session.person, most)
    rooms_left.push((session, calls))
    if progress is :rooms_remain { return Step { rooms_left, progress } }
    most -= calls.size
  }

  Step { rooms_left, progress: :finished }
}

// Leaves at most this many rooms, and returns them. If none remains, it ends the session too.
fn remove_person(edit state: State, person: Person, most: Size) -> (List<CallId>, Progress) {
  claim if succeeds { state.keeps_wall(old state) and result.0.size <= most }
  claim identical(state.books, old state.books)

  // **Gone.** They've left each of those rooms, and once the session has ended they're in none, as
  // a member or as a chaperone.
  claim if succeeds {
    every call: CallId {
      if result.0.has(call) or result.1 is :finished { not is_in_room(state, person, call) }
    }
  }

  calls = state.rooms.all_with_key(it => it.occupant, person).limit(most).keys()
  for call in calls { leave(edit state, person, call) }

  if state.rooms.count_by(it => it.occupant, person) > 0 { return (calls, :rooms_remain) }
  state.sessions.end(person)
  (calls, :finished)
}

// ## Records

pub fn enter(
  edit state: State,
  reviewer: Reviewer,
  fact: Fact,
  spare_memory: Int,
  now: Moment,
) -> RecordId {
  claim if succeeds { state.keeps_wall(old state) }
  claim if succeeds and (old state.books).follows_records() { state.books.follows_records() }

  // The record is entered if the books will take it, whatever rooms are open.
  claim if (old state.books).admits(fact) { succeeds or fails :limit } else { fails }
  claim if succeeds {
    state.books.has_entered(old state.books, result, Record { fact, by: reviewer.name, at: now })
  }

  // **Judging again.** Each open room that the record bears on is judged by it. Any other is left
  // alone, and is due the judgment that it was due before.
  claim if succeeds {
    every call: CallId {
      if (old state.rooms).row(call) is not some(room) {
        state.rooms.row(call) is none
      } else if (old state.books).bears_on(fact, room.members) {
        has_judged(state, call, room)
      } else {
        state.rooms.row(call) == room and state.books.agrees_about(old state.books, room.members)
      }
    }
  }

  calls = rooms_affected_by(state, fact)
  id = state.books.enter(Record { fact, by: reviewer.name, at: now })
  _ = judge_rooms(edit state, calls, :record(id), spare_memory, now)
  id
}

// Where to look for rooms to judge again when a record is entered.
pub type Search = no_room | rooms_of(Person) | every_room

// Companies and coverage come by the thousand, so those don't go through every room.
pub fn search_for(fact: Fact) -> Search {
  match fact {
    :company(_) => :no_room
    :covers(person, _) | :uncovers(person, _) => :rooms_of(person)
    else => :every_room
  }
}

fn rooms_affected_by(state: State, fact: Fact) -> List<CallId> {
  claim every call: CallId {
    result.has(call)
      == (state.rooms.row(call) is some(room) and state.books.bears_on(fact, room.members))
  }

  calls = match search_for(fact) {
    :no_room => []
    :rooms_of(person) => rooms_of(state, person)
    :every_room => state.rooms.all().keys()
  }

  calls.filter(
    call => state.rooms.get(call) is some(room) and state.books.could_affect(fact, room.members)
  )
}

// ## Reviews

pub fn review(
  edit state: State,
  reviewer: Reviewer,
  call: CallId,
  finding: Finding,
  note: Line,
  now: Moment,
) {
  claim if succeeds { state.has_noted_witness(old state, reviewer.name) }
  claim if succeeds {
    state.transcripts.talks.row(call)?.state == :reviewed(finding)
  }

  claim if succeeds {
    state.transcripts.has_appended(old state.transcripts, call, :reviewed(Review {
      at: now,
      finding,
      by: reviewer.name,
      note,
    }))
  }

  // **Reviewing.** Any call with a line can be flagged, and cleared once its room has gone, by
  // anyone who took no part.
  claim if (old state.transcripts).follows_entries() {
    if not (old state.transcripts).has_line(call) {
      fails :missing
    } else if finding is :cleared and (old state.rooms).row(call) is not none {
      fails :live
    } else if finding is :cleared and (old state.transcripts).took_part(reviewer.name, call) {
      fails :own
    } else {
      succeeds
    }
  }

  claim if succeeds and (old state).has_sound_reviews() { state.has_sound_reviews() }

  // **Secrecy.** Nobody is posted anything, and no room changes.
  claim identical(state, State { ..old state, transcripts: state.transcripts })

  entry = Review { at: now, finding, by: reviewer.name, note }
  state.transcripts.add_review(call, entry, is_live: state.rooms.has(call))
  state.transcripts.note_witness(reviewer.name, state.books.latest_id())
}

// ## Rooms

// All that a caller learns of the decision.
pub type Answer = connected(CallId, Status) | refused(CallId)

pub fn place_call(
  edit state: State,
  caller: Person,
  callees: [Person],
  stalls: Stalls,
  now: Moment,
) -> Answer {
  claim if succeeds { state.keeps_wall(old state) }

  // **Secrecy.** Only `check_call` turns a request away, and it isn't given the records. The answer
  // and everyone's notices depend on them only through the verdict.
  spec checked = check_call(
    old state.sessions,
    (old state.rooms).count_by(it => it.caller, caller),
    caller,
    callees,
    stalls,
  )
  spec due = (old state.books).due_verdict([caller] + callees)
  claim if checked fails reason { fails reason } else { succeeds }
  claim if succeeds {
    match due {
      :free => result is :connected(_, :open)
      :chaperone => result is :connected(_, :waiting)
      :refused => result is :refused(_)
    }
  }

  claim if succeeds and result is :connected(call, _) | :refused(call) {
    identical(state.sessions, privacy.after_call(old state.sessions, call, [caller] + callees, due))
  }

  // The decision is saved, and a room is opened for just these people unless they're refused.
  claim if succeeds and result is :connected(call, _) | :refused(call) {
    state.decisions.has_added(old state.decisions, call, [caller] + callees)
  }

  claim if succeeds and result is :connected(call, _) {
    state.rooms.row(call) is some(room)
      and room.members == [caller] + callees
      and room.verdict == due
  }

  check_call(state.sessions, state.rooms.count_by(it => it.caller, caller), caller, callees, stalls)
  members = [caller] + callees
  var desks = DeskCache()
  judgment = state.books.judge(members, edit desks)
  (call, grounds_in) = state.decisions.add_call(now, members, judgment)
  prove state.has_only_due_decisions(old state)  // This keeps the proof short.

  // The call is new, so it has no talk that its decision or its room could bear on.
  prove if (old state).has_sound_reviews() { state.has_sound_reviews() }

  room = rooms.open(caller, members, judgment.verdict, grounds_in) else {
    state.sessions.tell_reviewers(:refused(call, members))
    return :refused(call)
  }

  state.rooms.insert(call, room)
  announce(edit state.sessions, call, room)
  :connected(call, room.status())
}

fn check_call(
  sessions: Sessions,
  rooms_open: Int,
  caller: Person,
  callees: [Person],
  stalls: Stalls,
) {
  members = [caller] + callees
  if members.size > max_room_size { fail Rejection.limit }
  if Set.of(members).size < members.size { fail Rejection.syntax }
  if rooms_open >= max_rooms_per_caller { fail Rejection.limit }
  sessions.check_reachable(callees, stalls)
}

// The line is kept in the same change that posts it, so nobody is sent it until it's on disk.
pub fn say(
  edit state: State,
  speaker: Person,
  call: CallId,
  line: Line,
  stalls: Stalls,
  now: Moment,
) {
  claim if succeeds and (old state).has_safe_rooms() { state.has_only_due_lines(old state) }

  // Someone in a room that's free or has its chaperone is only turned away for a listener who can't
  // be reached.
  claim if (old state.rooms).row(call) is some(room)
      and room.holds(speaker)
      and (room.verdict is :free or room.chaperone is not none) {
    succeeds or fails :slow or fails :offline
  }

  // **Delivery.** A line that's accepted is posted to everyone else in the room.
  claim if succeeds {
    state.rooms.row(call) is some(room) and every listener: Person {
      if room.holds(listener) and listener != speaker {
        any number: Int {
          state.sessions.outboxes.row((listener, number)) == :line(call, speaker, line)
            and (old state.sessions).outboxes.row((listener, number)) is none
        }
      }
    }
  }

  // **Keeping.** It's the one new entry, and names just those to whom it's posted.
  claim if succeeds {
    key = (old state.transcripts).next_key(call)
    state.transcripts.entries.row(key) is some(:said(speech))
      and state.transcripts.has_appended(old state.transcripts, call, :said(speech))
      and (speech.at, speech.speaker, speech.line) == (now, speaker, line)
      and speech.decision == state.decisions.latest_number(call)
      and speech.chaperone == state.rooms.row(call)?.chaperone
      and every person: Person {
        speech.listeners.has(person) == (is_in_room(state, person, call) and person != speaker)
      }
  }

  claim if succeeds { state.keeps_its_lines(old state) }
  claim if succeeds and (old state).has_sound_reviews() { state.has_sound_reviews() }

  // A chaperone is noted for the check on the list of people, and nobody else is.
  claim if succeeds {
    if state.rooms.row(call)?.chaperone is some(reviewer) {
      state.has_noted_witness(old state, reviewer)
    } else {
      identical(state.transcripts.witnesses, old state.transcripts.witnesses)
    }
  }

  room = room_with(state, speaker, call)
  listeners = room.audience(speaker)
  state.sessions.check_reachable(listeners, stalls)
  decision = state.decisions.count_for(call)
  speech = Speech { at: now, decision, speaker, listeners, chaperone: room.chaperone, line }
  spec kept = speech
  state.transcripts.add_line(call, speech, state.decisions)
  prove state.transcripts.has_appended(old state.transcripts, call, :said(kept))
  if room.chaperone is some(reviewer) {
    state.transcripts.note_witness(reviewer, state.books.latest_id())
  }

  state.sessions.tell(listeners, :line(call, speaker, line))
}

pub fn join(edit state: State, reviewer: Reviewer, call: CallId) {
  claim if succeeds { state.keeps_wall(old state) }
  claim succeeds == ((old state.rooms).row(call)?.status() is some(:waiting))
  claim if succeeds { state.rooms.row(call)?.chaperone == reviewer.name }

  var room = state.rooms.get(call) else fail Rejection.missing
  room.admit(reviewer)
  update_room(edit state, call, room)
}

// This saves nothing, so that it works even if the disk is full. Judge the room again afterward.
pub fn leave(edit state: State, person: Person, call: CallId) {
  claim if succeeds { state.keeps_wall(old state) }
  claim identical(state.books, old state.books)

  // Anyone who is in a room can leave it, and no other room changes.
  claim succeeds == is_in_room(old state, person, call)
  claim not is_in_room(state, person, call)
  claim state.rooms.differs_only_at(old state.rooms, call)

  var room = room_with(state, person, call)
  spec members = room.members
  room.remove(person)
  proof state.books.allows_fewer(members, room.members, room.verdict)
  if room.members.size < 2 {
    close_room(edit state, call, room, :ended)
  } else {
    update_room(edit state, call, room)
  }
}

// Judges as many of these rooms as one brief change should, and returns how many that was.
pub fn judge_some(
  edit state: State,
  calls: [CallId],
  cause: Cause,
  spare_memory: Int,
  now: Moment,
) -> Int {
  some_calls = calls.first_items(max_rooms_judged)
  judge_rooms(edit state, some_calls, cause, spare_memory, now, max_grounds: max_grounds_judged)
}

// Saves a decision for each of these rooms that's still open, if its verdict or grounds have
// changed. It stops once it has found `max_grounds` in all, and returns how many rooms it got
// through.
fn judge_rooms(
  edit state: State,
  calls: [CallId],
  cause: Cause,
  spare_memory: Int,
  now: Moment,
  max_grounds: Int? = none,
) -> Size {
  claim identical(state.books, old state.books)
  claim state.keeps_wall(old state)
  claim result <= calls.size and has_judged_all(state, old state, calls[..result])
  claim result == calls.size or (max_grounds is not none and result > 0)

  // The cache only saves time, and its size is a rough count. So most of the memory is left for
  // what the change can't do without, which is each room's grounds and the decisions that it saves.
  var desks = DeskCache(max_bytes: spare_memory / 4)
  var saved = SavedGrounds(), grounds = 0
  for done, call in calls {
    invariant has_judged_all(state, old state, calls[..done])  // The other rooms are as they were.
    invariant state.books.matches(desks)  // Judging a room leaves the books alone.

    if max_grounds is some(most) and grounds > most and done > 0 { return done }
    room = state.rooms.get(call) else continue
    judgment = state.books.judge(room.members, edit desks)
    grounds += judgment.grounds.size
    apply_judgment(edit state, edit saved, call, room, judgment, cause, now)
  }

  calls.size
}

fn apply_judgment(
  edit state: State,
  edit saved: SavedGrounds,
  call: CallId,
  room: Room,
  judgment: Judgment,
  cause: Cause,
  now: Moment,
) {
  proved require state.rooms.row(call) == room
  proved require judgment.verdict == state.books.due_verdict(room.members)
  proved require state.books.calls_for(room.members, judgment)
  claim identical(state.books, old state.books)
  claim state.sessions.has_no_new_line(old state.sessions)
  claim state.has_only_due_decisions(old state)
  claim identical(state.transcripts.witnesses, old state.transcripts.witnesses)
  claim identical(state.transcripts.entries, old state.transcripts.entries)
  claim if (old state).has_sound_reviews() { state.has_sound_reviews() }
  claim state.rooms.differs_only_at(old state.rooms, call)
  claim has_judged(state, call, room)

  // A decision is saved if the judgment changes.
  claim if state.rooms.row(call) != room {
    state.decisions.has_added(old state.decisions, call, room.members)
  }

  // **Secrecy.** The notices depend only on the room's people and its verdicts, so a change of
  // grounds goes unseen.
  claim identical(
    state.sessions,
    privacy.after_judging(
      old state.sessions,
      call,
      room.members,
      room.chaperone,
      room.verdict,
      judgment.verdict,
    ),
  )

  // A free room has no grounds to compare, so it needs nothing from the disk.
  is_unchanged = judgment.verdict == room.verdict
    and (room.verdict is :free or state.decisions.has_judgment(room.grounds_in, judgment))
  if is_unchanged { return }

  grounds_in = state.decisions.add(call, now, cause, room.members, judgment, edit saved)
  if judgment.verdict is not :free { state.transcripts.note_restriction(call) }
  if room.under(judgment.verdict, grounds_in) is some(judged) {
    update_room(edit state, call, judged)
  } else {
    close_room(edit state, call, room, :refused)
    state.sessions.tell_reviewers(:refused(call, room.members))
  }
}

// Whether a room has closed, if it's due to be refused, or else has the same people as it had, with
// the verdict and the grounds that today's records call for.
spec fn has_judged(state: State, call: CallId, was: Room) -> Bool {
  due = state.books.due_verdict(was.members)
  room = state.rooms.row(call) else return due is :refused
  room.members == was.members
    and room.chaperone == was.chaperone
    and room.verdict == due
    and due is not :refused
    and (due is :free
      or (state.decisions.judgment_in(room.grounds_in) is some(judgment)
        and state.books.calls_for(room.members, judgment)))
}

spec fn has_judged_all(state: State, was: State, calls: [CallId]) -> Bool {
  every call: CallId {
    if calls.has(call) and was.rooms.row(call) is some(room) {
      has_judged(state, call, room)
    } else {
      state.rooms.row(call) == was.rooms.row(call)
    }
  }
}

spec fn is_in_room(state: State, person: Person, call: CallId) -> Bool {
  state.rooms.row(call) is some(room) and room.holds(person)
}

pub fn rooms_of(state: State, person: Person) -> List<CallId> {
  claim every call: CallId { result.has(call) == is_in_room(state, person, call) }

  state.rooms.all_with_key(it => it.occupant, person).keys()
}

// To an outsider, a room looks the same as one that doesn't exist.
fn room_with(state: State, person: Person, call: CallId) -> Room {
  claim succeeds == is_in_room(state, person, call)
  claim if succeeds { state.rooms.row(call) == result }

  room = state.rooms.get(call) else fail Rejection.missing
  if not room.occupants().has(person) { fail Rejection.missing }
  room
}

// Saves a room, and tells those in it if they'd see a difference.
fn update_room(edit state: State, call: CallId, room: Room) {
  claim state.sessions.has_no_new_line(old state.sessions)
  claim state.rooms.row(call) == room and state.rooms.differs_only_at(old state.rooms, call)

  if state.rooms.get(call)?.notice(call) != room.notice(call) {
    announce(edit state.sessions, call, room)
  }

  state.rooms.put(call, room)
}

fn announce(edit sessions: Sessions, call: CallId, room: Room) {
  claim sessions.has_no_new_line(old sessions)
  claim if room.chaperone is none {
    identical(sessions, privacy.after_call(old sessions, call, room.members, room.verdict))
  }

  sessions.tell(room.occupants(), room.notice(call))
  if room.status() is :waiting { sessions.tell_reviewers(:waiting(call, room.members)) }
}

fn close_room(edit state: State, call: CallId, room: Room, ending: Ending) {
  claim state.sessions.has_no_new_line(old state.sessions)
  claim state.rooms.row(call) is none and state.rooms.differs_only_at(old state.rooms, call)

  state.rooms.remove(call)
  state.sessions.tell(room.occupants(), :closed(call, ending))
}
