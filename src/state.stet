// Everything that the connections share, and the rules that every change to it has to follow.
import server/saved_state
import server/store
import ./books { Books }
import ./decisions { DecisionKey, Decisions }
import ./names { CallId, Person }
import ./notices { Notice }
import ./rooms { Room }
import ./sessions { Sessions }
import ./transcripts { Entry, EntryKey, Transcripts }

pub data RoomIndexes { occupant: store.Index<Person>, caller: store.Index<Person> }

pub RoomIndexes is store.Indexes<CallId, Room> {
  fn add_keys(edit self, _call: CallId, room: Room) {
    claim every person: Person {
      @occupant.has(person) == ((old @occupant).has(person) or room.holds(person))
    }

    occupants = room.occupants()
    for done, occupant in occupants {
      invariant every person: Person {
        @occupant.has(person) == ((old @occupant).has(person) or occupants[..done].has(person))
      }

      @occupant.add(occupant)
    }

    @caller.add(room.caller)
  }
}

// The rooms aren't saved, but they're in the store so that one change covers both a new record and
// all that follows from it. No line can slip in between the two.
pub type State {
  pub books: Books = Books.new(),
  pub decisions: Decisions = Decisions.new(),
  pub transcripts: Transcripts = Transcripts.new(),
  pub sessions: Sessions = Sessions.new(),
  pub rooms: store.Table<CallId, Room, store.Unsaved, RoomIndexes> = store.Table(),
}

pub State is store.Tables

pub const database = saved_state.Database<State>.new()

pub State is saved_state.Stored {
  // This runs after every change, and nothing happens if a rule is broken.
  fn rules(before: State, after: State, edit tx: saved_state.Tx) {
    records_are_fixed = after.books.records.all_old_rows(before.books.records, _ => false)
    tx.guard_rule("a record is never changed or removed", records_are_fixed)

    decisions_are_fixed = after.decisions.has_only_grown(before.decisions)
    tx.guard_rule("a decision is never changed or removed", decisions_are_fixed)

    entries_are_fixed =
      after.transcripts.entries.all_old_rows(before.transcripts.entries, _ => false)
    tx.guard_rule("a transcript's entry is never changed or removed", entries_are_fixed)

    lines_may_cross = after.sessions.outboxes.all_changes(
      before.sessions.outboxes,
      (key, _, notice) => notice is not some(:line(call, _, _)) or after.may_carry(call, key.0),
    )
    tx.guard_rule("a line stays in its room, and has any chaperone that it needs", lines_may_cross)

    // A verdict is only about a room's members, so this is what keeps the wall up for a chaperone.
    reviewers_trade_nothing = after.sessions.all_new_reviewers(
      before.sessions,
      person => not after.books.is_trader(person),
    )
      and after.books.coverage.all_changes(
        before.books.coverage,
        (key, _, record) => record is none or not after.sessions.has_reviewer(key.0),
      )
    tx.guard_rule("no trader is signed in as a reviewer", reviewers_trade_nothing)

    // The rest never runs. It's proved of every change that the relay can make.
    if not tx.skips_proof {
      proved require if before.has_safe_rooms() { after.has_safe_rooms() }
      proved require if before.has_safe_rooms() { after.has_only_due_lines(before) }
      proved require after.keeps_its_lines(before)
      proved require if before.has_sound_reviews() { after.has_sound_reviews() }
      proved require after.has_only_due_decisions(before)
      proved require if before.books.follows_records() { after.books.follows_records() }
      proved require if before.has_no_future_witness() { after.has_no_future_witness() }
    }
  }
}

// Whether no open room has a laxer verdict than today's records call for.
pub spec fn State.has_safe_rooms(self) -> Bool {
  every call: CallId {
    if @rooms.row(call) is some(room) { @books.allows(room.members, room.verdict) }
  }
}

// Whether the records let a line go from one person to another in this call's room. This doesn't
// look at the room's own verdict.
pub spec fn State.lets_line_pass(self, call: CallId, speaker: Person, listener: Person) -> Bool {
  room = @rooms.row(call) else return false
  room.holds(speaker) and room.holds(listener) and match @books.due_verdict(room.members) {
    :free => true
    :chaperone => room.chaperone is not none
    :refused => false
  }
}

// Whether the records let pass each line that has been posted since `was`.
pub spec fn State.has_only_due_lines(self, was: State) -> Bool {
  every key: (Person, Int) {
    if @sessions.outboxes.row(key) is some(:line(call, speaker, _)) {
      was.sessions.outboxes.row(key) == @sessions.outboxes.row(key)
        or @lets_line_pass(call, speaker, key.0)
    }
  }
}

// Whether each decision since `was` has the verdict and the grounds that the records call for.
pub spec fn State.has_only_due_decisions(self, was: State) -> Bool {
  @decisions.extends(was.decisions) and every key: DecisionKey {
    if @decisions.decision_at(key) is some(decision) and was.decisions.decision_at(key) is none {
      @decisions.judgment_in(decision.grounds_in) is some(judgment)
        and judgment.verdict == decision.verdict
        and @books.calls_for(decision.people, judgment)
    }
  }
}

// Whether the lines that have been posted since `was` are just those that have been kept since,
// each with its speaker and its listeners.
pub spec fn State.keeps_its_lines(self, was: State) -> Bool {
  (every key: (Person, Int) {
    if @newly_posted(was, key) is some(:line(call, speaker, line)) {
      @newly_kept(was, was.transcripts.next_key(call)) is some(:said(speech))
        and speech.speaker == speaker
        and speech.line == line
        and speech.listeners.has(key.0)
    }
  })
    and every key: EntryKey {
      if @newly_kept(was, key) is some(:said(speech)) {
        every listener in speech.listeners {
          any number: Int {
            @newly_posted(was, (listener, number)) == :line(key.0, speech.speaker, speech.line)
          }
        }
      }
    }
}

spec fn State.newly_posted(self, was: State, key: (Person, Int)) -> Notice? {
  notice = @sessions.outboxes.row(key)
  if notice == was.sessions.outboxes.row(key) { none } else { notice }
}

spec fn State.newly_kept(self, was: State, key: EntryKey) -> Entry? {
  entry = @transcripts.entries.row(key)
  if entry == was.transcripts.entries.row(key) { none } else { entry }
}

// Whether every call that has ever been cleared is without a room, and so without new lines, and
// was cleared by someone who took no part. Its first decision keeps its number from being used
// again.
pub spec fn State.has_sound_reviews(self) -> Bool {
  @transcripts.follows_entries()
    and @transcripts.follows_decisions(@decisions)
    and (every call: CallId {
      if @transcripts.talks.row(call) is not none { @decisions.decision_at((call, 1)) is not none }
    })
    and every key: EntryKey {
      if @transcripts.entries.row(key) is some(:reviewed(review)) and review.finding is :cleared {
        @transcripts.talks.row(key.0) is not none
          and @rooms.row(key.0) is none
          and not @transcripts.took_part(review.by, key.0)
      }
    }
}

// Whether this reviewer, and nobody else, has been noted as at work since the latest record.
pub spec fn State.has_noted_witness(self, was: State, reviewer: Person) -> Bool {
  @transcripts.witnesses.row(reviewer) is some(latest)
    and Int(latest) == @books.records.size()
    and @transcripts.witnesses.differs_only_at(was.transcripts.witnesses, reviewer)
}

// Whether each reviewer's last review or line is dated by a record that has been entered.
pub spec fn State.has_no_future_witness(self) -> Bool {
  every person: Person {
    if @transcripts.witnesses.row(person) is some(latest) { Int(latest) <= @books.records.size() }
  }
}

// What each step but a line or a review shows, so that `State.rules` can be proved of any series of
// them.
pub spec fn State.keeps_wall(self, was: State) -> Bool {
  (if was.has_safe_rooms() { @has_safe_rooms() })
    and @sessions.has_no_new_line(was.sessions)
    and identical(@transcripts.entries, was.transcripts.entries)
    and (if was.has_sound_reviews() { @has_sound_reviews() })
    and @has_only_due_decisions(was)
    and (if was.has_no_future_witness() { @has_no_future_witness() })
}

// A new relay starts out with what `State.rules` keeps true. Rooms aren't saved, so a restart has
// none, whatever is on record.
pub proof fn starts_out_right(books: Books, decisions: Decisions, transcripts: Transcripts) {
  claim State {}.books.follows_records() and State {}.has_no_future_witness()
  claim State {}.has_sound_reviews()
  claim State { books, decisions, transcripts }.has_safe_rooms()
}

// This is written apart from `Room.audience`, so that one mistake can't be in both.
fn State.may_carry(self, call: CallId, listener: Person) -> Bool {
  room = @rooms.get(call) else return false
  is_chaperoned = room.chaperone is some(reviewer) and @sessions.has_reviewer(reviewer)
  (room.members.has(listener) or room.chaperone == listener)
    and (room.verdict is :free or is_chaperoned)
}
