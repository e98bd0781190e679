// What was said in each call, and what reviewers made of it. It keeps growing, so it's on disk.
import server/store
import ./decisions { Decisions }
import ./names { CallId, Person, RecordId }
import ./notices { Line }
import ./rejection { Rejection }

// `decision` is the number of the call's latest one. If the room had a chaperone, they're the
// speaker or the last of the listeners.
pub data Speech {
  at: Moment,
  decision: Int,
  speaker: Person,
  listeners: List<Person>,
  chaperone: Person?,
  line: Line,
}

pub type Finding = flagged | cleared
pub data Review { at: Moment, finding: Finding, by: Person, note: Line }

pub type Entry = said(Speech) | reviewed(Review)

// A call's entries are numbered from 1.
pub type EntryKey = (CallId, Int)

// Lines have no index, since one for their listeners makes each much slower to save.
pub data EntryIndexes { review: store.Index<CallId> }

// This spells out `EntryKey`, since the store takes any edit here for a new index, and would go
// through every line ever said at its next start.
pub EntryIndexes is store.Indexes<(CallId, Int), Entry> {
  fn add_keys(edit self, key: (CallId, Int), entry: Entry) {
    if entry is :reviewed(_) { @review.add(key.0) }
  }
}

pub type ReviewState = not_due | due | reviewed(latest: Finding)

// What a call's entries come to, so that no listing has to read them. Only a call with a line has
// one. `members` are those that it began with, and `parties` have said or been sent a line.
pub data Talk {
  first_said: Moment,
  members: List<Person>,
  state: ReviewState,
  lines: Int = 0,
  parties: List<Person> = [],
}

pub data TalkIndexes { party: store.Index<Person>, queue: store.Index<CallId> }

pub TalkIndexes is store.Indexes<CallId, Talk> {
  fn add_keys(edit self, call: CallId, talk: Talk) {
    for person in talk.parties { @party.add(person) }
    if talk.state is :due | :reviewed(:flagged) { @queue.add(call) }
  }
}

pub type Transcripts {
  pub readonly entries: store.Table<EntryKey, Entry, store.OnDisk, EntryIndexes> = store.Table(),
  pub readonly talks: store.Table<CallId, Talk, store.OnDisk, TalkIndexes> = store.Table(),

  // For each reviewer, the latest record when they last made a review or chaperoned a line. This is
  // in memory, so that the check on the list of people reads no transcript.
  pub readonly witnesses: store.Table<Person, RecordId> = store.Table(),
}

pub Transcripts is store.Tables

pub fn Transcripts.new() -> Transcripts { Transcripts {} }

pub fn Transcripts.add_line(edit self, call: CallId, take speech: Speech, decisions: Decisions) {
  claim @has_appended(old self, call, :said(old speech))
  claim if (old self).follows_decisions(decisions) { @follows_decisions(decisions) }
  claim if (old self).follows_entries() { @follows_entries() }

  var talk = @talks.get(call) else Talk {
    first_said: speech.at,
    members: decisions.first_people(call),
    state: if decisions.was_ever_restricted(call) { :due } else { :not_due },
  }

  talk.lines += 1
  talk.parties = Set.of(talk.parties + [speech.speaker] + speech.listeners).keys()
  @talks.put(call, talk)
  @add(call, :said(speech))
}

// A decision of chaperone or refused makes the lines before it due for review too.
pub fn Transcripts.note_restriction(edit self, call: CallId) {
  claim if (old self).follows_entries() { @follows_entries() }

  talk = @talks.get(call) else return
  if talk.state is :not_due { @talks.put(call, Talk { ..talk, state: :due }) }
}

pub fn Transcripts.add_review(edit self, call: CallId, take review: Review, is_live: Bool) {
  claim if succeeds { @has_appended(old self, call, :reviewed(old review)) }
  claim if succeeds and (old self).follows_entries() { @follows_entries() }

  talk = @talks.get(call) else fail Rejection.missing
  if review.finding is :cleared {
    if is_live { fail Rejection.live }
    if talk.parties.has(review.by) { fail Rejection.own }
  }

  @talks.put(call, Talk { ..talk, state: :reviewed(review.finding) })
  @add(call, :reviewed(review))
}

pub fn Transcripts.note_witness(edit self, reviewer: Person, latest: RecordId) {
  if @witnesses.get(reviewer) != latest { @witnesses.put(reviewer, latest) }
}

// Everyone who has made a review or chaperoned a line since this record was entered.
pub fn Transcripts.witnesses_since(self, record: RecordId) -> Set<Person> {
  claim every person: Person {
    result.has(person) == (@witnesses.row(person) is some(latest) and Int(latest) >= Int(record))
  }

  var people = Set<Person>()
  for row in @witnesses.all() {
    invariant every person: Person {
      people.has(person)
        == (@witnesses.row(person) is some(latest)
          and Int(latest) >= Int(record)
          and _rest.rows_left().get(person) is none)
    }

    if Int(row.value()) >= Int(record) { people.add(row.key()) }
  }

  people
}

// Up to `most` of the lines that someone said or was sent in a call, after the first `after` of
// them. A line from after they left is never among them, since the wall may depend on that.
pub fn Transcripts.lines_for(
  self,
  person: Person,
  call: CallId,
  after: Int,
  most: Int,
) -> List<Speech> {
  claim if @follows_entries() {
    if @took_part(person, call) { succeeds } else { fails :missing }
  }

  // **Privacy.** Nobody reads back a line that they neither said nor were sent.
  claim if succeeds {
    every speech in result { speech.speaker == person or speech.listeners.has(person) }
  }

  // The lines are this call's, just as they were kept, in order and with none repeated.
  claim if succeeds {
    any numbers: List<Int> { @has_in_order(call, numbers, result) }
  }

  talk = @talks.get(call) else fail Rejection.missing
  if not talk.parties.has(person) { fail Rejection.missing }
  spec var numbers = List<Int>()
  prove @has_in_order(call, numbers, [])
  if after >= talk.lines { return [] }

  // A member is there from the start and can't come back, so theirs are the call's first lines, and
  // a page can be found without reading those before it. A chaperone may have come and gone.
  is_member = talk.members.has(person)
  start = if is_member { @entry_number(call, line: after) } else { 0 }
  var lines = List<Speech>(), to_skip = if is_member { 0 } else { after }
  for row in @entries.all().under(call).after((call, start)) {
    invariant @has_in_order(call, numbers, lines)
    invariant every number: Int {
      if _rest.rows_left().get((call, number)) is not none and numbers.size > 0 {
        numbers[numbers.size - 1] < number
      }
    }

    :said(speech) = row.value() else continue
    if speech.speaker != person and not speech.listeners.has(person) {
      if is_member { break } else { continue }
    }

    if to_skip > 0 {
      to_skip -= 1
      continue
    }

    prove row.key().0 == call
    prove @entries.row((call, row.key().1)) == :said(speech)
    proof @adds_in_order(call, numbers, lines, row.key().1, speech)
    lines.push(speech)
    spec numbers.push(row.key().1)
    if lines.size == most { break }
  }

  lines
}

// Where a call's nth line comes among its entries, since each review before it has a number too.
fn Transcripts.entry_number(self, call: CallId, line: Int) -> Int {
  var number = line
  for review in @entries.all_with_key(it => it.review, call) {
    if review.key().1 > number { break }
    number += 1
  }

  number
}

fn Transcripts.add(edit self, call: CallId, take entry: Entry) {
  claim @has_appended(old self, call, old entry)

  @entries.insert((call, @entries.count_under(call) + 1), entry)
}

// ## What's proved

pub spec fn Transcripts.next_key(self, call: CallId) -> EntryKey {
  (call, @entries.count_in(:under(call)) + 1)
}

// Whether these are the entries of `was` and just one more, under the call's next number.
pub spec fn Transcripts.has_appended(self, was: Transcripts, call: CallId, entry: Entry) -> Bool {
  key = was.next_key(call)
  was.entries.row(key) is none
    and @entries.row(key) == entry
    and @entries.differs_only_at(was.entries, key)
}

pub spec fn Transcripts.has_line(self, call: CallId) -> Bool {
  any number: Int { @entries.row((call, number)) is some(:said(_)) }
}

// Whether someone said or was sent one of a call's lines.
pub spec fn Transcripts.took_part(self, person: Person, call: CallId) -> Bool {
  any number: Int {
    @entries.row((call, number)) is some(:said(speech))
      and (speech.speaker == person or speech.listeners.has(person))
  }
}

// Whether these numbers rise, and the call's entries under them are these lines.
spec fn Transcripts.has_in_order(self, call: CallId, numbers: [Int], lines: [Speech]) -> Bool {
  numbers.size == lines.size
    and (every i in 1..numbers.size { numbers[i - 1] < numbers[i] })
    and every i in 0..lines.size { @entries.row((call, numbers[i])) == :said(lines[i]) }
}

// The loop in `lines_for` needs this for each line that it adds.
proof fn Transcripts.adds_in_order(
  self,
  call: CallId,
  numbers: [Int],
  lines: [Speech],
  number: Int,
  line: Speech,
) {
  require @has_in_order(call, numbers, lines), @entries.row((call, number)) == :said(line)
  require if numbers.size > 0 { numbers[numbers.size - 1] < number }
  claim @has_in_order(call, numbers + [number], lines + [line])
}

// Whether just the calls with a line have a Talk, and each has just those who took part.
pub spec fn Transcripts.follows_entries(self) -> Bool {
  (every call: CallId { (@talks.row(call) is not none) == @has_line(call) })
    and every call: CallId, person: Person {
      (@talks.row(call) is some(talk) and talk.parties.has(person)) == @took_part(person, call)
    }
}

// Whether each call that has a line and no review is due just if a decision restricted it.
pub spec fn Transcripts.follows_decisions(self, decisions: Decisions) -> Bool {
  every call: CallId {
    if @talks.row(call) is some(talk) {
      match talk.state {
        :not_due => not decisions.has_restriction(call)
        :due => decisions.has_restriction(call)
        :reviewed(finding) => any number: Int {
          @entries.row((call, number)) is some(:reviewed(review)) and review.finding == finding
        }
      }
    }
  }
}
