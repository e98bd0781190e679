// What reviewers can look up, and what staff can read back. Only this module puts a record, a
// decision or a transcript into words.
import ./books { Fact, Record }
import ./decisions { Decision }
import ./directory { Directory, Reviewer }
import ./names { CallId, Person, RecordId }
import ./rejection { Rejection }
import ./state { State }
import ./transcripts { Entry, Speech, Talk, Transcripts }

const page_size = 100

pub type Query =
  | records(after: RecordId)
  | person(Person)
  | calls(after: CallId)
  | why(CallId, decision: Int?)
  | rooms(after: CallId)
  | waiting(after: CallId)
  | transcript(CallId, after: Int)
  | talks(Person, after: CallId)
  | queue(after: CallId)

pub fn answer(state: State, directory: Directory, _reviewer: Reviewer, query: Query) -> List<Text> {
  match query {
    :records(after) =>
      record_lines(state, state.books.records.all().after(after).limit(page_size).keys())
    :person(person) => records_about(state, directory, person)
    :calls(after) => latest_decisions(state, after)
    :why(call, number) => explain(state, call, number else state.decisions.count_for(call))
    :rooms(after) => open_rooms(state, after, only_waiting: false)
    :waiting(after) => open_rooms(state, after, only_waiting: true)
    :transcript(call, after) => transcript(state, call, after)
    :talks(person, after) => talks_of(state, directory, person, after)
    :queue(after) => queue(state, after)
  }
}

// This is for staff, so it isn't given the records. Nor does it show a transcript's numbers, whose
// gaps would give away a review.
pub fn recap(transcripts: Transcripts, reader: Person, call: CallId, after: Int) -> List<Text> {
  var rows = List<Text>()
  for at, speech in transcripts.lines_for(reader, call, after, most: page_size) {
    rows.push("PAST {call} {after + at + 1} {speech.at} {speech.speaker} {speech.line}")
  }

  rows
}

fn open_rooms(state: State, after: CallId, only_waiting: Bool) -> List<Text> {
  var lines = List<Text>()
  for row in state.rooms.all().after(after) {
    room = row.value()
    if room.status() is :waiting or not only_waiting { lines.push(room.notice(row.key()).words()) }
    if lines.size == page_size { break }
  }

  lines
}

// ## Decisions

fn latest_decisions(state: State, after: CallId) -> List<Text> {
  var lines = List<Text>()
  for earlier in Int(after)..state.decisions.call_count() {
    call = CallId(earlier + 1)
    number = state.decisions.count_for(call)
    lines.push(decision_line(call, number, find_decision(state, call, number)))
    if lines.size == page_size { break }
  }

  lines
}

fn explain(state: State, call: CallId, number: Int) -> List<Text> {
  decision = find_decision(state, call, number)
  [decision_line(call, number, decision)]
    + record_lines(state, state.decisions.grounds(decision.grounds_in))
}

fn find_decision(state: State, call: CallId, number: Int) -> Decision {
  state.decisions.get((call, number)) else fail Rejection.missing
}

fn decision_line(call: CallId, number: Int, decision: Decision) -> Text {
  cause = match decision.cause {
    :call => "call"
    :record(id) => "record:{id}"
    :left(person) => "left:{person}"
  }

  verdict = decision.verdict.name
  "DECISION {call} {number} {decision.at} {cause} {verdict} {names.join(decision.people)}"
}

// ## Transcripts

fn transcript(state: State, call: CallId, after: Int) -> List<Text> {
  if state.decisions.count_for(call) == 0 { fail Rejection.missing }
  page = state.transcripts.entries.all().under(call).after((call, after)).limit(page_size)
  page.to_list().map(((key, entry)) => entry_line(call, key.1, entry))
}

fn entry_line(call: CallId, number: Int, entry: Entry) -> Text {
  match entry {
    :said(speech) => {
      speaker = marked_name(speech, speech.speaker)
      listeners = speech.listeners.map(it => marked_name(speech, it)).join(",")
      "SAID {call} {number} {speech.at} {speech.decision} {speaker} {listeners} {speech.line}"
    }
    :reviewed(review) =>
      "{review.finding.name.upper_ascii()} {call} {number} {review.at} {review.by} {review.note}"
  }
}

fn marked_name(speech: Speech, person: Person) -> Text {
  if speech.chaperone == person { "@{person}" } else { "{person}" }
}

fn talks_of(state: State, directory: Directory, person: Person, after: CallId) -> List<Text> {
  talks = state.transcripts.talks
  if directory.role_of(person) is none and talks.count_by(it => it.party, person) == 0 {
    fail Rejection.no_person
  }

  page = talks.all_with_key(it => it.party, person).after(after).limit(page_size)
  page.to_list().map(((call, talk)) => talk_line(state, call, talk))
}

fn queue(state: State, after: CallId) -> List<Text> {
  page = state.transcripts.talks.all_by(it => it.queue).after(after).limit(page_size)
  page.to_list().map(((call, talk)) => talk_line(state, call, talk))
}

fn talk_line(state: State, call: CallId, talk: Talk) -> Text {
  life = if state.rooms.has(call) { "live" } else { "ended" }
  review = match talk.state {
    :not_due => "none"
    :due => "due"
    :reviewed(finding) => finding.name
  }

  "TALK {call} {talk.lines} {talk.first_said} {life} {review} {names.join(talk.members)}"
}

// ## Records

// A misspelled name mustn't look like someone who has no deals and no coverage.
fn records_about(state: State, directory: Directory, person: Person) -> List<Text> {
  records = state.books.records_about(person)
  if directory.role_of(person) is none and records.is_empty() { fail Rejection.no_person }
  record_lines(state, records)
}

fn record_lines(state: State, ids: [RecordId]) -> List<Text> {
  ids.map(id => record_line(id, state.books.record(id)))
}

fn record_line(id: RecordId, record: Record) -> Text {
  "RECORD {id} {record.at} {record.by} {command_for(record.fact)}"
}

// A fact is shown as the command that entered it.
fn command_for(fact: Fact) -> Text {
  match fact {
    :company(company) => "COMPANY {company}"
    :owns(parent, subsidiary) => "OWNS {parent} {subsidiary}"
    :disowns(parent, subsidiary) => "DISOWNS {parent} {subsidiary}"
    :deal(deal, company) => "DEAL {deal} {company}"
    :advises(person, deal) => "ADVISES {person} {deal}"
    :crossed(person, deal) => "CROSS {person} {deal}"
    :closed(deal) => "CLOSE {deal}"
    :covers(person, company) => "COVERS {person} {company}"
    :uncovers(person, company) => "UNCOVERS {person} {company}"
  }
}
