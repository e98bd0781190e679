// Every decision about a call, with the records behind it. They keep growing, so they're on disk.
import server/store
import ./books { Judgment }
import ./names { CallId, Person, RecordId }
import ./wall { Verdict }

// What made the relay judge a call.
pub type Cause = call | record(RecordId) | left(Person)

// A call's decisions are numbered from 1.
pub type DecisionKey = (CallId, Int)

// Where a verdict's grounds are listed. They stay on disk, since there may be thousands. Only this
// module can make one of these, and it always names a row that lists its own grounds.
pub type GroundsKey { row: DecisionKey }

pub data Decision {
  at: Moment,
  cause: Cause,
  people: List<Person>,
  verdict: Verdict,
  grounds_in: GroundsKey,
}

// A decision as it's saved. One record may give hundreds of rooms the same grounds, so only the
// first of those rows lists them. The others list none, and name that row in `grounds_in`.
data Row {
  at: Moment,
  cause: Cause,
  people: List<Person>,
  judgment: Judgment,
  grounds_in: DecisionKey? = none,
}

pub type Decisions { log: store.Table<DecisionKey, Row, store.OnDisk> = store.Table() }

pub Decisions is store.Tables

pub fn Decisions.new() -> Decisions { Decisions {} }

// ## Reading

pub fn Decisions.get(self, key: DecisionKey) -> Decision? {
  claim result == @decision_at(key)

  Row { at, cause, people, judgment, grounds_in } = try @log.get(key)
  listed_in = GroundsKey { row: grounds_in else key }
  Decision { at, cause, people, verdict: judgment.verdict, grounds_in: listed_in }
}

pub fn Decisions.grounds(self, key: GroundsKey) -> List<RecordId> {
  claim @judgment_in(key)?.grounds == result

  @log.get(key.row)?.judgment.grounds else panic("a decision is never removed")
}

pub fn Decisions.has_judgment(self, key: GroundsKey, judgment: Judgment) -> Bool {
  @log.get(key.row)?.judgment == judgment
}

pub fn Decisions.call_count(self) -> Int {
  if @log.all().reversed().limit(1).keys().first() is some((call, _)) { Int(call) } else { 0 }
}

// This is also the number of the call's latest decision.
pub fn Decisions.count_for(self, call: CallId) -> Int { @log.count_under(call) }

pub fn Decisions.first_people(self, call: CallId) -> List<Person> {
  @log.get((call, 1))?.people else panic("a call begins with a decision")
}

pub fn Decisions.was_ever_restricted(self, call: CallId) -> Bool {
  claim result == @has_restriction(call)

  for row in @log.all().under(call) {
    invariant every number: Int {
      if @log.row((call, number)) is some(decision) and decision.judgment.verdict is not :free {
        _rest.rows_left().get((call, number)) is not none
      }
    }

    if row.value().judgment.verdict is not :free { return true }
  }

  false
}

// Whether no decision has been changed or removed since `was`.
pub fn Decisions.has_only_grown(self, was: Decisions) -> Bool {
  @log.all_old_rows(was.log, _ => false)
}

// ## Saving

// Saves a call's first decision. Returns the call's number, and where its grounds are.
pub fn Decisions.add_call(
  edit self,
  at: Moment,
  people: List<Person>,
  judgment: Judgment,
) -> (CallId, GroundsKey) {
  claim @has_added(old self, result.0, people)
  claim (old @log).row((result.0, 1)) is none
  claim @log.differs_only_at(old @log, (result.0, 1))
  claim @log.row((result.0, 1)) == Row { at, cause: :call, people, judgment }
  claim @judgment_in(result.1) == judgment

  call = CallId(@call_count() + 1)
  @log.insert((call, 1), Row { at, cause: :call, people, judgment })
  (call, GroundsKey { row: (call, 1) })
}

// The grounds that one change has saved, by the sum of their numbers. The lists themselves would
// take too much memory to keep as keys.
pub type SavedGrounds = Map<Int, GroundsKey>

// Saves a call's next decision, and returns where its grounds are.
pub fn Decisions.add(
  edit self,
  call: CallId,
  at: Moment,
  cause: Cause,
  people: List<Person>,
  judgment: Judgment,
  edit saved: SavedGrounds,
) -> GroundsKey {
  claim @has_added(old self, call, people) and @extends(old self)
  claim @judgment_in(result) == judgment
  claim every key: DecisionKey {
    @log.row(key) == (old @log).row(key)
      or (key.0 == call
        and @decision_at(key)
          == Decision { at, cause, people, verdict: judgment.verdict, grounds_in: result })
  }

  key = (call, @count_for(call) + 1)
  sum = judgment.grounds.sum(id => Int(id))

  // Different grounds can have the same sum, so it only finds a row to compare with in full. At
  // worst, equal grounds are saved twice. A free room has none to share, and is spared that read.
  if not judgment.grounds.is_empty()
      and saved.get(sum) is some(earlier)
      and @has_judgment(earlier, judgment) {
    unlisted = Judgment { verdict: judgment.verdict, grounds: [] }
    @log.insert(key, Row { at, cause, people, judgment: unlisted, grounds_in: earlier.row })
    return earlier
  }

  saved[sum] = GroundsKey { row: key }
  @log.insert(key, Row { at, cause, people, judgment })
  GroundsKey { row: key }
}

// ## What's proved

pub spec fn Decisions.decision_at(self, key: DecisionKey) -> Decision? {
  row = try @log.row(key)
  Decision {
    at: row.at,
    cause: row.cause,
    people: row.people,
    verdict: row.judgment.verdict,
    grounds_in: GroundsKey { row: row.grounds_in else key },
  }
}

pub spec fn Decisions.judgment_in(self, key: GroundsKey) -> Judgment? {
  @log.row(key.row)?.judgment
}

pub spec fn Decisions.latest_number(self, call: CallId) -> Int { @log.count_in(:under(call)) }

// Whether every decision in `was` is still there.
pub spec fn Decisions.extends(self, was: Decisions) -> Bool {
  every key: DecisionKey {
    was.log.row(key) is none or @log.row(key) == was.log.row(key)
  }
}

// Whether any of the call's decisions was chaperone or refused.
pub spec fn Decisions.has_restriction(self, call: CallId) -> Bool {
  any number: Int {
    @log.row((call, number)) is some(decision) and decision.judgment.verdict is not :free
  }
}

// Whether the call has a decision about these people that it didn't have in `was`.
pub spec fn Decisions.has_added(self, was: Decisions, call: CallId, people: [Person]) -> Bool {
  any number: Int {
    was.log.row((call, number)) is none
      and @log.row((call, number)) is some(decision)
      and decision.people == people
  }
}
