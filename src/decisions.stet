// Every decision about a call, with the records behind it. They keep growing, so they're on disk.
import server/store
import ./books { Judgment }
import ./names { CallId, Person, RecordId }

// What made the relay judge a call.
pub type Cause = call | record(RecordId) | left(Person)

pub data Decision { at: Moment, cause: Cause, people: List<Person>, judgment: Judgment }

// A call's decisions are numbered from 1.
pub type DecisionKey = (CallId, Int)

pub type Decisions {
  pub readonly log: store.Table<DecisionKey, Decision, store.OnDisk> = store.Table(),
}

pub Decisions is store.Tables

pub fn Decisions.new() -> Decisions { Decisions {} }

pub fn Decisions.call_count(self) -> Int {
  if @log.all().reversed().limit(1).keys().first() is some((call, _)) { Int(call) } else { 0 }
}

// This is also the number of the call's latest decision.
pub fn Decisions.count_for(self, call: CallId) -> Int { @log.count_under(call) }

pub fn Decisions.first_people(self, call: CallId) -> List<Person> {
  @log.get((call, 1))?.people else panic("a call begins with a decision")
}

pub fn Decisions.has_judgment(self, key: DecisionKey, judgment: Judgment) -> Bool {
  @log.get(key)?.judgment == judgment
}

pub fn Decisions.was_ever_restricted(self, call: CallId) -> Bool {
  claim result == @has_restriction(call)

  for row in @log.all().under(call) {
    invariant every number: Int {
      if @log.row((call, number)) is some(decision) and decision.judgment.verdict is not :free {
        _rest.rows_left().get((call, number)) is not none
      }
    }

    if row.value().judgment.verdict is not :free { return true }
  }

  false
}

// Whether any of the call's decisions was chaperone or refused.
pub spec fn Decisions.has_restriction(self, call: CallId) -> Bool {
  any number: Int {
    @log.row((call, number)) is some(decision) and decision.judgment.verdict is not :free
  }
}

// Whether the call has a decision about these people that it didn't have in `was`.
pub spec fn Decisions.has_added(self, was: Decisions, call: CallId, people: [Person]) -> Bool {
  any number: Int {
    was.log.row((call, number)) is none
      and @log.row((call, number)) is some(decision)
      and decision.people == people
  }
}

// Saves a call's first decision, and returns the call's number.
pub fn Decisions.add_call(edit self, take decision: Decision) -> CallId {
  claim @has_added(old self, result, (old decision).people)
  claim (old @log).row((result, 1)) is none
  claim every key: (CallId, Int) { key.0 == result or @log.row(key) == (old @log).row(key) }
  claim every key: (CallId, Int) {
    @log.row(key) == (old @log).row(key) or @log.row(key) == old decision
  }

  call = CallId(@call_count() + 1)
  @log.insert((call, 1), decision)
  call
}

// Returns the key of the decision that holds its grounds.
pub fn Decisions.add(edit self, call: CallId, take decision: Decision) -> DecisionKey {
  claim @has_added(old self, call, (old decision).people)
  claim @log.row(result)?.judgment == (old decision).judgment
  claim every key: (CallId, Int) {
    @log.row(key) == (old @log).row(key) or @log.row(key) == old decision
  }

  key = (call, @count_for(call) + 1)
  @log.insert(key, decision)
  key
}
