// Every decision about a call, with the records behind it. They keep growing, so they're on disk.
import server/store
import ./books { Judgment }
import ./names { CallId, Person, RecordId }

// What made the relay judge a call.
pub type Cause = call | record(RecordId) | left(Person)

// One record may give hundreds of rooms the same thousands of grounds. Only the first of those
// decisions lists them, and the others name it in `grounds_in`. So read them by `grounds_of`.
pub data Decision {
  at: Moment,
  cause: Cause,
  people: List<Person>,
  judgment: Judgment,
  grounds_in: DecisionKey? = none,
}

// A call's decisions are numbered from 1.
pub type DecisionKey = (CallId, Int)

pub type Decisions {
  pub readonly log: store.Table<DecisionKey, Decision, store.OnDisk> = store.Table(),
}

pub Decisions is store.Tables

pub fn Decisions.new() -> Decisions { Decisions {} }

pub fn Decisions.call_count(self) -> Int {
  if @log.all().reversed().limit(1).keys().first() is some((call, _)) { Int(call) } else { 0 }
}

// This is also the number of the call's latest decision.
pub fn Decisions.count_for(self, call: CallId) -> Int { @log.count_under(call) }

pub fn Decisions.first_people(self, call: CallId) -> List<Person> {
  @log.get((call, 1))?.people else panic("a call begins with a decision")
}

pub fn Decisions.has_judgment(self, key: DecisionKey, judgment: Judgment) -> Bool {
  @log.get(key)?.judgment == judgment
}

pub fn Decisions.grounds_of(self, decision: Decision) -> List<RecordId> {
  claim @judgment_of(decision)?.grounds == result

  key = decision.grounds_in else return decision.judgment.grounds
  @log.get(key)?.judgment.grounds else panic("a decision is never removed")
}

// A decision's judgment, with its grounds.
pub spec fn Decisions.judgment_of(self, decision: Decision) -> Judgment? {
  key = decision.grounds_in else return decision.judgment
  @log.row(key)?.judgment
}

// Whether every decision in `was` is still there.
pub spec fn Decisions.extends(self, was: Decisions) -> Bool {
  every key: DecisionKey {
    was.log.row(key) is none or @log.row(key) == was.log.row(key)
  }
}

pub fn Decisions.was_ever_restricted(self, call: CallId) -> Bool {
  claim result == @has_restriction(call)

  for row in @log.all().under(call) {
    invariant every number: Int {
      if @log.row((call, number)) is some(decision) and decision.judgment.verdict is not :free {
        _rest.rows_left().get((call, number)) is not none
      }
    }

    if row.value().judgment.verdict is not :free { return true }
  }

  false
}

// Whether any of the call's decisions was chaperone or refused.
pub spec fn Decisions.has_restriction(self, call: CallId) -> Bool {
  any number: Int {
    @log.row((call, number)) is some(decision) and decision.judgment.verdict is not :free
  }
}

// Whether the call has a decision about these people that it didn't have in `was`.
pub spec fn Decisions.has_added(self, was: Decisions, call: CallId, people: [Person]) -> Bool {
  any number: Int {
    was.log.row((call, number)) is none
      and @log.row((call, number)) is some(decision)
      and decision.people == people
  }
}

// Saves a call's first decision, and returns the call's number.
pub fn Decisions.add_call(edit self, take decision: Decision) -> CallId {
  claim @has_added(old self, result, (old decision).people)
  claim (old @log).row((result, 1)) is none
  claim every key: DecisionKey { key.0 == result or @log.row(key) == (old @log).row(key) }
  claim every key: DecisionKey {
    @log.row(key) == (old @log).row(key) or @log.row(key) == old decision
  }

  call = CallId(@call_count() + 1)
  @log.insert((call, 1), decision)
  call
}

// The decisions that one change has saved, by the sum of their grounds' numbers.
pub type SavedGrounds = Map<Int, DecisionKey>

// Returns the key of the decision that holds its grounds.
pub fn Decisions.add(
  edit self,
  call: CallId,
  decision: Decision,
  edit saved: SavedGrounds,
) -> DecisionKey {
  proved require decision.grounds_in is none
  claim @has_added(old self, call, decision.people) and @extends(old self)
  claim @log.row(result)?.judgment == decision.judgment
  claim every key: DecisionKey {
    @log.row(key) == (old @log).row(key)
      or (key.0 == call
        and @log.row(key) is some(added)
        and added.people == decision.people
        and added.judgment.verdict == decision.judgment.verdict
        and @judgment_of(added) == decision.judgment)
  }

  key = (call, @count_for(call) + 1)
  sum = decision.judgment.grounds.sum(id => Int(id))
  if sum > 0 and saved.get(sum) is some(earlier) and @has_judgment(earlier, decision.judgment) {
    judgment = Judgment { verdict: decision.judgment.verdict, grounds: [] }
    @log.insert(key, Decision { ..decision, judgment, grounds_in: earlier })
    return earlier
  }

  saved[sum] = key
  @log.insert(key, decision)
  key
}
