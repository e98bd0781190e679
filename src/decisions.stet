// Every decision about a call, with the records behind it. They keep growing, so they're on disk.
import server/store
import ./books { Judgment }
import ./names { CallId, Person, RecordId }

// What made the relay judge a call.
pub type Cause = call | record(RecordId) | left(Person)

pub data Decision { at: Moment, cause: Cause, people: List<Person>, judgment: Judgment }

// A call's decisions are numbered from 1.
pub type Decisions {
  pub readonly log: store.Table<(CallId, Int), Decision, store.OnDisk> = store.Table(),
}

pub Decisions is store.Tables

pub fn Decisions.new() -> Decisions { Decisions {} }

// Saves a call's first decision, and returns the call's number.
pub fn Decisions.add_call(edit self, take decision: Decision) -> CallId {
  latest = @log.all().reversed().limit(1).keys().first()
  call = CallId(if latest is some((last, _)) { Int(last) + 1 } else { 1 })
  @log.insert((call, 1), decision)
  call
}

pub fn Decisions.add(edit self, call: CallId, take decision: Decision) {
  @log.insert((call, @log.count_under(call) + 1), decision)
}
