// Judges a room again after someone has left it, and keeps the rooms that are waiting for that.
//
// A room is never judged more strictly for having fewer people, so it can safely keep its verdict
// meanwhile. The list isn't in the store, since it's needed when the store takes no change.
import server/listener
import ./changes { change }
import ./decisions { Cause }
import ./memory { spare_memory }
import ./names { CallId, RecordId }
import ./relay
import ./sessions { Session }

// What is to judge a room. A session goes by its number, since passing a name to a shared port
// takes spare memory, and there may be none.
type Owner = session(number: Int) | next_record

shared port Unjudged = RoomList { add, remove }
default Unjudged = RoomList {}

type RoomList { calls: Map<Owner, List<CallId>> = Map() }

fn RoomList.add(edit self, owner: Owner, calls: [CallId]) {
  @calls.get_or_insert(owner, []).extend(calls)
}

fn RoomList.remove(edit self, owner: Owner) -> List<CallId> { @calls.swap_remove(owner) else [] }

// Keeps rooms that a person has left for this session's connection to judge.
pub fn keep_for(session: Session, calls: [CallId]) { keep(:session(session.number), calls) }

// Leaves the rooms that were kept for a session until the next record.
pub fn postpone(session: Session) { keep(:next_record, collect(:session(session.number))) }

pub fn judge_kept_for(session: Session) {
  judge(collect(:session(session.number)), :left(session.person))
}

pub fn judge_postponed(record: RecordId) { judge(collect(:next_record), :record(record)) }

// Judges these rooms in brief changes. If one can't be saved, the rest are postponed. In a shutdown
// every room is ending, and the order in which its connections close is no ground for a decision.
pub fn judge(calls: [CallId], cause: Cause) {
  var done = 0
  while done < calls.size and not listener.is_draining() {
    (rest, spare) = (calls[done..], spare_memory())
    done += change((state, now) => relay.judge_some(edit state, rest, cause, spare, now)) catch _ {
      return keep(:next_record, rest)
    }
  }
}

fn keep(owner: Owner, calls: [CallId]) {
  if not calls.is_empty() { Unjudged.add(owner, calls) }
}

// Takes an owner's rooms off the list, in order. Several people may have left the same one.
fn collect(owner: Owner) -> List<CallId> {
  var calls = Unjudged.remove(owner)
  calls.sort()
  calls.dedup()
  calls
}
