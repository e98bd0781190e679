import random
import ./names { CallId }

test "a session that has been replaced can't read or discard the new one's notices" {
  ann = Person("ann")
  (earlier, later) = (Session { person: ann, number: 1 }, Session { person: ann, number: 2 })
  var sessions = Sessions.new()
  sessions.begin(earlier, :staff)
  sessions.tell([ann], :closed(CallId(1), :ended))
  sessions.end(ann)
  sessions.begin(later, :staff)
  sessions.tell([ann], :closed(CallId(2), :ended))

  expect sessions.unsent(earlier, 0) is none
  sessions.discard_sent(earlier, 1)
  expect sessions.unsent(later, 0) == [Notice.closed(CallId(2), :ended)]
}

// The crowd stop reading in any order, and some sign in again. Each is told all that they'll take.
// Doubling the crowd may only add 1,000 notices, and one for each of them.
test "however many stop reading, what waits for them stays small, and nobody else is slow" {
  var rng = random.new(each(0..3)), sessions = Sessions.new(), stalls = Map<Int, Int>()
  doublings = each(0, 3, 6)
  crowd = List.filled_by(1 << doublings, i => Session { person: Person("p{i}"), number: i })
  reader = Session { person: Person("ann"), number: crowd.size }
  for session in crowd + [reader] { sessions.begin(session, :staff) }

  for _ in 0..3 * crowd.size {
    session = crowd[rng.below(crowd.size)]
    sessions.end(session.person)
    sessions.begin(session, :staff)
    stalls[session.number] = 0
    loop {
      sessions.check_reachable([session.person], Frozen.of(stalls)) catch _ { break }
      sessions.tell([session.person], :closed(CallId(1), :ended))
    }

    expect sessions.outboxes.size() <= 1_000 * (1 + doublings) + crowd.size
    sessions.tell([reader.person], :closed(CallId(1), :ended))
    sessions.check_reachable([reader.person], Frozen.of(stalls))
    sessions.discard_sent(reader, 3 * crowd.size)
  }
}
