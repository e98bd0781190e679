import ./names { CallId }

test "a session that has been replaced can't read or discard the new one's notices" {
  ann = Person("ann")
  (earlier, later) = (Session { person: ann, number: 1 }, Session { person: ann, number: 2 })
  var sessions = Sessions.new()
  sessions.begin(earlier, :staff)
  sessions.tell([ann], :closed(CallId(1), :ended))
  sessions.end(ann)
  sessions.begin(later, :staff)
  sessions.tell([ann], :closed(CallId(2), :ended))

  expect sessions.unsent(earlier, 0) is none
  sessions.discard_sent(earlier, 1)
  expect sessions.unsent(later, 0) == [Notice.closed(CallId(2), :ended)]
}
