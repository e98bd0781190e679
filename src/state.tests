// These tests break each rule in `State.rules` on purpose, which the relay never does.
import ./books { Judgment }
import ./directory
import ./rooms
import ./sessions { Session }
import ./wall { Verdict }
import ./notices

// Ann and bob share room 1, which has no chaperone. Cat is signed in too.
fn with_room(verdict: Verdict) -> State {
  var state = State {}
  for person in [Person("ann"), Person("bob"), Person("cat")] {
    state.sessions.begin(Session { person, number: 1 }, :staff)
  }

  members: List<Person> = [Person("ann"), Person("bob")]
  judgment = Judgment { verdict, grounds: [] }
  (call, grounds_in) = state.decisions.add_call(Moment.epoch(), members, judgment)
  state.rooms.put(call, rooms.open(members[0], members, verdict, grounds_in) else panic("refused"))
  state
}

fn allows(before: State, after: State) -> Bool {
  var tx = saved_state.fake_tx("", Moment.epoch())
  saved_state.run_rules(before, after, edit tx)
  tx.broken_rule is none
}

fn allows_line(before: State, call: Int, listener: Person) -> Bool {
  var after = copy before
  after.sessions.tell([listener], :line(CallId(call), Person("ann"), "psst"))
  allows(before, after)
}

test "a line can't be posted without a chaperone that it needs, or outside its room" {
  expect allows_line(with_room(:free), 1, Person("bob"))
  expect not allows_line(with_room(:chaperone), 1, Person("bob"))
  expect not allows_line(with_room(:free), 1, Person("cat"))
  expect not allows_line(with_room(:free), 2, Person("bob"))
}

test "a chaperone only counts while they're signed in as a reviewer" {
  var state = with_room(:chaperone)
  rita = Person("rita")
  expect state.rooms.update(CallId(1), (edit room) => room.admit(directory.fake_reviewer(rita)))
  expect not allows_line(state, 1, Person("bob"))

  role = each(directory.Role.all)
  state.sessions.begin(Session { person: rita, number: 1 }, role)
  expect allows_line(state, 1, Person("bob")) == (role is :reviewer)
}

fn enter(edit state: State, fact: books.Fact) {
  _ = state.books.enter(books.Record { fact, by: Person("rita"), at: Moment.epoch() })
}

test "a trader can't sign in as a reviewer, and a reviewer can't be given coverage" {
  (bob, acme, role) = (Person("bob"), names.Company("acme"), each(directory.Role.all))
  var trading = State {}, signed_in = State {}
  enter(edit trading, :company(acme))
  enter(edit trading, :covers(bob, acme))
  enter(edit signed_in, :company(acme))
  signed_in.sessions.begin(Session { person: bob, number: 1 }, role)

  var then_signed_in = copy trading, then_trading = copy signed_in
  then_signed_in.sessions.begin(Session { person: bob, number: 1 }, role)
  enter(edit then_trading, :covers(bob, acme))
  expect allows(trading, then_signed_in) == (role is :staff)
  expect allows(signed_in, then_trading) == (role is :staff)
}

test "records and decisions can be added, and not taken away" {
  empty = State {}
  var recorded = State {}, decided = State {}
  _ = recorded.books.enter(books.Record {
    fact: :company(names.Company("acme")),
    by: Person("rita"),
    at: Moment.epoch(),
  })

  judgment = Judgment { verdict: :free, grounds: [] }
  _ = decided.decisions.add_call(Moment.epoch(), [], judgment)

  expect allows(empty, recorded) and not allows(recorded, empty)
  expect allows(empty, decided) and not allows(decided, empty)
}

fn speech(line: notices.Line) -> transcripts.Speech {
  transcripts.Speech {
    at: Moment.epoch(),
    decision: 1,
    speaker: Person("ann"),
    listeners: [Person("bob")],
    chaperone: none,
    line,
  }
}

test "a transcript's entries can be added, and not changed or taken away" {
  empty = with_room(:free)
  var said = copy empty, reworded = copy empty
  said.transcripts.add_line(CallId(1), speech("buy"), empty.decisions)
  reworded.transcripts.add_line(CallId(1), speech("sell"), empty.decisions)
  expect allows(empty, said) and not allows(said, empty) and not allows(said, reworded)
}
