// Carries out a signed-in user's request, and words the reply.
import error
import server/marks
import server/rate
import server/saved_state
import server/store
import ./attendance { Visit }
import ./directory { Directory, User }
import ./memory { within_memory }
import ./names { CallId, Person }
import ./protocol { Request }
import ./rejection { Rejection }
import ./relay
import ./reports { Query }
import ./stalls { Stalled }
import ./state { database, State }

// Each call is saved for good, and calling around is how someone would fish for deals.
const call_pace = rate.Rate { name: "calls", n: 60, per: 1m }

pub fn run(directory: Directory, visit: Visit, request: Request) -> Text {
  user = visit.user
  match request {
    :ping => "OK"
    :call(callees) => place_call(directory, visit, callees)
    :say(call, line) => {
      // No line is urgent, not even a chaperone's, so that the store's reserve is left for records.
      stalls = Stalled.all()
      visit.act((state, now) => relay.say(edit state, user.name, call, line, stalls, now))
      "OK"
    }
    :join(call) => {
      reviewer = user.as_reviewer()
      visit.act(is_urgent: true, (state, _) => relay.join(edit state, reviewer, call))
      "OK"
    }
    :leave(call) => {
      visit.leave(call)
      "OK"
    }
    :recap(call, after) => recap(user, call, after)
    :enter(fact) => {
      reviewer = user.as_reviewer()
      if fact is :advises(person, _) | :crossed(person, _) | :covers(person, _) {
        directory.check_is_staff(person)
      }

      "OK {visit.enter(reviewer, fact)}"
    }
    :review(call, finding, note) => {
      reviewer = user.as_reviewer()
      visit.act((state, now) => relay.review(edit state, reviewer, call, finding, note, now))
      "OK"
    }
    :query(query) => look_up(directory, user, query)
  }
}

fn place_call(directory: Directory, visit: Visit, callees: [Person]) -> Text {
  caller = visit.user.name
  if visit.user.role is not :staff { fail Rejection.forbidden }
  for callee in callees { directory.check_is_staff(callee) }
  if not rate.spend(call_pace, "{caller}", 1) { fail Rejection.too_fast }
  stalls = Stalled.all()
  match visit.act((state, now) => relay.place_call(edit state, caller, callees, stalls, now)) {
    :connected(call, status) => "OK {call} {status.words()}"
    :refused(call) => "ERR refused {call}"
  }
}

fn recap(user: User, call: CallId, after: Int) -> Text {
  // It changes nothing, and so posts no notice either.
  claim never uses saved_state.Store except [saved_state.Database.state]

  if user.role is not :staff { fail Rejection.forbidden }
  listing(state => reports.recap(state.transcripts, user.name, call, after))
}

fn look_up(directory: Directory, user: User, query: Query) -> Text {
  reviewer = user.as_reviewer()
  listing(state => reports.answer(state, directory, reviewer, query))
}

fn listing(find_lines: pure fn(State) -> List<Text> fails Rejection allowing marks.Rows) -> Text {
  within_memory(() => {
    lines = store.read_state(database.state(), state => find_lines(state)) catch error.Error(e) {
      Log.line("can't read the store: {e}")
      fail Rejection.unavailable
    }

    var reply = "OK {lines.size}"
    for line in lines { reply.add("\n{line}") }
    reply
  })
}
