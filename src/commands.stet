// Carries out a signed-in user's request, and words the reply.
import ./books { Record }
import ./directory { User }
import ./protocol { Request }
import ./reports
import ./state { change, database }

pub fn run(user: User, request: Request) -> Text {
  match request {
    :ping => "OK"
    :enter(fact) => {
      reviewer = user.as_reviewer()
      id = change((state, now) => state.books.enter(Record { fact, by: reviewer.name, at: now }))
      "OK {id}"
    }
    :records(after) => listing(reports.records(database.state(), user.as_reviewer(), after))
  }
}

fn listing(lines: [Text]) -> Text {
  var reply = "OK {lines.size}"
  for line in lines { reply.add("\n{line}") }
  reply
}
