// Carries out a signed-in user's request, and words the reply.
import ./attendance { Visit }
import ./directory { Directory }
import ./protocol { Request }
import ./relay
import ./reports
import ./state { database }

pub fn run(directory: Directory, visit: Visit, request: Request) -> Text {
  user = visit.user
  match request {
    :ping => "OK"
    :enter(fact) => {
      reviewer = user.as_reviewer()
      if fact is :advises(person, _) | :crossed(person, _) | :covers(person, _) {
        directory.check_is_staff(person)
      }

      "OK {visit.act((state, now) => relay.enter(edit state, reviewer, fact, now))}"
    }
    :records(after) => listing(reports.records(database.state(), user.as_reviewer(), after))
    :person(person) => listing(reports.about(database.state(), user.as_reviewer(), person))
  }
}

fn listing(lines: [Text]) -> Text {
  var reply = "OK {lines.size}"
  for line in lines { reply.add("\n{line}") }
  reply
}
