// Carries out a signed-in user's request, and words the reply.
import ./books { Record }
import ./directory { Directory, User }
import ./protocol { Request }
import ./reports
import ./state { change, database }

pub fn run(directory: Directory, user: User, request: Request) -> Text {
  match request {
    :ping => "OK"
    :enter(fact) => {
      reviewer = user.as_reviewer()
      if fact is :advises(person, _) | :crossed(person, _) | :covers(person, _) {
        directory.check_is_staff(person)
      }

      id = change((state, now) => state.books.enter(Record { fact, by: reviewer.name, at: now }))
      "OK {id}"
    }
    :records(after) => listing(reports.records(database.state(), user.as_reviewer(), after))
    :person(person) => listing(reports.about(database.state(), user.as_reviewer(), person))
  }
}

fn listing(lines: [Text]) -> Text {
  var reply = "OK {lines.size}"
  for line in lines { reply.add("\n{line}") }
  reply
}
