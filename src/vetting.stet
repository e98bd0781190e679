// Compares the list of people with the records, before anyone can sign in. Records name people, so
// an edit to the list could otherwise get round them.
import server/config
import ./books { Books }
import ./directory { Directory }
import ./names { Person }

// Why the relay can't start with the place that the list gives someone.
type Objection = listed_and_left | missing | trading_reviewer | informed_staff

// `left` has those who were taken off the list on purpose.
pub fn check_list(books: Books, people: Directory, left: Set<Person>) {
  found = objections(books, people, left)
  for (person, objection) in found { Log.line(explain(person, objection)) }
  if not found.is_empty() {
    fail config.exit_error(2, "the list of people doesn't fit the records")
  }
}

fn objections(books: Books, people: Directory, left: Set<Person>) -> List<(Person, Objection)> {
  var found = List<(Person, Objection)>()
  for person in left {
    if people.role_of(person) is not none { found.push((person, :listed_and_left)) }
  }

  traders = books.all_traders()
  for person in traders.union(books.all_insiders()) {
    if people.role_of(person) is none and not left.has(person) { found.push((person, :missing)) }
  }

  for person in traders {
    if people.role_of(person) is some(:reviewer) { found.push((person, :trading_reviewer)) }
  }

  for person in books.all_witnesses() {
    if people.role_of(person) is some(:staff) { found.push((person, :informed_staff)) }
  }

  found
}

// The operator isn't a reviewer, so this is given no deal or company to name.
fn explain(person: Person, objection: Objection) -> LogLine {
  match objection {
    :listed_and_left =>
      "error: {person} is on the list, and is named by --left. Take them out of one or the other."
    :missing => "error: {person} isn't listed, but has coverage in force or is on an open deal. List them again, or name them in --left if they were taken off on purpose."
    :trading_reviewer => "error: {person} is listed as a reviewer, but has coverage in force. List them as staff, or take them off and name them in --left, until a reviewer has ended it with UNCOVERS."
    :informed_staff => "error: {person} is listed as staff, but could have seen a deal that's still open, having entered a record since it began. List them as a reviewer, or take them off and name them in --left, until every such deal is closed."
  }
}
