// Compares the list of people with the records, before anyone can sign in. Records name people, so
// an edit to the list could otherwise get round them.
import server/config
import ./books { Record }
import ./directory { Directory, Role }
import ./names { Person, RecordId }
import ./state { State }

// Why the relay can't start with the place that the list gives someone.
type Objection = listed_and_left | missing | trading_reviewer | informed_staff

// The listener asks for one of these, so that it can't start with a list that hasn't been checked.
pub check Vetted { pub people: read Directory }

// `left` has those who were taken off the list on purpose.
pub fn check_list(state: State, people: Directory, left: Set<Person>) -> Vetted {
  // **Starting.** The relay starts exactly when the list fits the records.
  claim succeeds == fits(state, people, left)

  // **Traders.** Each one is on the staff, or else has left on purpose and isn't listed at all.
  claim if succeeds {
    every person: Person {
      if state.books.has_coverage(person) {
        people.role_of(person) == if left.has(person) { none } else { some(Role.staff) }
      }
    }
  }

  found = objections(state, people, left)
  for (person, objection) in found { Log.line(explain(person, objection)) }
  if not found.is_empty() {
    fail config.exit_error(2, "the list of people doesn't fit the records")
  }

  Vetted { people }
}

fn objections(state: State, people: Directory, left: Set<Person>) -> List<(Person, Objection)> {
  // It finds every person and every reason, and not just the first.
  claim every person: Person, objection: Objection {
    result.has((person, objection))
      == is_due(objection, state, person, people.role_of(person), left.has(person))
  }

  traders = state.books.all_traders()
  restricted = traders.union(state.books.all_insiders())
  against(left, :listed_and_left, it => people.role_of(it) is not none)
    + against(restricted, :missing, it => people.role_of(it) is none and not left.has(it))
    + against(traders, :trading_reviewer, it => people.role_of(it) is some(:reviewer))
    + against(all_witnesses(state), :informed_staff, it => people.role_of(it) is some(:staff))
}

// Everyone who could have seen an open deal as a reviewer.
fn all_witnesses(state: State) -> Set<Person> {
  claim every person: Person { result.has(person) == could_have_seen_a_deal(state, person) }

  first = state.books.first_open_record() else return Set()
  state.books.all_witnesses().union(state.transcripts.witnesses_since(first))
}

fn against(
  people: Set<Person>,
  objection: Objection,
  applies: pure fn(Person) -> Bool,
) -> List<(Person, Objection)> {
  claim every person: Person, other: Objection {
    result.has((person, other)) == (other == objection and people.has(person) and applies(person))
  }

  people.keys().filter(applies).map(person => (person, objection))
}

// The operator isn't a reviewer, so this is given no deal or company to name.
fn explain(person: Person, objection: Objection) -> LogLine {
  match objection {
    :listed_and_left =>
      "error: {person} is on the list, and is named by --left. Take them out of one or the other."
    :missing => "error: {person} isn't listed, but has coverage in force or is on an open deal. List them again, or name them in --left if they were taken off on purpose."
    :trading_reviewer => "error: {person} is listed as a reviewer, but has coverage in force. List them as staff, or take them off and name them in --left, until a reviewer has ended it with UNCOVERS."
    :informed_staff => "error: {person} is listed as staff, but could have seen a deal that's still open, having entered a record, made a review or chaperoned a line since it began. List them as a reviewer, or take them off and name them in --left, until every such deal is closed."
  }
}

// ## What's proved

// A review or a chaperoned line counts as a record that was entered at that moment.
spec fn could_have_seen_a_deal(state: State, person: Person) -> Bool {
  state.books.could_have_seen_a_deal(person)
    or (state.transcripts.witnesses.row(person) is some(latest) and any begun: RecordId {
      state.books.is_open_record(begun) and Int(begun) <= Int(latest)
    })
}

spec fn is_due(
  objection: Objection,
  state: State,
  person: Person,
  role: Role?,
  has_left: Bool,
) -> Bool {
  books = state.books
  match objection {
    :listed_and_left => role is not none and has_left
    :missing =>
      role is none and not has_left and (books.has_coverage(person) or books.is_on_a_deal(person))
    :trading_reviewer => role is some(:reviewer) and books.has_coverage(person)
    :informed_staff => role is some(:staff) and could_have_seen_a_deal(state, person)
  }
}

spec fn fits(state: State, people: Directory, left: Set<Person>) -> Bool {
  every person: Person, objection: Objection {
    not is_due(objection, state, person, people.role_of(person), left.has(person))
  }
}

// **Starting again.** A list that fits still does after any record that `commands.run` lets in.
pub proof fn still_fits(
  was: State,
  state: State,
  id: RecordId,
  record: Record,
  people: Directory,
  left: Set<Person>,
) {
  require was.books.follows_records(), state.books.has_entered(was.books, id, record)
  require identical(state.transcripts.witnesses, was.transcripts.witnesses), fits(was, people, left)
  require was.has_no_future_witness()
  require people.role_of(record.by) is some(:reviewer)
  require if record.fact is :advises(person, _) | :crossed(person, _) | :covers(person, _) {
    people.role_of(person) is some(:staff)
  }

  claim fits(state, people, left)

  state.books.ties_only_through(was.books, id, record)
}

// It also does after a listed reviewer makes a review or chaperones a line.
pub proof fn still_fits_with_witness(
  was: State,
  state: State,
  reviewer: Person,
  people: Directory,
  left: Set<Person>,
) {
  require identical(state.books, was.books), fits(was, people, left)
  require state.transcripts.witnesses.differs_only_at(was.transcripts.witnesses, reviewer)
  require people.role_of(reviewer) is some(:reviewer)
  claim fits(state, people, left)
}
