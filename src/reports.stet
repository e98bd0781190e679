// What reviewers can look up. Only this module puts a record into words.
import ./books { Fact, Record }
import ./directory { Reviewer }
import ./names { Person, RecordId }
import ./state { State }

const page_size = 100

pub fn records(state: State, _reviewer: Reviewer, after: RecordId) -> List<Text> {
  page = state.books.records.all().after(after).limit(page_size)
  page.map(row => record_line(row.key(), row.value()))
}

pub fn about(state: State, _reviewer: Reviewer, person: Person) -> List<Text> {
  state.books.records_about(person).map(id => record_line(id, state.books.record(id)))
}

fn record_line(id: RecordId, record: Record) -> Text {
  "RECORD {id} {record.at} {record.by} {command_for(record.fact)}"
}

// A fact is shown as the command that entered it.
fn command_for(fact: Fact) -> Text {
  match fact {
    :company(company) => "COMPANY {company}"
    :owns(parent, subsidiary) => "OWNS {parent} {subsidiary}"
    :disowns(parent, subsidiary) => "DISOWNS {parent} {subsidiary}"
    :deal(deal, company) => "DEAL {deal} {company}"
    :advises(person, deal) => "ADVISES {person} {deal}"
    :crossed(person, deal) => "CROSS {person} {deal}"
    :closed(deal) => "CLOSE {deal}"
    :covers(person, company) => "COVERS {person} {company}"
    :uncovers(person, company) => "UNCOVERS {person} {company}"
  }
}
