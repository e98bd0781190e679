// What reviewers can look up. Only this module puts a record into words.
import ./books { Fact, Record }
import ./directory { Reviewer }
import ./names { RecordId }
import ./state { State }

const page_size = 100

pub fn records(state: State, _reviewer: Reviewer, after: RecordId) -> List<Text> {
  page = state.books.records.all().after(after).limit(page_size)
  page.map(row => record_line(row.key(), row.value()))
}

fn record_line(id: RecordId, record: Record) -> Text {
  "RECORD {id} {record.at} {record.by} {command_for(record.fact)}"
}

// A fact is shown as the command that entered it.
fn command_for(fact: Fact) -> Text {
  match fact {
    :company(company) => "COMPANY {company}"
    :owns(parent, subsidiary) => "OWNS {parent} {subsidiary}"
    :disowns(parent, subsidiary) => "DISOWNS {parent} {subsidiary}"
  }
}
