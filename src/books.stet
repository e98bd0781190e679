// The records that reviewers enter. A record is never changed or removed, so a decision can cite it
// for good. The other tables hold what's in force now, each row with the record that says so.
import server/store
import ./families { Families }
import ./names { Company, Person, RecordId }

pub type Fact =
  | company(Company)
  | owns(parent: Company, subsidiary: Company)
  | disowns(parent: Company, subsidiary: Company)

pub data Record { fact: Fact, by: Person, at: Moment }

pub type Books {
  pub readonly records: store.Table<RecordId, Record> = store.Table(),
  pub readonly families: Families = Families.new(),
}

pub Books is store.Tables

pub fn Books.new() -> Books { Books {} }

// If this fails, discard the books, since they may be half changed.
pub fn Books.enter(edit self, take record: Record) -> RecordId {
  id = RecordId(@records.size() + 1)
  match record.fact {
    :company(company) => @families.add(company, id)
    :owns(parent, subsidiary) => @families.link(parent, subsidiary, id)
    :disowns(parent, subsidiary) => @families.unlink(parent, subsidiary)
  }

  @records.insert(id, record)
  id
}
