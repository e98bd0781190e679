// The records that reviewers enter. A record is never changed or removed, so a decision can cite it
// for good. The other tables hold what's in force now, each row with the record that says so.
import server/store
import ./names { Company, Person, RecordId }
import ./rejection { Rejection }

pub type Fact = | company(Company)

pub data Record { fact: Fact, by: Person, at: Moment }

pub type Books {
  pub readonly records: store.Table<RecordId, Record> = store.Table(),
  companies: store.Table<Company, RecordId> = store.Table(),
}

pub Books is store.Tables

pub fn Books.new() -> Books { Books {} }

// If this fails, discard the books, since they may be half changed.
pub fn Books.enter(edit self, take record: Record) -> RecordId {
  id = RecordId(@records.size() + 1)
  match record.fact {
    :company(company) => {
      if @companies.has(company) { fail Rejection.exists }
      @companies.insert(company, id)
    }
  }

  @records.insert(id, record)
  id
}
