// The records that reviewers enter. A record is never changed or removed, so a decision can cite it
// for good. The other tables hold what's in force now, each row with the record that says so.
part grounds, judging, meaning, people, proofs/books, proofs/verdicts

import server/store
import ./families { Families, Lineage }
import ./names { Company, Deal, Person, RecordId }
import ./rejection { Rejection }
import ./wall { Desk, Reach, Secret, Verdict }

const max_companies_per_deal = 20
const max_deals_per_person = 100
const max_coverage_per_person = 2_000

pub type Fact =
  | company(Company)
  | owns(parent: Company, subsidiary: Company)
  | disowns(parent: Company, subsidiary: Company)
  | deal(Deal, Company)    // The deal restricts this company. Its first such record opens it.
  | advises(Person, Deal)  // A banker is on the deal's team.
  | crossed(Person, Deal)  // A reviewer has brought someone in.
  | closed(Deal)           // It has been announced or dropped, and restricts nobody any more.
  | covers(Person, Company)
  | uncovers(Person, Company)

pub data Record { fact: Fact, by: Person, at: Moment }

data DealFile { companies: Map<Company, RecordId> = Map(), is_closed: Bool = false }
data InsiderIndexes { deal: store.Index<Deal> }

InsiderIndexes is store.Indexes<(Person, Deal), RecordId> {
  fn add_keys(edit self, key: (Person, Deal), _record: RecordId) { @deal.add(key.1) }
}

pub type Books {
  pub readonly records: store.Table<RecordId, Record> = store.Table(),
  pub readonly families: Families = Families.new(),
  deals: store.Table<Deal, DealFile> = store.Table(),
  insiders: store.Table<(Person, Deal), RecordId, store.InMemory, InsiderIndexes> = store.Table(),
  pub readonly coverage: store.Table<(Person, Company), RecordId> = store.Table(),
}

pub Books is store.Tables

pub fn Books.new() -> Books { Books {} }

// ## Entering a record

// If this fails, discard the books, since they may be half changed.
pub fn Books.enter(edit self, take record: Record) -> RecordId {
  // **Records.** A record puts what it says in force, ends what it says has ended, and leaves all
  // else as it was.
  claim if succeeds { @has_entered(old self, result, old record) }

  // It's accepted exactly when it makes sense and is new, unless it's over a limit.
  claim if (old self).admits((old record).fact) { succeeds or fails :limit } else { fails }

  // So what's in force is always what the records say.
  claim if succeeds and (old self).follows_records() { @follows_records() } by {
    // The lemma shows why, and saves a long search.
    if succeeds and (old self).follows_records() { @still_follows(old self, result, old record) }
  }

  // It makes no difference to a group that it doesn't bear on.
  claim if succeeds {
    every people: List<Person> {
      (old self).bears_on((old record).fact, people) or @agrees_about(old self, people)
    }
  } by {
    if succeeds and not (old self).bears_on((old record).fact, people) {
      @spares(old self, result, old record, people)
    }
  }

  id = RecordId(@records.size() + 1)
  match record.fact {
    :company(company) => @families.add(company, id)
    :owns(parent, subsidiary) => @families.link(parent, subsidiary, id)
    :disowns(parent, subsidiary) => @families.unlink(parent, subsidiary)
    :deal(deal, company) => @restrict(deal, company, id)
    :advises(person, deal) | :crossed(person, deal) => @add_insider(person, deal, id)
    :closed(deal) => @close(deal)
    :covers(person, company) => @add_coverage(person, company, id)
    :uncovers(person, company) => @remove_coverage(person, company)
  }

  @records.insert(id, record)
  id
}

fn Books.open_deal(self, deal: Deal) -> DealFile {
  file = @deals.get(deal) else fail Rejection.no_deal
  if file.is_closed { fail Rejection.closed }
  file
}

fn Books.restrict(edit self, deal: Deal, company: Company, record: RecordId) {
  @families.check_known(company)
  var file = if @deals.has(deal) { @open_deal(deal) } else { DealFile {} }
  if file.companies.has(company) { fail Rejection.exists }
  if file.companies.size >= max_companies_per_deal { fail Rejection.limit }
  file.companies[company] = record
  @deals.put(deal, file)
}

fn Books.add_insider(edit self, person: Person, deal: Deal, record: RecordId) {
  _ = @open_deal(deal)
  if @insiders.has((person, deal)) { fail Rejection.exists }
  if @insiders.count_under(person) >= max_deals_per_person { fail Rejection.limit }
  @insiders.insert((person, deal), record)
}

// The deal's row stays, so that its name always means this deal.
fn Books.close(edit self, deal: Deal) {
  claim if succeeds {
    every person: Person { not @knows(person, deal) }
  }

  @deals.put(deal, DealFile { ..@open_deal(deal), is_closed: true })
  keys = @insiders.all_with_key(it => it.deal, deal).keys()
  prove every key: (Person, Deal) {
    keys.has(key) == (key.1 == deal and @insiders.row(key) is not none)
  }

  for done, key in keys {
    invariant every other: (Person, Deal) {
      @insiders.row(other)
        == if keys[..done].has(other) { none } else { (old @insiders).row(other) }
    }

    @insiders.remove(key)
  }
}

fn Books.add_coverage(edit self, person: Person, company: Company, record: RecordId) {
  @families.check_known(company)
  if @coverage.has((person, company)) { fail Rejection.exists }
  if @coverage.count_under(person) >= max_coverage_per_person { fail Rejection.limit }
  @coverage.insert((person, company), record)
}

fn Books.remove_coverage(edit self, person: Person, company: Company) {
  if not @coverage.has((person, company)) { fail Rejection.missing }
  @coverage.remove((person, company))
}

// ## Looking records up

// The records in force that say which deals someone knows of, and what they trade.
pub fn Books.records_about(self, person: Person) -> List<RecordId> {
  (@insiders.all().under(person).values() + @coverage.all().under(person).values()).sorted()
}

pub fn Books.record(self, id: RecordId) -> Record {
  @records.get(id) else panic("a record is never removed")
}

// This is 0 if there's none.
pub fn Books.latest_id(self) -> RecordId { RecordId(@records.size()) }

fn Books.deal_file(self, deal: Deal) -> DealFile {
  @deals.get(deal) else panic("an insider's deal is on record")
}
