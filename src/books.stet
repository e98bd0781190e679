// The records that reviewers enter. A record is never changed or removed, so a decision can cite it
// for good. The other tables hold what's in force now, each row with the record that says so.
part grounds, meaning, proofs/books

import server/store
import ./families { Families, Lineage }
import ./names { Company, Deal, Person, RecordId }
import ./rejection { Rejection }
import ./wall { Desk, Reach, Secret, Verdict }

const max_companies_per_deal = 20
const max_deals_per_person = 100
const max_coverage_per_person = 2_000

pub type Fact =
  | company(Company)
  | owns(parent: Company, subsidiary: Company)
  | disowns(parent: Company, subsidiary: Company)
  | deal(Deal, Company)    // The deal restricts this company. Its first such record opens it.
  | advises(Person, Deal)  // A banker is on the deal's team.
  | crossed(Person, Deal)  // A reviewer has brought someone in.
  | closed(Deal)           // It has been announced or dropped, and restricts nobody any more.
  | covers(Person, Company)
  | uncovers(Person, Company)

pub data Record { fact: Fact, by: Person, at: Moment }

data DealFile { companies: Map<Company, RecordId> = Map(), is_closed: Bool = false }
data InsiderIndexes { deal: store.Index<Deal> }

InsiderIndexes is store.Indexes<(Person, Deal), RecordId> {
  fn add_keys(edit self, key: (Person, Deal), _record: RecordId) { @deal.add(key.1) }
}

pub type Books {
  pub readonly records: store.Table<RecordId, Record> = store.Table(),
  pub readonly families: Families = Families.new(),
  deals: store.Table<Deal, DealFile> = store.Table(),
  insiders: store.Table<(Person, Deal), RecordId, store.InMemory, InsiderIndexes> = store.Table(),
  pub readonly coverage: store.Table<(Person, Company), RecordId> = store.Table(),
}

pub Books is store.Tables

pub fn Books.new() -> Books { Books {} }

// If this fails, discard the books, since they may be half changed.
pub fn Books.enter(edit self, take record: Record) -> RecordId {
  // **Records.** A record puts what it says in force, ends what it says has ended, and leaves all
  // else as it was.
  claim if succeeds { @has_entered(old self, result, old record) }

  // It's accepted exactly when it makes sense and is new, unless it's over a limit.
  claim if (old self).admits((old record).fact) { succeeds or fails :limit } else { fails }

  // So what's in force is always what the records say.
  claim if succeeds and (old self).follows_records() { @follows_records() } by {
    // The lemma shows why, and saves a long search.
    if succeeds and (old self).follows_records() { @still_follows(old self, result, old record) }
  }

  // It makes no difference to a group that it doesn't bear on.
  claim if succeeds {
    every people: List<Person> {
      (old self).bears_on((old record).fact, people) or @agrees_about(old self, people)
    }
  } by {
    if succeeds and not (old self).bears_on((old record).fact, people) {
      @spares(old self, result, old record, people)
    }
  }

  id = RecordId(@records.size() + 1)
  match record.fact {
    :company(company) => @families.add(company, id)
    :owns(parent, subsidiary) => @families.link(parent, subsidiary, id)
    :disowns(parent, subsidiary) => @families.unlink(parent, subsidiary)
    :deal(deal, company) => @restrict(deal, company, id)
    :advises(person, deal) | :crossed(person, deal) => @add_insider(person, deal, id)
    :closed(deal) => @close(deal)
    :covers(person, company) => @add_coverage(person, company, id)
    :uncovers(person, company) => @remove_coverage(person, company)
  }

  @records.insert(id, record)
  id
}

// The records in force that say which deals someone knows of, and what they trade.
pub fn Books.records_about(self, person: Person) -> List<RecordId> {
  (@insiders.all().under(person).values() + @coverage.all().under(person).values()).sorted()
}

pub fn Books.record(self, id: RecordId) -> Record {
  @records.get(id) else panic("a record is never removed")
}

// This is 0 if there's none.
pub fn Books.latest_id(self) -> RecordId { RecordId(@records.size()) }

// ## People

pub fn Books.is_trader(self, person: Person) -> Bool { @coverage.count_under(person) > 0 }

pub fn Books.all_traders(self) -> Set<Person> {
  claim every person: Person { result.has(person) == @has_coverage(person) }

  var people = Set<Person>()
  for row in @coverage.all() {
    invariant every person: Person {
      people.has(person) == any company: Company {
        @trades(person, company) and _rest.rows_left().get((person, company)) is none
      }
    }

    people.add(row.key().0)
  }

  people
}

// Everyone who is on an open deal.
pub fn Books.all_insiders(self) -> Set<Person> {
  claim every person: Person { result.has(person) == @is_on_a_deal(person) }

  var people = Set<Person>()
  for row in @insiders.all() {
    invariant every person: Person {
      people.has(person) == any deal: Deal {
        @knows(person, deal) and _rest.rows_left().get((person, deal)) is none
      }
    }

    people.add(row.key().0)
  }

  people
}

// Everyone who has entered a record since an open deal began, and so could have seen that deal.
pub fn Books.all_witnesses(self) -> Set<Person> {
  claim every person: Person { result.has(person) == @could_have_seen_a_deal(person) }

  var people = Set<Person>()
  first = @first_open_record() else return people
  for row in @records.all().from(first) {
    invariant every person: Person {
      people.has(person) == any id: RecordId {
        Int(id) >= Int(first)
          and @records.row(id)?.by == person
          and _rest.rows_left().get(id) is none
      }
    }

    people.add(row.value().by)
  }

  people
}

// The record that began the oldest open deal.
pub fn Books.first_open_record(self) -> RecordId? {
  claim if result is some(first) { @is_open_record(first) }
  claim every id: RecordId {
    if @is_open_record(id) { result is some(first) and Int(first) <= Int(id) }
  }

  var earliest: RecordId? = none
  for row in @deals.all() {
    invariant every deal: Deal, company: Company {
      if _rest.rows_left().get(deal) is none
          and @is_open(deal)
          and @restriction(deal, company) is some(id) {
        earliest is some(first) and Int(first) <= Int(id)
      }
    }

    file = row.value()
    if file.is_closed { continue }
    begun = file.first_record() else continue
    if earliest is not some(first) or Int(begun) < Int(first) { earliest = begun }
  }

  earliest
}

fn DealFile.first_record(self) -> RecordId? {
  claim if result is some(first) {
    any company: Company { @companies.get(company) == first }
  }

  claim every company: Company {
    if @companies.get(company) is some(id) { result is some(first) and Int(first) <= Int(id) }
  }

  @companies.values().min_by(id => Int(id))
}

// ## Judging

// `grounds` are the records that call for the verdict, in order. A free call needs none.
pub data Judgment { verdict: Verdict, grounds: List<RecordId> }

// A desk is slow to make, and a trader may be in thousands of rooms. So while the books stay the
// same, pass each judgment the same cache. A desk can take megabytes, so once the cache is over
// `max_bytes`, it keeps only the desks of those who are being judged.
pub type DeskCache { max_bytes: Int, bytes: Int = 0, desks: Map<Person, Desk> = Map() }

pub fn DeskCache.new(max_bytes: Int = 0) -> DeskCache { DeskCache { max_bytes } }

fn DeskCache.make_room(edit self, people: [Person]) {
  if @bytes <= @max_bytes { return }
  @desks.retain((trader, _) => people.has(trader))
  @bytes = @desks.values().sum(desk => desk.rough_bytes())
}

pub fn Books.judge(self, people: [Person], edit cache: DeskCache) -> Judgment {
  proved require @matches(cache)
  claim @matches(cache)

  // **Verdicts.** The verdict is the one that the records in force call for.
  claim result.verdict == @due_verdict(people)

  // **Grounds.** They're exactly the records behind that verdict.
  claim @calls_for(people, result)

  // **Tipping off.** Whatever else is on record, someone who knows of a deal never talks freely to
  // a colleague who trades its company or a subsidiary, and is refused unless that colleague knows
  // too.
  claim every knower in people {
    every trader in people {
      every deal: Deal, company: Company, traded: Company {
        if knower != trader
            and @knows(knower, deal)
            and @restricts(deal, company)
            and @trades(trader, traded)
            and @families.is_under(traded, company) {
          result.verdict is :refused or (result.verdict is :chaperone and @knows(trader, deal))
        }
      }
    }
  } by {
    @stops_tipping_off(people)
  }

  // **Parents and sisters.** Nor do they talk freely to an outsider who trades anywhere else in
  // that company's family.
  claim every pairing: Pairing {
    if @brings_together(people, pairing)
        and @families.are_related(pairing.company, pairing.traded)
        and not @knows(pairing.trader, pairing.deal) {
      result.verdict is not :free
    }
  }

  // **No needless refusals.** A refusal always has such an insider, and such a trader who isn't
  // one.
  claim if result.verdict is :refused {
    any deal: Deal, company: Company, trader: Person {
      people.has(trader)
        and not @knows(trader, deal)
        and @restricts(deal, company)
        and (any knower in people { @knows(knower, deal) })
        and (any traded: Company {
          @trades(trader, traded) and @families.is_under(traded, company)
        })
    }
  }

  // **No needless chaperones.** People talk freely unless one of them knows of a deal, and another
  // trades in the family of one of its companies.
  claim if result.verdict is not :free {
    any pairing: Pairing {
      @brings_together(people, pairing) and @families.are_related(pairing.company, pairing.traded)
    }
  }

  secrets = @secrets_among(people)
  if secrets.is_empty() { return Judgment { verdict: :free, grounds: [] } }
  desks = @desks_of(people, edit cache)
  verdict = wall.judge(secrets, desks)
  proof @verdicts_agree(people, secrets, desks)
  prove every id: RecordId {
    if verdict is not :free {
      @is_ground(people, verdict, id)
        == any desk in desks { @clash_cites(verdict, secrets, desk, id) }
    }
  } by {
    @grounds_agree(people, verdict, secrets, desks, id)
  }

  Judgment { verdict, grounds: @grounds_for(verdict, secrets, desks) }
}

// Whether entering a fact could change the judgment on these people. This reads no coverage, so it
// costs little however much they trade.
pub fn Books.could_affect(self, fact: Fact, people: [Person]) -> Bool {
  claim result == @bears_on(fact, people)

  match fact {
    :company(_) => false
    :advises(person, _) | :crossed(person, _) | :covers(person, _) | :uncovers(person, _) =>
      people.has(person)
    :deal(deal, _) | :closed(deal) => people.any(person => @insiders.has((person, deal)))
    :owns(parent, subsidiary) | :disowns(parent, subsidiary) =>
      @knows_of_family(people, parent) or @knows_of_family(people, subsidiary)
  }
}

fn Books.knows_of_family(self, people: [Person], relative: Company) -> Bool {
  claim result == @has_secret_in_family(people, relative)

  owners = @families.lineage(relative)
  head = owners[owners.size - 1]
  @deals_known_to(people).any(deal => @restricts_under(deal, head))
}

fn Books.restricts_under(self, deal: Deal, owner: Company) -> Bool {
  claim result == any company: Company {
    @restricts(deal, company) and @families.is_under(company, owner)
  }

  @deal_file(deal).companies.keys().any(company => @families.lineage(company).has(owner))
}

fn Books.secrets_among(self, people: [Person]) -> List<Secret> {
  claim @are_secrets_of(people, result)

  @deals_known_to(people).flat_map(deal => @secrets_of(deal, people))
}

fn Books.deals_known_to(self, people: [Person]) -> List<Deal> {
  claim every knower in people {
    every deal: Deal {
      if @knows(knower, deal) { result.has(deal) }
    }
  }

  claim every deal in result {
    any knower in people { @knows(knower, deal) }
  }

  var deals = Set<Deal>()
  for person in people {
    for (_, deal) in @insiders.all().under(person).keys() { deals.add(deal) }
  }

  deals.keys()
}

fn Books.secrets_of(self, deal: Deal, people: [Person]) -> List<Secret> {
  claim every secret in result { @is_secret_of(people, secret) }
  claim every company: Company {
    if @restricts(deal, company) {
      any secret in result { secret.deal == deal and secret.lineage[0] == company }
    }
  }

  insiders = people.filter(person => @insiders.has((person, deal)))
  companies = @deal_file(deal).companies.keys()
  companies.map(company => Secret { deal, lineage: @families.lineage(company), insiders })
}

fn Books.desks_of(self, people: [Person], edit cache: DeskCache) -> List<Desk> {
  proved require @matches(cache)
  claim @matches(cache) and @are_desks_of(people, result)

  cache.make_room(people)
  var desks = List<Desk>()
  for person in people {
    is_new = not cache.desks.has(person)
    desk = copy cache.desks.get_or_insert_by(person, () => @desk_of(person))
    if is_new { cache.bytes += desk.rough_bytes() }
    desks.push(desk)
  }

  desks
}

fn Books.desk_of(self, trader: Person) -> Desk {
  claim result.trader == trader and @is_desk(result)

  var reach = Reach()
  keys = @coverage.all().under(trader).keys()
  prove every traded: Company { @trades(trader, traded) == keys.has((trader, traded)) }
  prove every key in keys { key.0 == trader and @trades(trader, key.1) }
  for done, (_, company) in keys {
    invariant every owner: Company {
      reach.has(owner) == any i in 0..done { @families.is_under(keys[i].1, owner) }
    }

    invariant every owner: Company, traded: Company {
      reaches(reach, owner, traded)
        == (@families.is_under(traded, owner) and any i in 0..done { keys[i].1 == traded })
    }

    add_to_reach(edit reach, @families.lineage(company))
  }

  Desk { trader, reach: Frozen.of(reach) }
}

fn add_to_reach(edit reach: Reach, lineage: Lineage) {
  claim every owner: Company {
    reach.has(owner) == ((old reach).has(owner) or lineage.has(owner))
  }

  claim every owner: Company, traded: Company {
    reaches(reach, owner, traded)
      == (reaches(old reach, owner, traded) or (traded == lineage[0] and lineage.has(owner)))
  }

  for done, owner in lineage {
    invariant every other: Company {
      reach.has(other) == ((old reach).has(other) or lineage[..done].has(other))
    }

    invariant every other: Company, traded: Company {
      reaches(reach, other, traded)
        == (reaches(old reach, other, traded)
          or (traded == lineage[0] and lineage[..done].has(other)))
    }

    reach.get_or_insert(owner, []).push(lineage[0])
  }
}

// ## Deals

fn Books.deal_file(self, deal: Deal) -> DealFile {
  @deals.get(deal) else panic("an insider's deal is on record")
}

fn Books.open_deal(self, deal: Deal) -> DealFile {
  file = @deals.get(deal) else fail Rejection.no_deal
  if file.is_closed { fail Rejection.closed }
  file
}

fn Books.restrict(edit self, deal: Deal, company: Company, record: RecordId) {
  @families.check_known(company)
  var file = if @deals.has(deal) { @open_deal(deal) } else { DealFile {} }
  if file.companies.has(company) { fail Rejection.exists }
  if file.companies.size >= max_companies_per_deal { fail Rejection.limit }
  file.companies[company] = record
  @deals.put(deal, file)
}

fn Books.add_insider(edit self, person: Person, deal: Deal, record: RecordId) {
  _ = @open_deal(deal)
  if @insiders.has((person, deal)) { fail Rejection.exists }
  if @insiders.count_under(person) >= max_deals_per_person { fail Rejection.limit }
  @insiders.insert((person, deal), record)
}

// The deal's row stays, so that its name always means this deal.
fn Books.close(edit self, deal: Deal) {
  claim if succeeds {
    every person: Person { not @knows(person, deal) }
  }

  @deals.put(deal, DealFile { ..@open_deal(deal), is_closed: true })
  keys = @insiders.all_with_key(it => it.deal, deal).keys()
  prove every key: (Person, Deal) {
    keys.has(key) == (key.1 == deal and @insiders.row(key) is not none)
  }

  for done, key in keys {
    invariant every other: (Person, Deal) {
      @insiders.row(other)
        == if keys[..done].has(other) { none } else { (old @insiders).row(other) }
    }

    @insiders.remove(key)
  }
}

// ## Coverage

fn Books.add_coverage(edit self, person: Person, company: Company, record: RecordId) {
  @families.check_known(company)
  if @coverage.has((person, company)) { fail Rejection.exists }
  if @coverage.count_under(person) >= max_coverage_per_person { fail Rejection.limit }
  @coverage.insert((person, company), record)
}

fn Books.remove_coverage(edit self, person: Person, company: Company) {
  if not @coverage.has((person, company)) { fail Rejection.missing }
  @coverage.remove((person, company))
}
