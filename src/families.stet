// The companies, and which of them owns which. Each has at most one parent, so a family is a tree.
part proofs/families

import server/store
import ./names { Company, RecordId }
import ./rejection { Rejection }

const max_generations = 32

data Ownership { parent: Company, record: RecordId }
data OwnershipIndexes { parent: store.Index<Company> }

OwnershipIndexes is store.Indexes<Company, Ownership> {
  fn add_keys(edit self, _subsidiary: Company, ownership: Ownership) {
    @parent.add(ownership.parent)
  }
}

pub type Families {
  companies: store.Table<Company, RecordId> = store.Table(),
  owners: store.Table<Company, Ownership, store.InMemory, OwnershipIndexes> = store.Table(),
}

pub Families is store.Tables

pub fn Families.new() -> Families { Families {} }

// A company, then its parent, and so on up to the head of its family.
pub type Lineage = List<Company> where it.size > 0

pub spec fn Families.parent_of(self, company: Company) -> Company? { @owners.row(company)?.parent }

pub spec fn Families.listing(self, company: Company) -> RecordId? { @companies.row(company) }

pub spec fn Families.link_record(self, parent: Company, subsidiary: Company) -> RecordId? {
  if @parent_of(subsidiary) == parent { @owners.row(subsidiary)?.record } else { none }
}

pub spec fn Families.has_links_of(self, other: Families) -> Bool {
  identical(@owners, other.owners)
}

// Whether a company is `owner` itself, or its subsidiary at any remove.
pub spec fn Families.is_under(self, company: Company, owner: Company) -> Bool {
  claim if company == owner { result } by {
    is_above(@owners.contents(), company, Steps { count: 0 }, owner)
  }

  leads_to(@owners.contents(), company, owner)
}

pub spec fn Families.are_related(self, first: Company, second: Company) -> Bool {
  any owner: Company { @is_under(first, owner) and @is_under(second, owner) }
}

// Whether a record is one of the links on the path between two companies. A company's link to its
// parent is on that path if just one of the two is under that company.
pub spec fn Families.is_link_between(self, first: Company, second: Company, id: RecordId) -> Bool {
  any company: Company {
    @owners.row(company)?.record == id and @is_under(first, company) != @is_under(second, company)
  }
}

// Whether a list has its first company and each owner above it, once each, and nothing else.
pub spec fn Families.is_lineage(self, line: Lineage) -> Bool {
  every owner: Company {
    line.count_of(owner) == if @is_under(line[0], owner) { 1 } else { 0 }
  }
}

type Owners = SpecMap<Company, Ownership>
spec data Steps { count: Int }

spec fn leads_to(owners: Owners, company: Company, owner: Company) -> Bool {
  opaque
  any steps: Steps {
    steps.count >= 0 and owner_above(owners, company, steps.count) == owner
  }
}

spec fn owner_above(owners: Owners, company: Company, steps: Int) -> Company? {
  if steps <= 0 { return company }
  owners.get(try owner_above(owners, company, steps - 1))?.parent
}

pub fn Families.lineage(self, company: Company) -> Lineage {
  // **Subsidiaries.** No owner is left out, however far up it is, and nobody else is listed.
  claim result[0] == company
  claim every i in 1..result.size { @parent_of(result[i - 1]) == result[i] }
  claim @parent_of(result[result.size - 1]) is none
  claim every owner: Company { result.has(owner) == @is_under(company, owner) }
  claim @is_lineage(result)

  // Two companies are related exactly when they have the same head.
  claim every other: Company {
    @are_related(company, other) == @is_under(other, result[result.size - 1])
  }

  var line: List<Company> = [company]
  while @owners.get(line[line.size - 1]) is some(ownership) { line.push(ownership.parent) }
  proof lists_every_owner(@owners.contents(), line)
  proof has_no_repeats(@owners.contents(), line)
  prove every other: Company, owner: Company {
    if @is_under(company, owner) and @is_under(other, owner) {
      @is_under(other, line[line.size - 1])
    }
  } by {
    shares_head(@owners.contents(), line, other, owner)
  }

  line
}

// The ownership records on the paths between some companies of one family. A company's link to its
// parent is on such a path if some of them are under that company, and some aren't.
pub fn Families.links_joining(self, lineages: [Lineage]) -> List<RecordId> {
  proved require every lineage in lineages { @is_lineage(lineage) }
  claim every id: RecordId {
    result.has(id) == any first in lineages {
      any second in lineages { @is_link_between(first[0], second[0], id) }
    }
  }

  counts = count_companies(lineages)
  var links = List<RecordId>()
  for company, count in counts {
    invariant every id: RecordId {
      links.has(id) == any other: Company {
        counts.has(other)
          and not _rest.has(other)
          and counts.get(other) != lineages.size
          and @owners.row(other)?.record == id
      }
    }

    if count == lineages.size { continue }
    links.push(
      @owners.get(company)?.record else panic("the head of the family is in every lineage")
    )
  }

  prove every company: Company {
    (counts.has(company) and counts.get(company) != lineages.size)
      == ((any first in lineages { @is_under(first[0], company) })
        and (any second in lineages { not @is_under(second[0], company) }))
  }

  links
}

fn count_companies(lineages: [Lineage]) -> Map<Company, Int> {
  claim every company: Company { has_count(result, company, times_in(lineages, company)) }

  var counts = Map<Company, Int>()
  for done, lineage in lineages {
    for at, company in lineage {
      invariant every other: Company {
        has_count(counts, other, times_in(lineages[..done], other) + lineage[..at].count_of(other))
      }

      counts.increment(company)
    }
  }

  counts
}

// A misspelled company would match nothing, and so escape the wall. So each has to be added first.
pub fn Families.check_known(self, company: Company) {
  if not @companies.has(company) { fail Rejection.no_company }
}

pub fn Families.add(edit self, company: Company, record: RecordId) {
  if @companies.has(company) { fail Rejection.exists }
  @companies.insert(company, record)
}

pub fn Families.link(edit self, parent: Company, subsidiary: Company, record: RecordId) {
  @check_known(parent)
  @check_known(subsidiary)

  // Replacing a parent would lift its restrictions without anyone's having asked for that.
  if @owners.has(subsidiary) { fail Rejection.owned }
  above = @lineage(parent)
  if above.has(subsidiary) { fail Rejection.cycle }
  if above.size + @generations_from(subsidiary) > max_generations { fail Rejection.limit }
  @owners.insert(subsidiary, Ownership { parent, record })
}

pub fn Families.unlink(edit self, parent: Company, subsidiary: Company) {
  if @owners.get(subsidiary)?.parent != parent { fail Rejection.missing }
  @owners.remove(subsidiary)
}

// Counts the company itself as one.
fn Families.generations_from(self, company: Company) -> Int {
  var generation: List<Company> = [company], count = 0
  while not generation.is_empty() {
    generation = generation.flat_map(owner => @owners.all_with_key(it => it.parent, owner).keys())
    count += 1
  }

  count
}
