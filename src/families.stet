// The companies, and which of them owns which. Each has at most one parent, so a family is a tree.
part proofs/families

import server/store
import ./names { Company, RecordId }
import ./rejection { Rejection }

const max_generations = 32

data Ownership { parent: Company, record: RecordId }
data OwnershipIndexes { parent: store.Index<Company> }

OwnershipIndexes is store.Indexes<Company, Ownership> {
  fn add_keys(edit self, _subsidiary: Company, ownership: Ownership) {
    @parent.add(ownership.parent)
  }
}

pub type Families {
  companies: store.Table<Company, RecordId> = store.Table(),
  owners: store.Table<Company, Ownership, store.InMemory, OwnershipIndexes> = store.Table(),
}

pub Families is store.Tables

pub fn Families.new() -> Families { Families {} }

// A company, then its parent, and so on up to the head of its family.
pub type Lineage = List<Company> where it.size > 0

pub spec fn Families.parent_of(self, company: Company) -> Company? { @owners.row(company)?.parent }

// Whether a company is `owner` itself, or its subsidiary at any remove.
pub spec fn Families.is_under(self, company: Company, owner: Company) -> Bool {
  claim if company == owner { result } by {
    is_above(@owners.contents(), company, Steps { count: 0 }, owner)
  }

  leads_to(@owners.contents(), company, owner)
}

pub spec fn Families.are_related(self, first: Company, second: Company) -> Bool {
  any owner: Company { @is_under(first, owner) and @is_under(second, owner) }
}

type Owners = SpecMap<Company, Ownership>
spec data Steps { count: Int }

spec fn leads_to(owners: Owners, company: Company, owner: Company) -> Bool {
  opaque
  any steps: Steps {
    steps.count >= 0 and owner_above(owners, company, steps.count) == owner
  }
}

spec fn owner_above(owners: Owners, company: Company, steps: Int) -> Company? {
  if steps <= 0 { return company }
  owners.get(try owner_above(owners, company, steps - 1))?.parent
}

pub fn Families.lineage(self, company: Company) -> Lineage {
  // **Subsidiaries.** No owner is left out, however far up it is, and nobody else is listed.
  claim result[0] == company
  claim every i in 1..result.size { @parent_of(result[i - 1]) == result[i] }
  claim @parent_of(result[result.size - 1]) is none
  claim every owner: Company { result.has(owner) == @is_under(company, owner) }

  // Two companies are related exactly when they have the same head.
  claim every other: Company {
    @are_related(company, other) == @is_under(other, result[result.size - 1])
  }

  var line: List<Company> = [company]
  while @owners.get(line[line.size - 1]) is some(ownership) { line.push(ownership.parent) }
  proof lists_every_owner(@owners.contents(), line)
  prove every other: Company, owner: Company {
    if @is_under(company, owner) and @is_under(other, owner) {
      @is_under(other, line[line.size - 1])
    }
  } by {
    shares_head(@owners.contents(), line, other, owner)
  }

  line
}

// The ownership records on the paths between some companies of one family. A company's link to its
// parent is on such a path if some of them are under that company, and some aren't.
pub fn Families.links_joining(self, lineages: [Lineage]) -> List<RecordId> {
  var counts = Map<Company, Int>()
  for lineage in lineages {
    for company in lineage { counts.increment(company) }
  }

  counts.filter_map((company, count) => {
    if count == lineages.size { return none }
    @owners.get(company)?.record else panic("the head of the family is in every lineage")
  })
}

// A misspelled company would match nothing, and so escape the wall. So each has to be added first.
pub fn Families.check_known(self, company: Company) {
  if not @companies.has(company) { fail Rejection.no_company }
}

pub fn Families.add(edit self, company: Company, record: RecordId) {
  if @companies.has(company) { fail Rejection.exists }
  @companies.insert(company, record)
}

pub fn Families.link(edit self, parent: Company, subsidiary: Company, record: RecordId) {
  @check_known(parent)
  @check_known(subsidiary)

  // Replacing a parent would lift its restrictions without anyone's having asked for that.
  if @owners.has(subsidiary) { fail Rejection.owned }
  above = @lineage(parent)
  if above.has(subsidiary) { fail Rejection.cycle }
  if above.size + @generations_from(subsidiary) > max_generations { fail Rejection.limit }
  @owners.insert(subsidiary, Ownership { parent, record })
}

pub fn Families.unlink(edit self, parent: Company, subsidiary: Company) {
  if @owners.get(subsidiary)?.parent != parent { fail Rejection.missing }
  @owners.remove(subsidiary)
}

// Counts the company itself as one.
fn Families.generations_from(self, company: Company) -> Int {
  var generation: List<Company> = [company], count = 0
  while not generation.is_empty() {
    generation = generation.flat_map(owner => @owners.all_with_key(it => it.parent, owner).keys())
    count += 1
  }

  count
}
