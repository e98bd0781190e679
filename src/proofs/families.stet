// Lemmas that tie the list which `lineage` builds to `is_under`.
part of families

spec fn is_lineage(owners: Owners, line: [Company]) -> Bool {
  line.size > 0
    and (every i in 1..line.size { owners.get(line[i - 1])?.parent == line[i] })
    and owners.get(line[line.size - 1]) is none
}

proof fn follows_line(owners: Owners, line: [Company], start: Int, steps: Int) {
  require is_lineage(owners, line), 0 <= start < line.size, steps >= 0
  claim owner_above(owners, line[start], steps) == line.get(start + steps)

  if steps > 0 { follows_line(owners, line, start, steps - 1) }
}

proof fn is_above(owners: Owners, company: Company, steps: Steps, owner: Company) {
  require steps.count >= 0, owner_above(owners, company, steps.count) == owner
  claim leads_to(owners, company, owner)
}

proof fn lists_every_owner(owners: Owners, line: [Company]) {
  require is_lineage(owners, line)
  claim every owner: Company { line.has(owner) == leads_to(owners, line[0], owner) }

  prove every i in 0..line.size { leads_to(owners, line[0], line[i]) } by {
    follows_line(owners, line, 0, i)
    is_above(owners, line[0], Steps { count: i }, line[i])
  }

  prove every steps: Steps {
    if steps.count >= 0 {
      owner_above(owners, line[0], steps.count) == line.get(steps.count)
    }
  } by {
    follows_line(owners, line, 0, steps.count)
  }
}

proof fn leads_further(owners: Owners, company: Company, owner: Company, parent: Company) {
  require leads_to(owners, company, owner), owners.get(owner)?.parent == parent
  claim leads_to(owners, company, parent)

  prove every steps: Steps {
    if steps.count >= 0 and owner_above(owners, company, steps.count) == owner {
      leads_to(owners, company, parent)
    }
  } by {
    is_above(owners, company, Steps { count: steps.count + 1 }, parent)
  }
}

proof fn leads_to_head(owners: Owners, line: [Company], other: Company, at: Int) {
  require is_lineage(owners, line), 0 <= at < line.size, leads_to(owners, other, line[at])
  claim leads_to(owners, other, line[line.size - 1])
  decreases line.size - at

  if at + 1 < line.size {
    leads_further(owners, other, line[at], line[at + 1])
    leads_to_head(owners, line, other, at + 1)
  }
}

proof fn shares_head(owners: Owners, line: [Company], other: Company, owner: Company) {
  require is_lineage(owners, line), line.has(owner), leads_to(owners, other, owner)
  claim leads_to(owners, other, line[line.size - 1])

  if line.find(owner) is some(at) { leads_to_head(owners, line, other, at) }
}
