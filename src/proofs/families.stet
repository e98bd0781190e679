// Lemmas that tie the lists which `lineage` builds to `is_under`.
part of families

spec fn is_chain(owners: Owners, line: [Company]) -> Bool {
  line.size > 0
    and (every i in 1..line.size { owners.get(line[i - 1])?.parent == line[i] })
    and owners.get(line[line.size - 1]) is none
}

proof fn follows_line(owners: Owners, line: [Company], start: Int, steps: Int) {
  require is_chain(owners, line), 0 <= start < line.size, steps >= 0
  claim owner_above(owners, line[start], steps) == line.get(start + steps)

  if steps > 0 { follows_line(owners, line, start, steps - 1) }
}

proof fn is_above(owners: Owners, company: Company, steps: Steps, owner: Company) {
  require steps.count >= 0, owner_above(owners, company, steps.count) == owner
  claim leads_to(owners, company, owner)
}

proof fn lists_every_owner(owners: Owners, line: [Company]) {
  require is_chain(owners, line)
  claim every owner: Company { line.has(owner) == leads_to(owners, line[0], owner) }

  prove every i in 0..line.size { leads_to(owners, line[0], line[i]) } by {
    follows_line(owners, line, 0, i)
  }
}

proof fn leads_further(owners: Owners, company: Company, owner: Company, parent: Company) {
  require leads_to(owners, company, owner), owners.get(owner)?.parent == parent
  claim leads_to(owners, company, parent)

  prove every steps: Steps {
    if steps.count >= 0 and owner_above(owners, company, steps.count) == owner {
      leads_to(owners, company, parent)
    }
  } by {
    is_above(owners, company, Steps { count: steps.count + 1 }, parent)
  }
}

proof fn leads_to_head(owners: Owners, line: [Company], other: Company, at: Int) {
  require is_chain(owners, line), 0 <= at < line.size, leads_to(owners, other, line[at])
  claim leads_to(owners, other, line[line.size - 1])
  decreases line.size - at

  if at + 1 < line.size {
    leads_further(owners, other, line[at], line[at + 1])
    leads_to_head(owners, line, other, at + 1)
  }
}

proof fn shares_head(owners: Owners, line: [Company], other: Company, owner: Company) {
  require is_chain(owners, line), line.has(owner), leads_to(owners, other, owner)
  claim leads_to(owners, other, line[line.size - 1])

  if line.find(owner) is some(at) { leads_to_head(owners, line, other, at) }
}

// If a company came twice, the chain would go round for ever, and so would have no head.
proof fn has_no_repeats(owners: Owners, line: [Company]) {
  require is_chain(owners, line)
  claim every company: Company { line.count_of(company) <= 1 }

  prove every later in 0..line.size {
    every earlier in 0..later { line[earlier] != line[later] }
  } by {
    // The same number of steps would lead past the head from one place, and not from the other.
    follows_line(owners, line, earlier, line.size - later)
    follows_line(owners, line, later, line.size - later)
  }
}

// `Map.increment` stops at the largest Int.
spec fn has_count(counts: Map<Company, Int>, company: Company, times: Int) -> Bool {
  if times == 0 {
    not counts.has(company)
  } else {
    times > 0 and counts.get(company) == min(times, Int.max_value())
  }
}

spec fn times_in(lineages: [Lineage], company: Company) -> Int {
  lineages.sum(lineage => lineage.count_of(company))
}

// A link on the path between two companies is also on any roundabout way between them.
pub proof fn Families.detours(
  self,
  first: Company,
  by_way: Company,
  then: Company,
  last: Company,
  id: RecordId,
) {
  require @is_link_between(first, last, id)
  claim @is_link_between(first, by_way, id)
    or @is_link_between(by_way, then, id)
    or @is_link_between(then, last, id)
  claim @is_link_between(first, by_way, id) == @is_link_between(by_way, first, id)
  claim @is_link_between(by_way, then, id) == @is_link_between(then, by_way, id)
  claim @is_link_between(then, last, id) == @is_link_between(last, then, id)
  claim not @is_link_between(by_way, by_way, id)
}
