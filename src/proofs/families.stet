// Lemmas that tie the lists which `lineage` builds to `is_under`.
part of families

spec fn is_chain(owners: Owners, line: [Company]) -> Bool {
  line.size > 0
    and (every i in 1..line.size { owners.get(line[i - 1])?.parent == line[i] })
    and owners.get(line[line.size - 1]) is none
}

proof fn follows_line(owners: Owners, line: [Company], start: Int, steps: Int) {
  require is_chain(owners, line), 0 <= start < line.size, steps >= 0
  claim owner_above(owners, line[start], steps) == line.get(start + steps)

  if steps > 0 { follows_line(owners, line, start, steps - 1) }
}

proof fn is_above(owners: Owners, company: Company, steps: Steps, owner: Company) {
  require steps.count >= 0, owner_above(owners, company, steps.count) == owner
  claim leads_to(owners, company, owner)
}

proof fn lists_every_owner(owners: Owners, line: [Company]) {
  require is_chain(owners, line)
  claim every owner: Company { line.has(owner) == leads_to(owners, line[0], owner) }

  prove every i in 0..line.size { leads_to(owners, line[0], line[i]) } by {
    follows_line(owners, line, 0, i)
  }
}

proof fn leads_further(owners: Owners, company: Company, owner: Company, parent: Company) {
  require leads_to(owners, company, owner), owners.get(owner)?.parent == parent
  claim leads_to(owners, company, parent)

  prove every steps: Steps {
    if steps.count >= 0 and owner_above(owners, company, steps.count) == owner {
      leads_to(owners, company, parent)
    }
  } by {
    is_above(owners, company, Steps { count: steps.count + 1 }, parent)
  }
}

proof fn leads_to_head(owners: Owners, line: [Company], other: Company, at: Int) {
  require is_chain(owners, line), 0 <= at < line.size, leads_to(owners, other, line[at])
  claim leads_to(owners, other, line[line.size - 1])
  decreases line.size - at

  if at + 1 < line.size {
    leads_further(owners, other, line[at], line[at + 1])
    leads_to_head(owners, line, other, at + 1)
  }
}

proof fn shares_head(owners: Owners, line: [Company], other: Company, owner: Company) {
  require is_chain(owners, line), line.has(owner), leads_to(owners, other, owner)
  claim leads_to(owners, other, line[line.size - 1])

  if line.find(owner) is some(at) { leads_to_head(owners, line, other, at) }
}

// If a company came twice, the chain would go round for ever, and so would have no head.
proof fn has_no_repeats(owners: Owners, line: [Company]) {
  require is_chain(owners, line)
  claim every company: Company { line.count_of(company) <= 1 }

  prove every later in 0..line.size {
    every earlier in 0..later { line[earlier] != line[later] }
  } by {
    // The same number of steps would lead past the head from one place, and not from the other.
    follows_line(owners, line, earlier, line.size - later)
    follows_line(owners, line, later, line.size - later)
  }
}

// `Map.increment` stops at the largest Int.
spec fn has_count(counts: Map<Company, Int>, company: Company, times: Int) -> Bool {
  if times == 0 {
    not counts.has(company)
  } else {
    times > 0 and counts.get(company) == min(times, Int.max_value())
  }
}

spec fn times_in(lineages: [Lineage], company: Company) -> Int {
  lineages.sum(lineage => lineage.count_of(company))
}

// A link on the path between two companies is also on any roundabout way between them.
pub proof fn Families.detours(
  self,
  first: Company,
  by_way: Company,
  then: Company,
  last: Company,
  id: RecordId,
) {
  require @is_link_between(first, last, id)
  claim @is_link_between(first, by_way, id)
    or @is_link_between(by_way, then, id)
    or @is_link_between(then, last, id)
  claim @is_link_between(first, by_way, id) == @is_link_between(by_way, first, id)
  claim @is_link_between(by_way, then, id) == @is_link_between(then, by_way, id)
  claim @is_link_between(then, last, id) == @is_link_between(last, then, id)
  claim not @is_link_between(by_way, by_way, id)
}

// ## Changing one link

proof fn adds_steps(owners: Owners, company: Company, first: Int, more: Int, by_way: Company) {
  require first >= 0, more >= 0, owner_above(owners, company, first) == by_way
  claim owner_above(owners, company, first + more) == owner_above(owners, by_way, more)

  if more > 0 { adds_steps(owners, company, first, more - 1, by_way) }
}

// Of two owners of one company, one is above the other.
proof fn is_in_line(owners: Owners, company: Company, first: Company, second: Company) {
  require leads_to(owners, company, first)
  claim if leads_to(owners, first, second) { leads_to(owners, company, second) }
  claim if leads_to(owners, company, second) {
    leads_to(owners, first, second) or leads_to(owners, second, first)
  }

  prove every near: Steps, far: Steps {
    if near.count >= 0 and far.count >= 0 and owner_above(owners, company, near.count) == first {
      (if owner_above(owners, first, far.count) == second { leads_to(owners, company, second) })
        and (if owner_above(owners, company, far.count) == second {
          leads_to(owners, first, second) or leads_to(owners, second, first)
        })
    }
  } by {
    adds_steps(owners, company, near.count, far.count, first)

    if owner_above(owners, company, far.count) == second {
      if near.count <= far.count {
        adds_steps(owners, company, near.count, far.count - near.count, first)
      } else {
        adds_steps(owners, company, far.count, near.count - far.count, second)
      }
    }
  }
}

// Whether the only difference is that a subsidiary now has this parent, or has none.
spec fn is_relinked(now: Owners, was: Owners, parent: Company, subsidiary: Company) -> Bool {
  (now.get(subsidiary) is none or now.get(subsidiary)?.parent == parent)
    and every other: Company { other == subsidiary or now.get(other) == was.get(other) }
}

pub spec fn Families.has_relinked(
  self,
  was: Families,
  parent: Company,
  subsidiary: Company,
) -> Bool {
  is_relinked(@owners.contents(), was.owners.contents(), parent, subsidiary)
}

// A company that isn't under the subsidiary keeps its owners.
proof fn keeps_owners(
  now: Owners,
  was: Owners,
  parent: Company,
  subsidiary: Company,
  company: Company,
) {
  require is_relinked(now, was, parent, subsidiary), not leads_to(was, company, subsidiary)
  claim every owner: Company {
    leads_to(now, company, owner) == leads_to(was, company, owner)
  }
}

// An owner that isn't above the parent gains no company.
proof fn gains_none(
  now: Owners,
  was: Owners,
  parent: Company,
  subsidiary: Company,
  company: Company,
  steps: Int,
  owner: Company,
) {
  require is_relinked(now, was, parent, subsidiary), not leads_to(was, parent, owner)
  require steps >= 0,
    owner_above(now, company, steps) is some(above) and leads_to(was, above, owner)
  claim leads_to(was, company, owner)
  decreases steps

  if steps > 0
      and owner_above(now, company, steps - 1) is some(below)
      and owner_above(now, company, steps) is some(above) {
    leads_further(was, below, below, above)
    is_in_line(was, below, above, owner)
    gains_none(now, was, parent, subsidiary, company, steps - 1, owner)
  }
}

// Whether two companies are related in the same way, by the same links, as they are in `other`.
pub spec fn Families.relates_alike(
  self,
  other: Families,
  company: Company,
  relative: Company,
) -> Bool {
  @is_under(relative, company) == other.is_under(relative, company)
    and @are_related(company, relative) == other.are_related(company, relative)
    and every id: RecordId {
      if @are_related(company, relative) {
        @is_link_between(company, relative, id) == other.is_link_between(company, relative, id)
      }
    }
}

// A link makes no difference to a company that's related to neither of its ends.
pub proof fn Families.spares(
  self,
  was: Families,
  parent: Company,
  subsidiary: Company,
  company: Company,
  relative: Company,
) {
  require @has_relinked(was, parent, subsidiary)
  require not was.are_related(company, parent), not was.are_related(company, subsidiary)
  claim @relates_alike(was, company, relative)

  spec after = @owners.contents()
  spec before = was.owners.contents()
  keeps_owners(after, before, parent, subsidiary, company)
  if not was.is_under(relative, subsidiary) {
    keeps_owners(after, before, parent, subsidiary, relative)
  } else {
    // The two had no owner in common, and the new link gives them none.
    prove every owner: Company {
      if was.is_under(company, owner) { not was.is_under(relative, owner) }
    } by {
      is_in_line(before, relative, subsidiary, owner)
      is_in_line(before, company, owner, subsidiary)
    }

    prove every owner: Company, steps: Steps {
      if was.is_under(company, owner) and steps.count >= 0 {
        owner_above(after, relative, steps.count) != owner
      }
    } by {
      if owner_above(after, relative, steps.count) == owner {
        prove was.is_under(owner, owner)
        gains_none(after, before, parent, subsidiary, relative, steps.count, owner)
      }
    }
  }
}
