// Judges a group of people by the records in force.
part of books

// `grounds` are the records that call for the verdict, in order. A free call needs none.
pub data Judgment { verdict: Verdict, grounds: List<RecordId> }

// A desk is slow to make, and a trader may be in thousands of rooms. So while the books stay the
// same, pass each judgment the same cache. A desk can take megabytes, so once the cache is over
// `max_bytes`, it keeps only the desks of those who are being judged.
pub type DeskCache { max_bytes: Int, bytes: Int = 0, desks: Map<Person, Desk> = Map() }

pub fn DeskCache.new(max_bytes: Int = 0) -> DeskCache { DeskCache { max_bytes } }

pub fn Books.judge(self, people: [Person], edit cache: DeskCache) -> Judgment {
  proved require @matches(cache)
  claim @matches(cache)

  // **Verdicts.** The verdict is the one that the records in force call for.
  claim result.verdict == @due_verdict(people)

  // **Grounds.** They're exactly the records behind that verdict.
  claim @calls_for(people, result)

  secrets = @secrets_among(people)
  if secrets.is_empty() { return Judgment { verdict: :free, grounds: [] } }
  desks = @desks_of(people, edit cache)
  verdict = wall.judge(secrets, desks)
  proof @verdicts_agree(people, secrets, desks)
  prove every id: RecordId {
    if verdict is not :free {
      @is_ground(people, verdict, id)
        == any desk in desks { @clash_cites(verdict, secrets, desk, id) }
    }
  } by {
    @grounds_agree(people, verdict, secrets, desks, id)
  }

  Judgment { verdict, grounds: @grounds_for(verdict, secrets, desks) }
}

// ## What they know

fn Books.secrets_among(self, people: [Person]) -> List<Secret> {
  claim @are_secrets_of(people, result)

  @deals_known_to(people).flat_map(deal => @secrets_of(deal, people))
}

fn Books.deals_known_to(self, people: [Person]) -> List<Deal> {
  claim every knower in people {
    every deal: Deal {
      if @knows(knower, deal) { result.has(deal) }
    }
  }

  claim every deal in result {
    any knower in people { @knows(knower, deal) }
  }

  var deals = Set<Deal>()
  for person in people {
    for (_, deal) in @insiders.all().under(person).keys() { deals.add(deal) }
  }

  deals.keys()
}

fn Books.secrets_of(self, deal: Deal, people: [Person]) -> List<Secret> {
  claim every secret in result { @is_secret_of(people, secret) }
  claim every company: Company {
    if @restricts(deal, company) {
      any secret in result { secret.deal == deal and secret.lineage[0] == company }
    }
  }

  insiders = people.filter(person => @insiders.has((person, deal)))
  companies = @deal_file(deal).companies.keys()
  companies.map(company => Secret { deal, lineage: @families.lineage(company), insiders })
}

// ## What they trade

fn Books.desks_of(self, people: [Person], edit cache: DeskCache) -> List<Desk> {
  proved require @matches(cache)
  claim @matches(cache) and @are_desks_of(people, result)

  cache.make_room(people)
  var desks = List<Desk>()
  for person in people {
    is_new = not cache.desks.has(person)
    desk = copy cache.desks.get_or_insert_by(person, () => @desk_of(person))
    if is_new { cache.bytes += desk.rough_bytes() }
    desks.push(desk)
  }

  desks
}

fn DeskCache.make_room(edit self, people: [Person]) {
  if @bytes <= @max_bytes { return }
  @desks.retain((trader, _) => people.has(trader))
  @bytes = @desks.values().sum(desk => desk.rough_bytes())
}

fn Books.desk_of(self, trader: Person) -> Desk {
  claim result.trader == trader and @is_desk(result)

  var reach = Reach()
  keys = @coverage.all().under(trader).keys()
  prove every traded: Company { @trades(trader, traded) == keys.has((trader, traded)) }
  prove every key in keys { key.0 == trader and @trades(trader, key.1) }
  for done, (_, company) in keys {
    invariant every owner: Company {
      reach.has(owner) == any i in 0..done { @families.is_under(keys[i].1, owner) }
    }

    invariant every owner: Company, traded: Company {
      reaches(reach, owner, traded)
        == (@families.is_under(traded, owner) and any i in 0..done { keys[i].1 == traded })
    }

    add_to_reach(edit reach, @families.lineage(company))
  }

  Desk { trader, reach: Frozen.of(reach) }
}

fn add_to_reach(edit reach: Reach, lineage: Lineage) {
  claim every owner: Company {
    reach.has(owner) == ((old reach).has(owner) or lineage.has(owner))
  }

  claim every owner: Company, traded: Company {
    reaches(reach, owner, traded)
      == (reaches(old reach, owner, traded) or (traded == lineage[0] and lineage.has(owner)))
  }

  for done, owner in lineage {
    invariant every other: Company {
      reach.has(other) == ((old reach).has(other) or lineage[..done].has(other))
    }

    invariant every other: Company, traded: Company {
      reaches(reach, other, traded)
        == (reaches(old reach, other, traded)
          or (traded == lineage[0] and lineage[..done].has(other)))
    }

    reach.get_or_insert(owner, []).push(lineage[0])
  }
}

// ## Which records matter to them

// Whether entering a fact could change the judgment on these people. This reads no coverage, so it
// costs little however much they trade.
pub fn Books.could_affect(self, fact: Fact, people: [Person]) -> Bool {
  claim result == @bears_on(fact, people)

  match fact {
    :company(_) => false
    :advises(person, _) | :crossed(person, _) | :covers(person, _) | :uncovers(person, _) =>
      people.has(person)
    :deal(deal, _) | :closed(deal) => people.any(person => @insiders.has((person, deal)))
    :owns(parent, subsidiary) | :disowns(parent, subsidiary) =>
      @knows_of_family(people, parent) or @knows_of_family(people, subsidiary)
  }
}

fn Books.knows_of_family(self, people: [Person], relative: Company) -> Bool {
  claim result == @has_secret_in_family(people, relative)

  owners = @families.lineage(relative)
  head = owners[owners.size - 1]
  @deals_known_to(people).any(deal => @restricts_under(deal, head))
}

fn Books.restricts_under(self, deal: Deal, owner: Company) -> Bool {
  claim result == any company: Company {
    @restricts(deal, company) and @families.is_under(company, owner)
  }

  @deal_file(deal).companies.keys().any(company => @families.lineage(company).has(owner))
}
