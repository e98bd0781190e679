// Lemmas that tie the code to the definitions in meaning.stet.
part of books

// ## What's in force

// A new record speaks for what it begins, and the older ones for whatever it doesn't end.
proof fn Books.still_follows(self, was: Books, id: RecordId, record: Record) {
  require was.follows_records(), @has_entered(was, id, record)
  claim @follows_records()

  // The steps take the new record and the older ones in turn.
  prove was.records.row(id) is none
  prove every other: RecordId {
    if other != id { @records.row(other) == was.records.row(other) }
  }

  prove every standing: Standing { @still_says(id, standing) == record.fact.begins(standing) }
  prove every standing: Standing, other: RecordId {
    if other != id {
      @still_says(other, standing)
        == (was.still_says(other, standing) and not record.fact.ends(standing))
    }
  }

  prove every standing: Standing { was.source_of(standing) != id }
  prove every standing: Standing, other: RecordId {
    (@source_of(standing) == other) == @still_says(other, standing)
  }
}

// ## Verdicts

spec fn Books.is_secret_of(self, people: [Person], secret: Secret) -> Bool {
  company = secret.lineage[0]
  head = secret.lineage[secret.lineage.size - 1]
  @restricts(secret.deal, company)
    and (every owner: Company {
      secret.lineage.has(owner) == @families.is_under(company, owner)
    })
    and (every other: Company {
      @families.are_related(company, other) == @families.is_under(other, head)
    })
    and every person: Person {
      secret.insiders.has(person) == (people.has(person) and @knows(person, secret.deal))
    }
}

spec fn Books.are_secrets_of(self, people: [Person], secrets: [Secret]) -> Bool {
  (every secret in secrets { @is_secret_of(people, secret) }) and every knower in people {
    every deal: Deal, company: Company {
      if @knows(knower, deal) and @restricts(deal, company) {
        any secret in secrets { secret.deal == deal and secret.lineage[0] == company }
      }
    }
  }
}

spec fn Books.is_desk(self, desk: Desk) -> Bool {
  (every traded: Company, company: Company {
    if @trades(desk.trader, traded) and @families.is_under(traded, company) {
      desk.reach.has(company)
    }
  })
    and every company, _ in desk.reach {
      any traded: Company {
        @trades(desk.trader, traded) and @families.is_under(traded, company)
      }
    }
    and every owner: Company, traded: Company {
      reaches(desk.reach.value, owner, traded) == @trades_under(desk.trader, traded, owner)
    }
}

spec fn reaches(reach: Reach, owner: Company, traded: Company) -> Bool {
  reach.get(owner) is some(trades) and trades.has(traded)
}

// Whether each desk in the cache is the one that these books would make.
pub spec fn Books.matches(self, cache: DeskCache) -> Bool {
  every trader, desk in cache.desks { desk.trader == trader and @is_desk(desk) }
}

spec fn Books.are_desks_of(self, people: [Person], desks: [Desk]) -> Bool {
  desks.size == people.size
    and every i, desk in desks { desk.trader == people[i] and @is_desk(desk) }
}

spec fn pair(secret: Secret, desk: Desk, traded: Company) -> Pairing {
  Pairing { trader: desk.trader, traded, deal: secret.deal, company: secret.lineage[0] }
}

// A secret and a desk stand for the pairings of that secret with each of the desk's trades.
proof fn Books.pairs_agree(self, people: [Person], secret: Secret, desk: Desk) {
  require @is_secret_of(people, secret), @is_desk(desk), people.has(desk.trader)
  claim wall.breaches(secret, desk)
    == any traded: Company { @verdict_for(people, pair(secret, desk, traded)) is :refused }
  claim wall.conflicts(secret, desk) == any traded: Company {
    @verdict_for(people, pair(secret, desk, traded)) is not :free
  }
}

proof fn Books.verdicts_agree(self, people: [Person], secrets: [Secret], desks: [Desk]) {
  require @are_secrets_of(people, secrets), @are_desks_of(people, desks)
  claim (any pairing: Pairing { @verdict_for(people, pairing) is :refused })
    == any secret in secrets {
      any desk in desks { wall.breaches(secret, desk) }
    }

  claim (any pairing: Pairing { @verdict_for(people, pairing) is not :free })
    == any secret in secrets {
      any desk in desks { wall.conflicts(secret, desk) }
    }

  prove every secret in secrets {
    every desk in desks {
      (if wall.breaches(secret, desk) {
        any pairing: Pairing { @verdict_for(people, pairing) is :refused }
      })
        and (if wall.conflicts(secret, desk) {
          any pairing: Pairing { @verdict_for(people, pairing) is not :free }
        })
    }
  } by {
    @pairs_agree(people, secret, desk)
  }
}

// ## Grounds

spec fn scope_of(secret: Secret, desk: Desk) -> Company {
  secret.lineage[if desk.reach.has(secret.lineage[0]) { 0 } else { secret.lineage.size - 1 }]
}

spec fn lists(scopes: Scopes, scope: Company, company: Company) -> Bool {
  scopes.get(scope) is some(lineages) and any lineage in lineages { lineage[0] == company }
}

spec fn Books.has_lineages(self, scopes: Scopes) -> Bool {
  every _, lineages in scopes {
    every lineage in lineages { @families.is_lineage(lineage) }
  }
}

spec fn Books.trades_under(self, trader: Person, traded: Company, scope: Company) -> Bool {
  @trades(trader, traded) and @families.is_under(traded, scope)
}

spec fn Books.is_in_any(self, scopes: Scopes, company: Company) -> Bool {
  any scope: Company { scopes.has(scope) and @families.is_under(company, scope) }
}

spec fn Books.is_behind(self, secret: Secret, id: RecordId) -> Bool {
  @restriction(secret.deal, secret.lineage[0]) == id
    or any insider in secret.insiders { @insiders.row((insider, secret.deal)) == id }
}

spec fn Books.is_trade_in(self, scopes: Scopes, trader: Person, id: RecordId) -> Bool {
  any traded: Company {
    @coverage.row((trader, traded)) == id and @is_in_any(scopes, traded)
  }
}

spec fn Books.is_trade_under(self, scope: Company, trader: Person, id: RecordId) -> Bool {
  any traded: Company {
    @coverage.row((trader, traded)) == id and @families.is_under(traded, scope)
  }
}

spec fn Books.is_link_of(self, scopes: Scopes, scope: Company, id: RecordId) -> Bool {
  scopes.get(scope) is some(lineages) and any first in lineages {
    any second in lineages { @families.is_link_between(first[0], second[0], id) }
  }
}

spec fn Books.is_link_in(self, scopes: Scopes, id: RecordId) -> Bool {
  any scope: Company { @is_link_of(scopes, scope, id) }
}

// This is `rests_on`, for a secret and all that a desk trades in its scope.
spec fn Books.cites(self, secret: Secret, desk: Desk, id: RecordId) -> Bool {
  opaque
  any traded: Company {
    @trades_under(desk.trader, traded, scope_of(secret, desk))
      and (@is_behind(secret, id)
        or @coverage.row((desk.trader, traded)) == id
        or @families.is_link_between(secret.lineage[0], traded, id))
  }
}

spec fn Books.clash_cites(
  self,
  verdict: Verdict,
  secrets: [Secret],
  desk: Desk,
  id: RecordId,
) -> Bool {
  any secret in secrets {
    wall.weight_of(secret, desk) == verdict and @cites(secret, desk, id)
  }
}

// A scope has at least one secret and one trade. So a link that parts any two of its companies
// also parts a secret from a trade.
proof fn Books.scopes_agree(self, secrets: [Secret], desk: Desk, scopes: Scopes, id: RecordId) {
  require every secret in secrets {
    any traded: Company { @trades_under(desk.trader, traded, scope_of(secret, desk)) }
  }

  require every scope: Company {
    scopes.has(scope) == any secret in secrets { scope_of(secret, desk) == scope }
  }

  require every scope: Company, company: Company {
    lists(scopes, scope, company)
      == ((any secret in secrets {
        scope_of(secret, desk) == scope and secret.lineage[0] == company
      }) or (scopes.has(scope) and @trades_under(desk.trader, company, scope)))
  }

  claim (any secret in secrets { @cites(secret, desk, id) })
    == ((any secret in secrets { @is_behind(secret, id) })
      or @is_trade_in(scopes, desk.trader, id)
      or @is_link_in(scopes, id))

  prove if @is_trade_in(scopes, desk.trader, id) {
    any secret in secrets { @cites(secret, desk, id) }
  }

  prove every scope: Company, first: Company, second: Company {
    if lists(scopes, scope, first)
        and lists(scopes, scope, second)
        and @families.is_link_between(first, second, id) {
      any secret in secrets { @cites(secret, desk, id) }
    }
  } by {
    if secrets.first_where(it => scope_of(it, desk) == scope) is some(secret) {
      prove every traded: Company {
        if @trades_under(desk.trader, traded, scope) {
          any other in secrets { @cites(other, desk, id) }
        }
      } by {
        @families.detours(first, traded, secret.lineage[0], second, id)
        @families.detours(first, secret.lineage[0], traded, second, id)
        @families.detours(first, traded, traded, second, id)
      }
    }
  }
}

proof fn Books.citations_agree(self, people: [Person], secret: Secret, desk: Desk, id: RecordId) {
  require @is_secret_of(people, secret), @is_desk(desk), people.has(desk.trader)
  require wall.weight_of(secret, desk) is not :free
  claim @cites(secret, desk, id) == any traded: Company {
    @verdict_for(people, pair(secret, desk, traded)) == wall.weight_of(secret, desk)
      and @rests_on(people, pair(secret, desk, traded), id)
  }
}

proof fn Books.grounds_agree(
  self,
  people: [Person],
  verdict: Verdict,
  secrets: [Secret],
  desks: [Desk],
  id: RecordId,
) {
  require @are_secrets_of(people, secrets), @are_desks_of(people, desks)
  require verdict is not :free
  require verdict is :refused or every secret in secrets {
    every desk in desks { not wall.breaches(secret, desk) }
  }

  claim @is_ground(people, verdict, id)
    == any desk in desks { @clash_cites(verdict, secrets, desk, id) }

  prove every secret in secrets {
    every desk in desks {
      if wall.weight_of(secret, desk) == verdict and @cites(secret, desk, id) {
        @is_ground(people, verdict, id)
      }
    }
  } by {
    @citations_agree(people, secret, desk, id)
  }

  prove every pairing: Pairing {
    if @verdict_for(people, pairing) == verdict and @rests_on(people, pairing, id) {
      any desk in desks { @clash_cites(verdict, secrets, desk, id) }
    }
  } by {
    if secrets.first_where(it => it.deal == pairing.deal and it.lineage[0] == pairing.company)
          is some(secret)
        and people.find(pairing.trader) is some(at) {
      prove pair(secret, desks[at], pairing.traded) == pairing
      @pairs_agree(people, secret, desks[at])
      @citations_agree(people, secret, desks[at], id)
    }
  }
}

// ## What leaves a judgment standing

// Only a pairing that brings these people together counts, and the record changes none of those.
proof fn Books.spares(self, was: Books, id: RecordId, record: Record, people: [Person]) {
  require @has_entered(was, id, record), not was.bears_on(record.fact, people)
  require if record.fact is :owns(parent, subsidiary) | :disowns(parent, subsidiary) {
    @families.has_relinked(was.families, parent, subsidiary)
  } else {
    @families.has_links_of(was.families)
  }

  claim @agrees_about(was, people)

  prove every person: Person, company: Company {
    if people.has(person) {
      @coverage.row((person, company)) == was.coverage.row((person, company))
    }
  } by {
    prove @source_of(:trades(person, company)) == was.source_of(:trades(person, company))
  }

  prove every person: Person, deal: Deal {
    if people.has(person) {
      @insiders.row((person, deal)) == was.insiders.row((person, deal))
    }
  } by {
    prove @source_of(:knows(person, deal)) == was.source_of(:knows(person, deal))
  }

  prove every person: Person, deal: Deal, company: Company {
    if people.has(person) and was.knows(person, deal) {
      @restriction(deal, company) == was.restriction(deal, company)
    }
  } by {
    prove @source_of(:restricts(deal, company)) == was.source_of(:restricts(deal, company))
  }

  prove every pairing: Pairing {
    if was.brings_together(people, pairing) {
      @families.relates_alike(was.families, pairing.company, pairing.traded)
    }
  } by {
    if record.fact is :owns(parent, subsidiary) | :disowns(parent, subsidiary) {
      @families.spares(was.families, parent, subsidiary, pairing.company, pairing.traded)
    }
  }

  prove every pairing: Pairing {
    @verdict_for(people, pairing) == was.verdict_for(people, pairing)
  }

  prove every verdict: Verdict, ground: RecordId {
    @is_ground(people, verdict, ground) == was.is_ground(people, verdict, ground)
  }
}

// A group is never judged more strictly for having fewer people.
pub proof fn Books.allows_fewer(self, people: [Person], fewer: [Person], verdict: Verdict) {
  require every person in fewer { people.has(person) }
  claim if @allows(people, verdict) { @allows(fewer, verdict) }
}

// ## People

// A record can only give coverage or a deal to the person whom it's about, and can only make a
// witness of the one who enters it.
pub proof fn Books.ties_only_through(self, was: Books, id: RecordId, record: Record) {
  require was.follows_records(), @has_entered(was, id, record)
  claim every person: Person {
    if @has_coverage(person) and not was.has_coverage(person) {
      record.fact is :covers(trader, _) and trader == person
    }
  } by {
    prove every company: Company {
      @trades(person, company) == (@source_of(:trades(person, company)) is not none)
    }
  }

  claim every person: Person {
    if @is_on_a_deal(person) and not was.is_on_a_deal(person) {
      record.fact is :advises(insider, _) | :crossed(insider, _) and insider == person
    }
  } by {
    prove every deal: Deal {
      @knows(person, deal) == (@source_of(:knows(person, deal)) is not none)
    }
  }

  // Nor can it open a deal under an earlier number.
  claim every begun: RecordId {
    if @is_open_record(begun) { begun == id or was.is_open_record(begun) }
  } by {
    prove every deal: Deal, company: Company {
      @restriction(deal, company) == @source_of(:restricts(deal, company))
    }
  }

  claim every person: Person {
    if @could_have_seen_a_deal(person) and not was.could_have_seen_a_deal(person) {
      record.by == person
    }
  } by {
    // A deal that this record begins comes after all that anyone has entered before.
    prove every other: RecordId {
      if other != id and @records.row(other) is not none {
        @records.row(other) == was.records.row(other) and Int(other) < Int(id)
      }
    }
  }
}
