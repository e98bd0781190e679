// Lemmas that tie the secrets and desks which `judge` works on to the pairings in meaning.stet.
part of books

spec fn Books.is_secret_of(self, people: [Person], secret: Secret) -> Bool {
  company = secret.lineage[0]
  head = secret.lineage[secret.lineage.size - 1]
  @restricts(secret.deal, company)
    and (every owner: Company {
      secret.lineage.has(owner) == @families.is_under(company, owner)
    })
    and (every other: Company {
      @families.are_related(company, other) == @families.is_under(other, head)
    })
    and every person: Person {
      secret.insiders.has(person) == (people.has(person) and @knows(person, secret.deal))
    }
}

spec fn Books.are_secrets_of(self, people: [Person], secrets: [Secret]) -> Bool {
  (every secret in secrets { @is_secret_of(people, secret) }) and every knower in people {
    every deal: Deal, company: Company {
      if @knows(knower, deal) and @restricts(deal, company) {
        any secret in secrets { secret.deal == deal and secret.lineage[0] == company }
      }
    }
  }
}

spec fn Books.is_desk(self, desk: Desk) -> Bool {
  (every traded: Company, company: Company {
    if @trades(desk.trader, traded) and @families.is_under(traded, company) {
      desk.reach.has(company)
    }
  })
    and every company in desk.reach {
      any traded: Company {
        @trades(desk.trader, traded) and @families.is_under(traded, company)
      }
    }
}

spec fn Books.are_desks_of(self, people: [Person], desks: [Desk]) -> Bool {
  desks.size == people.size
    and every i, desk in desks { desk.trader == people[i] and @is_desk(desk) }
}

spec fn pair(secret: Secret, desk: Desk, traded: Company) -> Pairing {
  Pairing { trader: desk.trader, traded, deal: secret.deal, company: secret.lineage[0] }
}

// A secret and a desk stand for the pairings of that secret with each of the desk's trades.
proof fn Books.pairs_agree(self, people: [Person], secret: Secret, desk: Desk) {
  require @is_secret_of(people, secret), @is_desk(desk), people.has(desk.trader)
  claim wall.breaches(secret, desk)
    == any traded: Company { @verdict_for(people, pair(secret, desk, traded)) is :refused }
  claim wall.conflicts(secret, desk) == any traded: Company {
    @verdict_for(people, pair(secret, desk, traded)) is not :free
  }
}

proof fn Books.verdicts_agree(self, people: [Person], secrets: [Secret], desks: [Desk]) {
  require @are_secrets_of(people, secrets), @are_desks_of(people, desks)
  claim (any pairing: Pairing { @verdict_for(people, pairing) is :refused })
    == any secret in secrets {
      any desk in desks { wall.breaches(secret, desk) }
    }

  claim (any pairing: Pairing { @verdict_for(people, pairing) is not :free })
    == any secret in secrets {
      any desk in desks { wall.conflicts(secret, desk) }
    }

  prove every secret in secrets {
    every desk in desks {
      (if wall.breaches(secret, desk) {
        any pairing: Pairing { @verdict_for(people, pairing) is :refused }
      })
        and (if wall.conflicts(secret, desk) {
          any pairing: Pairing { @verdict_for(people, pairing) is not :free }
        })
    }
  } by {
    @pairs_agree(people, secret, desk)
  }

  prove every pairing: Pairing {
    if @verdict_for(people, pairing) is not :free {
      any secret in secrets {
        any desk in desks {
          wall.conflicts(secret, desk)
            and (if @verdict_for(people, pairing) is :refused { wall.breaches(secret, desk) })
        }
      }
    }
  } by {
    if secrets.first_where(it => it.deal == pairing.deal and it.lineage[0] == pairing.company)
          is some(secret)
        and people.find(pairing.trader) is some(at) {
      @pairs_agree(people, secret, desks[at])
      prove pair(secret, desks[at], pairing.traded) == pairing
    }
  }
}
