// Checks meaning.stet's definition of a verdict against SPEC.md. `Books.judge` is proved to give
// the due verdict, so each of these holds of its answers too.
part of books

// **Tipping off.** Whatever else is on record, someone who knows of a deal never talks freely to
// a colleague who trades its company or a subsidiary, and is refused unless that colleague knows
// too.
pub proof fn Books.stops_tipping_off(self, people: [Person]) {
  claim every knower in people {
    every trader in people {
      every deal: Deal, company: Company, traded: Company {
        if knower != trader
            and @knows(knower, deal)
            and @restricts(deal, company)
            and @trades(trader, traded)
            and @families.is_under(traded, company) {
          @due_verdict(people) is :refused
            or (@due_verdict(people) is :chaperone and @knows(trader, deal))
        }
      }
    }
  } by {
    prove @verdict_for(people, Pairing { trader, traded, deal, company }) is not :free
  }
}

// **Parents and sisters.** Nor do they talk freely to an outsider who trades anywhere else in
// that company's family.
pub proof fn Books.guards_the_family(self, people: [Person]) {
  claim every pairing: Pairing {
    if @brings_together(people, pairing)
        and @families.are_related(pairing.company, pairing.traded)
        and not @knows(pairing.trader, pairing.deal) {
      @due_verdict(people) is not :free
    }
  }
}

// **No needless refusals.** A refusal always has such an insider, and such a trader who isn't
// one.
pub proof fn Books.refuses_only_for_cause(self, people: [Person]) {
  claim if @due_verdict(people) is :refused {
    any deal: Deal, company: Company, trader: Person {
      people.has(trader)
        and not @knows(trader, deal)
        and @restricts(deal, company)
        and (any knower in people { @knows(knower, deal) })
        and (any traded: Company {
          @trades(trader, traded) and @families.is_under(traded, company)
        })
    }
  }
}

// **No needless chaperones.** People talk freely unless one of them knows of a deal, and another
// trades in the family of one of its companies.
pub proof fn Books.chaperones_only_for_cause(self, people: [Person]) {
  claim if @due_verdict(people) is not :free {
    any pairing: Pairing {
      @brings_together(people, pairing) and @families.are_related(pairing.company, pairing.traded)
    }
  }
}
