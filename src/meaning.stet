// What the records mean, in the words that the claims use. None of this runs, and none of it calls
// the code that it describes.
part of books

spec fn Books.knows(self, person: Person, deal: Deal) -> Bool {
  @insiders.row((person, deal)) is not none
}

spec fn Books.restriction(self, deal: Deal, company: Company) -> RecordId? {
  (try @deals.row(deal)).companies.get(company)
}

spec fn Books.restricts(self, deal: Deal, company: Company) -> Bool {
  @restriction(deal, company) is not none
}

spec fn Books.trades(self, person: Person, company: Company) -> Bool {
  @coverage.row((person, company)) is not none
}

// ## Verdicts

// A company that someone may trade, set against a company that a deal may restrict.
spec data Pairing { trader: Person, traded: Company, deal: Deal, company: Company }

// Whether both halves are on record, and the trader is with someone else who knows of the deal.
spec fn Books.brings_together(self, people: [Person], pairing: Pairing) -> Bool {
  people.has(pairing.trader)
    and @trades(pairing.trader, pairing.traded)
    and @restricts(pairing.deal, pairing.company)
    and any knower in people { knower != pairing.trader and @knows(knower, pairing.deal) }
}

// This is the table in README.md.
spec fn Books.verdict_for(self, people: [Person], pairing: Pairing) -> Verdict {
  if not @brings_together(people, pairing) { return :free }
  is_in_on_deal = @knows(pairing.trader, pairing.deal)
  if @families.is_under(pairing.traded, pairing.company) {
    if is_in_on_deal { :chaperone } else { :refused }
  } else if @families.are_related(pairing.company, pairing.traded) {
    if is_in_on_deal { :free } else { :chaperone }
  } else {
    :free
  }
}

// The strictest pairing decides.
pub spec fn Books.due_verdict(self, people: [Person]) -> Verdict {
  opaque
  if any pairing: Pairing { @verdict_for(people, pairing) is :refused } { return :refused }
  if any pairing: Pairing { @verdict_for(people, pairing) is :chaperone } { return :chaperone }
  :free
}

// ## Grounds

// Whether a record gives the pairing's trade or its restriction, puts one of these people on its
// deal, or is a link on the path between its two companies.
spec fn Books.rests_on(self, people: [Person], pairing: Pairing, id: RecordId) -> Bool {
  @coverage.row((pairing.trader, pairing.traded)) == id
    or @restriction(pairing.deal, pairing.company) == id
    or (any knower in people { @insiders.row((knower, pairing.deal)) == id })
    or @families.is_link_between(pairing.company, pairing.traded, id)
}

// Whether a record is behind one of the pairings that call for this verdict.
spec fn Books.is_ground(self, people: [Person], verdict: Verdict, id: RecordId) -> Bool {
  verdict is not :free and any pairing: Pairing {
    @verdict_for(people, pairing) == verdict and @rests_on(people, pairing, id)
  }
}

// Whether a judgment has the due verdict, and exactly the records behind that.
pub spec fn Books.calls_for(self, people: [Person], judgment: Judgment) -> Bool {
  opaque
  judgment.verdict == @due_verdict(people) and every id: RecordId {
    judgment.grounds.has(id) == @is_ground(people, judgment.verdict, id)
  }
}
