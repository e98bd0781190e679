// What the records mean, in the words that the claims use. None of this runs, and none of it calls
// the code that it describes.
part of books

spec fn Books.knows(self, person: Person, deal: Deal) -> Bool {
  @insiders.row((person, deal)) is not none
}

spec fn Books.restriction(self, deal: Deal, company: Company) -> RecordId? {
  (try @deals.row(deal)).companies.get(company)
}

spec fn Books.restricts(self, deal: Deal, company: Company) -> Bool {
  @restriction(deal, company) is not none
}

spec fn Books.trades(self, person: Person, company: Company) -> Bool {
  @coverage.row((person, company)) is not none
}

// ## What's in force

// Something that a record can make true.
pub spec type Standing =
  | listed(Company)
  | owns(parent: Company, subsidiary: Company)
  | restricts(Deal, Company)
  | knows(Person, Deal)
  | trades(Person, Company)

// The record that puts it in force, or none if it isn't in force.
pub spec fn Books.source_of(self, standing: Standing) -> RecordId? {
  match standing {
    :listed(company) => @families.listing(company)
    :owns(parent, subsidiary) => @families.link_record(parent, subsidiary)
    :restricts(deal, company) => @restriction(deal, company)
    :knows(person, deal) => @insiders.row((person, deal))
    :trades(person, company) => @coverage.row((person, company))
  }
}

spec fn Fact.begins(self, standing: Standing) -> Bool {
  match self {
    :company(company) => standing == :listed(company)
    :owns(parent, subsidiary) => standing == :owns(parent, subsidiary)
    :deal(deal, company) => standing == :restricts(deal, company)
    :advises(person, deal) | :crossed(person, deal) => standing == :knows(person, deal)
    :covers(person, company) => standing == :trades(person, company)
    :disowns(_, _) | :closed(_) | :uncovers(_, _) => false
  }
}

// A closed deal keeps its companies. It restricts nobody because nobody is on it any more.
spec fn Fact.ends(self, standing: Standing) -> Bool {
  match self {
    :disowns(parent, subsidiary) => standing == :owns(parent, subsidiary)
    :closed(deal) => standing is :knows(_, known) and known == deal
    :uncovers(person, company) => standing == :trades(person, company)
    :company(_) | :owns(_, _) | :deal(_, _) | :advises(_, _) | :crossed(_, _) | :covers(_, _) =>
      false
  }
}

spec fn Books.is_listed(self, company: Company) -> Bool { @families.listing(company) is not none }
spec fn Books.is_open(self, deal: Deal) -> Bool { @deals.row(deal)?.is_closed == false }
spec fn Books.is_closed(self, deal: Deal) -> Bool { @deals.row(deal)?.is_closed == true }

// Whether a fact makes sense, and says something new. It may still be over a limit.
pub spec fn Books.admits(self, fact: Fact) -> Bool {
  match fact {
    :company(company) => not @is_listed(company)
    :owns(parent, subsidiary) => @is_listed(parent)
      and @is_listed(subsidiary)
      and @families.parent_of(subsidiary) is none
      and not @families.is_under(parent, subsidiary)
    :disowns(parent, subsidiary) => @families.parent_of(subsidiary) == parent
    :deal(deal, company) =>
      @is_listed(company) and not @is_closed(deal) and not @restricts(deal, company)
    :advises(person, deal) | :crossed(person, deal) => @is_open(deal) and not @knows(person, deal)
    :closed(deal) => @is_open(deal)
    :covers(person, company) => @is_listed(company) and not @trades(person, company)
    :uncovers(person, company) => @trades(person, company)
  }
}

// Whether these are the books `was`, with just one more record, under the next number.
pub spec fn Books.has_entered(self, was: Books, id: RecordId, record: Record) -> Bool {
  Int(id) == was.records.size() + 1
    and @records.size() == Int(id)
    and @records.row(id) == record
    and @records.differs_only_at(was.records, id)
    and (every deal: Deal {
      @is_closed(deal) == (was.is_closed(deal) or record.fact == :closed(deal))
    })
    and every standing: Standing {
      if record.fact.begins(standing) {
        was.source_of(standing) is none and @source_of(standing) == id
      } else if record.fact.ends(standing) {
        @source_of(standing) is none
      } else {
        @source_of(standing) == was.source_of(standing)
      }
    }
}

// Whether a record begins something that no later record ends.
spec fn Books.still_says(self, id: RecordId, standing: Standing) -> Bool {
  @records.row(id) is some(record) and record.fact.begins(standing) and every later: RecordId {
    if Int(later) > Int(id) and @records.row(later) is some(other) { not other.fact.ends(standing) }
  }
}

// Whether what's in force is exactly what the records say, each thing with its own record.
pub spec fn Books.follows_records(self) -> Bool {
  opaque
  (every id: RecordId {
    if @records.row(id) is not none { Int(id) <= @records.size() }
  })
    and every standing: Standing, id: RecordId {
      (@source_of(standing) == id) == @still_says(id, standing)
    }
}

// Whether a fact is about one of these people, a deal that one of them knows of, or the family of
// one of that deal's companies.
pub spec fn Books.bears_on(self, fact: Fact, people: [Person]) -> Bool {
  match fact {
    :company(_) => false
    :advises(person, _) | :crossed(person, _) | :covers(person, _) | :uncovers(person, _) =>
      people.has(person)
    :deal(deal, _) | :closed(deal) => any knower in people { @knows(knower, deal) }
    :owns(parent, subsidiary) | :disowns(parent, subsidiary) =>
      @has_secret_in_family(people, parent) or @has_secret_in_family(people, subsidiary)
  }
}

spec fn Books.has_secret_in_family(self, people: [Person], relative: Company) -> Bool {
  any knower in people {
    any deal: Deal, company: Company {
      @knows(knower, deal)
        and @restricts(deal, company)
        and @families.are_related(company, relative)
    }
  }
}

// Whether two sets of books call for the same verdict on these people, on the same grounds.
pub spec fn Books.agrees_about(self, other: Books, people: [Person]) -> Bool {
  opaque
  @due_verdict(people) == other.due_verdict(people) and every judgment: Judgment {
    @calls_for(people, judgment) == other.calls_for(people, judgment)
  }
}

// ## People

pub spec fn Books.has_coverage(self, person: Person) -> Bool {
  any company: Company { @trades(person, company) }
}

pub spec fn Books.is_on_a_deal(self, person: Person) -> Bool {
  any deal: Deal { @knows(person, deal) }
}

// Whether a record names one of an open deal's companies.
pub spec fn Books.is_open_record(self, id: RecordId) -> Bool {
  any deal: Deal, company: Company { @is_open(deal) and @restriction(deal, company) == id }
}

// Whether someone has entered a record at or after the first record of a deal that's still open.
pub spec fn Books.could_have_seen_a_deal(self, person: Person) -> Bool {
  any entered: RecordId, begun: RecordId {
    @records.row(entered)?.by == person and @is_open_record(begun) and Int(begun) <= Int(entered)
  }
}

// ## Verdicts

// A company that someone may trade, set against a company that a deal may restrict.
spec data Pairing { trader: Person, traded: Company, deal: Deal, company: Company }

// Whether both halves are on record, and the trader is with someone else who knows of the deal.
spec fn Books.brings_together(self, people: [Person], pairing: Pairing) -> Bool {
  people.has(pairing.trader)
    and @trades(pairing.trader, pairing.traded)
    and @restricts(pairing.deal, pairing.company)
    and any knower in people { knower != pairing.trader and @knows(knower, pairing.deal) }
}

// This is the table in README.md.
spec fn Books.verdict_for(self, people: [Person], pairing: Pairing) -> Verdict {
  if not @brings_together(people, pairing) { return :free }
  is_in_on_deal = @knows(pairing.trader, pairing.deal)
  if @families.is_under(pairing.traded, pairing.company) {
    if is_in_on_deal { :chaperone } else { :refused }
  } else if @families.are_related(pairing.company, pairing.traded) {
    if is_in_on_deal { :free } else { :chaperone }
  } else {
    :free
  }
}

// The strictest pairing decides.
pub spec fn Books.due_verdict(self, people: [Person]) -> Verdict {
  opaque
  if any pairing: Pairing { @verdict_for(people, pairing) is :refused } { return :refused }
  if any pairing: Pairing { @verdict_for(people, pairing) is :chaperone } { return :chaperone }
  :free
}

// Whether people may be in a room that has this verdict. It may be stricter than is due.
pub spec fn Books.allows(self, people: [Person], verdict: Verdict) -> Bool {
  match @due_verdict(people) {
    :free => true
    :chaperone => verdict is not :free
    :refused => false
  }
}

// ## Grounds

// Whether a record gives the pairing's trade or its restriction, puts one of these people on its
// deal, or is a link on the path between its two companies.
spec fn Books.rests_on(self, people: [Person], pairing: Pairing, id: RecordId) -> Bool {
  @coverage.row((pairing.trader, pairing.traded)) == id
    or @restriction(pairing.deal, pairing.company) == id
    or (any knower in people { @insiders.row((knower, pairing.deal)) == id })
    or @families.is_link_between(pairing.company, pairing.traded, id)
}

// Whether a record is behind one of the pairings that call for this verdict.
spec fn Books.is_ground(self, people: [Person], verdict: Verdict, id: RecordId) -> Bool {
  verdict is not :free and any pairing: Pairing {
    @verdict_for(people, pairing) == verdict and @rests_on(people, pairing, id)
  }
}

// Whether a judgment has the due verdict, and exactly the records behind that.
pub spec fn Books.calls_for(self, people: [Person], judgment: Judgment) -> Bool {
  opaque
  judgment.verdict == @due_verdict(people) and every id: RecordId {
    judgment.grounds.has(id) == @is_ground(people, judgment.verdict, id)
  }
}
