// Finds who trades, who is on a deal and who could have seen one, for the check on the list of
// people in vetting.stet.
part of books

pub fn Books.is_trader(self, person: Person) -> Bool { @coverage.count_under(person) > 0 }

pub fn Books.all_traders(self) -> Set<Person> {
  claim every person: Person { result.has(person) == @has_coverage(person) }

  var people = Set<Person>()
  for row in @coverage.all() {
    invariant every person: Person {
      people.has(person) == any company: Company {
        @trades(person, company) and _rest.rows_left().get((person, company)) is none
      }
    }

    people.add(row.key().0)
  }

  people
}

// Everyone who is on an open deal.
pub fn Books.all_insiders(self) -> Set<Person> {
  claim every person: Person { result.has(person) == @is_on_a_deal(person) }

  var people = Set<Person>()
  for row in @insiders.all() {
    invariant every person: Person {
      people.has(person) == any deal: Deal {
        @knows(person, deal) and _rest.rows_left().get((person, deal)) is none
      }
    }

    people.add(row.key().0)
  }

  people
}

// Everyone who has entered a record since an open deal began, and so could have seen that deal.
pub fn Books.all_witnesses(self) -> Set<Person> {
  claim every person: Person { result.has(person) == @could_have_seen_a_deal(person) }

  var people = Set<Person>()
  first = @first_open_record() else return people
  for row in @records.all().from(first) {
    invariant every person: Person {
      people.has(person) == any id: RecordId {
        Int(id) >= Int(first)
          and @records.row(id)?.by == person
          and _rest.rows_left().get(id) is none
      }
    }

    people.add(row.value().by)
  }

  people
}

// The record that began the oldest open deal.
pub fn Books.first_open_record(self) -> RecordId? {
  claim if result is some(first) { @is_open_record(first) }
  claim every id: RecordId {
    if @is_open_record(id) { result is some(first) and Int(first) <= Int(id) }
  }

  var earliest: RecordId? = none
  for row in @deals.all() {
    invariant every deal: Deal, company: Company {
      if _rest.rows_left().get(deal) is none
          and @is_open(deal)
          and @restriction(deal, company) is some(id) {
        earliest is some(first) and Int(first) <= Int(id)
      }
    }

    file = row.value()
    if file.is_closed { continue }
    begun = file.first_record() else continue
    if earliest is not some(first) or Int(begun) < Int(first) { earliest = begun }
  }

  earliest
}

fn DealFile.first_record(self) -> RecordId? {
  claim if result is some(first) {
    any company: Company { @companies.get(company) == first }
  }

  claim every company: Company {
    if @companies.get(company) is some(id) { result is some(first) and Int(first) <= Int(id) }
  }

  @companies.values().min_by(id => Int(id))
}
