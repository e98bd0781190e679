import ./names

fn company(number: Int) -> Company { Company(names.Name.of("c{number}") else panic("bad name")) }

fn families_of(count: Int) -> Families {
  var families = Families.new()
  for number in 0..count { families.add(company(number), RecordId(1)) }
  families
}

fn Families.own(edit self, parent: Int, subsidiary: Int) {
  @link(company(parent), company(subsidiary), RecordId(1))
}

test "a lineage goes up to the head of the family, and ends where a link was removed" {
  var families = families_of(4)
  for (parent, subsidiary) in [(1, 2), (0, 1), (1, 3)] { families.own(parent, subsidiary) }
  expect families.lineage(company(2)) == [company(2), company(1), company(0)]

  expect families.unlink(company(0), company(2)) fails :missing
  families.unlink(company(0), company(1))
  expect families.lineage(company(2)) == [company(2), company(1)]
}

test "a company has one parent, and can't own itself at any remove" {
  var families = families_of(4)
  families.own(0, 1)
  families.own(1, 2)
  expect families.own(3, 1) fails :owned
  expect families.own(each(0..3), 0) fails :cycle
  expect families.own(0, 9) fails :no_company
  expect families.own(9, 0) fails :no_company
}

test "a family has at most 32 generations, wherever its last link goes" {
  var families = families_of(33)
  last = each(0, 15, 31)
  for parent in 0..32 {
    if parent != last { families.own(parent, parent + 1) }
  }

  expect families.own(last, last + 1) fails :limit
}
