import ./names { Name }
import ./protocol

fn person(name: Str) -> Person { Person(Name.of(name) else panic("bad name")) }

fn Books.enter_lines(edit self, lines: [Str]) {
  for line in lines {
    :enter(fact) = protocol.parse(line) else panic("not a record")
    _ = @enter(Record { fact, by: person("rita"), at: Moment.epoch() })
  }
}

// Ann advises on a deal about acme, in the family below. Bolt is in no family.
//
//     group - acme - labs - chips
//           - sister
fn sample() -> Books {
  var books = Books.new()
  for name in ["group", "acme", "labs", "chips", "sister", "bolt"] {
    books.enter_lines(["COMPANY {name}"])
  }

  books.enter_lines(["OWNS group acme", "OWNS acme labs", "OWNS labs chips"])  // records 7 to 9
  books.enter_lines(["OWNS group sister", "DEAL falcon acme", "ADVISES ann falcon"])  // 10 to 12
  books
}

fn Books.verdict_on(self, names: Str) -> (Verdict, List<Int>) {
  var desks = DeskCache()
  judgment = @judge(names.words().map(name => person(name)), edit desks)
  (judgment.verdict, judgment.grounds.map(id => Int(id)))
}

test "the verdict and its grounds depend on where the traded company is in the family" {
  for (company, verdict, grounds) in [
    ("acme", Verdict.refused, "[11, 12, 13]"),
    ("labs", Verdict.refused, "[8, 11, 12, 13]"),
    ("chips", Verdict.refused, "[8, 9, 11, 12, 13]"),
    ("group", Verdict.chaperone, "[7, 11, 12, 13]"),
    ("sister", Verdict.chaperone, "[7, 10, 11, 12, 13]"),
    ("bolt", Verdict.free, "[]"),
  ] {
    var books = sample()
    books.enter_lines(["COVERS bob {company}"])
    (found, ids) = books.verdict_on(each("ann bob", "bob cat ann"))
    expect found == verdict and "{ids}" == grounds
  }
}

test "a trader who is brought in may talk to the team with a chaperone, and not to other traders" {
  var books = sample()
  books.enter_lines(["COVERS bob acme", "COVERS cat acme"])
  expect books.verdict_on("bob cat") == (:free, [])

  books.enter_lines(["CROSS bob falcon"])
  expect books.verdict_on("ann bob") == (:chaperone, [11, 12, 13, 15])
  expect books.verdict_on("bob cat") == (:refused, [11, 14, 15])
  expect books.verdict_on("bob dan") == (:free, [])
}

test "being in on one deal is no pass for another deal about the same company" {
  var books = sample()
  books.enter_lines(["COVERS bob acme", "DEAL owl acme", "CROSS bob owl"])
  expect books.verdict_on("ann bob") == (:refused, [11, 12, 13])
}

test "a restriction ends with its deal, its coverage or its ownership" {
  var books = sample()
  books.enter_lines(["COVERS bob chips"])
  books.enter_lines([each("CLOSE falcon", "UNCOVERS bob chips", "DISOWNS acme labs")])
  expect books.verdict_on("ann bob") == (:free, [])
}

test "a record can only affect a group through its people, their deals or those deals' families" {
  var books = sample()
  books.enter_lines(["COVERS bob bolt", "COMPANY nuts", "DEAL owl bolt", "ADVISES cat owl"])
  for (line, is_affected) in [
    ("COMPANY echo", false),
    ("CROSS bob owl", true),
    ("CROSS cat falcon", false),
    ("UNCOVERS bob bolt", true),
    ("COVERS cat acme", false),
    ("DEAL falcon nuts", true),
    ("DEAL owl acme", false),
    ("CLOSE falcon", true),
    ("CLOSE owl", false),
    ("OWNS sister nuts", true),
    ("OWNS nuts group", true),
    ("DISOWNS labs chips", true),
    ("OWNS bolt nuts", false),
  ] {
    :enter(fact) = protocol.parse(line) else panic("not a record")
    expect books.could_affect(fact, [person("ann"), person("bob")]) == is_affected
  }
}

test "a deal's companies, a person's deals and a person's coverage are limited" {
  var books = sample()
  for i in 0..2_000 { books.enter_lines(["COMPANY c{i}", "COVERS bob c{i}"]) }
  expect books.enter_lines(["COVERS bob acme"]) fails :limit

  for i in 0..20 { books.enter_lines(["DEAL owl c{i}"]) }
  expect books.enter_lines(["DEAL owl acme"]) fails :limit

  for i in 0..100 { books.enter_lines(["DEAL d{i} acme", "CROSS cat d{i}"]) }
  expect books.enter_lines(["CROSS cat owl"]) fails :limit
  books.enter_lines(["CLOSE d0", "CROSS cat owl"])
}
