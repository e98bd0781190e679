// Plays one day at two banks whose records or reviews differ, and whose verdicts don't. The staff
// have to get the same bytes from both.
import random
import server/scenarios { close, start }
import ../model { Model }
import ./chance { pick, random_group, random_record }
import ./helpers {
  companies, enter, reviewers, send, sign_in, skip_notices, staff, token, untimed, with_machine,
  Roster,
}

pub type Bank = first | second

pub type Event =
  | request(name: Text, line: Text)
  | reconnect(name: Text)
  | records(first: List<Text>, second: List<Text>)  // Each bank enters its own.
  | review(line: Text)                              // Only the first bank's reviewers send this.

// Returns each reply and notice that the staff get, in order, and after which event. A recap's
// times are left out, since one bank's day starts after the other's.
pub fn sent_to_staff(bank: Bank, day: [Event]) -> List<Text> {
  var sent = List<Text>()
  with_machine(() => {
    start(Roster {}.install() + ["--data", bank.name])
    sign_in(staff)
    sign_in(reviewers)
    for name in companies { enter(["COMPANY {name}"]) }
    for at, event in day {
      for (name, received) in play(bank, event) + staff.map(name => (name, send(name, "PING"))) {
        if staff.has(name) {
          for line in received.lines() {
            sent.push("{at} {name}: {if line.starts_with("PAST ") { untimed(line) } else { line }}")
          }
        }
      }

      skip_notices(reviewers)
    }
  })

  sent
}

// Returns who made a request, if anyone did, and what they got.
fn play(bank: Bank, event: Event) -> List<(Text, Text)> {
  match event {
    :request(name, line) => [(name, send(name, line))]
    :reconnect(name) => {
      close(name)
      [(name, send(name, "LOGIN {token(name)}"))]
    }
    :records(first, second) => {
      for line in if bank is :first { first } else { second } { enter([line]) }
      []
    }
    :review(line) => if bank is :first { [("sam", send("sam", line))] } else { [] }
  }
}

// ## Random days

// The strictest pair decides for a group, so banks that agree on these agree on every group.
fn verdicts_on_pairs(model: Model) -> List<Text> {
  staff.flat_map(first => staff
    .filter(it => first < it)
    .map(second => model.verdict([first, second])))
}

// Tries random records until one is accepted and leaves verdicts that suit, and enters that one.
fn find_record(edit rng: random.Rng, edit model: Model, suit: fn(List<Text>) -> Bool) -> Text? {
  for _ in 0..100 {
    (command, first, second) = random_record(edit rng)
    var tried = copy model
    if tried.enter(command, first, second) and suit(verdicts_on_pairs(tried)) {
      model = tried
      return "{command} {first} {second}"
    }
  }

  none
}

// Each bank gets a record of its own, and the two change the same verdicts. If no such pair turns
// up, one bank gets a record that changes none.
fn random_records(edit rng: random.Rng, edit banks: [Model; 2]) -> Event {
  was = verdicts_on_pairs(banks[0])
  var tried = copy banks
  if find_record(edit rng, edit tried[0], it => it != was) is some(first) {
    now = verdicts_on_pairs(tried[0])
    if find_record(edit rng, edit tried[1], it => it == now) is some(second) {
      banks = tried
      return :records([first], [second])
    }
  }

  at = rng.below(2)
  line = find_record(edit rng, edit banks[at], it => it == was) else panic("most change nothing")
  if at == 0 { :records([line], []) } else { :records([], [line]) }
}

pub fn random_event(edit rng: random.Rng, edit banks: [Model; 2]) -> Event {
  name = pick(edit rng, staff)
  room = max(banks[0].calls_made - rng.below(4), 1)
  match rng.below(20) {
    0..=5 => random_records(edit rng, edit banks)
    6..=10 => {
      people = random_group(edit rng)
      _ = banks[0].call(people)
      :request(people[0], "CALL {people[1..].join(" ")}")
    }
    11..=13 => :request(name, "SAY {room} hello\nRECAP {room}")
    14 => :request(name, "LEAVE {room}")
    15 => :request(pick(edit rng, reviewers), "JOIN {room}")
    16 => :reconnect(pick(edit rng, staff[..] + reviewers))
    17 => :request(name, pick(edit rng, [
      "WHY {room}",
      "WHY {room} 2",
      "PERSON {name}",
      "RECORDS",
      "CALLS",
    ]))
    else => {
      (command, first, second) = random_record(edit rng)
      :request(name, "{command} {first} {second}")
    }
  }
}
