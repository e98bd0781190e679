// Random requests go to both the relay and the plain model, and the two have to agree.
import random
import server/scenarios { close, power_loss, send_sigterm, start }
import ../model { Model }
import ./chance { first_opening, model_after, pick, random_group, random_record }
import ./helpers {
  ask, companies, enter, listing, reviewers, send, sign_in, skip_notices, staff, with_relay,
}

with scenarios

fn enter_random_record(edit rng: random.Rng, edit model: Model) {
  (command, first, second) = random_record(edit rng)
  is_accepted = ask("rita", "{command} {first} {second}")[0].starts_with("OK")
  expect is_accepted == model.enter(command, first, second)
}

fn expect_grounds(model: Model, call: Int, people: [Text]) {
  shown = ask("rita", "WHY {call}")[2..].map(line => line.words().get(1)?.to_int())
  expect shown == model.grounds(people).map(id => some(id))
}

fn take_random_step(edit rng: random.Rng, edit model: Model) {
  everyone = staff.map(it => it) + reviewers.map(it => it)
  name = pick(edit rng, everyone)
  rooms = model.open_rooms()
  room = rng.choice(rooms)?.0 else 1
  match rng.below(16) {
    0..=5 => enter_random_record(edit rng, edit model)
    6..=8 => {
      people = random_group(edit rng)
      expect ask(people[0], "CALL {people[1..].join(" ")}") == [model.call(people)]
      expect_grounds(model, model.calls_made, people)
    }
    9..=10 => {
      reviewer = pick(edit rng, reviewers)
      _ = ask(reviewer, "JOIN {room}")
      model.join(reviewer, room)
    }
    11 => {
      _ = ask(name, "LEAVE {room}")
      model.leave(name, room)
    }
    12 => {
      close(name)
      sign_in([name])
      for (number, _) in rooms { model.leave(name, number) }
    }
    else => {
      expect not send(name, "SAY {room} hello").contains("* LINE")
      for other in everyone {
        expect send(other, "PING").contains("* LINE") == model.hears(other, name, room)
      }

      model.say(name, room, "hello")
    }
  }
}

test "the relay agrees with a plain model about verdicts, grounds, rooms and who hears what" {
  set_time_limit(120s)
  var rng = random.new(each(0..25))
  with_relay(() => {
    sign_in(staff)
    sign_in(reviewers)
    for name in companies { enter(["COMPANY {name}"]) }
    var model = Model.new(records_entered: companies.size)
    for _ in 0..15 { enter_random_record(edit rng, edit model) }
    for _ in 0..80 {
      take_random_step(edit rng, edit model)
      expect ask("rita", "ROOMS")[1..] == model.room_lines()
    }

    for (call, people) in model.open_rooms() { expect_grounds(model, call, people) }
  })
}

// Everyone in turn may speak in an open room, and then a reviewer reviews any call.
fn talk_and_review(edit rng: random.Rng, edit model: Model) {
  room = rng.choice(model.open_rooms())?.0 else 1
  for name in staff[..] + reviewers {
    if rng.below(4) > 0 { continue }
    text = "line-{rng.below(1_000)}"
    _ = ask(name, "SAY {room} {text}")
    model.say(name, room, text)
  }

  skip_notices(staff[..] + reviewers)
  if rng.below(3) > 0 { return }
  (command, reviewer) = (pick(edit rng, ["FLAG", "CLEAR", "CLEAR"]), pick(edit rng, reviewers))
  call = 1 + rng.below(model.calls_made + 1)
  expect ask(reviewer, "{command} {call} note") == [model.review(command, reviewer, call, "note")]
}

// Asks for the first page, and for one that starts at a random row.
fn expect_model_recap(edit rng: random.Rng, model: Model, name: Str, call: Int) {
  first = model.recap(name, call, 0)
  expect listing(name, "RECAP {call}") == first
  after = 1 + rng.below(first.size)
  expect listing(name, "RECAP {call} {after}") == model.recap(name, call, after)
}

test "the relay agrees with a plain model about transcripts, talks, reviews, recaps and the queue" {
  set_time_limit(120s)
  var rng = random.new(each(0..12))
  with_relay(() => {
    sign_in(staff)
    sign_in(reviewers)
    for name in companies { enter(["COMPANY {name}"]) }
    enter(first_opening.map(it => it[..]))
    var model = model_after(first_opening)
    for _ in 0..100 {
      take_random_step(edit rng, edit model)
      talk_and_review(edit rng, edit model)
      expect listing("rita", "QUEUE")[1..] == model.queue()
    }

    for name in staff[..] + reviewers {
      expect listing("rita", "TALKS {name}")[1..] == model.talks(name)
    }

    for call in 1..=model.calls_made {
      expect listing("rita", "TRANSCRIPT {call}")[1..] == model.transcript(call).first_items(100)
      for name in staff { expect_model_recap(edit rng, model, name, call) }
    }
  })
}

test "however the relay is stopped, reviewers find the same records and decisions afterward" {
  set_time_limit(120s)
  var rng = random.new(each(0..8))
  with_relay(() => {
    sign_in(staff)
    sign_in(["rita"])
    for name in companies { enter(["COMPANY {name}"]) }
    var model = Model.new(records_entered: companies.size)
    for _ in 0..20 { enter_random_record(edit rng, edit model) }
    for _ in 0..10 {
      people = random_group(edit rng)
      _ = ask(people[0], "CALL {people[1..].join(" ")}")
    }

    on_file = ask("rita", "RECORDS") + ask("rita", "CALLS")
    if each(true, false) { send_sigterm() } else { power_loss() }
    start([])
    sign_in(["sam"])
    expect ask("sam", "RECORDS") + ask("sam", "CALLS") == on_file
  })
}
