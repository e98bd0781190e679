// Calls are queued for review, and reviewers flag or clear them.
import random
import server/scenarios { power_loss, start, wait }
import ./chance { first_opening, model_after, pick, second_opening }
import ./helpers {
  ask, enter, expect_listing, expect_reply, falcon_records, listing, receive, replies_in, send,
  send_together, sign_in, skip_notices, staff, with_bank, with_chaperoned_room, with_machine,
  Roster,
}
import ./two_banks { random_event, sent_to_staff, Event }

with scenarios

// ## The queue

test "a call is due once it has a line and a decision that isn't free, in either order" {
  with_bank(() => {
    expect send("dan", "CALL cat\nCALL bob\nCALL ann\nCALL cat\nCALL bob").ends_with("OK 5 open")
    expect send("dan", "SAY 1 a\nSAY 2 b\nSAY 3 c").ends_with("OK\nOK\nOK")
    expect send("rita", "QUEUE") == "OK 0"

    enter(["CROSS dan falcon", "CLOSE falcon"])
    due = ["TALK 1 1 live due dan cat", "TALK 2 1 ended due dan bob"]
    expect listing("rita", "QUEUE") == ["OK 2", due[0], due[1]]

    // Room 4 needed a chaperone only for a while, and before anyone spoke.
    expect send("dan", "SAY 4 d").ends_with("OK")
    expect listing("rita", "QUEUE 1") == ["OK 2", due[1], "TALK 4 1 live due dan cat"]
  })
}

test "talks and the queue come a page at a time" {
  with_bank(() => {
    for name in ["bob", "cat"] { _ = send(name, "CALL dan\n".repeat(55) + "PING") }
    calls = List.filled_by(110, i => i + 1)
    _ = send("dan", calls.map(call => "SAY {call} hello").join("\n"))
    enter(["CROSS dan falcon"])
    for request in ["TALKS dan", "QUEUE"] {
      lines = listing("rita", request)[1..] + listing("rita", "{request} 100")[1..]
      expect send("rita", request).starts_with("OK 100\n")
      expect lines.map(line => line.words().get(1)?.to_int() else 0) == calls
    }
  })
}

// ## Flagging and clearing

test "a review needs a reviewer, a note and a call with a line" {
  with_bank(() => {
    expect send("ann", "CALL dan\nCALL bob\nCALL dan\nSAY 1 a\nLEAVE 1").ends_with("OK\nOK")
    skip_notices(["rita"])
    command = each("FLAG", "CLEAR")
    for call in [0, 2, 3, 4] { expect send("rita", "{command} {call} why") == "ERR missing" }
    for rest in ["", " ", " 1", " 1 ", " x y", " 1 a\tb", " 1 a\u{202e}b"] {
      expect send("rita", "{command}{rest}") == "ERR syntax"
    }

    for call in 1..=4 {
      expect send("ann", "{command} {call} why") == "ERR forbidden"
    }

    expect send("rita", "TRANSCRIPT 1 1") == "OK 0"
    expect send("rita", "{command} 1  two  spaces") == "OK"
    expect listing("rita", "TRANSCRIPT 1 1")[1].ends_with("ED 1 2 rita  two  spaces")
  })
}

test "every review is kept, and the latest gives the call its state" {
  with_bank(() => {
    expect send("dan", "CALL bob\nSAY 1 a").ends_with("OK")
    expect send("rita", "FLAG 1 odd") == "OK"
    expect send("dan", "SAY 1 b") == "OK"
    enter(["CROSS dan falcon"])
    expect listing("rita", "QUEUE") == ["OK 1", "TALK 1 2 ended flagged dan bob"]
    expect send("rita", "CLEAR 1 fine\nCLEAR 1 fine\nQUEUE") == "OK\nOK\nOK 0"
    expect listing("rita", "TALKS bob") == ["OK 1", "TALK 1 2 ended cleared dan bob"]
    expect send("rita", "FLAG 1 again") == "OK"
    expect listing("rita", "QUEUE") == ["OK 1", "TALK 1 2 ended flagged dan bob"]
    expect listing("rita", "TRANSCRIPT 1 1") == [
      "OK 5",
      "FLAGGED 1 2 rita odd",
      "SAID 1 3 1 dan bob b",
      "CLEARED 1 4 rita fine",
      "CLEARED 1 5 rita fine",
      "FLAGGED 1 6 rita again",
    ]
  })
}

test "a chaperone who said or was sent a line can flag the call, and can't clear it" {
  with_chaperoned_room(() => {
    sign_in(["sam"])
    expect send(each("ann", "rita"), "SAY 1 hello") == "OK"
    expect send("rita", "LEAVE 1").ends_with("OK")
    for name in ["rita", "sam"] { expect ask(name, "CLEAR 1 fine") == ["ERR live"] }

    // Sam comes and goes between lines, and so takes no part.
    expect send("sam", "JOIN 1\nLEAVE 1").ends_with("OK")
    expect send("ann", "LEAVE 1").ends_with("OK")
    expect ask("rita", "CLEAR 1 fine\nFLAG 1 odd\nCLEAR 1 fine") == ["ERR own", "OK", "ERR own"]
    expect ask("sam", "CLEAR 1 fine") == ["OK"]
  })
}

test "a clearing that races the last line comes after it, or is refused" {
  with_bank(() => {
    expect send("bob", "CALL dan\nSAY 1 first").ends_with("OK")
    requests = [("bob", "SAY 1 last"), ("dan", "LEAVE 1"), ("rita", "CLEAR 1 fine")]
    replies = simulate(only: [], () => send_together(requests)).map(it => replies_in(it))

    var due: List<Text> = ["SAID"]
    if replies[0] == ["OK"] { due.push("SAID") }
    if replies[2] != ["ERR live"] { due.push("CLEARED") }
    expect listing("rita", "TRANSCRIPT 1")[1..].map(line => "{line.cut(' ').0}") == due
  })
}

test "whatever fails, a call is queued if the record that closed it, or a flag, was saved" {
  with_bank(() => {
    expect send("dan", "CALL bob\nSAY 1 hello").ends_with("OK")
    (request, state) = each(("CROSS dan falcon", "due"), ("FLAG 1 odd", "flagged"))
    reply = simulate(() => ask("rita", request))

    wait(10s)
    power_loss()
    start([])
    sign_in(["sam"])
    is_saved = send("sam", "PERSON dan\nTRANSCRIPT 1 1").contains("OK 1")
    expect is_saved or not reply.any(it => it.starts_with("OK"))
    expect listing("sam", "QUEUE")[1..].has("TALK 1 1 ended {state} dan bob") == is_saved
  })
}

test "staff get the same from a bank that reads and reviews its calls as from one that doesn't" {
  set_time_limit(120s)
  var rng = random.new(each(0..4))
  var banks = [model_after(first_opening), model_after(second_opening)]
  var day: List<Event> = [:records(first_opening, second_opening)]
  for _ in 0..50 {
    day.push(random_event(edit rng, edit banks))
    (name, call) = (pick(edit rng, staff), max(banks[0].calls_made - rng.below(4), 1))
    requests = ["TRANSCRIPT {call}", "TALKS {name}", "QUEUE", "FLAG {call} a", "CLEAR {call} b"]
    day.push(:review(requests[rng.below(5)]))
    day.push(:request(name, "SAY {call} hello\n{requests[rng.below(5)]}"))
  }

  for call in 1..=banks[0].calls_made {
    for name in staff { day.push(:request(name, "RECAP {call}\nRECAP {call} 1")) }
  }

  sent = sent_to_staff(:first, day)
  expect sent == sent_to_staff(:second, day)
  expect sent.any(line => line.contains("PAST")) == sent.any(line => line.contains("* LINE"))
}

// ## A whole review
// Each part of this story goes on from the one before, and uma makes the listings.

const first_list = Roster {
  staff: ["ann", "bob", "cat", "dan"],
  reviewers: ["rita", "sam", "tom", "uma"],
}

const three_moved = Roster { staff: first_list.staff + ["sam", "tom", "uma"], reviewers: ["rita"] }

fn lunch_is_kept() {
  expect_reply("dan", "CALL bob", "OK 1 open")
  expect_reply("dan", "SAY 1 Lunch  at one?", "OK")
  expect_reply("bob", "SAY 1 Yes", "OK")
  expect_listing("uma", "TRANSCRIPT 1", [
    "SAID 1 1 1 dan bob Lunch  at one?",
    "SAID 1 2 1 bob dan Yes",
  ])
  expect_listing("uma", "TRANSCRIPT 1 1", ["SAID 1 2 1 bob dan Yes"])
  expect_listing("uma", "QUEUE", [])
  expect_listing("uma", "TALKS bob", ["TALK 1 2 live none dan bob"])
  expect_reply("uma", "TRANSCRIPT 9", "ERR missing")
  expect_reply("dan", "TRANSCRIPT 1", "ERR forbidden")
}

fn a_late_record_makes_lunch_due() {
  expect send("rita", "ADVISES dan falcon") == "* REFUSED 1 dan bob\nOK 9"
  expect_listing("uma", "QUEUE", ["TALK 1 2 ended due dan bob"])
  expect_reply("rita", "CLEAR 1", "ERR syntax")
  expect_reply("rita", "CLEAR 1 Only lunch", "OK")
  expect_listing("uma", "QUEUE", [])
  expect_listing("uma", "TRANSCRIPT 1 2", ["CLEARED 1 3 rita Only lunch"])
}

fn a_price_is_named() {
  expect_reply("ann", "CALL cat dan", "OK 2 waiting")
  expect_reply("ann", "SAY 2 Early", "ERR waiting")
  for request in ["TRANSCRIPT 2", "QUEUE"] { expect_listing("uma", request, []) }
  expect_reply("tom", "FLAG 2 Why?", "ERR missing")
  expect_reply("sam", "JOIN 2", "OK")
  expect_reply("ann", "SAY 2 We bid 40", "OK")
  expect_reply("dan", "LEAVE 2", "OK")
  expect_reply("sam", "SAY 2 Careful", "OK")
  expect_listing("uma", "TRANSCRIPT 2", [
    "SAID 2 1 1 ann cat,dan,@sam We bid 40",
    "SAID 2 2 2 @sam ann,cat Careful",
  ])
  expect_listing("uma", "QUEUE", ["TALK 2 2 live due ann cat dan"])
}

fn the_price_is_flagged() {
  skip_notices(staff)
  expect_reply("tom", "CLEAR 2 Fine", "ERR live")
  expect_reply("tom", "FLAG 2 A price was named", "OK")
  for name in staff { expect receive(name) == "" }
  expect_reply("rita", "UNCOVERS cat acme", "OK 10")
  expect_reply("cat", "SAY 2 Understood", "OK")
  expect_listing("uma", "TRANSCRIPT 2 2", [
    "FLAGGED 2 3 tom A price was named",
    "SAID 2 4 3 cat ann,@sam Understood",
  ])
}

fn reviews_go_on_after_a_kill() {
  transcripts = ask("uma", "TRANSCRIPT 1\nTRANSCRIPT 2")
  scenarios.kill()
  first_list.hang_up()
  first_list.run(() => {
    expect ask("uma", "TRANSCRIPT 1\nTRANSCRIPT 2") == transcripts
    expect_listing("uma", "QUEUE", ["TALK 2 3 ended flagged ann cat dan"])
    expect_reply("sam", "CLEAR 2 Fine", "ERR own")
    expect_reply("rita", "CLEAR 2 All are on the deal", "OK")
    expect_listing("uma", "QUEUE", [])
    expect_reply("rita", "FLAG 1 Look again", "OK")
    expect_listing("uma", "QUEUE", ["TALK 1 2 ended flagged dan bob"])
    expect_listing("uma", "QUEUE 1", [])
  })
}

fn ann_is_promoted_and_dan_leaves() {
  Roster { staff: ["bob", "cat"], reviewers: first_list.reviewers + ["ann"], left: ["dan"] }.run(
    () => {
      expect_reply("ann", "CLEAR 2 Fine", "ERR own")
      cleared = "TALK 2 3 ended cleared ann cat dan"
      expect_listing("uma", "TALKS dan", ["TALK 1 2 ended flagged dan bob", cleared])
      expect_listing("uma", "TALKS dan 2", [])
      expect_listing("uma", "TALKS sam", [cleared])
      expect_listing("uma", "TALKS tom", [])
      expect_reply("uma", "TALKS zed", "ERR no_person")
    }
  )
}

fn reviewers_wait_for_the_deal_to_close() {
  refusal = three_moved.refusal()
  expect three_moved.staff.filter(name => refusal.contains(name)) == ["sam", "tom"]
  first_list.run(() => expect_reply("rita", "CLOSE falcon", "OK 11"))
  three_moved.run(() => { expect send("rita", "TRANSCRIPT 2").contains(" @sam ") })
}

fn a_long_talk_is_spot_checked() {
  three_moved.run(() => {
    expect_reply("ann", "CALL bob", "OK 3 open")
    expect ask("ann", List.filled_by(250, i => "SAY 3 line-{i}").join("\n")).count(it => it == "OK")
      == 250
    heard = receive("bob").lines().filter_map(line => "{try line.strip_prefix("* LINE 3 ann ")}")
    var kept = List<Text>()
    for (after, size) in [("", 100), (" 100", 100), (" 200", 50)] {
      page = listing("rita", "TRANSCRIPT 3{after}")
      expect page[0] == "OK {size}"
      kept.extend(page[1..])
    }

    expect kept == List.filled_by(250, i => "SAID 3 {i + 1} 1 ann bob {heard[i]}")
    expect_reply("bob", "LEAVE 3", "OK")
    expect listing("rita", "TALKS ann 2") == ["OK 1", "TALK 3 250 ended none ann bob"]
    expect_reply("rita", "CLEAR 3 Spot check", "OK")
  })
}

test "talk is kept, queued and reviewed, through a kill and changes to the list" {
  with_machine(() => {
    first_list.open()
    enter(falcon_records)
    lunch_is_kept()
    a_late_record_makes_lunch_due()
    a_price_is_named()
    the_price_is_flagged()
    reviews_go_on_after_a_kill()
    ann_is_promoted_and_dan_leaves()
    reviewers_wait_for_the_deal_to_close()
    a_long_talk_is_spot_checked()
  })
}
