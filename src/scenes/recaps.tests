// Staff read back their own calls.
import server/scenarios { close, set_disk_fault, write_bytes }
import ./helpers {
  ask, enter, expect_listing, expect_reply, lines_heard, lines_recapped, listing, receive, send,
  send_together, sign_in, skip_notices, time_in, untimed, with_bank, with_falcon, with_machine,
  Roster,
}
import ./two_banks { sent_to_staff, Event }

with scenarios

test "a trader who leaves can't read what the bankers go on to say, or tell that they did" {
  with_bank(() => {
    expect_reply("ann", "CALL cat dan", "OK 1 waiting")
    expect ask("rita", "JOIN 1\nSAY 1 go ahead\nLEAVE 1") == ["OK", "OK", "OK"]
    match each("leaves", "hangs up") {
      "leaves" => expect_reply("cat", "LEAVE 1", "OK")
      else => {
        close("cat")
        sign_in(["cat"])
      }
    }

    expect_reply("ann", "SAY 1 We bid 40", "OK")
    expect_listing("dan", "RECAP 1", ["PAST 1 1 rita go ahead", "PAST 1 2 ann We bid 40"])
    expect_listing("cat", "RECAP 1", ["PAST 1 1 rita go ahead"])
    for after in [1, 2, Int.max_value()] { expect_listing("cat", "RECAP 1 {after}", []) }
  })
}

test "there's no recap of a call that was refused, or that someone left before its first line" {
  with_bank(() => {
    expect ask("ann", "CALL bob\nCALL cat dan") == ["ERR refused 1", "OK 2 waiting"]
    expect_reply("cat", "LEAVE 2", "OK")
    expect_reply("ann", "SAY 2 We bid 40", "OK")
    for name in ["bob", "cat"] {
      for rest in ["0", "1", "2", "2 1", "3", "{Int.max_value()}"] {
        expect_reply(name, "RECAP {rest}", "ERR missing")
      }
    }
  })
}

test "a recap has a line just as it was said, even after a record has closed its room" {
  with_bank(() => {
    expect ask("dan", "CALL bob\nSAY 1  café  at @noon, ") == ["OK 1 open", "OK"]
    enter(["CROSS dan falcon"])
    expect receive("dan") == "* CLOSED 1 refused"
    expect untimed(send("bob", "RECAP 1\nPING"))
      .ends_with("\nOK 1\nPAST 1 1 dan  café  at @noon, \nOK")
  })
}

test "wherever a call was flagged, a recap has no row for that, and no gap" {
  with_bank(() => {
    expect_reply("dan", "CALL bob", "OK 1 open")
    rows = List.filled_by(3, i => "PAST 1 {i + 1} dan line-{i}")
    for i in 0..3 {
      expect_reply("dan", "SAY 1 line-{i}", "OK")
      for _ in 0..each(0, 2) { expect_reply("rita", "FLAG 1 odd", "OK") }
    }

    for after in 0..=3 { expect_listing("bob", "RECAP 1 {after}", copy rows[after..]) }
    for after in [4, Int.max_value()] { expect_listing("bob", "RECAP 1 {after}", []) }
  })
}

test "a recap doesn't show that its call was flagged or cleared" {
  day: List<Event> = [
    :request("bob", "CALL dan\nSAY 1 a"),
    :review("FLAG 1 odd"),
    :request("dan", "SAY 1 b\nSAY 1 c\nRECAP 1\nLEAVE 1"),
    :review("CLEAR 1 fine"),
    :request("bob", "RECAP 1 1\nRECAP 1 2\nRECAP 1 3\nRECAP 1 4"),
  ]

  sent = sent_to_staff(:first, day)
  expect sent == sent_to_staff(:second, day)
  expect sent.has("4 bob: PAST 1 3 dan c")
}

test "recaps that race lines, a flag and a leaver have just what each reader heard" {
  with_bank(() => {
    expect send("bob", "CALL cat dan\nSAY 1 a").ends_with("OK")
    requests = [
      ("bob", "SAY 1 b\nSAY 1 c"),
      ("rita", "FLAG 1 odd"),
      ("cat", "RECAP 1"),
      ("dan", "LEAVE 1\nRECAP 1"),
    ]
    received = simulate(only: [], () => send_together(requests))

    said: List<Text> = ["bob a", "bob b", "bob c"]
    so_far = lines_recapped(received[2])
    expect so_far == said[..max(so_far.size, 1)]
    expect lines_recapped(send("cat", "RECAP 1")) == said
    expect lines_recapped(received[3]) == lines_heard(received[3])
    expect lines_recapped(send("dan", "RECAP 1")) == lines_heard(received[3])
  })
}

test "a recap works on a full disk, and has no line that isn't saved" {
  with_bank(() => {
    expect send("bob", "CALL dan\nSAY 1 saved").ends_with("OK")
    skip_notices(["dan"])
    set_disk_fault(each(:full, :error, :slow(5s)))
    expect write_bytes("bob", "SAY 1 unsaved\n", 1s).bytes() != "OK\n"
    expect_listing("dan", "RECAP 1", ["PAST 1 1 bob saved"])
    set_disk_fault(:ok)
  })
}

test "a chaperone who has moved to the staff reads back just the lines that she was there for" {
  with_falcon(() => {
    Roster {}.run(() => {
      expect_reply("ann", "CALL cat", "OK 1 waiting")
      for turn in 1..=2 {
        expect ask("rita", "JOIN 1\nSAY 1 without-{turn}\nLEAVE 1") == ["OK", "OK", "OK"]
        expect ask("sam", "JOIN 1\nSAY 1 here-{turn}\nFLAG 1 odd") == ["OK", "OK", "OK"]
        expect_reply("ann", "SAY 1 with-{turn}", "OK")
        expect_reply("sam", "LEAVE 1", "OK")
      }

      enter(["CLOSE falcon"])
      expect_reply("cat", "SAY 1 alone", "OK")
    })

    Roster { staff: ["bob", "cat", "sam"], reviewers: ["rita", "ann"] }.run(() => {
      rows: List<Text> = [
        "PAST 1 1 sam here-1",
        "PAST 1 2 ann with-1",
        "PAST 1 3 sam here-2",
        "PAST 1 4 ann with-2",
      ]
      for after in 0..=4 { expect_listing("sam", "RECAP 1 {after}", copy rows[after..]) }
      expect_reply("ann", "RECAP 1", "ERR forbidden")
    })
  })
}

// ## Reading back over a whole day
// Each part of this story goes on from the one before.

fn lunch_is_read_back() {
  everyone = Roster {}.everyone()
  expect_reply("dan", "CALL bob", "OK 1 open")
  expect_reply("dan", "RECAP 1", "ERR missing")
  expect_reply("dan", "SAY 1 Lunch  at one?", "OK")
  expect_reply("bob", "SAY 1 Yes", "OK")
  for name in everyone { skip_notices([name]) }

  rows = lunch_rows()
  for name in ["dan", "bob"] {
    expect send(name, "RECAP 1") == "OK 2\n{rows[0]}\n{rows[1]}"
    expect send(name, "RECAP 1 1") == "OK 1\n{rows[1]}"
    expect send(name, "RECAP 1 2") == "OK 0"
  }

  for name in everyone { expect receive(name) == "" }
}

fn lunch_rows() -> List<Text> {
  times = ask("rita", "TRANSCRIPT 1")[1..].map(line => time_in(line))
  ["PAST 1 1 {times[0]} dan Lunch  at one?", "PAST 1 2 {times[1]} bob Yes"]
}

fn nobody_else_reads_it() {
  for request in ["RECAP 1", "RECAP 9"] { expect_reply("ann", request, "ERR missing") }
  for request in ["RECAP 1", "RECAP 9"] { expect_reply("rita", request, "ERR forbidden") }
  for request in ["RECAP", "RECAP one", "RECAP 1 1 1", "RECAP 1 -1"] {
    expect_reply("bob", request, "ERR syntax")
  }
}

fn lunch_outlasts_a_drop_and_a_kill() {
  reply = ask("bob", "RECAP 1")
  close("bob")
  expect receive("dan") == "* CLOSED 1 ended"
  sign_in(["bob"])
  expect ask("bob", "RECAP 1") == reply

  scenarios.kill()
  Roster {}.hang_up()
  Roster {}.open()
  expect ask("bob", "RECAP 1") == reply
}

fn a_chaperoned_call_is_read_back() {
  expect_reply("ann", "CALL cat", "OK 2 waiting")
  expect_reply("ann", "SAY 2 Early", "ERR waiting")
  expect_reply("sam", "JOIN 2", "OK")
  expect_reply("ann", "SAY 2 Have you a minute?", "OK")
  expect_reply("sam", "SAY 2 Go ahead", "OK")
  expect_listing("cat", "RECAP 2", ["PAST 2 1 ann Have you a minute?", "PAST 2 2 sam Go ahead"])
}

fn a_long_call_is_read_back() {
  expect_reply("dan", "CALL ann bob", "OK 3 open")
  speakers = ["dan", "ann", "bob"]
  for i in 0..250 { expect_reply(speakers[i % 3], "SAY 3 line-{i}", "OK") }
  rows = List.filled_by(250, i => "PAST 3 {i + 1} {speakers[i % 3]} line-{i}")
  expect_listing("ann", "RECAP 3", copy rows[..100])
  expect_listing("ann", "RECAP 3 100", copy rows[100..200])
  expect_listing("ann", "RECAP 3 200", copy rows[200..])
}

fn reviewers_find_nothing_changed() {
  for call in 1..=2 { expect listing("rita", "TRANSCRIPT {call}")[0] == "OK 2" }
  expect listing("rita", "QUEUE") == ["OK 1", "TALK 2 2 live due ann cat"]
}

test "staff read back their own calls, through a dropped connection and a kill" {
  with_machine(() => {
    Roster {}.open()
    enter(["COMPANY acme", "DEAL falcon acme", "ADVISES ann falcon"])
    enter(["COVERS cat acme", "CROSS cat falcon"])
    lunch_is_read_back()
    nobody_else_reads_it()
    lunch_outlasts_a_drop_and_a_kill()
    a_chaperoned_call_is_read_back()
    a_long_call_is_read_back()
    reviewers_find_nothing_changed()
  })
}
