// People leave a room, or their session ends and takes them out of all their rooms.
import runtime
import tasks
import server/scenarios {
  close, power_loss, send_sigterm, set_disk_fault, start, wait, write_bytes, write_file,
}
import ./helpers {
  ask, enter, expect_reply, listing, receive, replies_in, reviewers, send, send_together, sign_in,
  skip_notices, staff, token, untimed, with_bank, with_machine, with_relay, Roster,
}

with scenarios

// ## Leaving a room

test "a room closes when one person is left, and a call's number is never used again" {
  with_bank(() => {
    expect send("bob", "CALL cat dan").ends_with("OK 1 open")
    expect send("ann", "LEAVE 1") == "ERR missing"
    expect send("bob", "LEAVE 1") == "OK"
    close("cat")
    wait(1s)
    expect receive("dan") == "* ROOM 1 open bob cat dan\n* ROOM 1 open cat dan\n* CLOSED 1 ended"
    expect send("dan", "LEAVE 1") == "ERR missing"

    power_loss()
    start([])
    for name in ["ann", "bob"] { close(name) }
    sign_in(["ann", "bob"])
    expect send("ann", "CALL bob") == "ERR refused 2"
  })
}

test "a waiting room opens when the trader goes" {
  with_bank(() => {
    expect send("ann", "CALL cat dan").ends_with("OK 1 waiting")
    match each("leaves", "hangs up", "signs in elsewhere") {
      "leaves" => { _ = send("cat", "LEAVE 1") }
      "hangs up" => close("cat")
      else => { _ = send("laptop", "LOGIN {token("cat")}") }
    }

    wait(1s)
    expect send("ann", "SAY 1 hello").ends_with("* ROOM 1 open ann dan\nOK")
    skip_notices(["rita"])
    expect untimed(send("rita", "WHY 1")) == "OK 1\nDECISION 1 2 left:cat free ann dan"
  })
}

test "a room that can't be judged when the trader goes keeps waiting, until it's next judged" {
  with_bank(() => {
    expect send("ann", "CALL cat dan").ends_with("OK 1 waiting")
    set_disk_fault(:full)
    expect send("cat", "LEAVE 1").ends_with("OK")
    expect send("ann", "SAY 1 hello") == "* ROOM 1 waiting ann dan\nERR waiting"
    set_disk_fault(:ok)
    wait(1m)
    enter(["DEAL owl acme"])
    expect send("ann", "SAY 1 hello") == "* ROOM 1 open ann dan\nOK"
  })
}

// ## Ending a session

test "signing in again ends the earlier session, and not the new one" {
  with_relay(() => {
    sign_in(["rita"])
    expect send("laptop", "LOGIN {token("rita")}") == "OK rita reviewer"
    goodbye = write_bytes("rita", "", 1s)
    expect goodbye.bytes() == "* BYE replaced\n" and goodbye.is_closed()
    wait(10s)
    expect send("laptop", "COMPANY acme") == "OK 1"
  })
}

test "a second token replaces the session too, and its recap has no carriage return" {
  with_machine(() => {
    arguments = Roster {}.install()
    people = scenarios.read_file("people") else panic("it was just written")
    write_file("people", people + "ann 0 {token("spare")}\n")
    start(arguments)
    sign_in(staff[..] + reviewers)
    expect_reply("ann", "CALL bob", "OK 1 open")
    expect_reply("ann", "SAY 1 hi\r", "OK")

    expect send("laptop", "LOGIN {token("spare")}") == "OK ann staff"
    expect receive("ann") == "* BYE replaced"
    expect receive("bob") == "* ROOM 1 open ann bob\n* LINE 1 ann hi\n* CLOSED 1 ended"
    recap = write_bytes("laptop", "RECAP 1\n", 1s).bytes()
    expect recap.starts_with("OK 1\nPAST 1 1 ") and recap.ends_with(" ann hi\n")
  })
}

// A session's rooms are left 50 at a time.
test "signing in again leaves each room once, however many there are" {
  with_machine(() => {
    Roster {}.open()
    rooms = each(49, 50, 51, 100)
    var due = List<Text>()
    for call in 1..=rooms {
      (caller, callee) = if call % 2 == 1 { ("ann", "bob") } else { ("bob", "ann") }
      expect_reply(caller, "CALL {callee} dan", "OK {call} open")
      due.push("* ROOM {call} open {caller} {callee}")
    }

    skip_notices(staff)
    expect send("laptop", "LOGIN {token("dan")}") == "OK dan staff"
    expect receive("dan") == "* BYE replaced"
    expect receive("ann") == due.join("\n")
    expect send("laptop", "SAY {rooms} hi") == "ERR missing"
    expect_reply("rita", "WHY {rooms} 2", "ERR missing")
  })
}

test "when a chaperone of many rooms hangs up, each waits again, with no new decision" {
  with_machine(() => {
    Roster {}.open()
    enter(["COMPANY acme", "DEAL falcon acme", "ADVISES ann falcon"])
    enter(["COVERS bob acme", "CROSS bob falcon"])
    for call in 1..=55 {
      expect_reply("ann", "CALL bob", "OK {call} waiting")
      expect_reply("sam", "JOIN {call}", "OK")
    }

    skip_notices(["rita"])
    close("sam")
    expect receive("rita") == List.filled_by(55, i => "* WAITING {i + 1} ann bob").join("\n")
    expect_reply("ann", "SAY 55 psst", "ERR waiting")
    expect_reply("rita", "WHY 55 2", "ERR missing")
  })
}

// Other people's requests take a departed person out of their rooms too, and so does a new sign-in.
test "whoever takes a trader out of a room, it's judged again once, for their leaving" {
  set_time_limit(120s)
  with_bank(() => {
    rooms = each(1, 55)
    expect ask("ann", "CALL cat dan\n".repeat(rooms) + "PING").has("OK {rooms} waiting")
    expect_reply("bob", "CALL dan", "OK {rooms + 1} open")
    line = "SAY {rooms + 1} hi"
    login = "LOGIN {token("cat")}"
    requests = [("bob", line[..]), each(("rita", "DEAL owl acme"), ("laptop", login[..]))]

    // A simulation delays each read from the disk, so judging the rooms can take several seconds.
    (_, received) =
      simulate(only: [], () => tasks.all(() => close("cat"), () => send_together(requests, 20s)))

    expect received.all(it => replies_in(it).size == 1 and replies_in(it)[0].starts_with("OK"))
    expect listing("rita", "CALLS")[1..rooms + 1]
      == List.filled_by(rooms, i => "DECISION {i + 1} 2 left:cat free ann dan")
  })
}

test "a shutdown isn't saved as a trader's leaving the room" {
  with_bank(() => {
    expect send("cat", "CALL dan ann").ends_with("OK 1 waiting")
    send_sigterm()
    start([])
    sign_in(["sam"])
    expect untimed(send("sam", "CALLS")) == "OK 1\nDECISION 1 1 call chaperone cat dan ann"
  })
}

test "when memory is full, a departure that has to wait keeps nobody else from leaving" {
  with_bank(() => {
    _ = send("bob", "CALL dan cat\n".repeat(60) + "PING")
    _ = send("cat", "CALL dan bob\n".repeat(60) + "PING")
    expect ask("ann", "CALL dan") == ["OK 121 open"]
    skip_notices(staff)
    runtime.simulate_memory_shortage(true)
    expect ask("ann", "SAY 121 hi") == ["ERR unavailable"]
    close("cat")
    wait(1s)
    expect ask("ann", "LEAVE 121") == ["OK"]
    expect ask("rita", "COVERS ann acme") == ["ERR unavailable"]  // It would only add data.
    runtime.simulate_memory_shortage(false)
    wait(10s)
    expect ask("rita", "ROOMS 119") == ["OK 1", "ROOM 120 open dan bob"]
    expect ask("dan", "SAY 120 hi") == ["OK"]
  })
}
