// These tests run the real main on a simulated network, disk and clock.
import random
import runtime
import tasks
import server/scenarios {
  checkpoint, close, power_loss, send_sigterm, set_disk_fault, start, wait, write_bytes,
}
import ./scenes/chance { pick }
import ./scenes/helpers {
  ask, enter, listing, receive, send, sign_in, skip_notices, staff, token, untimed, with_bank,
  with_chaperoned_room, with_relay,
}

with scenarios

test "a token says who is signing in, and in which role" {
  with_relay(() => {
    expect send("a", "LOGIN {token("ann")}") == "OK ann staff"
    expect send("b", "LOGIN {token("rita")}") == "OK rita reviewer"
  })
}

test "a client that doesn't sign in is dropped, and its other lines aren't run" {
  with_relay(() => {
    first = each("LOGIN wrong", "LOGIN ", "RECORDS", "")
    reply = write_bytes("stranger", "{first}\nLOGIN {token("rita")}\n", 1s)
    expect reply.bytes() == "ERR denied\n"
    expect reply.is_closed()
  })
}

test "a bad line gets an error, and one that's too long ends the connection" {
  with_relay(() => {
    sign_in(["rita"])
    expect send("rita", "HELLO") == "ERR unknown"
    expect send("rita", "COMPANY") == "ERR syntax"
    expect send("rita", "COMPANY ACME") == "ERR syntax"
    expect send("rita", "x".repeat(4_097)) == "* BYE too_long"
  })
}

test "signing in again ends the earlier session, and not the new one" {
  with_relay(() => {
    sign_in(["rita"])
    expect send("laptop", "LOGIN {token("rita")}") == "OK rita reviewer"
    goodbye = write_bytes("rita", "", 1s)
    expect goodbye.bytes() == "* BYE replaced\n" and goodbye.is_closed()
    wait(10s)
    expect send("laptop", "COMPANY acme") == "OK 1"
  })
}

test "a client has 30 seconds to sign in, and may then stay silent" {
  with_relay(() => {
    sign_in(["ann"])
    expect receive("stranger") == ""
    wait(5m)
    expect receive("stranger") == "* BYE idle"
    expect send("ann", "PING") == "OK"
  })
}

test "a shutdown says goodbye, and doesn't wait for a silent client" {
  with_relay(() => {
    sign_in(["ann"])
    since = checkpoint()
    send_sigterm()
    expect since.exit_codes() == [0]
    expect receive("ann") == "* BYE shutdown"
  })
}

// ## Calls

test "a call is connected, waits for a chaperone or is refused" {
  with_bank(() => {
    expect send("ann", "CALL dan") == "* ROOM 1 open ann dan\nOK 1 open"
    expect receive("dan") == "* ROOM 1 open ann dan"
    expect send("cat", "CALL ann") == "* ROOM 2 waiting cat ann\nOK 2 waiting"
    expect receive("ann") == "* ROOM 2 waiting cat ann"

    expect send("ann", "CALL bob") == "ERR refused 3"
    expect send("bob", "CALL dan ann") == "ERR refused 4"
    for name in ["ann", "bob", "dan"] { expect receive(name) == "" }
    expect receive("rita") == "* WAITING 2 cat ann\n* REFUSED 3 ann bob\n* REFUSED 4 bob dan ann"
  })
}

test "a call needs different people on the staff, who are signed in" {
  with_bank(() => {
    close("bob")
    wait(1s)
    expect send("ann", "CALL bob") == "ERR offline"
    for line in ["CALL", "CALL ann", "CALL dan dan"] { expect send("ann", line) == "ERR syntax" }
    for line in ["CALL zed", "CALL rita"] { expect send("ann", line) == "ERR no_person" }
    expect send("rita", "CALL ann") == "ERR forbidden"
  })
}

test "a room closes when one person is left, and a call's number is never used again" {
  with_bank(() => {
    expect send("bob", "CALL cat dan").ends_with("OK 1 open")
    expect send("ann", "LEAVE 1") == "ERR missing"
    expect send("bob", "LEAVE 1") == "OK"
    close("cat")
    wait(1s)
    expect receive("dan") == "* ROOM 1 open bob cat dan\n* ROOM 1 open cat dan\n* CLOSED 1 ended"
    expect send("dan", "LEAVE 1") == "ERR missing"

    power_loss()
    start([])
    for name in ["ann", "bob"] { close(name) }
    sign_in(["ann", "bob"])
    expect send("ann", "CALL bob") == "ERR refused 2"
  })
}

test "calls are paced, and a caller has at most 100 rooms open" {
  with_bank(() => {
    expect send("bob", "CALL dan\n".repeat(60) + "CALL dan").ends_with("OK 60 open\nERR too_fast")
    wait(2m)
    expect send("bob", "CALL dan\n".repeat(40) + "CALL dan").ends_with("OK 100 open\nERR limit")
    expect send("dan", "CALL bob").ends_with("OK 101 open")
  })
}

// ## Lines and chaperones

test "a line reaches the others in its room, and nobody else" {
  with_bank(() => {
    expect send("bob", "CALL cat dan").ends_with("OK 1 open")
    skip_notices(["cat", "dan"])
    expect send("bob", "SAY 1  café at  noon?") == "OK"
    for name in ["cat", "dan"] { expect receive(name) == "* LINE 1 bob  café at  noon?" }
    for name in ["ann", "rita"] { expect send(name, "SAY 1 hello") == "ERR missing" }
    expect send("rita", "JOIN 1") == "ERR not_waiting"
    for line in ["SAY 1", "SAY 1 ", "SAY x y", "SAY 1 a\r* CLOSED 1", "SAY 1 a\u{202e}b"] {
      expect send("bob", line) == "ERR syntax"
    }
  })
}

test "each listener gets a line once, and so does the chaperone" {
  with_bank(() => {
    expect send("ann", "CALL cat dan").ends_with("OK 1 waiting")
    expect send("rita", "JOIN 1").ends_with("OK")
    skip_notices(["ann", "cat", "dan"])
    expect send("ann", "SAY 1 hello") == "OK"
    for name in ["cat", "dan", "rita"] { expect receive(name) == "* LINE 1 ann hello" }
    expect receive("bob") == ""
  })
}

test "a line that's said before the chaperone comes is never delivered" {
  with_bank(() => {
    expect send("ann", "CALL cat").ends_with("OK 1 waiting")
    expect send("ann", "SAY 1 early") == "ERR waiting"
    expect send("dan", "JOIN 1") == "ERR forbidden"
    expect send("rita", "JOIN 1\nSAY 1 go ahead").ends_with("OK\nOK")
    expect send("ann", "SAY 1 hello").ends_with("OK")
    expect receive("rita") == "* LINE 1 ann hello"
    expect receive("cat").lines() == [
      "* ROOM 1 waiting ann cat",
      "* ROOM 1 chaperoned rita ann cat",
      "* LINE 1 rita go ahead",
      "* LINE 1 ann hello",
    ]
  })
}

test "however the chaperone goes, the room waits again" {
  with_chaperoned_room(() => {
    sign_in(["sam"])
    match each("leaves", "hangs up", "signs in elsewhere", "falls silent") {
      "leaves" => { _ = send("rita", "LEAVE 1") }
      "hangs up" => close("rita")
      "signs in elsewhere" => { _ = send("laptop", "LOGIN {token("rita")}") }
      else => {
        wait(125s)
        expect receive("rita") == "* BYE idle"
      }
    }

    expect receive("sam") == "* WAITING 1 ann cat"
    expect send("ann", "SAY 1 psst") == "* ROOM 1 waiting ann cat\nERR waiting"
    expect receive("cat") == "* ROOM 1 waiting ann cat"
  })
}

// The slow disk holds up the new sign-in, so the old connection still reads the request.
test "a session that is being replaced can't become a chaperone" {
  with_bank(() => {
    sign_in(["sam"])
    expect send("ann", "CALL cat").ends_with("OK 1 waiting")
    skip_notices(["rita"])
    set_disk_fault(:slow(2s))
    _ = write_bytes("sam", "COMPANY bolt\n", 100ms)
    _ = write_bytes("laptop", "LOGIN {token("rita")}\n", 100ms)
    expect send("rita", "JOIN 1") == "ERR replaced\n* BYE replaced"
    set_disk_fault(:ok)
    expect send("ann", "SAY 1 psst") == "ERR waiting"
  })
}

test "a chaperone who shows signs of life stays" {
  with_chaperoned_room(() => {
    for _ in 0..3 {
      wait(100s)
      expect send("rita", "PING") == "OK"
    }

    expect send("ann", "SAY 1 hello") == "OK"
  })
}

test "lines from the others don't keep a silent chaperone in the room" {
  with_chaperoned_room(() => {
    for _ in 0..5 {
      expect send("ann", "SAY 1 hello") == "OK"
      wait(25s)
    }

    expect send("ann", "SAY 1 psst") == "* ROOM 1 waiting ann cat\nERR waiting"
  })
}

// Ann says this many long lines in room 1, and cat reads them. Returns whether any crossed.
fn chatter(lines: Int) -> Bool {
  _ = send("ann", "SAY 1 {"x".repeat(4_000)}\n".repeat(lines) + "PING")
  send("cat", "PING").contains("* LINE")
}

test "a silent chaperone isn't kept in the room by lines that are still being written to her" {
  with_chaperoned_room(() => {
    wait(110s)
    expect chatter(30)
    wait(15s)
    expect send("ann", "SAY 1 psst") == "* ROOM 1 waiting ann cat\nERR waiting"
  })
}

test "whatever the traffic, lines cross for just 2 minutes after a chaperone's last request" {
  var rng = random.new(each(0..12))
  with_chaperoned_room(() => {
    _ = send("rita", "PING")
    var last_request = Clock.monotonic()
    loop {
      _ = chatter(if rng.below(3) == 0 { 1 } else { 30 })
      wait(Duration.from_seconds(5 + rng.below(20)))
      silence = Clock.monotonic() - last_request
      has_crossed = chatter(1)

      // Each step of a scene takes 100 ms, so the last second is left open.
      if silence < 119s { expect has_crossed }
      if silence > 120s { expect not has_crossed }
      if silence >= 119s { break }

      if rng.below(8) == 0 {
        _ = send("rita", pick(edit rng, ["PING", "ROOMS", "SAY 1 go on", "HELLO"]))
        last_request = Clock.monotonic()
      } else {
        _ = receive("rita")
      }
    }
  })
}

test "a chaperone who goes while the disk is failing is gone once it works again" {
  with_chaperoned_room(() => {
    set_disk_fault(:error)
    expect send("bob", "CALL dan") == "ERR unconfirmed"
    close("rita")
    expect send("ann", "SAY 1 psst") == "ERR unavailable"
    set_disk_fault(:ok)
    for _ in 0..30 { expect send("ann", "SAY 1 psst").lines().last() != "OK" }
    expect receive("cat") == "* ROOM 1 waiting ann cat"
  })
}

test "when memory is full, a departure that has to wait keeps nobody else from leaving" {
  with_bank(() => {
    _ = send("bob", "CALL dan cat\n".repeat(60) + "PING")
    _ = send("cat", "CALL dan bob\n".repeat(60) + "PING")
    expect ask("ann", "CALL dan") == ["OK 121 open"]
    skip_notices(staff)
    runtime.simulate_memory_shortage(true)
    expect ask("ann", "SAY 121 hi") == ["ERR unavailable"]
    close("cat")
    wait(1s)
    expect ask("ann", "LEAVE 121") == ["OK"]
    expect ask("rita", "COVERS ann acme") == ["ERR unavailable"]  // It would only add data.
    runtime.simulate_memory_shortage(false)
    wait(10s)
    expect ask("rita", "ROOMS 119") == ["OK 1", "ROOM 120 open dan bob"]
    expect ask("dan", "SAY 120 hi") == ["OK"]
  })
}

// ## Judging again

test "bringing someone in restricts them, and every open room is judged again" {
  with_bank(() => {
    for line in ["CALL bob", "CALL cat", "CALL ann"] { expect send("dan", line).ends_with("open") }
    skip_notices(["ann", "bob", "cat"])
    expect send("rita", "CROSS dan falcon") == "* REFUSED 1 dan bob\n* WAITING 2 dan cat\nOK 10"
    expect receive("dan") == "* CLOSED 1 refused\n* ROOM 2 waiting dan cat"
    expect receive("bob") == "* CLOSED 1 refused"
    expect send("dan", "SAY 1 a\nSAY 2 b\nSAY 3 c") == "ERR missing\nERR waiting\nOK"
    expect send("dan", "CALL bob") == "ERR refused 4"
  })
}

test "every other record that can put up a wall closes the room too" {
  with_bank(() => {
    enter(["COMPANY bolt", "COVERS dan bolt", "DEAL owl bolt"])
    expect send("ann", "CALL dan").ends_with("OK 1 open")
    enter([each("COVERS dan chips", "OWNS chips bolt", "DEAL falcon bolt", "ADVISES ann owl")])
    expect receive("ann") == "* CLOSED 1 refused"
  })
}

test "a waiting room opens when its conflict ends" {
  with_bank(() => {
    expect send("ann", "CALL cat").ends_with("OK 1 waiting")
    enter([each("CLOSE falcon", "UNCOVERS cat acme", "DISOWNS acme labs", "CROSS cat falcon")])
    expect send("ann", "SAY 1 hello") == "* ROOM 1 open ann cat\nOK"
  })
}

test "a waiting room opens when the trader goes" {
  with_bank(() => {
    expect send("ann", "CALL cat dan").ends_with("OK 1 waiting")
    match each("leaves", "hangs up", "signs in elsewhere") {
      "leaves" => { _ = send("cat", "LEAVE 1") }
      "hangs up" => close("cat")
      else => { _ = send("laptop", "LOGIN {token("cat")}") }
    }

    wait(1s)
    expect send("ann", "SAY 1 hello").ends_with("* ROOM 1 open ann dan\nOK")
    skip_notices(["rita"])
    expect untimed(send("rita", "WHY 1")) == "OK 1\nDECISION 1 2 left:cat free ann dan"
  })
}

test "a room that can't be judged when the trader goes keeps waiting, until it's next judged" {
  with_bank(() => {
    expect send("ann", "CALL cat dan").ends_with("OK 1 waiting")
    set_disk_fault(:full)
    expect send("cat", "LEAVE 1").ends_with("OK")
    expect send("ann", "SAY 1 hello") == "* ROOM 1 waiting ann dan\nERR waiting"
    set_disk_fault(:ok)
    wait(1m)
    enter(["DEAL owl acme"])
    expect send("ann", "SAY 1 hello") == "* ROOM 1 open ann dan\nOK"
  })
}

test "a chaperone doesn't keep a refused room open" {
  with_chaperoned_room(() => {
    expect send("rita", "COVERS cat labs") == "* CLOSED 1 refused\n* REFUSED 1 ann cat\nOK 10"
    expect send("ann", "SAY 1 psst") == "* CLOSED 1 refused\nERR missing"
  })
}

// With `only: []` there are no faults, and just the order of the server's tasks changes.
test "a call or a line that races a crossing comes wholly before it or after it" {
  with_bank(() => {
    expect send("dan", "CALL bob").ends_with("OK 1 open")
    requests = [("rita", "CROSS dan falcon"), ("dan", "SAY 1 psst"), ("bob", "CALL dan")]
    replies = simulate(only: [], () => tasks.map(requests, ((name, line)) => send(name, line)))

    heard = (replies[2] + "\n" + receive("bob")).lines()
    closed_at = heard.find("* CLOSED 1 refused") else panic("the room is still open")
    expect not heard[closed_at..].has("* LINE 1 dan psst")
    expect heard.has("* LINE 1 dan psst") == replies[1].lines().has("OK")
    expect send("dan", "SAY 2 psst").ends_with("ERR missing")
  })
}

test "of two reviewers who come at once, one becomes the chaperone" {
  with_bank(() => {
    sign_in(["sam"])
    expect send("ann", "CALL cat").ends_with("OK 1 waiting")
    replies = simulate(only: [], () => tasks.map(["rita", "sam"], name => send(name, "JOIN 1")))
    expect replies.count(it => it.ends_with("\nOK")) == 1
    expect replies.count(it => it.ends_with("ERR not_waiting")) == 1
  })
}

// This runs many times, with a crash, a power loss, a full disk or a failed sync at each write.
test "whatever fails, a confirmed crossing is kept, and no room outlives one that's on record" {
  with_bank(() => {
    expect send("dan", "CALL bob").ends_with("OK 1 open")
    reply = simulate(() => send("rita", "CROSS dan falcon"))

    wait(10s)
    sign_in(["sam"])
    is_on_record = send("sam", "PERSON dan").contains("CROSS dan falcon")
    expect is_on_record or not reply.ends_with("OK 10")
    _ = send("dan", "SAY 1 psst")
    expect not (is_on_record and receive("bob").contains("psst"))
  })
}

// ## What reviewers see, and staff don't

test "a reviewer sees the records behind a refusal, even after they end and the power fails" {
  with_bank(() => {
    expect send("bob", "CALL ann") == "ERR refused 1"
    enter(["CLOSE falcon", "UNCOVERS bob chips", "DISOWNS labs chips"])
    power_loss()
    start([])
    sign_in(["sam"])
    expect untimed(send("sam", "WHY 1")).lines() == [
      "OK 5",
      "DECISION 1 1 call refused bob ann",
      "RECORD 5 rita OWNS labs chips",
      "RECORD 6 rita DEAL falcon labs",
      "RECORD 7 rita ADVISES ann falcon",
      "RECORD 8 rita COVERS bob chips",
    ]
  })
}

test "each of a room's decisions is kept, with its cause" {
  with_bank(() => {
    expect send("dan", "CALL cat bob").ends_with("OK 1 open")
    expect send("bob", "LEAVE 1").ends_with("OK")
    enter(["CROSS dan falcon", "COMPANY bolt", "DEAL falcon bolt", "CLOSE falcon"])
    expect untimed(send("rita", "WHY 1 1")) == "OK 1\nDECISION 1 1 call free dan cat bob"
    expect untimed(send("rita", "WHY 1 2")).lines() == [
      "OK 5",
      "DECISION 1 2 record:10 chaperone dan cat",
      "RECORD 4 rita OWNS acme labs",
      "RECORD 6 rita DEAL falcon labs",
      "RECORD 9 rita COVERS cat acme",
      "RECORD 10 rita CROSS dan falcon",
    ]
    expect untimed(send("rita", "WHY 1")) == "OK 1\nDECISION 1 3 record:13 free dan cat"
    for line in ["WHY 1 0", "WHY 1 4", "WHY 2"] { expect send("rita", line) == "ERR missing" }
  })
}

test "rooms that one record gives the same grounds each show them, even after a power failure" {
  with_bank(() => {
    _ = send("dan", "CALL cat\nCALL bob\nCALL cat\nCALL bob cat")
    enter(["CROSS dan falcon", "CLOSE falcon"])
    power_loss()
    start([])
    sign_in(["sam"])
    for (call, verdict, grounds) in [
      (1, "chaperone", "4 6 9 10"),
      (2, "refused", "5 6 8 10"),
      (3, "chaperone", "4 6 9 10"),
      (4, "refused", "5 6 8 10"),
    ] {
      lines = listing("sam", "WHY {call} 2")
      expect lines[1].starts_with("DECISION {call} 2 record:10 {verdict} dan ")
      expect lines[2..].map(line => "{line.words().list()[1]}").join(" ") == grounds
    }
  })
}

test "a shutdown isn't saved as a trader's leaving the room" {
  with_bank(() => {
    expect send("cat", "CALL dan ann").ends_with("OK 1 waiting")
    send_sigterm()
    start([])
    sign_in(["sam"])
    expect untimed(send("sam", "CALLS")) == "OK 1\nDECISION 1 1 call chaperone cat dan ann"
  })
}

test "reviewers can list the calls and the open rooms, a page at a time" {
  with_bank(() => {
    _ = send("ann", "CALL dan\nCALL bob\nCALL cat")
    skip_notices(["rita"])
    expect send("rita", "ROOMS") == "OK 2\nROOM 1 open ann dan\nROOM 3 waiting ann cat"
    expect send("rita", "WAITING") == "OK 1\nROOM 3 waiting ann cat"
    expect untimed(send("rita", "CALLS 1"))
      == "OK 2\nDECISION 2 1 call refused ann bob\nDECISION 3 1 call chaperone ann cat"

    for name in ["bob", "cat"] { _ = send(name, "CALL dan\n".repeat(55) + "PING") }
    for listing in ["ROOMS", "CALLS"] {
      expect send("rita", listing).starts_with("OK 100\n")
      expect send("rita", "{listing} 100").starts_with("OK 13\n")
      expect send("rita", "{listing} {Int.max_value()}") == "OK 0"
    }
  })
}
