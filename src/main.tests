// These tests run the real main on a simulated network, disk and clock.
import random
import tasks
import server/scenarios { checkpoint, close, send_sigterm, set_disk_fault, wait, write_bytes }
import ./scenes/chance { pick }
import ./scenes/helpers {
  listing, receive, send, sign_in, skip_notices, staff, token, untimed, with_bank,
  with_chaperoned_room, with_relay,
}

with scenarios

test "a token says who is signing in, and in which role" {
  with_relay(() => {
    expect send("a", "LOGIN {token("ann")}") == "OK ann staff"
    expect send("b", "LOGIN {token("rita")}") == "OK rita reviewer"
  })
}

test "a client that doesn't sign in is dropped, and its other lines aren't run" {
  with_relay(() => {
    first = each("LOGIN wrong", "LOGIN ", "RECORDS", "")
    reply = write_bytes("stranger", "{first}\nLOGIN {token("rita")}\n", 1s)
    expect reply.bytes() == "ERR denied\n"
    expect reply.is_closed()
  })
}

test "a bad line gets an error, and one that's too long ends the connection" {
  with_relay(() => {
    sign_in(["rita"])
    expect send("rita", "HELLO") == "ERR unknown"
    expect send("rita", "COMPANY") == "ERR syntax"
    expect send("rita", "COMPANY ACME") == "ERR syntax"
    expect send("rita", "x".repeat(4_097)) == "* BYE too_long"
  })
}

test "a client has 30 seconds to sign in, and may then stay silent" {
  with_relay(() => {
    sign_in(["ann"])
    expect receive("stranger") == ""
    wait(5m)
    expect receive("stranger") == "* BYE idle"
    expect send("ann", "PING") == "OK"
  })
}

test "a shutdown says goodbye, and doesn't wait for a silent client" {
  with_relay(() => {
    sign_in(["ann"])
    since = checkpoint()
    send_sigterm()
    expect since.exit_codes() == [0]
    expect receive("ann") == "* BYE shutdown"
  })
}

// ## Calls

test "a call is connected, waits for a chaperone or is refused" {
  with_bank(() => {
    expect send("ann", "CALL dan") == "* ROOM 1 open ann dan\nOK 1 open"
    expect receive("dan") == "* ROOM 1 open ann dan"
    expect send("cat", "CALL ann") == "* ROOM 2 waiting cat ann\nOK 2 waiting"
    expect receive("ann") == "* ROOM 2 waiting cat ann"

    expect send("ann", "CALL bob") == "ERR refused 3"
    expect send("bob", "CALL dan ann") == "ERR refused 4"
    for name in ["ann", "bob", "dan"] { expect receive(name) == "" }
    expect receive("rita") == "* WAITING 2 cat ann\n* REFUSED 3 ann bob\n* REFUSED 4 bob dan ann"
  })
}

test "a call needs different people on the staff, who are signed in" {
  with_bank(() => {
    close("bob")
    wait(1s)
    expect send("ann", "CALL bob") == "ERR offline"
    for line in ["CALL", "CALL ann", "CALL dan dan"] { expect send("ann", line) == "ERR syntax" }
    for line in ["CALL zed", "CALL rita"] { expect send("ann", line) == "ERR no_person" }
    expect send("rita", "CALL ann") == "ERR forbidden"
  })
}

test "calls are paced, and a caller has at most 100 rooms open" {
  with_bank(() => {
    expect send("bob", "CALL dan\n".repeat(60) + "CALL dan").ends_with("OK 60 open\nERR too_fast")
    wait(2m)
    expect send("bob", "CALL dan\n".repeat(40) + "CALL dan").ends_with("OK 100 open\nERR limit")
    expect send("dan", "CALL bob").ends_with("OK 101 open")
  })
}

// ## Lines and chaperones

test "a line reaches the others in its room, and nobody else" {
  with_bank(() => {
    expect send("bob", "CALL cat dan").ends_with("OK 1 open")
    skip_notices(["cat", "dan"])
    expect send("bob", "SAY 1  café at  noon?") == "OK"
    for name in ["cat", "dan"] { expect receive(name) == "* LINE 1 bob  café at  noon?" }
    for name in ["ann", "rita"] { expect send(name, "SAY 1 hello") == "ERR missing" }
    expect send("rita", "JOIN 1") == "ERR not_waiting"
    for line in ["SAY 1", "SAY 1 ", "SAY x y", "SAY 1 a\r* CLOSED 1", "SAY 1 a\u{202e}b"] {
      expect send("bob", line) == "ERR syntax"
    }
  })
}

test "each listener gets a line once, and so does the chaperone" {
  with_bank(() => {
    expect send("ann", "CALL cat dan").ends_with("OK 1 waiting")
    expect send("rita", "JOIN 1").ends_with("OK")
    skip_notices(["ann", "cat", "dan"])
    expect send("ann", "SAY 1 hello") == "OK"
    for name in ["cat", "dan", "rita"] { expect receive(name) == "* LINE 1 ann hello" }
    expect receive("bob") == ""
  })
}

test "a line that's said before the chaperone comes is never delivered" {
  with_bank(() => {
    expect send("ann", "CALL cat").ends_with("OK 1 waiting")
    expect send("ann", "SAY 1 early") == "ERR waiting"
    expect send("dan", "JOIN 1") == "ERR forbidden"
    expect send("rita", "JOIN 1\nSAY 1 go ahead").ends_with("OK\nOK")
    expect send("ann", "SAY 1 hello").ends_with("OK")
    expect receive("rita") == "* LINE 1 ann hello"
    expect receive("cat").lines() == [
      "* ROOM 1 waiting ann cat",
      "* ROOM 1 chaperoned rita ann cat",
      "* LINE 1 rita go ahead",
      "* LINE 1 ann hello",
    ]
  })
}

test "however the chaperone goes, the room waits again" {
  with_chaperoned_room(() => {
    sign_in(["sam"])
    match each("leaves", "hangs up", "signs in elsewhere", "falls silent") {
      "leaves" => { _ = send("rita", "LEAVE 1") }
      "hangs up" => close("rita")
      "signs in elsewhere" => { _ = send("laptop", "LOGIN {token("rita")}") }
      else => {
        wait(125s)
        expect receive("rita") == "* BYE idle"
      }
    }

    expect receive("sam") == "* WAITING 1 ann cat"
    expect send("ann", "SAY 1 psst") == "* ROOM 1 waiting ann cat\nERR waiting"
    expect receive("cat") == "* ROOM 1 waiting ann cat"
  })
}

// The slow disk holds up the new sign-in, so the old connection still reads the request.
test "a session that is being replaced can't become a chaperone" {
  with_bank(() => {
    sign_in(["sam"])
    expect send("ann", "CALL cat").ends_with("OK 1 waiting")
    skip_notices(["rita"])
    set_disk_fault(:slow(2s))
    _ = write_bytes("sam", "COMPANY bolt\n", 100ms)
    _ = write_bytes("laptop", "LOGIN {token("rita")}\n", 100ms)
    expect send("rita", "JOIN 1") == "ERR replaced\n* BYE replaced"
    set_disk_fault(:ok)
    expect send("ann", "SAY 1 psst") == "ERR waiting"
  })
}

test "a chaperone who shows signs of life stays" {
  with_chaperoned_room(() => {
    for _ in 0..3 {
      wait(100s)
      expect send("rita", "PING") == "OK"
    }

    expect send("ann", "SAY 1 hello") == "OK"
  })
}

test "lines from the others don't keep a silent chaperone in the room" {
  with_chaperoned_room(() => {
    for _ in 0..5 {
      expect send("ann", "SAY 1 hello") == "OK"
      wait(25s)
    }

    expect send("ann", "SAY 1 psst") == "* ROOM 1 waiting ann cat\nERR waiting"
  })
}

// Ann says this many long lines in room 1, and cat reads them. Returns whether any crossed.
fn chatter(lines: Int) -> Bool {
  _ = send("ann", "SAY 1 {"x".repeat(4_000)}\n".repeat(lines) + "PING")
  send("cat", "PING").contains("* LINE")
}

test "a silent chaperone isn't kept in the room by lines that are still being written to her" {
  with_chaperoned_room(() => {
    wait(110s)
    expect chatter(30)
    wait(15s)
    expect send("ann", "SAY 1 psst") == "* ROOM 1 waiting ann cat\nERR waiting"
  })
}

test "whatever the traffic, lines cross for just 2 minutes after a chaperone's last request" {
  var rng = random.new(each(0..12))
  with_chaperoned_room(() => {
    _ = send("rita", "PING")
    var last_request = Clock.monotonic()
    loop {
      _ = chatter(if rng.below(3) == 0 { 1 } else { 30 })
      wait(Duration.from_seconds(5 + rng.below(20)))
      silence = Clock.monotonic() - last_request
      has_crossed = chatter(1)

      // Each step of a scene takes 100 ms, so the last second is left open.
      if silence < 119s { expect has_crossed }
      if silence > 120s { expect not has_crossed }
      if silence >= 119s { break }

      if rng.below(8) == 0 {
        _ = send("rita", pick(edit rng, ["PING", "ROOMS", "SAY 1 go on", "HELLO"]))
        last_request = Clock.monotonic()
      } else {
        _ = receive("rita")
      }
    }
  })
}

test "a chaperone who goes while the disk is failing is gone once it works again" {
  with_chaperoned_room(() => {
    set_disk_fault(:error)
    expect send("bob", "CALL dan") == "ERR unconfirmed"
    close("rita")
    expect send("ann", "SAY 1 psst") == "ERR unavailable"
    set_disk_fault(:ok)
    for _ in 0..30 { expect send("ann", "SAY 1 psst").lines().last() != "OK" }
    expect receive("cat") == "* ROOM 1 waiting ann cat"
  })
}

// ## Judging again

test "of two reviewers who come at once, one becomes the chaperone" {
  with_bank(() => {
    sign_in(["sam"])
    expect send("ann", "CALL cat").ends_with("OK 1 waiting")
    replies = simulate(only: [], () => tasks.map(["rita", "sam"], name => send(name, "JOIN 1")))
    expect replies.count(it => it.ends_with("\nOK")) == 1
    expect replies.count(it => it.ends_with("ERR not_waiting")) == 1
  })
}

// ## What reviewers see, and staff don't

test "reviewers can list the calls and the open rooms, a page at a time" {
  with_bank(() => {
    _ = send("ann", "CALL dan\nCALL bob\nCALL cat")
    skip_notices(["rita"])
    expect send("rita", "ROOMS") == "OK 2\nROOM 1 open ann dan\nROOM 3 waiting ann cat"
    expect send("rita", "WAITING") == "OK 1\nROOM 3 waiting ann cat"
    expect untimed(send("rita", "CALLS 1"))
      == "OK 2\nDECISION 2 1 call refused ann bob\nDECISION 3 1 call chaperone ann cat"

    for name in ["bob", "cat"] { _ = send(name, "CALL dan\n".repeat(55) + "PING") }
    for listing in ["ROOMS", "CALLS"] {
      expect send("rita", listing).starts_with("OK 100\n")
      expect send("rita", "{listing} 100").starts_with("OK 13\n")
      expect send("rita", "{listing} {Int.max_value()}") == "OK 0"
    }
  })
}
