// Staff call each other, and talk.
import server/scenarios { close, wait }
import ./helpers {
  expect_listing, expect_reply, listing, receive, send, skip_notices, untimed, with_bank,
  with_machine, Roster,
}

with scenarios

test "a call is connected, waits for a chaperone or is refused" {
  with_bank(() => {
    expect send("ann", "CALL dan") == "* ROOM 1 open ann dan\nOK 1 open"
    expect receive("dan") == "* ROOM 1 open ann dan"
    expect send("cat", "CALL ann") == "* ROOM 2 waiting cat ann\nOK 2 waiting"
    expect receive("ann") == "* ROOM 2 waiting cat ann"

    expect send("ann", "CALL bob") == "ERR refused 3"
    expect send("bob", "CALL dan ann") == "ERR refused 4"
    for name in ["ann", "bob", "dan"] { expect receive(name) == "" }
    expect receive("rita") == "* WAITING 2 cat ann\n* REFUSED 3 ann bob\n* REFUSED 4 bob dan ann"
  })
}

test "a call needs different people on the staff, who are signed in" {
  with_bank(() => {
    close("bob")
    wait(1s)
    expect send("ann", "CALL bob") == "ERR offline"
    for line in ["CALL", "CALL ann", "CALL dan dan"] { expect send("ann", line) == "ERR syntax" }
    for line in ["CALL zed", "CALL rita"] { expect send("ann", line) == "ERR no_person" }
    expect send("rita", "CALL ann") == "ERR forbidden"
  })
}

test "calls are paced, and a caller has at most 100 rooms open" {
  with_bank(() => {
    expect send("bob", "CALL dan\n".repeat(60) + "CALL dan").ends_with("OK 60 open\nERR too_fast")
    wait(2m)
    expect send("bob", "CALL dan\n".repeat(40) + "CALL dan").ends_with("OK 100 open\nERR limit")
    expect send("dan", "CALL bob").ends_with("OK 101 open")
  })
}

test "calls to someone who is offline count toward the pace, and save nothing" {
  with_machine(() => {
    Roster {}.open()
    close("bob")
    wait(1s)
    expect send("ann", "CALL bob\n".repeat(60) + "CALL cat")
      == "ERR offline\n".repeat(60) + "ERR too_fast"
    expect_listing("rita", "CALLS", [])
    expect_reply("cat", "CALL ann", "OK 1 open")
  })
}

test "a line reaches the others in its room, and nobody else" {
  with_bank(() => {
    expect send("bob", "CALL cat dan").ends_with("OK 1 open")
    skip_notices(["cat", "dan"])
    expect send("bob", "SAY 1  café at  noon?") == "OK"
    for name in ["cat", "dan"] { expect receive(name) == "* LINE 1 bob  café at  noon?" }
    for name in ["ann", "rita"] { expect send(name, "SAY 1 hello") == "ERR missing" }
    expect send("rita", "JOIN 1") == "ERR not_waiting"
    for line in ["SAY 1", "SAY 1 ", "SAY x y", "SAY 1 a\r* CLOSED 1", "SAY 1 a\u{202e}b"] {
      expect send("bob", line) == "ERR syntax"
    }
  })
}

test "each listener gets a line once, and so does the chaperone" {
  with_bank(() => {
    expect send("ann", "CALL cat dan").ends_with("OK 1 waiting")
    expect send("rita", "JOIN 1").ends_with("OK")
    skip_notices(["ann", "cat", "dan"])
    expect send("ann", "SAY 1 hello") == "OK"
    for name in ["cat", "dan", "rita"] { expect receive(name) == "* LINE 1 ann hello" }
    expect receive("bob") == ""
  })
}

test "reviewers can list the calls and the open rooms, a page at a time" {
  with_bank(() => {
    _ = send("ann", "CALL dan\nCALL bob\nCALL cat")
    skip_notices(["rita"])
    expect send("rita", "ROOMS") == "OK 2\nROOM 1 open ann dan\nROOM 3 waiting ann cat"
    expect send("rita", "WAITING") == "OK 1\nROOM 3 waiting ann cat"
    expect untimed(send("rita", "CALLS 1"))
      == "OK 2\nDECISION 2 1 call refused ann bob\nDECISION 3 1 call chaperone ann cat"

    for name in ["bob", "cat"] { _ = send(name, "CALL dan\n".repeat(55) + "PING") }
    for listing in ["ROOMS", "CALLS"] {
      expect send("rita", listing).starts_with("OK 100\n")
      expect send("rita", "{listing} 100").starts_with("OK 13\n")
      expect send("rita", "{listing} {Int.max_value()}") == "OK 0"
    }
  })
}
