// No line crosses a room that needs a chaperone while none is present.
import random
import tasks
import server/scenarios { close, set_disk_fault, wait, write_bytes }
import ./chance { pick }
import ./helpers { receive, send, sign_in, skip_notices, token, with_bank, with_chaperoned_room }

with scenarios

// ## Coming and going

test "a line that's said before the chaperone comes is never delivered" {
  with_bank(() => {
    expect send("ann", "CALL cat").ends_with("OK 1 waiting")
    expect send("ann", "SAY 1 early") == "ERR waiting"
    expect send("dan", "JOIN 1") == "ERR forbidden"
    expect send("rita", "JOIN 1\nSAY 1 go ahead").ends_with("OK\nOK")
    expect send("ann", "SAY 1 hello").ends_with("OK")
    expect receive("rita") == "* LINE 1 ann hello"
    expect receive("cat").lines() == [
      "* ROOM 1 waiting ann cat",
      "* ROOM 1 chaperoned rita ann cat",
      "* LINE 1 rita go ahead",
      "* LINE 1 ann hello",
    ]
  })
}

test "of two reviewers who come at once, one becomes the chaperone" {
  with_bank(() => {
    sign_in(["sam"])
    expect send("ann", "CALL cat").ends_with("OK 1 waiting")
    replies = simulate(only: [], () => tasks.map(["rita", "sam"], name => send(name, "JOIN 1")))
    expect replies.count(it => it.ends_with("\nOK")) == 1
    expect replies.count(it => it.ends_with("ERR not_waiting")) == 1
  })
}

test "however the chaperone goes, the room waits again" {
  with_chaperoned_room(() => {
    sign_in(["sam"])
    match each("leaves", "hangs up", "signs in elsewhere", "falls silent") {
      "leaves" => { _ = send("rita", "LEAVE 1") }
      "hangs up" => close("rita")
      "signs in elsewhere" => { _ = send("laptop", "LOGIN {token("rita")}") }
      else => {
        wait(125s)
        expect receive("rita") == "* BYE idle"
      }
    }

    expect receive("sam") == "* WAITING 1 ann cat"
    expect send("ann", "SAY 1 psst") == "* ROOM 1 waiting ann cat\nERR waiting"
    expect receive("cat") == "* ROOM 1 waiting ann cat"
  })
}

// The slow disk holds up the new sign-in, so the old connection still reads the request.
test "a session that is being replaced can't become a chaperone" {
  with_bank(() => {
    sign_in(["sam"])
    expect send("ann", "CALL cat").ends_with("OK 1 waiting")
    skip_notices(["rita"])
    set_disk_fault(:slow(2s))
    _ = write_bytes("sam", "COMPANY bolt\n", 100ms)
    _ = write_bytes("laptop", "LOGIN {token("rita")}\n", 100ms)
    expect send("rita", "JOIN 1") == "ERR replaced\n* BYE replaced"
    set_disk_fault(:ok)
    expect send("ann", "SAY 1 psst") == "ERR waiting"
  })
}

test "a chaperone who goes while the disk is failing is gone once it works again" {
  with_chaperoned_room(() => {
    set_disk_fault(:error)
    expect send("bob", "CALL dan") == "ERR unconfirmed"
    close("rita")
    expect send("ann", "SAY 1 psst") == "ERR unavailable"
    set_disk_fault(:ok)
    for _ in 0..30 { expect send("ann", "SAY 1 psst").lines().last() != "OK" }
    expect receive("cat") == "* ROOM 1 waiting ann cat"
  })
}

// ## Falling silent

test "a chaperone who shows signs of life stays" {
  with_chaperoned_room(() => {
    for _ in 0..3 {
      wait(100s)
      expect send("rita", "PING") == "OK"
    }

    expect send("ann", "SAY 1 hello") == "OK"
  })
}

test "lines from the others don't keep a silent chaperone in the room" {
  with_chaperoned_room(() => {
    for _ in 0..5 {
      expect send("ann", "SAY 1 hello") == "OK"
      wait(25s)
    }

    expect send("ann", "SAY 1 psst") == "* ROOM 1 waiting ann cat\nERR waiting"
  })
}

// Ann says this many long lines in room 1, and cat reads them. Returns whether any crossed.
fn chatter(lines: Int) -> Bool {
  _ = send("ann", "SAY 1 {"x".repeat(4_000)}\n".repeat(lines) + "PING")
  send("cat", "PING").contains("* LINE")
}

test "a silent chaperone isn't kept in the room by lines that are still being written to her" {
  with_chaperoned_room(() => {
    wait(110s)
    expect chatter(30)
    wait(15s)
    expect send("ann", "SAY 1 psst") == "* ROOM 1 waiting ann cat\nERR waiting"
  })
}

test "whatever the traffic, lines cross for just 2 minutes after a chaperone's last request" {
  var rng = random.new(each(0..12))
  with_chaperoned_room(() => {
    _ = send("rita", "PING")
    var last_request = Clock.monotonic()
    loop {
      _ = chatter(if rng.below(3) == 0 { 1 } else { 30 })
      wait(Duration.from_seconds(5 + rng.below(20)))
      silence = Clock.monotonic() - last_request
      has_crossed = chatter(1)

      // Each step of a scene takes 100 ms, so the last second is left open.
      if silence < 119s { expect has_crossed }
      if silence > 120s { expect not has_crossed }
      if silence >= 119s { break }

      if rng.below(8) == 0 {
        _ = send("rita", pick(edit rng, ["PING", "ROOMS", "SAY 1 go on", "HELLO"]))
        last_request = Clock.monotonic()
      } else {
        _ = receive("rita")
      }
    }
  })
}
