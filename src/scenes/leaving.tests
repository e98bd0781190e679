// People leave a room, or their session ends and takes them out of all their rooms.
import runtime
import server/scenarios {
  close, power_loss, send_sigterm, set_disk_fault, start, wait, write_bytes,
}
import ./helpers {
  ask, enter, receive, send, sign_in, skip_notices, staff, token, untimed, with_bank, with_relay,
}

with scenarios

// ## Leaving a room

test "a room closes when one person is left, and a call's number is never used again" {
  with_bank(() => {
    expect send("bob", "CALL cat dan").ends_with("OK 1 open")
    expect send("ann", "LEAVE 1") == "ERR missing"
    expect send("bob", "LEAVE 1") == "OK"
    close("cat")
    wait(1s)
    expect receive("dan") == "* ROOM 1 open bob cat dan\n* ROOM 1 open cat dan\n* CLOSED 1 ended"
    expect send("dan", "LEAVE 1") == "ERR missing"

    power_loss()
    start([])
    for name in ["ann", "bob"] { close(name) }
    sign_in(["ann", "bob"])
    expect send("ann", "CALL bob") == "ERR refused 2"
  })
}

test "a waiting room opens when the trader goes" {
  with_bank(() => {
    expect send("ann", "CALL cat dan").ends_with("OK 1 waiting")
    match each("leaves", "hangs up", "signs in elsewhere") {
      "leaves" => { _ = send("cat", "LEAVE 1") }
      "hangs up" => close("cat")
      else => { _ = send("laptop", "LOGIN {token("cat")}") }
    }

    wait(1s)
    expect send("ann", "SAY 1 hello").ends_with("* ROOM 1 open ann dan\nOK")
    skip_notices(["rita"])
    expect untimed(send("rita", "WHY 1")) == "OK 1\nDECISION 1 2 left:cat free ann dan"
  })
}

test "a room that can't be judged when the trader goes keeps waiting, until it's next judged" {
  with_bank(() => {
    expect send("ann", "CALL cat dan").ends_with("OK 1 waiting")
    set_disk_fault(:full)
    expect send("cat", "LEAVE 1").ends_with("OK")
    expect send("ann", "SAY 1 hello") == "* ROOM 1 waiting ann dan\nERR waiting"
    set_disk_fault(:ok)
    wait(1m)
    enter(["DEAL owl acme"])
    expect send("ann", "SAY 1 hello") == "* ROOM 1 open ann dan\nOK"
  })
}

// ## Ending a session

test "signing in again ends the earlier session, and not the new one" {
  with_relay(() => {
    sign_in(["rita"])
    expect send("laptop", "LOGIN {token("rita")}") == "OK rita reviewer"
    goodbye = write_bytes("rita", "", 1s)
    expect goodbye.bytes() == "* BYE replaced\n" and goodbye.is_closed()
    wait(10s)
    expect send("laptop", "COMPANY acme") == "OK 1"
  })
}

test "a shutdown isn't saved as a trader's leaving the room" {
  with_bank(() => {
    expect send("cat", "CALL dan ann").ends_with("OK 1 waiting")
    send_sigterm()
    start([])
    sign_in(["sam"])
    expect untimed(send("sam", "CALLS")) == "OK 1\nDECISION 1 1 call chaperone cat dan ann"
  })
}

test "when memory is full, a departure that has to wait keeps nobody else from leaving" {
  with_bank(() => {
    _ = send("bob", "CALL dan cat\n".repeat(60) + "PING")
    _ = send("cat", "CALL dan bob\n".repeat(60) + "PING")
    expect ask("ann", "CALL dan") == ["OK 121 open"]
    skip_notices(staff)
    runtime.simulate_memory_shortage(true)
    expect ask("ann", "SAY 121 hi") == ["ERR unavailable"]
    close("cat")
    wait(1s)
    expect ask("ann", "LEAVE 121") == ["OK"]
    expect ask("rita", "COVERS ann acme") == ["ERR unavailable"]  // It would only add data.
    runtime.simulate_memory_shortage(false)
    wait(10s)
    expect ask("rita", "ROOMS 119") == ["OK 1", "ROOM 120 open dan bob"]
    expect ask("dan", "SAY 120 hi") == ["OK"]
  })
}
