// A new record takes effect in the rooms that are open.
import tasks
import server/scenarios { wait }
import ./helpers {
  ask, enter, expect_listing, expect_reply, grounds_in, receive, send, sign_in, skip_notices,
  with_bank, with_chaperoned_room, with_machine, Roster,
}

with scenarios

test "bringing someone in restricts them, and every open room is judged again" {
  with_bank(() => {
    for line in ["CALL bob", "CALL cat", "CALL ann"] { expect send("dan", line).ends_with("open") }
    skip_notices(["ann", "bob", "cat"])
    expect send("rita", "CROSS dan falcon") == "* REFUSED 1 dan bob\n* WAITING 2 dan cat\nOK 10"
    expect receive("dan") == "* CLOSED 1 refused\n* ROOM 2 waiting dan cat"
    expect receive("bob") == "* CLOSED 1 refused"
    expect send("dan", "SAY 1 a\nSAY 2 b\nSAY 3 c") == "ERR missing\nERR waiting\nOK"
    expect send("dan", "CALL bob") == "ERR refused 4"
  })
}

test "every other record that can put up a wall closes the room too" {
  with_bank(() => {
    enter(["COMPANY bolt", "COVERS dan bolt", "DEAL owl bolt"])
    expect send("ann", "CALL dan").ends_with("OK 1 open")
    enter([each("COVERS dan chips", "OWNS chips bolt", "DEAL falcon bolt", "ADVISES ann owl")])
    expect receive("ann") == "* CLOSED 1 refused"
  })
}

test "a waiting room opens when its conflict ends" {
  with_bank(() => {
    expect send("ann", "CALL cat").ends_with("OK 1 waiting")
    enter([each("CLOSE falcon", "UNCOVERS cat acme", "DISOWNS acme labs", "CROSS cat falcon")])
    expect send("ann", "SAY 1 hello") == "* ROOM 1 open ann cat\nOK"
  })
}

test "a link far from a deal's company can make a room wait, and another can open it" {
  with_machine(() => {
    Roster {}.open()
    enter(["COMPANY top", "COMPANY mid", "COMPANY acme", "COMPANY bolt"])
    enter(["OWNS mid acme", "OWNS top bolt"])
    enter(["DEAL falcon acme", "ADVISES ann falcon", "COVERS bob bolt"])
    expect_reply("ann", "CALL bob", "OK 1 open")
    skip_notices(["bob"])

    expect_reply("rita", "OWNS top mid", "OK 10")
    expect receive("bob") == "* ROOM 1 waiting ann bob"
    expect grounds_in(ask("rita", "WHY 1")) == "5 6 7 8 9 10"

    expect_reply("rita", "DISOWNS top bolt", "OK 11")
    expect receive("bob") == "* ROOM 1 open ann bob"
    expect_listing("rita", "WHY 1", ["DECISION 1 3 record:11 free ann bob"])
  })
}

test "a chaperone doesn't keep a refused room open" {
  with_chaperoned_room(() => {
    expect send("rita", "COVERS cat labs") == "* CLOSED 1 refused\n* REFUSED 1 ann cat\nOK 10"
    expect send("ann", "SAY 1 psst") == "* CLOSED 1 refused\nERR missing"
  })
}

// With `only: []` there are no faults, and just the order of the server's tasks changes.
test "a call or a line that races a crossing comes wholly before it or after it" {
  with_bank(() => {
    expect send("dan", "CALL bob").ends_with("OK 1 open")
    requests = [("rita", "CROSS dan falcon"), ("dan", "SAY 1 psst"), ("bob", "CALL dan")]
    replies = simulate(only: [], () => tasks.map(requests, ((name, line)) => send(name, line)))

    heard = (replies[2] + "\n" + receive("bob")).lines()
    closed_at = heard.find("* CLOSED 1 refused") else panic("the room is still open")
    expect not heard[closed_at..].has("* LINE 1 dan psst")
    expect heard.has("* LINE 1 dan psst") == replies[1].lines().has("OK")
    expect send("dan", "SAY 2 psst").ends_with("ERR missing")
  })
}

// This runs many times, with a crash, a power loss, a full disk or a failed sync at each write.
test "whatever fails, a confirmed crossing is kept, and no room outlives one that's on record" {
  with_bank(() => {
    expect send("dan", "CALL bob").ends_with("OK 1 open")
    reply = simulate(() => send("rita", "CROSS dan falcon"))

    wait(10s)
    sign_in(["sam"])
    is_on_record = send("sam", "PERSON dan").contains("CROSS dan falcon")
    expect is_on_record or not reply.ends_with("OK 10")
    _ = send("dan", "SAY 1 psst")
    expect not (is_on_record and receive("bob").contains("psst"))
  })
}
