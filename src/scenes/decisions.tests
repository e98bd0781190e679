// Reviewers can see each decision, and the records behind it.
import server/scenarios { power_loss, start }
import ./helpers {
  ask, enter, expect_reply, grounds_in, listing, receive, send, sign_in, untimed, with_bank,
  with_machine, Roster,
}

with scenarios

test "a reviewer sees the records behind a refusal, even after they end and the power fails" {
  with_bank(() => {
    expect send("bob", "CALL ann") == "ERR refused 1"
    enter(["CLOSE falcon", "UNCOVERS bob chips", "DISOWNS labs chips"])
    power_loss()
    start([])
    sign_in(["sam"])
    expect untimed(send("sam", "WHY 1")).lines() == [
      "OK 5",
      "DECISION 1 1 call refused bob ann",
      "RECORD 5 rita OWNS labs chips",
      "RECORD 6 rita DEAL falcon labs",
      "RECORD 7 rita ADVISES ann falcon",
      "RECORD 8 rita COVERS bob chips",
    ]
  })
}

test "each of a room's decisions is kept, with its cause" {
  with_bank(() => {
    expect send("dan", "CALL cat bob").ends_with("OK 1 open")
    expect send("bob", "LEAVE 1").ends_with("OK")
    enter(["CROSS dan falcon", "COMPANY bolt", "DEAL falcon bolt", "CLOSE falcon"])
    expect untimed(send("rita", "WHY 1 1")) == "OK 1\nDECISION 1 1 call free dan cat bob"
    expect untimed(send("rita", "WHY 1 2")).lines() == [
      "OK 5",
      "DECISION 1 2 record:10 chaperone dan cat",
      "RECORD 4 rita OWNS acme labs",
      "RECORD 6 rita DEAL falcon labs",
      "RECORD 9 rita COVERS cat acme",
      "RECORD 10 rita CROSS dan falcon",
    ]
    expect untimed(send("rita", "WHY 1")) == "OK 1\nDECISION 1 3 record:13 free dan cat"
    for line in ["WHY 1 0", "WHY 1 4", "WHY 2"] { expect send("rita", line) == "ERR missing" }
  })
}

test "rooms that one record gives the same grounds each show them, even after a power failure" {
  with_bank(() => {
    _ = send("dan", "CALL cat\nCALL bob\nCALL cat\nCALL bob cat")
    enter(["CROSS dan falcon", "CLOSE falcon"])
    power_loss()
    start([])
    sign_in(["sam"])
    for (call, verdict, grounds) in [
      (1, "chaperone", "4 6 9 10"),
      (2, "refused", "5 6 8 10"),
      (3, "chaperone", "4 6 9 10"),
      (4, "refused", "5 6 8 10"),
    ] {
      lines = listing("sam", "WHY {call} 2")
      expect lines[1].starts_with("DECISION {call} 2 record:10 {verdict} dan ")
      expect grounds_in(lines) == grounds
    }
  })
}

// Grounds that one record gives several rooms are looked up by the sum of their numbers.
test "rooms whose grounds differ, but add up to the same, each show their own" {
  with_machine(() => {
    Roster {}.open()
    enter(["COMPANY acme", "COMPANY bolt", "DEAL falcon acme", "DEAL falcon bolt"])
    enter(["COVERS bob acme", "COVERS cat acme", "COVERS cat bolt", "COVERS bob bolt"])
    expect ask("ann", "CALL bob\nCALL cat\nCALL bob") == ["OK 1 open", "OK 2 open", "OK 3 open"]
    expect_reply("rita", "CROSS ann falcon", "OK 9")
    expect receive("ann") == "* CLOSED 1 refused\n* CLOSED 2 refused\n* CLOSED 3 refused"
    if each("at once", "after a kill") == "after a kill" {
      scenarios.kill()
      Roster {}.hang_up()
      Roster {}.open()
    }

    for (call, grounds) in [(1, "3 4 5 8 9"), (2, "3 4 6 7 9"), (3, "3 4 5 8 9")] {
      expect grounds_in(ask("rita", "WHY {call}")) == grounds
    }
  })
}
