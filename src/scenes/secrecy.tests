// Neither the staff nor the log can tell which deals there are.
import random
import server/scenarios { checkpoint, set_disk_fault }
import ./chance { first_opening, model_after, second_opening }
import ./helpers { enter, send, sign_in, with_bank, with_relay }
import ./two_banks { random_event, sent_to_staff, Event }

with scenarios

test "staff get the same answer whether or not the deal, the record or the decision exists" {
  with_bank(() => {
    expect send("bob", "CALL ann") == "ERR refused 1"
    for line in ["WHY 1", "WHY 2", "CALLS", "ROOMS", "WAITING", "CLOSE falcon", "CLOSE owl"] {
      expect send("bob", line) == "ERR forbidden"
    }
  })
}

test "the log names no deal and no company, and has no line or note" {
  with_relay(() => {
    since = checkpoint()
    sign_in(["rita", "ann", "bob"])
    enter(["COMPANY acme", "DEAL falcon acme", "ADVISES ann falcon", "COVERS bob acme"])
    expect send("bob", "CALL ann") == "ERR refused 1"
    sign_in(["dan"])
    expect send("ann", "CALL dan\nSAY 2 falcon").ends_with("OK")
    expect send("rita", "FLAG 2 falcon").ends_with("OK")
    set_disk_fault(:full)
    expect send("ann", "SAY 2 falcon") == "ERR unavailable"
    expect send("rita", "CROSS bob falcon").ends_with("ERR unavailable")
    set_disk_fault(:ok)
    expect not since.was_logged("falcon") and not since.was_logged("acme")
  })
}

test "staff can't tell which deals are behind their verdicts, or when those change" {
  day: List<Event> = [
    :records(first_opening, second_opening),
    :request("bob", "CALL ann"),
    :request("ann", "CALL cat dan"),
    :request("bob", "CALL dan"),
    :request("cat", "SAY 2 early"),

    // Only the grounds of room 2 change, and only at one bank, which saves a decision for that.
    :records(["DEAL owl bolt", "CROSS ann owl"], []),
    :request("rita", "JOIN 2"),
    :request("cat", "SAY 2 hello"),
    :request("rita", "LEAVE 2"),
    :request("dan", "LEAVE 2"),

    // Room 3 is refused, at one bank for a crossing and at the other for new coverage.
    :records(["CROSS dan falcon"], ["COVERS dan chips"]),
    :request("bob", "SAY 3 psst"),
    :request("bob", "RECAP 1\nRECAP 3"),
    :request("ann", "RECAP 2"),
  ]

  sent = sent_to_staff(:first, day)
  expect sent == sent_to_staff(:second, day)
  for line in [
    "1 bob: ERR refused 1",
    "4 cat: ERR waiting",
    "7 ann: * LINE 2 cat hello",
    "10 dan: * CLOSED 3 refused",
    "13 ann: PAST 2 1 cat hello",
  ] {
    expect sent.has(line)
  }
}

test "on a random day, staff get the same from two banks that agree only on verdicts" {
  set_time_limit(120s)
  var rng = random.new(each(0..12))
  var banks = [model_after(first_opening), model_after(second_opening)]
  var day: List<Event> = [:records(first_opening, second_opening)]
  for _ in 0..80 { day.push(random_event(edit rng, edit banks)) }

  sent = sent_to_staff(:first, day)
  expect sent == sent_to_staff(:second, day)
  expect sent.any(line => line.ends_with("refused") or line.contains("ERR refused"))
}
