// Clients that stop reading what they're sent.
import server/scenarios { set_disk_fault, wait }
import ./helpers {
  ask, receive, replies_in, send, sign_in, skip_notices, staff, with_chaperoned_room, with_relay,
}

with scenarios

// Says lines of this size in a room until one gets `ERR slow`, and returns how many got `OK`. Only
// the `readers` take in what they're sent.
fn talk_until_slow(speaker: Str, call: Int, size: Int, readers: [Str] = []) -> Int {
  var accepted = 0
  loop {
    replies = replies_in(send(speaker, "SAY {call} {"x".repeat(size)}\n".repeat(49) + "PING"))
    expect replies.all(reply => reply is "OK" | "ERR slow")
    accepted += replies.count(reply => reply == "OK") - 1
    skip_notices(readers)
    if replies.has("ERR slow") { return accepted }
  }
}

test "no line crosses while the chaperone is far behind, and none is lost" {
  with_chaperoned_room(() => {
    batch = "SAY 1 {"x".repeat(200)}\n".repeat(100) + "PING"
    var accepted = 0, heard = 0
    for _ in 0..20 {
      accepted += send("ann", batch).count("OK") - 1
      heard += send("cat", "PING").count("* LINE")
    }

    expect 1_000 <= accepted < 2_000 and heard == accepted
    expect send("ann", "SAY 1 psst") == "ERR slow"
    expect receive("rita").count("* LINE") == accepted
    expect send("ann", "SAY 1 hello") == "OK"
  })
}

test "someone who catches up while the disk is failing can be reached once it works again" {
  with_relay(() => {
    sign_in(staff)
    expect ask("ann", "CALL bob") == ["OK 1 open"]
    accepted = talk_until_slow("ann", 1, 1_000)
    set_disk_fault(:error)
    expect ask("cat", "CALL ann") == ["ERR unconfirmed"]
    expect receive("bob").count("* LINE") == accepted
    wait(1s)
    set_disk_fault(:ok)
    wait(9s)
    expect ask("ann", "SAY 1 hi") == ["OK"]
    expect receive("bob") == "* LINE 1 ann hi"
    expect ask("cat", "CALL bob")[0].ends_with(" open")
  })
}

test "whatever the disk does as they read, a member or a chaperone who has read it all isn't slow" {
  set_time_limit(120s)
  with_chaperoned_room(() => {
    (listener, other) = each(("cat", "rita"), ("rita", "cat"))
    accepted = talk_until_slow("ann", 1, 200, readers: [other])
    set_disk_fault(each(:error, :full, :slow(2s)))
    _ = ask("bob", "CALL dan")  // This runs into the fault.
    expect receive(listener).count("* LINE") == accepted
    wait(each(1s, 20s))
    set_disk_fault(:ok)
    wait(9s)
    expect ask("ann", "SAY 1 hi") == ["OK"]
    expect receive(listener) == "* LINE 1 ann hi"
    expect ask("dan", "CALL cat")[0].ends_with(" open")
  })
}
