// Every line is kept before anyone is sent it, and reviewers can read it.
import server/scenarios { checkpoint, power_loss, set_disk_fault, start, wait, write_bytes }
import ./helpers {
  ask, lines_heard, lines_recapped, listing, receive, replies_in, send, send_together, sign_in,
  skip_notices, time_in, token, with_bank, with_chaperoned_room,
}

with scenarios

test "a line is kept as it was said, with its time, its decision and who was sent it" {
  with_bank(() => {
    expect send("cat", "CALL dan ann").ends_with("OK 1 waiting")
    expect send("ann", "SAY 1 early").ends_with("ERR waiting")
    expect listing("rita", "TRANSCRIPT 1") == ["OK 0"]
    expect send("rita", "JOIN 1\nSAY 1 go ahead").ends_with("OK\nOK")
    wait(1m)
    since = Moment.from_ms(checkpoint().at)
    expect send("dan", "SAY 1  café  at @noon, ").ends_with("OK")
    said_at = time_in(ask("rita", "TRANSCRIPT 1 1")[1])
    expect "{since}" <= said_at <= "{since + 1s}"

    expect send("cat", "LEAVE 1").ends_with("OK")
    expect send("rita", "LEAVE 1").ends_with("OK")
    expect send("ann", "SAY 1 alone").ends_with("OK")
    power_loss()
    start([])
    sign_in(["sam"])
    expect listing("sam", "TRANSCRIPT 1") == [
      "OK 3",
      "SAID 1 1 1 @rita cat,dan,ann go ahead",
      "SAID 1 2 1 dan cat,ann,@rita  café  at @noon, ",
      "SAID 1 3 2 ann dan alone",
    ]
  })
}

test "a transcript has just its own call's entries, and only reviewers can read it" {
  with_bank(() => {
    expect send("ann", "CALL dan\nCALL bob\nCALL dan\nSAY 3 b\nSAY 1 a").ends_with("OK\nOK")
    expect listing("rita", "TRANSCRIPT 1") == ["OK 1", "SAID 1 1 1 ann dan a"]
    for rest in ["1 1", "1 {Int.max_value()}", "2"] {
      expect send("rita", "TRANSCRIPT {rest}") == "OK 0"
    }

    for rest in ["0", "4", "4 1"] { expect send("rita", "TRANSCRIPT {rest}") == "ERR missing" }
    for rest in ["", "x", "1 x", "1 -1", "1 2 3"] {
      expect send("rita", "TRANSCRIPT {rest}") == "ERR syntax"
    }

    for call in 1..=4 { expect send("ann", "TRANSCRIPT {call}") == "ERR forbidden" }
  })
}

test "a person's talks are the calls in which they said or were sent a line" {
  with_bank(() => {
    expect send("bob", "CALL cat dan\nCALL dan\nCALL cat").ends_with("OK 3 open")
    expect send("dan", "LEAVE 1").ends_with("OK")
    wait(1m)
    expect send("bob", "SAY 3 a\nSAY 1 b").ends_with("OK\nOK")
    wait(1m)
    expect send("cat", "SAY 1 c\nLEAVE 3").ends_with("OK")
    for name in ["bob", "cat"] {
      expect listing("rita", "TALKS {name}")
        == ["OK 2", "TALK 1 2 live none bob cat dan", "TALK 3 1 ended none bob cat"]
    }

    expect time_in(ask("rita", "TALKS cat")[1]) == time_in(ask("rita", "TRANSCRIPT 1")[1])
    for rest in ["dan", "sam", "bob 3", "bob {Int.max_value()}"] {
      expect send("rita", "TALKS {rest}") == "OK 0"
    }

    for rest in ["bo", "zed 1"] { expect send("rita", "TALKS {rest}") == "ERR no_person" }
    for line in ["TALKS", "TALKS Bob", "TALKS bob x", "TALKS bob 1 2", "QUEUE x", "QUEUE 1 2"] {
      expect send("rita", line) == "ERR syntax"
    }

    for line in ["TALKS ann", "TALKS zed", "QUEUE"] { expect send("ann", line) == "ERR forbidden" }
  })
}

// ## Races and faults

// The lines of a transcript that have this listener, each as its speaker and its text.
fn lines_kept_for(listener: Str, transcript: [Text]) -> List<Text> {
  entries = transcript[1..].map(line => line.words().list())
  entries.filter(it => it[5].split(',').has(listener)).map(it => "{it[4]} {it[6]}")
}

test "lines that race each other and a leaver are kept just as each listener heard them" {
  with_bank(() => {
    expect send("bob", "CALL cat dan").ends_with("OK 1 open")
    requests = [("bob", "SAY 1 a\nSAY 1 b"), ("cat", "SAY 1 c\nSAY 1 d"), ("dan", "LEAVE 1")]
    received = simulate(only: [], () => send_together(requests))

    transcript = listing("rita", "TRANSCRIPT 1")
    expect transcript[0] == "OK 4"
    for at, (name, _) in requests {
      expect lines_heard(received[at]) == lines_kept_for(name, transcript)
    }
  })
}

// This runs many times, with a crash, a power loss, a full disk or a failed sync at each write.
test "whatever fails, a line that was confirmed or heard is kept once, and a rejected one isn't" {
  set_time_limit(120s)
  with_bank(() => {
    expect send("bob", "CALL cat dan\nSAY 1 first").ends_with("OK")
    requests = [("bob", "SAY 1 a"), ("cat", "SAY 1 b"), ("dan", "PING")]
    received = simulate(() => send_together(requests))

    wait(10s)
    heard = lines_heard(received[2] + "\n" + receive("dan"))
    power_loss()
    start([])
    sign_in(["sam"])
    transcript = listing("sam", "TRANSCRIPT 1")
    expect lines_kept_for("dan", transcript).filter(line => heard.has(line)) == heard

    // A fault may end dan's connection, and a later line isn't for him.
    kept = transcript[1..].map(line => line.words().list()).map(it => "{it[4]} {it[6]}")
    for at, line in ["bob a", "cat b"] {
      (times, reply) = (kept.count(it => it == line), replies_in(received[at]))
      expect times <= 1
      if reply.has("OK") { expect times == 1 }
      if reply.has("ERR unavailable") { expect times == 0 }
      if reply.has("ERR unconfirmed") { expect not heard.has(line) }
    }

    expect listing("sam", "TALKS bob") == ["OK 1", "TALK 1 {kept.size} ended none bob cat dan"]
    expect send("laptop", "LOGIN {token("dan")}") == "OK dan staff"
    expect lines_recapped(send("laptop", "RECAP 1")) == lines_kept_for("dan", transcript)
  })
}

test "nobody is sent a line until it's on disk" {
  with_bank(() => {
    expect send("bob", "CALL dan").ends_with("OK 1 open")
    skip_notices(["dan"])
    set_disk_fault(:slow(5s))
    expect write_bytes("bob", "SAY 1 hello\n", 1s).bytes() == ""
    expect receive("dan") == ""
    wait(10s)
    set_disk_fault(:ok)
    expect receive("dan") == "* LINE 1 bob hello"
  })
}

test "a line whose sync fails goes to nobody, even once the disk works again" {
  with_bank(() => {
    expect send("bob", "CALL dan").ends_with("OK 1 open")
    skip_notices(["dan"])
    set_disk_fault(:error)
    expect send("bob", "SAY 1 lost") == "ERR unconfirmed"
    set_disk_fault(:ok)
    wait(1m)
    expect send("bob", "SAY 1 next") == "OK"
    expect receive("dan") == "* LINE 1 bob next"
  })
}

test "on a full disk, no call is placed and no line is sent unrecorded, but people can leave" {
  with_chaperoned_room(() => {
    set_disk_fault(:full)
    expect send("bob", "CALL dan") == "ERR unavailable"
    expect receive("dan") == ""
    expect send("ann", "SAY 1 hello") == "ERR unavailable"
    for name in ["cat", "rita"] { expect receive(name) == "" }
    expect send("rita", "LEAVE 1").ends_with("OK")
    expect send("ann", "SAY 1 psst") == "* ROOM 1 waiting ann cat\nERR waiting"
    set_disk_fault(:ok)
  })
}

test "someone can leave at the same time as a line finds the disk full" {
  with_bank(() => {
    expect send("bob", "CALL cat dan").ends_with("OK 1 open")
    set_disk_fault(:full)
    requests = [("bob", "SAY 1 a"), ("dan", "LEAVE 1"), ("cat", "SAY 1 b")]
    replies = simulate(only: [], () => send_together(requests)).map(it => replies_in(it))
    expect replies == [["ERR unavailable"], ["OK"], ["ERR unavailable"]]
    set_disk_fault(:ok)
  })
}

test "old talk isn't written out again day after day" {
  with_bank(() => {
    text = "q8Zk3vXw91LmTp"
    expect send("bob", "CALL dan\nSAY 1 {text}").ends_with("OK")
    var writes = List<Int>()
    for _ in 0..3 {
      expect send("bob", "SAY 1 hello") == "OK"
      wait(24h)
      writes.push(scenarios.count_writes_containing(text))
    }

    expect 0 < writes[0] == writes[2]
  })
}
