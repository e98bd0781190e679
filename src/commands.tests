// These tests run commands on a store whose disk has a size, which a scene's doesn't.
import io
import random
import system { FakeDisk }
import tasks
import server/saved_state
import server/saved_state_disk
import ./changes { change }
import ./sessions { Session }

with Fs, Disk, FileInfo, FileControl = FakeDisk.new()

fn ask(people: Directory, visit: Visit, line: Str) -> Text {
  run(people, visit, protocol.parse(line)) catch e { "ERR {e.name}" }
}

fn arrive(people: Directory, name: Person) -> Visit {
  attendance.arrive(directory.fake_user(name, people.role_of(name) else panic("not listed")))
}

// Talks in room 1 until the disk is full for good, and returns how many were accepted. The
// lines are random, since the store compresses them.
fn talk_until_full(people: Directory, visit: Visit, size: Int, everyone: [Session]) -> Int {
  var rng = random.new(1), accepted = 0
  loop {
    var line = "SAY 1 "
    for _ in 0..size { line.push_char(Char(u8(0x21 + rng.below(94)))) }
    var reply = ask(people, visit, line)
    if reply == "ERR unavailable" {
      _ = tasks.sleep(1m)  // The store's upkeep may yet free some space.
      reply = ask(people, visit, line)
    }

    if reply == "ERR unavailable" { return accepted }
    expect reply == "OK"
    accepted += 1

    // No connection sends these notices, so they would pile up.
    for session in everyone {
      change(is_urgent: true, (state, _) => state.sessions.discard_all(session))
    }
  }
}

test "whoever uses up the space for lines, records can be entered and anyone can leave" {
  set_time_limit(120s)
  io.save(
    "people",
    "ann 0 ann-0123456789abcdef\nbob 0 bob-0123456789abcdef\n"
      + "cat 0 cat-0123456789abcdef\nrita 1 rita-0123456789abcdef\n",
  )
  people = directory.load("people")
  Fs.free_bytes = 10_000_000
  with saved_state.Store = saved_state_disk.open_in(database, "data") {
    database.upkeep().run(() => {
      ann = arrive(people, Person("ann"))
      bob = arrive(people, Person("bob"))
      cat = arrive(people, Person("cat"))
      rita = arrive(people, Person("rita"))
      for line in ["COMPANY acme", "DEAL owl acme", "COVERS cat acme", "CROSS cat owl"] {
        expect ask(people, rita, line).starts_with("OK")
      }

      expect ask(people, rita, "ADVISES ann owl") == "OK 5"
      expect ask(people, ann, "CALL cat") == "OK 1 waiting"
      expect ask(people, bob, "CALL cat") == "OK 2 open"
      expect ask(people, rita, "JOIN 1") == "OK"
      for line in ["CALL ann", "SAY 3 hello", "LEAVE 3"] {
        expect ask(people, bob, line).starts_with("OK")
      }

      size = each(200, 4_000)
      everyone = [ann.session, cat.session, rita.session]
      kept = if each("staff", "chaperone") == "staff" {
        talk_until_full(people, ann, size, everyone)
      } else {
        talk_until_full(people, rita, size, everyone)
      }

      expect kept > 100
      expect ask(people, rita, "TRANSCRIPT 1 {kept - 1}").starts_with("OK 1\n")
      expect ask(people, cat, "RECAP 1 {kept - 1}").starts_with("OK 1\nPAST 1 {kept} ")
      expect ask(people, rita, "FLAG 1 odd") == "ERR unavailable"
      expect ask(people, rita, "CLEAR 3 fine") == "ERR unavailable"
      for i in 0..2_000 { expect ask(people, rita, "COMPANY c{i}") == "OK {i + 6}" }
      expect ask(people, rita, "ADVISES bob owl") == "OK 2006"
      expect ask(people, rita, "WHY 2").contains("record:2006 chaperone")
      expect ask(people, rita, "LEAVE 1") == "OK"
      expect ask(people, ann, "LEAVE 1") == "OK"
      expect ask(people, rita, "JOIN 2") == "OK"

      Fs.free_bytes = 1_000_000_000
      _ = tasks.sleep(1m)
      expect ask(people, bob, "SAY 2 hello") == "OK"
      expect ask(people, rita, "CLEAR 3 fine") == "OK"
    })
  }
}
