// The relay only starts with a list of people that is well formed, and fits the records.
import random
import server/scenarios { run_command, start, write_file }
import ../model { Model }
import ./chance { pick, random_record }
import ./helpers {
  ask, companies, enter, reviewers, send, sign_in, staff, token, untimed, with_falcon, with_machine,
  Roster,
}

with scenarios

// ## Reading the list

test "the relay doesn't start with a bad name, an unknown role or two roles for one person" {
  with_machine(() => {
    line = each("Bob 0", "bob 2", "ann 1", "ann 2")
    write_file("people", "ann 0 {token("a")}\n{line} {token("b")}\n")
    expect run_command("--listen 127.0.0.1:8090 --people people").exit_code == 2
  })
}

test "a token signs in with the role on its own line, or else the relay doesn't start" {
  with_machine(() => {
    (name, role, other_role) = (each("ann", "bob"), each(0..4), each(0..4))
    write_file(
      "people",
      "\u{feff}# 2 people\nann {other_role} {token("a")}\n\n{name}\t{role} {token("b")}\n",
    )
    if max(role, other_role) > 1 or (name == "ann" and role != other_role) {
      expect run_command("--listen 127.0.0.1:8090 --people people").exit_code == 2
    } else {
      start(["--listen", "127.0.0.1:8090", "--people", "people"])
      expect send("b", "LOGIN {token("b")}")
        == "OK {name} {if role == 0 { "staff" } else { "reviewer" }}"
    }
  })
}

// ## Changing the list

const employees = ["ann", "bob", "cat", "dan", "rita", "sam"]

// Expects the relay not to start, and returns the people whom it names.
fn Roster.refused_for(self) -> List<Text> {
  said = @refusal()
  employees.filter(name => said.contains(name)).map(name => "{name}")
}

test "a banker who is renamed has to be named as having left, at every start" {
  with_falcon(() => {
    renamed = Roster { staff: ["ann.lee", "bob", "cat"] }
    expect renamed.refused_for() == ["ann"]
    Roster { ..renamed, left: ["ann"] }.run(() => {
      expect untimed(send("rita", "PERSON ann")) == "OK 1\nRECORD 5 rita ADVISES ann falcon"
      expect send("rita", "ADVISES ann.lee falcon") == "OK 9"
      expect send("ann.lee", "CALL bob") == "ERR refused 1"
    })

    expect renamed.refused_for() == ["ann"]
  })
}

test "a banker can drop off the list once the deal is closed, and a trader can't" {
  with_falcon(() => {
    Roster {}.run(() => enter(["CLOSE falcon"]))
    Roster { staff: ["bob", "cat"] }.run(() => {})
    expect Roster { staff: ["ann", "bob"] }.refused_for() == ["cat"]
  })
}

test "people who have left are restricted as before if they come back" {
  with_falcon(() => {
    expect Roster { staff: ["cat"], left: ["ann"] }.refused_for() == ["bob"]
    Roster { staff: ["cat"], left: ["ann", "bob", "zed"] }.run(() => {})
    Roster {}.run(() => { expect send("ann", "CALL bob") == "ERR refused 1" })
  })
}

test "a reviewer can end the coverage of a trader who has left" {
  with_falcon(() => {
    without_bob = Roster { staff: ["ann", "cat"] }
    Roster { ..without_bob, left: ["bob"] }.run(() => enter(["UNCOVERS bob acme-labs"]))
    without_bob.run(() => {})
  })
}

test "a name in --left has to be valid, and off the list" {
  with_falcon(() => {
    for name in ["bob", "sam"] { expect Roster { left: [name] }.refused_for() == [name] }
    for name in ["Bob", "zed,Bob", "zed,", "''", "z".repeat(33)] {
      expect Roster { left: [name] }.refusal().contains("isn't a valid name")
    }
  })
}

test "--left can be repeated, and a name in it can start with a dash" {
  with_falcon(() => {
    start(Roster { staff: ["cat"], left: ["-zed", "ann"] }.install() + ["--left", "bob"])
    sign_in(["cat"])
  })
}

test "a trader can't be made a reviewer until their coverage has ended" {
  with_falcon(() => {
    promoted = Roster { staff: ["ann", "cat"], reviewers: ["rita", "sam", "bob"] }
    expect promoted.refused_for() == ["bob"]
    Roster {}.run(() => {
      expect send("rita", "RECORDS").starts_with("OK 8\n")
      expect send("rita", "UNCOVERS bob acme-labs") == "OK 9"
    })

    promoted.run(() => { expect send("bob", "RECORDS").starts_with("OK 9\n") })
  })
}

test "a reviewer can't join the staff while a deal that they could have seen is open" {
  with_falcon(() => {
    rita_moved = Roster { staff: ["ann", "bob", "cat", "rita"], reviewers: ["sam"] }
    sam_moved = Roster { staff: ["ann", "bob", "cat", "sam"], reviewers: ["rita"] }
    expect rita_moved.refused_for() == ["rita"]
    sam_moved.run(() => {})

    Roster {}.run(() => {
      expect send("sam", "CLOSE falcon\nDEAL heron acme") == "OK 9\nOK 10"
    })

    rita_moved.run(() => {})
    expect sam_moved.refused_for() == ["sam"]
  })
}

test "any record since an open deal's first one counts, whatever it's about" {
  with_falcon(() => {
    Roster {}.run(() => {
      expect send("sam", "COMPANY bolt") == "OK 9"
      enter(["DEAL falcon bolt", "DEAL owl bolt"])
    })

    expect Roster { staff: ["ann", "bob", "cat", "sam"], reviewers: ["rita"] }.refused_for()
      == ["sam"]
  })
}

// Call 1 gets a line from its chaperone, rita, and ends.
fn have_a_talk() {
  expect ask("ann", "CALL cat") == ["OK 1 waiting"]
  expect ask("rita", "JOIN 1\nSAY 1 hello") == ["OK", "OK"]
  expect ask("ann", "LEAVE 1") == ["OK"]
}

test "a review or a chaperoned line counts as a record, and reading or just joining doesn't" {
  with_falcon(() => {
    (who, request, counts) = each(
      ("sam", "FLAG 1 odd", true),
      ("sam", "CLEAR 1 fine", true),
      ("sam", "SAY 2 hello", true),
      ("cat", "SAY 2 hello", true),
      ("sam", "CLEAR 2 rejected", false),
      ("sam", "TRANSCRIPT 1\nTALKS bob\nQUEUE", false),
    )
    Roster {}.run(() => {
      have_a_talk()
      expect send("ann", "CALL cat").ends_with("OK 2 waiting")
      expect send("sam", "JOIN 2").ends_with("OK")
      _ = send(who, request)
    })

    sam_moved = Roster { staff: ["ann", "bob", "cat", "sam"], reviewers: ["rita"] }
    if counts {
      expect sam_moved.refused_for() == ["sam"]
    } else {
      sam_moved.run(() => {})
    }
  })
}

test "a review counts for a deal that began just before it, and not for one just after" {
  with_falcon(() => {
    is_deal_first = each(true, false)
    Roster {}.run(() => {
      have_a_talk()
      expect ask("sam", "FLAG 1 odd") == ["OK"]
      enter(["CLOSE falcon"])
      if is_deal_first { enter(["DEAL owl acme"]) }
      expect send("sam", "FLAG 1 still odd") == "OK"
      if not is_deal_first { enter(["DEAL owl acme"]) }
    })

    sam_moved = Roster { staff: ["ann", "bob", "cat", "sam"], reviewers: ["rita"] }
    if is_deal_first {
      expect sam_moved.refused_for() == ["sam"]
    } else {
      sam_moved.run(() => {})
    }
  })
}

test "one refusal names everyone at fault, each with the reason and what to do" {
  with_falcon(() => {
    muddled = Roster { staff: ["cat", "rita"], reviewers: ["bob", "sam"] }
    expect muddled.refused_for() == ["ann", "bob", "rita"]
    lines = muddled.refusal().lines().map(it => "{it}")
    for (reason, remedy) in [
      ("ann isn't listed, but has coverage in force or is on an open deal", "--left"),
      ("bob is listed as a reviewer, but has coverage in force", "UNCOVERS"),
      ("rita is listed as staff, but could have seen a deal that's still open", "--left"),
    ] {
      expect lines.any(line => line.contains(reason) and line.contains(remedy))
    }

    Roster { staff: ["cat"], reviewers: ["sam"], left: ["ann", "bob", "rita"] }.run(() => {})
  })
}

// ## Random changes

fn Roster.role_of(self, name: Str) -> Text {
  if @staff.has(name) { "staff" } else if @reviewers.has(name) { "reviewer" } else { "unlisted" }
}

// Gives someone a role, takes them off the list, or changes whether `--left` names them.
fn Roster.change_one(edit self, edit rng: random.Rng) {
  name = pick(edit rng, employees)
  @staff.retain(it => it != name)
  @reviewers.retain(it => it != name)
  @left.retain(it => it != name)

  is_listed = rng.below(3) > 0
  if rng.below(if is_listed { 20 } else { 2 }) == 0 { @left.push(name) }
  if not is_listed { return }
  if rng.below(3) == 0 { @reviewers.push(name) } else { @staff.push(name) }
}

// These are NOTES.md's first two rules, for everyone whom the relay says is in a room.
fn expect_no_tipping_off(model: Model, reviewer: Str) {
  for line in ask(reviewer, "ROOMS")[1..] {
    words = line.words().list()
    occupants = words[3..]
    members = if words[2] == "chaperoned" { occupants[1..] } else { occupants }
    for member in members {
      for occupant in occupants { expect not model.could_tip_off(member, occupant) }
    }
  }
}

// Reviewers enter records about anyone, listed or not. Then the staff all call each other, and each
// reviewer tries to chaperone, and to review a call.
fn Roster.work_a_day(self, edit rng: random.Rng, edit model: Model) {
  for reviewer in @reviewers {
    for _ in 0..6 {
      (command, first, second) = random_record(edit rng, employees)
      reply = ask(reviewer, "{command} {first} {second}")
      if command is "ADVISES" | "CROSS" | "COVERS" and not @staff.has(first) {
        expect reply == ["ERR no_person"]
      } else {
        expect reply[0].starts_with("OK") == model.enter(command, first, second, by: reviewer)
      }
    }
  }

  for at, caller in @staff {
    for callee in @staff[..at] {
      expect ask(caller, "CALL {callee}") == [model.call([caller, callee])]
    }
  }

  for reviewer in @reviewers {
    for (call, _) in model.open_rooms() {
      if ask(reviewer, "JOIN {call}") != ["OK"] { continue }
      model.join(reviewer, call)
      expect_no_tipping_off(model, reviewer)
      if rng.below(2) == 0 {
        expect ask(reviewer, "SAY {call} hello") == ["OK"]
        model.say(reviewer, call, "hello")
      }

      expect ask(reviewer, "LEAVE {call}") == ["OK"]
      model.leave(reviewer, call)
    }
  }

  for reviewer in @reviewers {
    (command, call) = (pick(edit rng, ["FLAG", "CLEAR"]), 1 + rng.below(model.calls_made + 1))
    expect ask(reviewer, "{command} {call} note") == [model.review(command, reviewer, call, "note")]
  }

  model.stop()
}

// An empty listing has to mean that there's nothing to find, and never that the name is wrong.
fn Roster.expect_lookups(self, model: Model) {
  reviewer = @reviewers.first() else return
  for name in employees[..] + ["an"] {
    for (command, count) in [
      ("PERSON", model.records_about(name).size),
      ("TALKS", min(model.talks(name).size, 100)),
    ] {
      is_known = count > 0 or @role_of(name) != "unlisted"
      expect ask(reviewer, "{command} {name}")[0]
        == if is_known { "OK {count}" } else { "ERR no_person" }
    }
  }
}

test "however the list changes, the relay starts with it just when it fits the records" {
  set_time_limit(120s)
  var rng = random.new(each(0..12))
  with_machine(() => {
    var roster = Roster {}, model = Model.new(records_entered: companies.size)
    roster.run(() => {
      for name in companies { enter(["COMPANY {name}"]) }
    })

    for _ in 0..12 {
      roster.run(() => roster.work_a_day(edit rng, edit model))

      // Whatever was entered, the same list and settings still start it.
      roster.run(() => roster.expect_lookups(model))

      for _ in 0..3 {
        var changed = copy roster
        for _ in 0..=rng.below(3) { changed.change_one(edit rng) }
        due = employees.filter(
          it => model.objects_to(it, changed.role_of(it), changed.left.has(it))
        )
        if due.is_empty() {
          roster = changed
          break
        }

        expect changed.refused_for() == due.map(it => "{it}")
      }
    }
  })
}
