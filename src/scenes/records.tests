// Reviewers enter records, and look them up.
import server/scenarios { power_loss, start }
import ./helpers { enter, send, sign_in, untimed, with_machine, with_relay, Roster }

with scenarios

test "only reviewers can enter or read records" {
  with_relay(() => {
    sign_in(["ann", "rita"])
    expect send("rita", "COMPANY acme") == "OK 1"
    for line in ["COMPANY acme", "COMPANY bolt", "CROSS ann nothing", "RECORDS", "PERSON ann"] {
      expect send("ann", line) == "ERR forbidden"
    }
  })
}

test "records survive a power failure, and are listed with who entered them" {
  with_relay(() => {
    sign_in(["rita"])
    expect send("rita", "COMPANY acme") == "OK 1"
    power_loss()
    start([])
    sign_in(["sam"])
    expect send("sam", "COMPANY acme") == "ERR exists"
    expect send("sam", "COMPANY bolt") == "OK 2"
    expect untimed(send("sam", "RECORDS"))
      == "OK 2\nRECORD 1 rita COMPANY acme\nRECORD 2 sam COMPANY bolt"
    expect untimed(send("sam", "RECORDS 1")) == "OK 1\nRECORD 2 sam COMPANY bolt"
  })
}

test "a reviewer enters family trees, and a rejected record takes no number" {
  with_relay(() => {
    sign_in(["rita"])
    expect send("rita", "COMPANY acme\nCOMPANY labs\nOWNS acme labs") == "OK 1\nOK 2\nOK 3"
    expect send("rita", "OWNS labs acme") == "ERR cycle"
    expect send("rita", "DISOWNS acme labs\nOWNS labs acme") == "OK 4\nOK 5"
    expect untimed(send("rita", "RECORDS 3"))
      == "OK 2\nRECORD 4 rita DISOWNS acme labs\nRECORD 5 rita OWNS labs acme"
  })
}

test "a person's file has what they know and trade, until that ends" {
  with_relay(() => {
    sign_in(["rita"])
    enter(["COMPANY acme", "DEAL falcon acme", "DEAL owl acme"])
    enter(["ADVISES ann owl", "COVERS ann acme", "CROSS ann falcon"])
    expect untimed(send("rita", "PERSON ann")).lines() == [
      "OK 3",
      "RECORD 4 rita ADVISES ann owl",
      "RECORD 5 rita COVERS ann acme",
      "RECORD 6 rita CROSS ann falcon",
    ]

    enter(["CLOSE owl", "UNCOVERS ann acme"])
    expect untimed(send("rita", "PERSON ann")) == "OK 1\nRECORD 6 rita CROSS ann falcon"
  })
}

test "a name that is neither listed nor has a record in force has no file" {
  with_machine(() => {
    Roster { staff: ["ann", "cat", "dan"] }.run(() => {
      enter(["COMPANY acme", "DEAL falcon acme", "ADVISES ann falcon"])
      enter(["COVERS dan acme", "UNCOVERS dan acme"])
    })

    Roster { staff: ["cat"], reviewers: ["rita"], left: ["ann"] }.run(() => {
      expect untimed(send("rita", "PERSON ann")) == "OK 1\nRECORD 3 rita ADVISES ann falcon"
      for name in ["cat", "rita"] { expect send("rita", "PERSON {name}") == "OK 0" }
      for name in ["an", "dan"] { expect send("rita", "PERSON {name}") == "ERR no_person" }
      expect send("cat", "PERSON an") == "ERR forbidden"
    })
  })
}

test "a record that is misspelled, repeated or about a closed deal is rejected" {
  with_relay(() => {
    sign_in(["rita"])
    enter(["COMPANY acme", "DEAL falcon acme", "ADVISES ann falcon", "COVERS bob acme"])
    enter(["DEAL owl acme", "CLOSE owl"])
    for (line, reason) in [
      ("DEAL hawk acne", "no_company"),
      ("COVERS bob acne", "no_company"),
      ("COVERS bib acme", "no_person"),
      ("ADVISES anne falcon", "no_person"),
      ("CROSS sam falcon", "no_person"),
      ("CROSS bob falkon", "no_deal"),
      ("DEAL falcon acme", "exists"),
      ("CROSS ann falcon", "exists"),
      ("COVERS bob acme", "exists"),
      ("UNCOVERS ann acme", "missing"),
      ("DEAL owl acme", "closed"),
      ("CROSS bob owl", "closed"),
      ("CLOSE owl", "closed"),
    ] {
      expect send("rita", line) == "ERR {reason}"
    }
  })
}
