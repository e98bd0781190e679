// What the scenes in this folder share. A scene runs the real main on a simulated network, disk and
// clock, and each person in it has a connection that's named after them.
import tasks
import server/scenarios { close, read_file, send_sigterm, start, wait, write_bytes, write_file }
import ../main

// ## The cast

pub const staff = ["ann", "bob", "cat", "dan"]
pub const reviewers = ["rita", "sam"]

// With so few of each, random records often meet.
pub const companies = ["acme", "bolt", "chips", "dynamo", "echo"]
pub const deals = ["falcon", "owl", "hawk"]

pub fn token(name: Str) -> Text { "{name}-0123456789abcdef" }

// ## Talking to the relay

// Sends a line on the named connection, which stays open, and returns what arrives.
pub fn send(connection: Str, line: Str) -> Text {
  write_bytes(connection, "{line}\n", 10s).bytes().utf8_lossy().trim_end()
}

pub fn receive(connection: Str) -> Text {
  write_bytes(connection, "", 1s).bytes().utf8_lossy().trim_end()
}

// Has people send their requests at once, and returns all that each gets. A simulation may hold up
// a reply for longer than `send` waits after a notice.
pub fn send_together(requests: [(Str, Str)], patience: Duration = 2s) -> List<Text> {
  tasks.map(requests, ((name, line)) => {
    first = send(name, line)
    wait(patience)
    "{first}\n{receive(name)}"
  })
}

pub fn skip_notices(names: [Str]) {
  for name in names { _ = send(name, "PING") }
}

pub fn sign_in(names: [Str]) {
  for name in names {
    expect send(name, "LOGIN {token(name)}").starts_with("OK {name} ")
  }
}

// Has rita enter each of these records.
pub fn enter(lines: [Str]) {
  for line in lines {
    expect send("rita", line).lines().last()?.starts_with("OK ") == true
  }
}

// ## Keeping secrets

pub fn expect_no_secret_in(text: Str) {
  expect not deals.any(it => text.contains(it))
  expect not companies.any(it => text.contains(it))
}

// This goes by the relay's own list, since a scene may change anyone's role.
fn is_listed_as_reviewer(name: Str) -> Bool {
  people = read_file("people") else panic("the relay has a list of people")
  people.lines().any(line => line.starts_with("{name} 1 "))
}

// ## Reading replies

pub fn replies_in(received: Str) -> List<Text> {
  received.lines().filter(it => not it.is_empty() and not it.starts_with("* ")).map(it => "{it}")
}

// Leaves the times out of a listing.
pub fn untimed(listing: Str) -> Text {
  lines =
    listing.lines().map(line => line.split(' ').filter(word => not word.ends_with("Z")).join(" "))
  lines.join("\n")
}

pub fn time_in(line: Str) -> Text { "{line.words().list()[3]}" }

// The numbers of the records in a reply to WHY.
pub fn grounds_in(reply: [Text]) -> Text {
  reply[2..].map(line => "{line.words().list()[1]}").join(" ")
}

// The lines of room 1 in what someone received, each as its speaker and its text.
pub fn lines_heard(received: Str) -> List<Text> {
  received.lines().filter_map(line => "{try line.strip_prefix("* LINE 1 ")}")
}

// The rows of room 1's recap in what someone received, each as its speaker and its text.
pub fn lines_recapped(received: Str) -> List<Text> {
  rows = received.lines().filter(it => it.starts_with("PAST 1 ")).map(it => it.words().list())
  rows.map(it => "{it[4]} {it[5]}")
}

// Sends a line, and returns the reply without the notices. It also fails the test if anyone but a
// reviewer is sent the name of a deal or a company, and so do the three helpers below.
pub fn ask(name: Str, line: Str) -> List<Text> {
  received = send(name, line)
  if not is_listed_as_reviewer(name) { expect_no_secret_in(received) }
  replies_in(received)
}

// Returns a listing without its times.
pub fn listing(name: Str, request: Str) -> List<Text> {
  ask(name, request).map(line => untimed(line))
}

pub fn expect_reply(name: Str, request: Str, reply: Str) { expect ask(name, request) == [reply] }

pub fn expect_listing(name: Str, request: Str, rows: List<Text>) {
  expect listing(name, request) == ["OK {rows.size}"] + rows
}

// ## Starting the relay

// Who is on the list, and whom `--left` names.
pub data Roster {
  staff: List<Text> = staff.map(name => "{name}"),
  reviewers: List<Text> = reviewers.map(name => "{name}"),
  left: List<Text> = [],
}

pub fn Roster.everyone(self) -> List<Text> { @staff + @reviewers }

// Writes the people file, and returns the arguments to start with.
pub fn Roster.install(self) -> List<Text> {
  var people = "# name role token\n"
  for name in @staff { people.add("{name} 0 {token(name)}\n") }
  for name in @reviewers { people.add("{name} 1 {token(name)}\n") }
  write_file("people", people)

  arguments: List<Text> = ["--listen", "127.0.0.1:8090", "--people", "people"]
  if @left.is_empty() { arguments } else { arguments + ["--left", @left.join(",")] }
}

// Starts the relay, and signs everyone in.
pub fn Roster.open(self) {
  start(@install())
  for name in @staff {
    expect send(name, "LOGIN {token(name)}") == "OK {name} staff"
  }

  for name in @reviewers {
    expect send(name, "LOGIN {token(name)}") == "OK {name} reviewer"
  }
}

pub fn Roster.hang_up(self) {
  for name in @everyone() { close(name) }
}

// Starts the relay, signs everyone in, plays the scene and stops the relay.
pub fn Roster.run(self, scene: fn()) {
  @open()
  scene()
  send_sigterm()
  @hang_up()
}

// Expects the relay not to start, and returns its standard error.
pub fn Roster.refusal(self) -> Text {
  relay = scenarios.start_command(@install().join(" "))
  expect relay.wait_for_exit(10s) == 2
  expect relay.stdout() == ""
  expect_no_secret_in(relay.stderr())
  relay.stderr()
}

// ## Where a scene begins

// The relay is installed, and has never been started.
pub fn with_machine(scene: fn()) { scenarios.run(main.main, autostart: false, scene) }

// The relay is running with the usual cast, and nobody has signed in.
pub fn with_relay(scene: fn()) {
  with_machine(() => {
    start(Roster {}.install())
    scene()
  })
}

// Ann advises on a deal about labs. Bob trades its subsidiary, and cat its parent. Dan does
// neither. Everyone but sam has signed in.
pub fn with_bank(scene: fn()) {
  with_relay(() => {
    sign_in(["rita", "ann", "bob", "cat", "dan"])
    enter(["COMPANY acme", "COMPANY labs", "COMPANY chips", "OWNS acme labs", "OWNS labs chips"])
    enter(["DEAL falcon labs", "ADVISES ann falcon", "COVERS bob chips", "COVERS cat acme"])
    scene()
  })
}

// At that bank, room 1 has ann and cat, and rita is their chaperone.
pub fn with_chaperoned_room(scene: fn()) {
  with_bank(() => {
    expect send("ann", "CALL cat").ends_with("OK 1 waiting")
    expect send("rita", "JOIN 1") == "* WAITING 1 ann cat\n* ROOM 1 chaperoned rita ann cat\nOK"
    skip_notices(["ann", "cat"])
    scene()
  })
}

// Ann advises on a deal. Bob trades a subsidiary of its company, and cat trades the company and has
// been brought in.
pub const falcon_records = [
  "COMPANY acme",
  "COMPANY acme-labs",
  "OWNS acme acme-labs",
  "DEAL falcon acme",
  "ADVISES ann falcon",
  "COVERS bob acme-labs",
  "COVERS cat acme",
  "CROSS cat falcon",
]

// Rita has entered those records, and the relay is stopped.
pub fn with_falcon(scene: fn()) {
  with_machine(() => {
    Roster {}.run(() => enter(falcon_records))
    scene()
  })
}
