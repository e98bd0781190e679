// A slow, plain relay for the scenes to compare the real one with. It's written from SPEC.md and
// NOTES.md, and calls none of the real code. It keeps no verdicts, but works each out when asked.

// A record in force, as the words of its command. A crossing is kept as ADVISES.
data Entry { id: Int, kind: Text, first: Text, second: Text }
data Room { number: Int, members: List<Text>, chaperone: Text? = none }
data Sighting { reviewer: Text, deal: Text }  // They did a reviewer's work while it was open.
data Conflict { is_breach: Bool, records: List<Int> }

// All that has happened in a call. A decision is its verdict and its grounds, and an entry is its
// line in the transcript, without the time.
data History {
  members: List<Text>,
  decisions: List<(Text, List<Int>)> = [],
  entries: List<Text> = [],
}

pub type Model {
  entries: List<Entry> = [],
  closed_deals: List<Text> = [],
  sightings: List<Sighting> = [],
  rooms: List<Room> = [],
  histories: List<History> = [],
  records_entered: Int,
  pub readonly calls_made: Int = 0,
}

pub fn Model.new(records_entered: Int) -> Model { Model { records_entered } }

fn Model.all(self, kind: Str) -> List<Entry> { @entries.filter(entry => entry.kind == kind) }

fn Model.has(self, kind: Str, first: Str, second: Str) -> Bool {
  @all(kind).any(entry => entry.first == first and entry.second == second)
}

// The ownership records that lead from one company down to another, if any do.
fn Model.path_down(self, top: Str, bottom: Str) -> List<Int>? {
  if top == bottom { return List<Int>() }
  for link in @all("OWNS") {
    if link.first == top and @path_down(link.second, bottom) is some(rest) {
      return [link.id] + rest
    }
  }

  none
}

// The shortest path between two companies, by way of any company above both.
fn Model.path_between(self, a: Str, b: Str) -> List<Int>? {
  tops = @all("OWNS").map(link => link.first) + ["{a}"]
  paths = tops.filter_map(top => (try @path_down(top, a)) + (try @path_down(top, b)))
  paths.min_by(path => path.size)
}

fn Model.conflicts(self, people: [Text]) -> List<Conflict> {
  var found = List<Conflict>()
  for deal in @all("DEAL") {
    insiders = @all("ADVISES").filter(it => it.second == deal.first and people.has(it.first))
    for cover in @all("COVERS") {
      if not people.has(cover.first) or not insiders.any(it => it.first != cover.first) { continue }
      path = @path_between(deal.second, cover.second) else continue
      is_restricted = @path_down(deal.second, cover.second) is not none
      is_outsider = not @has("ADVISES", cover.first, deal.first)
      if is_restricted or is_outsider {
        records = path + [deal.id, cover.id] + insiders.map(it => it.id)
        found.push(Conflict { is_breach: is_restricted and is_outsider, records })
      }
    }
  }

  found
}

fn Model.is_refused(self, people: [Text]) -> Bool { @conflicts(people).any(it => it.is_breach) }

// Whether one person knows of a deal whose company the other trades, without being in on it.
pub fn Model.could_tip_off(self, knower: Str, colleague: Str) -> Bool {
  @all("DEAL").any(
    deal => @has("ADVISES", knower, deal.first)
      and not @has("ADVISES", colleague, deal.first)
      and @all("COVERS")
        .any(it => it.first == colleague and @path_down(deal.second, it.second) is not none)
  )
}

pub fn Model.verdict(self, people: [Text]) -> Text {
  if @is_refused(people) { return "refused" }
  if @conflicts(people).is_empty() { "free" } else { "chaperone" }
}

pub fn Model.grounds(self, people: [Text]) -> List<Int> {
  deciding = @conflicts(people).filter(it => it.is_breach == @is_refused(people))
  Set.of(deciding.flat_map(it => it.records)).keys().sorted()
}

fn Model.status(self, room: Room) -> Text {
  if room.chaperone is some(name) { return "chaperoned {name}" }
  if @conflicts(room.members).is_empty() { "open" } else { "waiting" }
}

pub fn Model.open_rooms(self) -> List<(Int, List<Text>)> {
  @rooms.map(it => (it.number, it.members))
}

pub fn Model.room_lines(self) -> List<Text> {
  @rooms.map(room => "ROOM {room.number} {@status(room)} {room.members.join(" ")}")
}

fn Model.note_decision(edit self, number: Int, members: [Text]) {
  decision = (@verdict(members), @grounds(members))
  edit decisions = @histories[number - 1].decisions
  if decisions.last() != decision { decisions.push(decision) }
}

fn Model.note_sighting(edit self, reviewer: Str) {
  for deal in @all("DEAL") { @sightings.push(Sighting { reviewer, deal: deal.first }) }
}

fn Model.close_rooms(edit self) {
  for room in @rooms.filter(it => it.members.size >= 2) {
    @note_decision(room.number, room.members)
  }

  @rooms = @rooms.filter(room => room.members.size >= 2 and not @is_refused(room.members))
}

// Returns whether the record is accepted.
pub fn Model.enter(edit self, command: Str, first: Str, second: Str, by: Str = "rita") -> Bool {
  kind = match command {
    "CROSS" => "ADVISES"
    "DISOWNS" => "OWNS"
    "UNCOVERS" => "COVERS"
    else => command
  }

  is_open = @all("DEAL").any(it => it.first == if kind == "ADVISES" { second } else { first })
  is_new = not @has(kind, first, second)
  is_accepted = match command {
    "OWNS" => @all(kind).all(it => it.second != second) and @path_down(second, first) is none
    "DEAL" => is_new and not @closed_deals.has(first)
    "ADVISES" | "CROSS" => is_new and is_open
    "CLOSE" => is_open
    "COVERS" => is_new
    else => not is_new
  }

  if not is_accepted { return false }

  @records_entered += 1
  entry = Entry { id: @records_entered, kind, first, second }
  match command {
    "DISOWNS" | "UNCOVERS" => @entries.retain(it => Entry { ..it, id: entry.id } != entry)
    "CLOSE" => {
      @closed_deals.push(first)
      @entries.retain(it => it.first != first and it.second != first)
    }
    else => @entries.push(entry)
  }

  @note_sighting(by)
  @close_rooms()
  true
}

// Returns the reply.
pub fn Model.call(edit self, members: List<Text>) -> Text {
  @calls_made += 1
  @histories.push(History { members })
  @note_decision(@calls_made, members)
  if @is_refused(members) { return "ERR refused {@calls_made}" }
  room = Room { number: @calls_made, members }
  @rooms.push(room)
  "OK {room.number} {@status(room)}"
}

pub fn Model.join(edit self, reviewer: Str, number: Int) {
  at = @rooms.find_where(room => room.number == number) else return
  if @status(@rooms[at]) == "waiting" { @rooms[at].chaperone = "{reviewer}" }
}

pub fn Model.leave(edit self, name: Str, number: Int) {
  for edit room in @rooms {
    if room.number != number { continue }
    room.members.retain(member => member != name)
    if room.chaperone == name { room.chaperone = none }
  }

  @close_rooms()
}

pub fn Model.hears(self, listener: Str, speaker: Str, number: Int) -> Bool {
  room = @rooms.first_where(it => it.number == number) else return false
  listener != speaker
    and [listener, speaker].all(name => room.members.has(name) or room.chaperone == name)
    and @status(room) != "waiting"
}

// ## Transcripts and reviews

pub fn Model.say(edit self, speaker: Str, number: Int, text: Str) {
  room = copy (@rooms.first_where(it => it.number == number) else return)
  var everyone = room.members.map(it => (it, it))
  if room.chaperone is some(name) { everyone.push((name, "@{name}")) }
  listeners = everyone.filter(it => @hears(it.0, speaker, number)).map(it => it.1).join(",")
  if listeners.is_empty() { return }

  if room.chaperone is some(name) { @note_sighting(name) }
  mark = if room.chaperone == speaker { "@" } else { "" }
  edit history = @histories[number - 1]
  place = "{number} {history.entries.size + 1} {history.decisions.size}"
  history.entries.push("SAID {place} {mark}{speaker} {listeners} {text}")
}

fn History.lines(self) -> List<Text> { @entries.filter(it => it.starts_with("SAID")) }

fn History.lines_with(self, name: Str) -> List<Text> {
  @lines().filter(line => line.words()
    .list()[4..6]
    .any(names => { names.split(',').any(it => it.trim_prefix("@") == name) }))
}

fn History.involves(self, name: Str) -> Bool { not @lines_with(name).is_empty() }

fn History.state(self) -> Text {
  if @entries.last_where(it => not it.starts_with("SAID")) is some(review) {
    return review.cut(' ').0.lower_ascii()
  }

  if not @lines().is_empty() and @decisions.any(it => it.0 != "free") { "due" } else { "none" }
}

// Returns the reply to FLAG or CLEAR.
pub fn Model.review(edit self, command: Str, reviewer: Str, number: Int, note: Str) -> Text {
  history = copy (@histories.get(number - 1) else return "ERR missing")
  if history.lines().is_empty() { return "ERR missing" }
  if command == "CLEAR" and @rooms.any(it => it.number == number) { return "ERR live" }
  if command == "CLEAR" and history.involves(reviewer) { return "ERR own" }

  @note_sighting(reviewer)
  word = if command == "FLAG" { "FLAGGED" } else { "CLEARED" }
  @histories[number - 1].entries.push(
    "{word} {number} {history.entries.size + 1} {reviewer} {note}"
  )
  "OK"
}

pub fn Model.transcript(self, number: Int) -> List<Text> { @histories[number - 1].entries }

// Returns the reply to RECAP, without the times.
pub fn Model.recap(self, name: Str, number: Int, after: Int) -> List<Text> {
  var rows = List<Text>()
  for at, line in @histories.get(number - 1)?.lines_with(name) else [] {
    words = line.words().list()
    rows.push("PAST {number} {at + 1} {words[4].trim_prefix("@")} {words[6]}")
  }

  if rows.is_empty() { return ["ERR missing"] }
  page = copy rows[min(after, rows.size)..].first_items(100)
  ["OK {page.size}"] + page
}

fn Model.talk_lines(self, is_listed: fn(History) -> Bool) -> List<Text> {
  var lines = List<Text>()
  for at, history in @histories {
    if not is_listed(history) { continue }
    life = if @rooms.any(it => it.number == at + 1) { "live" } else { "ended" }
    summary = "{history.lines().size} {life} {history.state()}"
    lines.push("TALK {at + 1} {summary} {history.members.join(" ")}")
  }

  lines
}

pub fn Model.talks(self, name: Str) -> List<Text> { @talk_lines(it => it.involves(name)) }
pub fn Model.queue(self) -> List<Text> { @talk_lines(it => it.state() is "due" | "flagged") }

// ## Starting

pub fn Model.stop(edit self) { @rooms.clear() }

// The records in force that put someone on a deal or give them coverage.
pub fn Model.records_about(self, name: Str) -> List<Int> {
  @entries.filter(it => it.kind is "ADVISES" | "COVERS" and it.first == name).map(it => it.id)
}

// Whether the relay has to refuse to start on account of this person, who is "staff", a "reviewer"
// or "unlisted".
pub fn Model.objects_to(self, name: Str, role: Str, has_left: Bool) -> Bool {
  if has_left { return role != "unlisted" }
  trades = @all("COVERS").any(it => it.first == name)
  match role {
    "staff" => @sightings.any(it => it.reviewer == name and not @closed_deals.has(it.deal))
    "reviewer" => trades
    else => trades or @all("ADVISES").any(it => it.first == name)
  }
}
