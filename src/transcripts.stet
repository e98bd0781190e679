// What was said in each call. It keeps growing, so it's on disk.
import server/store
import ./names { CallId, Person }
import ./notices { Line }

// `decision` is the number of the call's latest one. If the room had a chaperone, they're the
// speaker or the last of the listeners.
pub data Speech {
  at: Moment,
  decision: Int,
  speaker: Person,
  listeners: List<Person>,
  chaperone: Person?,
  line: Line,
}

pub type Entry = said(Speech)

// A call's entries are numbered from 1.
pub type Transcripts {
  pub readonly entries: store.Table<(CallId, Int), Entry, store.OnDisk> = store.Table(),
}

pub Transcripts is store.Tables

pub fn Transcripts.new() -> Transcripts { Transcripts {} }

pub fn Transcripts.add_line(edit self, call: CallId, take speech: Speech) {
  @add(call, :said(speech))
}

fn Transcripts.add(edit self, call: CallId, take entry: Entry) {
  @entries.insert((call, @entries.count_under(call) + 1), entry)
}
