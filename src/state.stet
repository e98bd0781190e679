// Everything that the connections share, and the rules that every change to it has to follow.
import error
import server/rules
import server/saved_state
import server/store
import ./books { Books }
import ./rejection { Rejection }
import ./sessions { Sessions }

pub type State { pub books: Books = Books.new(), pub sessions: Sessions = Sessions.new() }

pub State is store.Tables

pub const database = saved_state.Database<State>.new()

pub State is saved_state.Stored {
  // This runs after every change, and nothing happens if a rule is broken.
  fn rules(before: State, after: State, edit tx: saved_state.Tx) {
    records_are_fixed = after.books.records.all_old_rows(before.books.records, _ => false)
    tx.guard_rule("a record is never changed or removed", records_are_fixed)
  }
}

// Runs `apply` on a draft of the State, and waits until its edits are on disk. If it fails, they're
// discarded. An urgent change may use the room that's held back when memory or the disk is full.
pub fn change<T: Copy + Owned>(
  apply: pure fn(edit State, Moment) -> T fails Rejection uses nothing,
  is_urgent: Bool = false,
) -> T fails Rejection {
  database.change(rules.no_caller(), (state, tx) => {
    if is_urgent { tx.allow_when_full() }
    apply(edit state, tx.now)
  }) catch error.Error(e) {
    fail if e.had_no_effect() { Rejection.unavailable } else { Rejection.unconfirmed }
  }
}
