// The one way to change the State.
import error
import server/marks
import server/rules
import ./memory { within_memory }
import ./rejection { Rejection }
import ./state { database, State }

// Runs `apply` on a draft of the State, and waits until its edits are on disk. If it fails, they're
// discarded. An urgent change may use the room that's held back when memory or the disk is full.
pub fn change<T: Copy + Owned>(
  apply: pure fn(edit State, Moment) -> T fails Rejection allowing marks.Rows,
  is_urgent: Bool = false,
) -> T fails Rejection {
  within_memory(() => {
    database.change(rules.no_caller(), (state, tx) => {
      if is_urgent { tx.allow_when_full() }
      apply(edit state, tx.now)
    }) catch error.Error(e) {
      fail if e.had_no_effect() { Rejection.unavailable } else { Rejection.unconfirmed }
    }
  })
}
