// Lets a request find out how much memory there is, and fail cleanly if that isn't enough.
import runtime
import system
import tasks
import ./rejection { Rejection }

// How many bytes are left for requests to work in.
pub fn spare_memory() -> Int {
  (runtime.read(:memory_limit) else system.no_limit) - (runtime.read(:memory_long_lived) else 0)
}

// If `work` runs out of memory, this fails, where otherwise the whole connection would be stopped.
pub fn within_memory<T: Copy + Owned>(work: concurrent fn() -> T fails Rejection) -> T
    fails Rejection {
  tasks.isolated(work) catch tasks.StopReport(stop) {
    is_clean = not stop.had_side_effect and stop.reason is not :panic
    fail if is_clean { Rejection.unavailable } else { Rejection.stopped }
  }
}
