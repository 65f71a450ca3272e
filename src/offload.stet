// An editor decides how long its work takes, by the size of its messages and the shape of its
// rules. So that work runs on a helper thread, and the other connections carry on meanwhile.
import cores
import tasks

// The connection is being ended, as in a shutdown.
pub data Canceled {}

pub inline fn run<R: Copy + Owned, E: Copy>(work: pure fn() -> R fails E) -> R fails E | Canceled {
  cores.compute(work) else fail Canceled {}
}

// The same, for work that mustn't take its connection with it. Returns none if it goes over the
// limit, or is stopped, as for want of memory.
pub inline fn attempt<R: Copy + Owned>(limit: Duration, work: pure fn() -> R) -> R? fails Canceled {
  // With a deadline in place of the sleep, it would also give up whenever the helpers are in
  // demand.
  finished = tasks.isolated(() => {
    tasks.cancel_when(() => cores.compute(work), () => _ = tasks.sleep(limit))
  }) catch tasks.StopReport(_) {
    none
  }

  if finished is none and tasks.is_canceled() { fail Canceled {} }
  finished
}
