// An editor decides how long its work takes, by the size of its messages and the shape of its
// rules. So that work runs on a helper thread, and the other connections carry on meanwhile.
import cores

// The connection is being ended, as in a shutdown.
pub data Canceled {}

pub inline fn run<R: Copy + Owned, E: Copy>(work: pure fn() -> R fails E) -> R fails E | Canceled {
  cores.compute(work) else fail Canceled {}
}
