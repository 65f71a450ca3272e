// How long a connection has computed without a pause. The listener's own limit on that starts again
// with each batch, so this one spans them.

// Each removal has the whole limit to itself, or a run of them would count as one long check.
pub type Work = checks | removal

pub type Budget { limit: Duration, for_checks: Duration = 0s, for_removal: Duration = 0s }

pub fn Budget.new(limit: Duration) -> Budget { Budget { limit } }

// Returns false if that work has now gone over the limit.
pub fn Budget.spend(edit self, work: Work, time: Duration) -> Bool {
  edit spent = if work is :removal { @for_removal } else { @for_checks }
  spent += time
  spent <= @limit
}

pub fn Budget.restart(edit self, work: Work) {
  match work {
    :checks => @for_checks = 0s
    :removal => @for_removal = 0s
  }
}
