// Whether a session has room for a request, within its quota and in the server's memory.
part of session

// This takes `document` in place of any that the call has.
fn Session.check_weight_with(self, call: CallId, document: Document) fails Refusal {
  claim succeeds == (@weight_apart_from(call) + document.weight <= @quotas.weight)

  replaced = @documents.get(call)?.weight else 0
  if @documents.map((_, open) => open.weight).sum() - replaced + document.weight > @quotas.weight {
    fail Refusal(:over_quota, "the open documents can't be over {@quotas.weight} bytes in all")
  }
}

// This takes `needs` in place of those of any document that the call has.
fn Session.check_memory_with(self, call: CallId, needs: Needs) fails Refusal {
  claim if fails { is_short_of_memory() }

  var to_come = needs.underlines, report = needs.report
  for other, open in @documents {
    if other == call { continue }
    if open.schedule.next() is not none { to_come += open.needs.underlines }
    report = max(report, open.needs.report)
  }

  memory.check(to_come + @personal_weight(), report)
}

fn Session.has_memory_with(self, call: CallId, needs: Needs) -> Bool {
  @check_memory_with(call, needs) catch Refusal(_) { return false }
  true
}

fn Session.personal_weight(self) -> Int { @lexicon?.personal_weight else 0 }

// This leaves room to report on any paragraph that's open, and counts the personal words.
fn Session.check_memory(self, kept: Int = 0) fails Refusal {
  report = @documents.map((_, open) => open.needs.report).max() else 0
  memory.check(kept + @personal_weight(), report)
}

// Returns the most bytes that a removal's underlines may take, if there's room for them.
fn Session.room_for_rechecks(self, call: CallId, removed: Lexicon) -> Int {
  claim if fails Refusal(_) { is_short_of_memory() }

  // The screens would have to wait while every paragraph was read, so that's a last resort.
  most = @documents.map((_, open) => open.most_room_for_rechecks()).sum()
  if @has_memory_with(call, Needs { underlines: most }) { return most }

  var underlines = 0
  for _, open in @documents {
    underlines += offload.run(() => open.room_for_rechecks(removed))
  }

  // Otherwise it only gives memory back, so a full server lets it through.
  if underlines > 0 { @check_memory_with(call, Needs { underlines }) }
  underlines
}
