// Whether a session has room for a request, within its quota and in the server's memory.
//
// The server measures only Frozen data that's already there. So each test adds the personal words,
// which aren't Frozen, and what the open documents may yet need.
part of session

// ## What each request needs

// No document is open, so there are no underlines or reports to allow for.
fn Session.check_memory_for_dictionary(self, uploaded: Upload) fails Refusal {
  if not memory.has_room(upload.memory_to_load(uploaded) + @personal_weight()) {
    fail memory.busy()
  }
}

// `document` takes the place of any that the call has.
fn Session.check_quota_for_document(self, call: CallId, document: Document) fails Refusal {
  claim succeeds == (@weight_apart_from(call) + document.weight <= @quotas.weight)

  replaced = @documents.get(call)?.weight else 0
  if @documents.map((_, open) => open.weight).sum() - replaced + document.weight > @quotas.weight {
    fail Refusal(:over_quota, "the open documents can't be over {@quotas.weight} bytes in all")
  }
}

// Here too, it takes the place of any that the call has.
fn Session.check_memory_for_document(self, call: CallId, document: Document) fails Refusal {
  claim if fails { is_short_of_memory() }

  if not @has_memory_for(document.needs.plus(@needs_of_documents(except: call))) {
    fail memory.busy()
  }
}

// A new word only takes underlines away, so it needs room to withdraw them, but isn't refused for
// those that are still to come. So a long run of words can use up their room, as README.md warns.
fn Session.check_memory_for_word(self) fails Refusal {
  if not @has_memory_for(Needs { report: @needs_of_documents().report }) { fail memory.busy() }
}

// Returns the most bytes that a removal's underlines may take, if there's room for them.
fn Session.check_memory_for_removal(self, removed: Lexicon) -> Int {
  claim if fails Refusal(_) { is_short_of_memory() }

  // The screens would have to wait while every paragraph was read, so that's a last resort.
  most = @documents.map((_, open) => open.most_room_for_rechecks()).sum()
  if @has_memory_for_more(Needs { underlines: most }) { return most }

  var underlines = 0
  for _, open in @documents {
    underlines += offload.run(() => open.room_for_rechecks(removed))
  }

  // With no underlines to bring back, it only frees memory, so a full server lets it through.
  if underlines > 0 and not @has_memory_for_more(Needs { underlines }) { fail memory.busy() }
  underlines
}

// Whether an edit's new paragraphs would leave any removal all the room that it may take.
pub fn Session.leaves_room_for_removal(self, change: Edit) -> Bool {
  removal = @removal else return true
  if change.paragraphs.size == 0 { return true }
  added = memory.needs_of(change.paragraphs, _ => true)
  @has_memory_for_more(added.plus(Needs { underlines: removal.underlines }))
}

// ## Adding it up

fn Session.personal_weight(self) -> Int { @lexicon?.personal_weight else 0 }

fn Session.needs_of_documents(self, except: CallId? = none) -> Needs {
  var needs = Needs {}
  for call, open in @documents {
    if call != except { needs = needs.plus(open.remaining_needs()) }
  }

  needs
}

// Whether there's room for just these needs, beside the personal words.
fn Session.has_memory_for(self, needs: Needs) -> Bool {
  memory.has_room(needs.underlines + @personal_weight(), needs.report)
}

// Whether there's room for these on top of every open document's.
fn Session.has_memory_for_more(self, needs: Needs) -> Bool {
  @has_memory_for(needs.plus(@needs_of_documents()))
}
