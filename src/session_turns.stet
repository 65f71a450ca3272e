// The work that a session does between requests, one turn at a time: checking paragraphs, and
// bringing back the underlines of a removed word.
part of session

pub type Job = check | recheck | end_removal

// Something to do for a call, and how far that is from its screen.
pub data Turn { job: Job, call: CallId, distance: Int }

// Returns what to do next. Screens come first. Then a removal goes ahead of the checks that it
// interrupted, unless the writer has typed since, and may be waiting for one of them.
pub fn Session.next_turn(self) -> Turn? {
  claim if result is some(turn) {
    match turn.job {
      :check => @next_check() == turn
      :recheck => @is_removing() and @next_recheck() == turn
      :end_removal => @removal?.call == turn.call and @next_recheck() is none
    }
  }

  // **Nothing is left undone,** and **visible first, during a removal too.**
  claim (result is none) == (@next_check() is none and not @is_removing())
  claim if @next_check()?.distance == 0 { result == @next_check() }
  claim if @is_removing() and @next_recheck()?.distance == 0 { result?.distance == 0 }

  check = @next_check()
  removal = @removal else return check
  recheck = @next_recheck()
  if check is some(turn) and (turn.distance == 0 or (removal.has_edit and recheck?.distance != 0)) {
    return turn
  }

  recheck else Turn { job: :end_removal, call: removal.call, distance: 0 }
}

// Returns the document whose rechecks go on next, in the same order as `next_check`.
fn Session.next_recheck(self) -> Turn? {
  claim if result is some(turn) {
    turn.job is :recheck
      and @documents.get(turn.call) is some(chosen)
      and chosen.recheck_distance() == turn.distance
  }

  claim every call, waiting in @documents {
    if waiting.recheck_distance() is some(distance) {
      result is some(turn) and (turn.distance, turn.call) <= (distance, call)
    }
  }

  @nearest(:recheck, open => open.recheck_distance())
}

// Returns the document to go on checking. Of equals, it's the one with the lowest call number.
fn Session.next_check(self) -> Turn? {
  claim if result is some(turn) {
    turn.job is :check
      and @documents.get(turn.call) is some(chosen)
      and chosen.next_distance() == turn.distance
  }

  // **Visible first, in every document.** None is left waiting with a nearer paragraph.
  claim every call, waiting in @documents {
    if waiting.next_distance() is some(distance) {
      result is some(turn) and (turn.distance, turn.call) <= (distance, call)
    }
  }

  claim if result is some(turn) { @has_nothing_nearer(turn.distance) }

  @nearest(:check, open => open.next_distance())
}

inline fn Session.nearest(self, job: Job, distance_in: fn(Document) -> Int?) -> Turn? {
  var best: Turn? = none
  for call, document in @documents {
    distance = distance_in(document) else continue
    if best is some(turn) and (turn.distance, turn.call) < (distance, call) { continue }
    best = Turn { job, call, distance }
  }

  best
}

// Does what `next_turn` chose, and returns the weight of the paragraphs that it looked at.
pub fn Session.take_turn<E>(edit self, turn: Turn, send: fn(CallId, take Reply) fails E) -> Int
    fails E | Canceled {
  proved require @is_in_step() and @next_turn() == turn

  claim if succeeds { @is_in_step() }
  claim suggestions.corrections never called
  claim identical(@lexicon, old @lexicon) and @quotas == old @quotas

  // A removal's turns change only underlines, and only the last of them ends it.
  claim if succeeds and turn.job is not :check {
    every call: CallId { @keeps(call, old self) }
  }

  claim @removal == if turn.job is :end_removal { none } else { old @removal }
  claim if not (old self).is_removing() { Session.restore_underlines never called }

  match turn.job {
    :check => @check_paragraph(turn, send)
    :recheck => @restore_underlines(turn.call, send)
    :end_removal => {
      @removal = none
      @transcript.tell(turn.call, :removed, send)
      0
    }
  }
}

fn Session.restore_underlines<E>(
  edit self,
  call: CallId,
  send: fn(CallId, take Reply) fails E,
) -> Int fails E | Canceled {
  proved require @is_in_step() and @documents.get(call) is some(open) and open.rechecks is not none

  claim if succeeds {
    @is_in_step() and every other: CallId { @keeps(other, old self) }
  }

  claim identical(@lexicon, old @lexicon) and @quotas == old @quotas and @removal == old @removal

  lexicon = @lexicon else panic("a personal word was removed from it")
  reporting.report_again(edit @documents[call], call, lexicon, edit @transcript, send)
}

fn Session.check_paragraph<E>(edit self, turn: Turn, send: fn(CallId, take Reply) fails E) -> Int
    fails E | Canceled {
  proved require @is_in_step() and @next_check() == turn

  claim if succeeds { @is_in_step() }

  // **Visible first.** It reports one paragraph, and no unchecked one was nearer to its screen.
  claim if succeeds {
    (old @documents).get(turn.call) is some(was)
      and was.schedule.next() is some(paragraph)
      and @documents.get(turn.call) is some(now)
      and now.has_advanced(paragraph, was)
      and turn.distance == was.schedule.screen.distance_to(paragraph)
      and (old self).has_nothing_nearer(turn.distance)
  }

  claim identical(@lexicon, old @lexicon) and @quotas == old @quotas and @removal == old @removal
  claim every other: CallId {
    other == turn.call or identical(@documents.get(other), (old @documents).get(other))
  }

  edit document = @documents.get(turn.call) else panic("a turn is for an open document")
  lexicon = @lexicon else panic("an open document has a dictionary")
  reporting.report_next(edit document, turn.call, lexicon, edit @transcript, send)
}
