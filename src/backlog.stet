// Decides what waits for what: which of a session's unfinished work has to be done before its
// connection goes on. The order of that work itself is in session_turns.stet.
import server/listener
import ./protocol { CallId, Request }
import ./session { Session, may_overtake_removal }

// The work that has to be done first, if there is any of it.
pub type Backlog = nothing | removal | removal_and_screens | everything

pub fn Backlog.is_left_in(self, session: Session) -> Bool {
  claim if self is not :nothing and session.is_removing() { result }

  match self {
    :nothing => false
    :removal => session.is_removing()
    :removal_and_screens => session.is_removing() or session.next_turn()?.distance == 0
    :everything => session.next_turn() is not none
  }
}

// What a writer does to an open document goes ahead of a removal, and any other request waits.
pub fn before_request(session: Session, call: CallId, request: Request) -> Backlog {
  claim if result is :nothing { may_overtake_removal(request) }

  match request {
    :scroll(_) | :more(_) if session.is_open(call) => :nothing

    // An edit mustn't take the removal's room, or be refused for room that the removal won't need.
    :change(change) if session.is_open(call) and session.leaves_room_for_removal(change) => :nothing

    // When memory is short, a removal begins by reading every paragraph, so any screens go first.
    :remove_word(_) => :removal_and_screens
    else => :removal
  }
}

// A line that can't be decoded is refused at once if it's about an open document, as an edit is.
pub fn before_bad_line(session: Session, call: CallId?) -> Backlog {
  if call is some(named) and session.is_open(named) { :nothing } else { :removal }
}

pub table before_end(reason: listener.EndReason) -> Backlog {
  // The editor may have closed only its sending side, and still be listening.
  :closed                => :everything

  // These still let the editor hear the end of what it asked for earlier.
  :too_long or :draining => :removal
  else                   => :nothing
}
