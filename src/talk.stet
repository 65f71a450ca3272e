// Handles one connection. It takes turns at answering a request and checking a batch of paragraphs,
// so neither has to wait long for the other.
import net
import tasks
import server/listener
import ./memory
import ./offload { Canceled }
import ./protocol { CallId, Refusal, Reply, max_line_size }
import ./session { Quotas, Session }
import ./suggestions
import ./transcript { Transcript }

// How many bytes to check, and how many to collect for one write, before looking for a request.
const batch_size = 32 << 10

// A few bytes can take long under slow rules, so no paragraph is begun this far into a batch.
const batch_time = 10ms

// What an editor may send while it isn't reading its replies.
const max_unread_input = 128 << 20

// Only a request gives a connection more to do, so nothing ever wakes this.
const no_news = tasks.Notify.new()

pub fn options(compute_limit: Duration) -> listener.Options {
  listener.Options {
    idle_timeout: forever,  // A writer may pause for hours. TCP keepalive drops a dead connection.
    read_timeout: 60s,
    shutdown_timeout: 4s,
    files_per_connection: 0,
    memory_per_connection: 32 << 20,

    // The largest checks take seconds, but rules can be written so that one would take days.
    limits: tasks.Limits { cpu: :between_waits(compute_limit), memory: 2 << 30 },
  }
}

// Replies that haven't been written yet.
type Outbox { text: Text = "" }

fn Outbox.add(edit self, call: CallId?, take reply: Reply) {
  @text.add(protocol.encode(call, reply))
}

fn Outbox.send(edit self, edit connection: listener.Connection, call: CallId?, take reply: Reply) {
  @add(call, reply)
  if @text.size >= batch_size { @flush(edit connection) }
}

fn Outbox.flush(edit self, edit connection: listener.Connection) {
  if @text.is_empty() { return }
  connection.send_while_reading(replace(edit @text, ""), max_unread_input)
}

// The listener's own limit on computing starts again with each batch, so this one spans them. Each
// removal has all of it, or a run of them would count as one long check.
type Budget { limit: Duration, for_checks: Duration = 0s, for_removal: Duration = 0s }

// State can only be shared through a port, so this list keeps each editor's words to its
// connection.
pub fn handle_connection(edit connection: listener.Connection, compute_limit: Duration)
    uses network.io, tasks, Clock, Log {
  // Whatever a connection does, only a `suggest` request computes corrections.
  claim never uses suggestions.corrections except [Session.suggest]

  // Only a `remove_word` request has a paragraph reported a second time.
  claim never uses Transcript.tell_again except [Session.restore_underlines]

  converse(edit connection, compute_limit) catch Canceled(_) { fail listener.EndReason.aborted }
}

fn converse(edit connection: listener.Connection, compute_limit: Duration) {
  // A search for corrections has to give up well before the listener would drop its connection.
  quotas = Quotas { time_to_suggest: min(Quotas {}.time_to_suggest, compute_limit / 2) }
  var session = Session(quotas), outbox = Outbox {}, budget = Budget { limit: compute_limit }
  loop {
    // Between batches, what the editor has been told is what the session holds.
    invariant session.is_in_step()

    connection.mark_idle()
    has_work = session.next_turn() is not none
    line = connection.read_line_or(max_line_size, no_news, () => has_work) catch reason {
      if reason is not :closed {
        // These still let the editor hear the end of what it asked for earlier.
        if reason is :too_long | :draining {
          finish_removal(edit session, edit outbox, edit connection, edit budget)
        }

        fail reason
      }

      // The editor may have closed only its sending side, and still be listening.
      while session.next_turn() is not none {
        check_batch(edit session, edit outbox, edit connection, edit budget)
      }

      return
    }

    if line is some(request)
        and not answer(request, edit session, edit outbox, edit connection, edit budget) {
      return outbox.flush(edit connection)
    }

    // More requests may be waiting, and only what's on screen goes ahead of them.
    check_batch(
      edit session,
      edit outbox,
      edit connection,
      edit budget,
      is_screen_only: line is not none,
    )
  }
}

// Returns false if the line belongs to no call, since the client may be speaking another protocol.
fn answer(
  line: [u8],
  edit session: Session,
  edit outbox: Outbox,
  edit connection: listener.Connection,
  edit budget: Budget,
) -> Bool {
  proved require session.is_in_step()

  claim if succeeds { session.is_in_step() }

  protocol.Message { call, request } = decode(line) catch Refusal(refusal) {
    refused = offload.run(() => protocol.call_of(line))
    if not (refused is some(on) and session.is_open(on)) {
      finish_removal(edit session, edit outbox, edit connection, edit budget)
    }

    outbox.send(edit connection, refused, :error(refusal))
    return refused is not none
  }

  if session.holds_back(call, request.value) {
    finish_removal(edit session, edit outbox, edit connection, edit budget)
  }

  // When memory is short, a removal begins by reading every paragraph, so any screens go first.
  while request.value is :remove_word(_) and session.next_turn()?.distance == 0 {
    check_batch(edit session, edit outbox, edit connection, edit budget)
  }

  session.handle(call, request.value, (to, take reply) => outbox.send(edit connection, to, reply))
  true
}

// A line may decode to many times its size, and only decoding it tells. So that's done in a task of
// its own, which can run out of memory without taking the connection with it.
fn decode(line: [u8]) -> protocol.Message fails Refusal | Canceled {
  tasks.isolated(() => offload.run(() => protocol.decode(line))) catch tasks.StopReport(report) {
    if report.reason is :memory { fail memory.busy() }
    fail Canceled {}
  }
}

fn finish_removal(
  edit session: Session,
  edit outbox: Outbox,
  edit connection: listener.Connection,
  edit budget: Budget,
) {
  proved require session.is_in_step()

  claim if succeeds { session.is_in_step() and not session.is_removing() }

  while session.is_removing() {
    check_batch(edit session, edit outbox, edit connection, edit budget)
  }
}

fn check_batch(
  edit session: Session,
  edit outbox: Outbox,
  edit connection: listener.Connection,
  edit budget: Budget,
  is_screen_only: Bool = false,
) {
  proved require session.is_in_step()

  claim if succeeds { session.is_in_step() }
  claim if session.is_removing() { (old session).is_removing() }

  // A screen's findings are written before anything else is checked.
  stops_at_screen = is_screen_only or session.next_turn()?.distance == 0
  is_removing = session.is_removing()
  started = Clock.monotonic()
  var work = 0
  while work < batch_size and session.next_turn() is some(turn) {
    if stops_at_screen and turn.distance > 0 { break }
    work += session.take_turn(turn, (to, take reply) => outbox.add(to, reply))

    // A request may have been waiting for the removal.
    if turn.job is :end_removal or Clock.monotonic() - started >= batch_time { break }
  }

  // Time that the editor takes to read doesn't count.
  edit spent = if is_removing { budget.for_removal } else { budget.for_checks }
  spent += Clock.monotonic() - started
  outbox.flush(edit connection)
  if max(budget.for_checks, budget.for_removal) > budget.limit {
    Log.line("dropped a connection whose checks went over --compute-limit")
    fail listener.EndReason.aborted
  }

  if not session.is_removing() { budget.for_removal = 0s }
  if session.next_turn() is none { budget.for_checks = 0s }
}

// The listener calls this whenever a connection ends, unless handle_connection returned normally.
pub fn send_goodbye(socket: net.Conn, reason: listener.EndReason) {
  goodbye = match reason {
    :full => Refusal(:busy, "the server is full")
    :too_long => Refusal(:too_long, "a line can't be over {max_line_size} bytes")
    :draining | :idle | :stopped(_) | :closed | :aborted => return
  }

  _ = Net.write(socket, protocol.encode(none, :error(goodbye)))
}
