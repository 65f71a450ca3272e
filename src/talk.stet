// Handles one connection. It takes turns at answering a request and checking a batch of paragraphs,
// so neither has to wait long for the other.
import net
import tasks
import server/listener
import ./backlog { Backlog }
import ./budget { Budget, Work }
import ./memory
import ./offload { Canceled }
import ./outbox { Outbox }
import ./protocol { Refusal, max_line_size }
import ./session { Quotas, Session }
import ./suggestions
import ./transcript { Transcript }

// How many bytes to check before looking for a request.
const batch_size = 32 << 10

// A few bytes can take long under slow rules, so no paragraph is begun this far into a batch.
const batch_time = 10ms

// Only a request gives a connection more to do, so nothing ever wakes this.
const no_news = tasks.Notify.new()

pub fn options(compute_limit: Duration) -> listener.Options {
  listener.Options {
    idle_timeout: forever,  // A writer may pause for hours. TCP keepalive drops a dead connection.
    read_timeout: 60s,
    shutdown_timeout: 4s,
    files_per_connection: 0,
    memory_per_connection: 32 << 20,

    // The largest checks take seconds, but rules can be written so that one would take days.
    limits: tasks.Limits { cpu: :between_waits(compute_limit), memory: 2 << 30 },
  }
}

// State can only be shared through a port, so this list keeps each editor's words to its
// connection.
pub fn handle_connection(edit connection: listener.Connection, compute_limit: Duration)
    uses network.io, tasks, Clock, Log {
  // Whatever a connection does, only a `suggest` request computes corrections.
  claim never uses suggestions.corrections except [Session.suggest]

  // Only a `remove_word` request has a paragraph reported a second time.
  claim never uses Transcript.tell_again except [Session.restore_underlines]

  var conversation = Conversation(compute_limit)
  conversation.run(edit connection) catch Canceled(_) { fail listener.EndReason.aborted }
}

// All that a connection keeps from one line to the next.
type Conversation { session: Session, outbox: Outbox, budget: Budget }

fn Conversation.new(compute_limit: Duration) -> Conversation {
  // A search for corrections has to give up well before the listener would drop its connection.
  quotas = Quotas { time_to_suggest: min(Quotas {}.time_to_suggest, compute_limit / 2) }
  Conversation { session: Session(quotas), outbox: Outbox(), budget: Budget(compute_limit) }
}

fn Conversation.run(edit self, edit connection: listener.Connection) {
  proved require @session.is_in_step()

  loop {
    // Between batches, what the editor has been told is what the session holds.
    invariant @session.is_in_step()

    connection.mark_idle()
    has_work = @session.next_turn() is not none
    line = connection.read_line_or(max_line_size, no_news, () => has_work) catch reason {
      @work_off(edit connection, backlog.before_end(reason))
      if reason is :closed { return }
      fail reason
    }

    if line is some(request) and not @answer(edit connection, request) {
      return @outbox.flush(edit connection)
    }

    // More requests may be waiting, and only what's on screen goes ahead of them.
    @run_batch(edit connection, is_screen_only: line is not none)
  }
}

// Returns false if the line belongs to no call, since the client may be speaking another protocol.
fn Conversation.answer(edit self, edit connection: listener.Connection, line: [u8]) -> Bool {
  proved require @session.is_in_step()

  claim if succeeds { @session.is_in_step() }

  protocol.Message { call, request } = decode(line) catch Refusal(refusal) {
    refused = offload.run(() => protocol.call_of(line))
    @work_off(edit connection, backlog.before_bad_line(@session, refused))
    @outbox.send(edit connection, refused, :error(refusal))
    return refused is not none
  }

  @work_off(edit connection, backlog.before_request(@session, call, request.value))
  @session.handle(call, request.value, (to, take reply) => @outbox.send(edit connection, to, reply))
  true
}

// A line may decode to many times its size, and only decoding it tells. So that's done in a task of
// its own, which can run out of memory without taking the connection with it.
fn decode(line: [u8]) -> protocol.Message fails Refusal | Canceled {
  tasks.isolated(() => offload.run(() => protocol.decode(line))) catch tasks.StopReport(report) {
    if report.reason is :memory { fail memory.busy() }
    fail Canceled {}
  }
}

// ## Batches

fn Conversation.work_off(edit self, edit connection: listener.Connection, backlog: Backlog) {
  proved require @session.is_in_step()

  claim if succeeds {
    @session.is_in_step() and (backlog is :nothing or not @session.is_removing())
  }

  while backlog.is_left_in(@session) { @run_batch(edit connection) }
}

// Takes some turns, writes their replies, and counts their time toward the limit on computing.
fn Conversation.run_batch(
  edit self,
  edit connection: listener.Connection,
  is_screen_only: Bool = false,
) {
  proved require @session.is_in_step()

  claim if succeeds { @session.is_in_step() }
  claim if @session.is_removing() { (old @session).is_removing() }

  work: Work = if @session.is_removing() { :removal } else { :checks }
  time = @take_turns(is_screen_only)
  @outbox.flush(edit connection)
  @enforce_compute_limit(work, time)
}

// Returns how long they took. It writes nothing, so that leaves out any wait for the editor to
// read.
fn Conversation.take_turns(edit self, is_screen_only: Bool) -> Duration {
  proved require @session.is_in_step()

  claim if succeeds { @session.is_in_step() }
  claim if @session.is_removing() { (old @session).is_removing() }

  // A screen's findings are written before anything else is checked.
  stops_at_screen = is_screen_only or @session.next_turn()?.distance == 0
  started = Clock.monotonic()
  var weight = 0
  while weight < batch_size and @session.next_turn() is some(turn) {
    if stops_at_screen and turn.distance > 0 { break }
    weight += @session.take_turn(turn, (to, take reply) => @outbox.add(to, reply))

    // A request may have been waiting for the removal.
    if turn.job is :end_removal or Clock.monotonic() - started >= batch_time { break }
  }

  Clock.monotonic() - started
}

fn Conversation.enforce_compute_limit(edit self, work: Work, time: Duration) {
  if not @budget.spend(work, time) {
    Log.line("dropped a connection whose checks went over --compute-limit")
    fail listener.EndReason.aborted
  }

  if not @session.is_removing() { @budget.restart(:removal) }
  if @session.next_turn() is none { @budget.restart(:checks) }
}

// The listener calls this whenever a connection ends, unless handle_connection returned normally.
pub fn send_goodbye(socket: net.Conn, reason: listener.EndReason) {
  goodbye = match reason {
    :full => Refusal(:busy, "the server is full")
    :too_long => Refusal(:too_long, "a line can't be over {max_line_size} bytes")
    :draining | :idle | :stopped(_) | :closed | :aborted => return
  }

  _ = Net.write(socket, protocol.encode(none, :error(goodbye)))
}
