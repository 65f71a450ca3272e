// Handles one connection: it reads each request, and sends the replies.
import net
import tasks
import server/listener
import ./protocol { max_line_size }
import ./session { Session }

pub const options: listener.Options = listener.Options {
  idle_timeout: forever,  // A writer may pause for hours. TCP keepalive drops a dead connection.
  read_timeout: 60s,
  shutdown_timeout: 4s,
  files_per_connection: 0,
  memory_per_connection: 32 << 20,
  limits: tasks.Limits { cpu: :per_slice(10s), memory: 1 << 30 },
}

pub fn handle_connection(edit connection: listener.Connection) {
  var session = Session()
  loop {
    connection.mark_idle()
    line = connection.read_line(max_line_size)
    message = protocol.decode(line) catch e {
      connection.send(protocol.encode(e.call, protocol.refusal(:bad_request, e.message)))

      // Without a call, the client may be speaking some other protocol.
      if e.call is none { return }
      continue
    }

    connection.send(protocol.encode(message.call, session.handle(message.request.value)))
  }
}

// The listener calls this whenever a connection ends, unless handle_connection returned normally.
pub fn send_goodbye(socket: net.Conn, reason: listener.EndReason) {
  goodbye = match reason {
    :full => protocol.refusal(:busy, "the server is full")
    :too_long => protocol.refusal(:too_long, "a line can't be over {max_line_size} bytes")
    :draining | :idle | :stopped(_) | :closed | :aborted => return
  }

  _ = Net.write(socket, protocol.encode(none, goodbye))
}
