// Collects a connection's replies, so that many of them go in one write.
import server/listener
import ./protocol { CallId, Reply }

// How many bytes `send` collects before it writes them.
const write_size = 32 << 10

// What an editor may send while it isn't reading its replies.
const max_unread_input = 128 << 20

// Replies that haven't been written yet.
pub type Outbox { text: Text = "" }

pub fn Outbox.new() -> Outbox { Outbox {} }

// Keeps a reply for the next `flush`, so it never waits for the editor.
pub fn Outbox.add(edit self, call: CallId?, take reply: Reply) {
  @text.add(protocol.encode(call, reply))
}

// The same, but it writes once it has enough, since one request may have any number of replies.
pub fn Outbox.send(
  edit self,
  edit connection: listener.Connection,
  call: CallId?,
  take reply: Reply,
) {
  @add(call, reply)
  if @text.size >= write_size { @flush(edit connection) }
}

pub fn Outbox.flush(edit self, edit connection: listener.Connection) {
  if @text.is_empty() { return }
  connection.send_while_reading(replace(edit @text, ""), max_unread_input)
}
