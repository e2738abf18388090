// What requests of every kind use to read their lines and send their replies.
import tasks
import server/listener { Connection }
import /share/protocol { Refusal, Request }

pub const max_request_size = 512

const send_size = 64 << 10  // A long reply goes about this many bytes at a time, or a larger chunk.

pub fn read_request(edit connection: Connection) -> Request {
  connection.mark_idle()  // A shutdown doesn't wait for a connection that is between requests.
  line = read_text_line(edit connection, max_request_size)
  protocol.parse_request(line) else fail Refusal.bad_request
}

pub fn read_text_line(edit connection: Connection, max_size: Size) -> Text {
  connection.read_line(max_size).into_text() else fail Refusal.bad_request
}

pub fn send_if_full(edit connection: Connection, edit output: List<u8>) {
  if output.size >= send_size {
    connection.send(output)
    output.clear()
  }
}

// Lets other laptops be served during long work that may have nothing to send.
pub fn take_turns() {
  if not tasks.yield_now() { fail Refusal.busy }
}
