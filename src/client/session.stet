// A connection to the server, on which the laptop has signed in.
import error
import net
import settings
import system
import server/listener
import /share/listing
import /share/protocol { BackupId, Refusal }
import ./paths

// A LIST or a DELETE may have to wait while a large snapshot's space is reclaimed.
const timeout = 1h

pub unique type Session { socket: net.Conn, connection: listener.Connection }

pub fn open(server: settings.Peer, token: settings.Secret) -> Session {
  socket = net.connect(server.host, server.port)
  connection = listener.wrap_outgoing(socket.id(), timeout)
  var session = Session { socket, connection }
  session.send("LOGIN {token.expose()}\n")
  session.read_ok()
  session
}

fn connection_lost() -> error.Error { error.other("the connection to the server was lost") }

pub fn bad_reply() -> error.Error { error.other("the server's reply makes no sense") }

pub fn Session.send(edit self, bytes: [u8]) {
  @connection.send(bytes) catch _ { fail connection_lost() }
}

pub fn Session.read_bytes(edit self, size: Size) -> List<u8> {
  @connection.read_exact(size) catch _ { fail connection_lost() }
}

// Fails if the line is a refusal.
pub fn Session.read_line(edit self) -> Text {
  bytes = @connection.read_line(listing.max_entry_line_size) catch reason {
    fail if reason is :too_long { bad_reply() } else { connection_lost() }
  }

  line = bytes.into_text() else fail bad_reply()
  if line.strip_prefix("ERR ") is some(name) {
    fail error.other((Refusal.from_name(name) else fail bad_reply()).meaning)
  }

  line
}

// Reads a line of a snapshot's entries, or returns none once the server confirms that it sent all.
pub fn Session.read_listing_line(edit self, id: BackupId) -> Text? {
  line = @read_line()
  if line.strip_prefix("ABSENT ") is some(word) {
    path = paths.show(listing.parse_path(word) else fail bad_reply())
    fail error.other("snapshot {id} has no {system.unquoted_line(path)}")
  }

  if line == "OK" { none } else { line }
}

pub fn Session.read_ok(edit self) {
  if @read_line() != "OK" { fail bad_reply() }
}

// Reads a reply such as `NEED 3`, and returns its number.
pub fn Session.read_number(edit self, word: Str) -> Size {
  parse_number(@read_line().strip_prefix("{word} ") else fail bad_reply())
}

pub fn parse_number(word: Str) -> Size {
  Size.of(word.to_u64() else fail bad_reply()) else fail bad_reply()
}
