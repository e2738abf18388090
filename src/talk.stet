// Handles one connection. A change gets its reply only once it's on disk. Any refusal ends the
// connection, since the rest of the request may still be on its way.
import error
import net
import server/auth_throttle
import server/config
import server/listener { Connection }
import server/rules
import /share/protocol { Refusal, Request }
import ./state { database }

const max_request_size = 512

pub const options: listener.Options = listener.Options {
  idle_timeout: 10m,
  read_timeout: 1m,
  shutdown_timeout: 4s,
}

pub fn handle_connection(edit connection: Connection, tokens: config.Tokens) {
  converse(edit connection, tokens) catch e {
    refusal: Refusal = match e {
      listener.EndReason(reason) => fail reason
      Refusal(reason) => reason
      error.Error(failure) => {
        Log.line("the store failed: {failure}")
        if failure.status == 507 { :full } else { :failed }
      }
    }

    connection.send(refusal_line(refusal))
  }
}

pub fn send_goodbye(socket: net.Conn, reason: listener.EndReason) {
  match reason {
    :full => _ = Net.write(socket, refusal_line(:busy))
    :too_long => _ = Net.write(socket, refusal_line(:bad_request))
    :draining | :idle | :stopped(_) | :closed | :aborted => {}
  }
}

fn refusal_line(refusal: Refusal) -> Text { "ERR {refusal.name}\n" }

fn converse(edit connection: Connection, tokens: config.Tokens) {
  owner = sign_in(edit connection, tokens)
  loop {
    respond(edit connection, owner, read_request(edit connection))
  }
}

// Returns the name of the token's owner.
fn sign_in(edit connection: Connection, tokens: config.Tokens) -> Text {
  connection.mark_idle()
  line = read_text_line(edit connection, max_request_size)
  token = protocol.parse_login(line) else fail Refusal.bad_request
  match auth_throttle.verify_token_text(connection.socket, token, tokens) {
    :valid(owner) => {
      connection.send("OK\n")
      owner
    }
    :invalid => fail Refusal.denied
    :try_later => fail Refusal.busy
  }
}

fn read_request(edit connection: Connection) -> Request {
  connection.mark_idle()  // A shutdown doesn't wait for a connection that is between requests.
  line = read_text_line(edit connection, max_request_size)
  protocol.parse_request(line) else fail Refusal.bad_request
}

fn read_text_line(edit connection: Connection, max_size: Size) -> Text {
  connection.read_line(max_size).into_text() else fail Refusal.bad_request
}

fn respond(edit connection: Connection, owner: Str, request: Request) {
  match request {
    :begin(label) => {
      id = database.change(rules.no_caller(), (state, tx) => state.begin(owner, label, tx.now))
      connection.send("OK {id}\n")
    }
  }
}
