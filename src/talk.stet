// Handles one connection: it signs the laptop in, and hands each request to the module that answers
// it. A change gets its reply only once it's on disk. Any refusal ends the connection, since the
// rest of the request may still be on its way.
import error
import net
import server/auth_throttle
import server/config
import server/listener { Connection }
import server/saved_state
import /share/protocol { BackupId, Refusal, Request }
import /share/selection { Selection }
import ./browse
import ./deleting { read_ids }
import ./restoring { restore }
import ./room
import ./state { State }
import ./uploading
import ./wire { max_request_size, read_request, read_text_line }

// How long a restore waits for its laptop. The sockets hold megabytes, which may be tens of
// thousands of files, so a laptop that's busy writing those to a slow disk looks silent for hours.
const restore_timeout = 24h

pub const options: listener.Options = listener.Options {
  idle_timeout: 10m,
  read_timeout: 1m,
  write_timeout: restore_timeout,
  shutdown_timeout: 4s,
  memory_per_connection: 4 * uploading.batch_size,
}

pub fn handle_connection(edit connection: Connection, tokens: config.Tokens) {
  // `State.rules` sees every change. None of a connection's drops a backup, except by deleting it.
  claim before State.rules(was, next, _) {
    every lost: BackupId {
      if next.has_lost(was, lost) { State.delete(id: lost) returned _ }
    }
  }

  // The state is reached only by way of the two functions that claim whose name it's given.
  claim never uses saved_state.Store except [respond]
  claim never uses respond except [converse]

  converse(edit connection, tokens) catch e {
    refusal: Refusal = match e {
      listener.EndReason(reason) => fail reason
      Refusal(reason) => reason
      error.Error(failure) => {
        Log.line("the store failed: {failure}")
        if failure.cause is :damaged {
          :damaged
        } else if room.shortage_in(failure) is not none {
          :full
        } else {
          :failed
        }
      }
    }

    connection.send(refusal_line(refusal))
  }
}

pub fn send_goodbye(socket: net.Conn, reason: listener.EndReason) {
  match reason {
    :full => _ = Net.write(socket, refusal_line(:busy))
    :too_long => _ = Net.write(socket, refusal_line(:bad_request))
    :draining | :idle | :stopped(_) | :closed | :aborted => {}
  }
}

fn refusal_line(refusal: Refusal) -> Text { "ERR {refusal.name}\n" }

fn converse(edit connection: Connection, tokens: config.Tokens) {
  // Every request is answered for the laptop that signed in.
  claim before respond(_, name, _) { last sign_in returned signed_in and signed_in == name }

  owner = sign_in(edit connection, tokens)
  loop {
    request = read_request(edit connection)

    // Hanging up after a long reply would lose what the laptop hasn't taken from the socket yet.
    connection.idle_timeout = if request is :restore(_) | :pick(_, _) | :files(_, _) {
      restore_timeout
    } else {
      options.idle_timeout
    }

    respond(edit connection, owner, request)
  }
}

// Returns the name of the token's owner.
fn sign_in(edit connection: Connection, tokens: config.Tokens) -> Text {
  claim if succeeds {
    last auth_throttle.verify_token_text returned :valid(name) and name == result
  }

  connection.mark_idle()
  line = read_text_line(edit connection, max_request_size)
  token = protocol.parse_login(line) else fail Refusal.bad_request
  match auth_throttle.verify_token_text(connection.socket, token, tokens) {
    :valid(owner) => {
      connection.send("OK\n")
      owner
    }
    :invalid => fail Refusal.denied
    :try_later => fail Refusal.busy
  }
}

fn respond(edit connection: Connection, owner: Str, request: Request) {
  // The state is asked only about the backups that a request names, if any, and in the caller's
  // name.
  claim before State.begin(_, name, _, _) { name == owner }
  claim before State.page(_, name, id, _) {
    name == owner and (is_about(request, id) or request is :versions)
  }

  claim before State.chunk_bytes(_, name, id, _) {
    name == owner and is_about(request, id) and request is :restore(_) | :pick(_, _)
  }

  claim before State.snapshots(_, name) { name == owner }
  claim before State.report(_, name) { name == owner }
  claim before State.lowest_missing(_, name, _) { name == owner }
  claim never uses State.delete except [deleting.delete]
  claim before deleting.delete(_, name, id) {
    name == owner and (request == :delete(id) or (request is :clear(_) and may_clear(owner, id)))
  }

  // A dry run changes nothing.
  claim if request is :frees(_) { saved_state.Database.change never called }

  match request {
    :begin(label) => uploading.upload(edit connection, owner, label)
    :restore(id) => restore(edit connection, owner, id, Selection.everything(), marks_damage: false)
    :pick(id, count) => {
      chosen = browse.choose(edit connection, owner, id, count) else return
      restore(edit connection, owner, id, chosen, marks_damage: true)
    }
    :files(id, count) => {
      chosen = browse.choose(edit connection, owner, id, count) else return
      browse.list_files(edit connection, owner, id, chosen)
    }
    :versions => browse.list_versions(edit connection, owner)
    :list => deleting.list(edit connection, owner)
    :delete(id) => deleting.delete_one(edit connection, owner, id)
    :clear(count) => deleting.clear(edit connection, owner, read_ids(edit connection, count))
    :frees(count) => deleting.dry_run(edit connection, owner, read_ids(edit connection, count))
    :add(_) | :finish => fail Refusal.bad_request
  }
}

spec fn is_about(request: Request, id: BackupId) -> Bool {
  match request {
    :restore(named) | :pick(named, _) | :files(named, _) => named == id
    else => false
  }
}

// Whether the laptop named this backup, and all that it named were found to be its own.
spec fn may_clear(owner: Str, id: BackupId) -> Bool {
  last read_ids returned ids and ids.has(id) and State.lowest_missing(_, owner, ids) returned none
}
