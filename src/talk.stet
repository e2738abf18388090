// Handles one connection. A change gets its reply only once it's on disk. Any refusal ends the
// connection, since the rest of the request may still be on its way.
import error
import net
import time
import server/auth_throttle
import server/config
import server/listener { Connection }
import server/saved_state
import server/store
import /share/chunk { ChunkId }
import /share/protocol { BackupId, IdCount, Refusal, Request }
import /share/selection { Selection }
import ./browse
import ./deleting
import ./restoring { restore }
import ./state { change, database, Listed, Report, State }
import ./sweeper
import ./uploading
import ./wire { max_request_size, read_request, read_text_line, take_turns }

// A dry run looks at this many chunks before it lets other laptops be served.
const chunks_per_turn = 100

const wait_period = 1s  // how often a dry run says that it's still at work

// How long a restore waits for its laptop. The sockets hold megabytes, which may be tens of
// thousands of files, so a laptop that's busy writing those to a slow disk looks silent for hours.
const restore_timeout = 24h

pub const options: listener.Options = listener.Options {
  idle_timeout: 10m,
  read_timeout: 1m,
  write_timeout: restore_timeout,
  shutdown_timeout: 4s,
  memory_per_connection: 4 * uploading.batch_size,
}

pub fn handle_connection(edit connection: Connection, tokens: config.Tokens) {
  // `State.rules` sees every change. None of a connection's drops a backup, except by deleting it.
  claim before State.rules(was, next, _) {
    every lost: BackupId {
      if next.has_lost(was, lost) { State.delete(id: lost) returned _ }
    }
  }

  // The state is reached only by way of the two functions that claim whose name it's given.
  claim never uses saved_state.Store except [respond]
  claim never uses respond except [converse]

  converse(edit connection, tokens) catch e {
    refusal: Refusal = match e {
      listener.EndReason(reason) => fail reason
      Refusal(reason) => reason
      error.Error(failure) => {
        Log.line("the store failed: {failure}")
        if failure.cause is :damaged {
          :damaged
        } else if failure.status == 507 {
          :full
        } else {
          :failed
        }
      }
    }

    connection.send(refusal_line(refusal))
  }
}

pub fn send_goodbye(socket: net.Conn, reason: listener.EndReason) {
  match reason {
    :full => _ = Net.write(socket, refusal_line(:busy))
    :too_long => _ = Net.write(socket, refusal_line(:bad_request))
    :draining | :idle | :stopped(_) | :closed | :aborted => {}
  }
}

fn refusal_line(refusal: Refusal) -> Text { "ERR {refusal.name}\n" }

fn converse(edit connection: Connection, tokens: config.Tokens) {
  // Every request is answered for the laptop that signed in.
  claim before respond(_, name, _) { last sign_in returned signed_in and signed_in == name }

  owner = sign_in(edit connection, tokens)
  loop {
    request = read_request(edit connection)

    // Hanging up after a long reply would lose what the laptop hasn't taken from the socket yet.
    connection.idle_timeout = if request is :restore(_) | :pick(_, _) | :files(_, _) {
      restore_timeout
    } else {
      options.idle_timeout
    }

    respond(edit connection, owner, request)
  }
}

// Returns the name of the token's owner.
fn sign_in(edit connection: Connection, tokens: config.Tokens) -> Text {
  claim if succeeds {
    last auth_throttle.verify_token_text returned :valid(name) and name == result
  }

  connection.mark_idle()
  line = read_text_line(edit connection, max_request_size)
  token = protocol.parse_login(line) else fail Refusal.bad_request
  match auth_throttle.verify_token_text(connection.socket, token, tokens) {
    :valid(owner) => {
      connection.send("OK\n")
      owner
    }
    :invalid => fail Refusal.denied
    :try_later => fail Refusal.busy
  }
}

fn respond(edit connection: Connection, owner: Str, request: Request) {
  // The state is asked only about the backups that a request names, if any, and in the caller's
  // name.
  claim before State.begin(_, name, _, _) { name == owner }
  claim before State.page(_, name, id, _) {
    name == owner and (is_about(request, id) or request is :versions)
  }

  claim before State.chunk_bytes(_, name, id, _) {
    name == owner and is_about(request, id) and request is :restore(_) | :pick(_, _)
  }

  claim before State.snapshots(_, name) { name == owner }
  claim before State.report(_, name) { name == owner }
  claim before State.lowest_missing(_, name, _) { name == owner }
  claim never uses State.delete except [delete]
  claim before delete(_, name, id) {
    name == owner and (request == :delete(id) or (request is :clear(_) and may_clear(owner, id)))
  }

  // A dry run changes nothing.
  claim if request is :frees(_) { saved_state.Database.change never called }

  match request {
    :begin(label) => uploading.upload(edit connection, owner, label)
    :restore(id) => restore(edit connection, owner, id, Selection.everything(), marks_damage: false)
    :pick(id, count) => {
      chosen = browse.choose(edit connection, owner, id, count) else return
      restore(edit connection, owner, id, chosen, marks_damage: true)
    }
    :files(id, count) => {
      chosen = browse.choose(edit connection, owner, id, count) else return
      browse.list_files(edit connection, owner, id, chosen)
    }
    :versions => browse.list_versions(edit connection, owner)
    :list => connection.send(report_text(report(owner)))
    :delete(id) => {
      freed = delete(edit connection, owner, id)
      connection.send("OK {freed}\n")
    }
    :clear(count) => clear(edit connection, owner, read_ids(edit connection, count))
    :frees(count) => dry_run(edit connection, owner, read_ids(edit connection, count))
    :add(_) | :finish => fail Refusal.bad_request
  }
}

spec fn is_about(request: Request, id: BackupId) -> Bool {
  match request {
    :restore(named) | :pick(named, _) | :files(named, _) => named == id
    else => false
  }
}

// Whether the laptop named this backup, and all that it named were found to be its own.
spec fn may_clear(owner: Str, id: BackupId) -> Bool {
  last read_ids returned ids and ids.has(id) and State.lowest_missing(_, owner, ids) returned none
}

// ## Listing and deleting

fn report(owner: Str) -> Report {
  deleting.wait_for_earlier_turns()
  loop {
    if database.state().report(owner) is some(found) { return found }
    sweeper.finish_reclaiming()
  }
}

fn report_text(found: Report) -> Text {
  var text = "OK {found.backups.size} {found.stored_bytes}\n"
  for Listed { id, backup, own_bytes } in found.backups {
    kind = if backup.stage is :finished { "snapshot" } else { "upload" }
    text.add("{id} {kind} {time.format(backup.started)} {backup.size} {own_bytes} {backup.label}\n")
  }

  text
}

// Returns the bytes that only this backup used.
fn delete(edit connection: Connection, owner: Str, id: BackupId) -> Int {
  claim before State.delete(_, name, backup) { name == owner and backup == id }

  loop {
    connection.flush()  // so that a laptop that isn't reading can't hold on to the turn
    outcome = deleting.in_turn(() => {
      stop_if_hung_up(edit connection)
      change((state, tx) => {
        tx.allow_when_full()
        state.delete(owner, id)
      })
    })

    if outcome is some(freed) { return freed }
    sweeper.finish_reclaiming()
  }
}

fn stop_if_hung_up(edit connection: Connection) {
  if connection.wait_for(store.on_sync, 0s, () => false) is :peer_closed {
    fail listener.EndReason.closed
  }
}

// ## Deleting several backups

// Returns the ids in order, each once.
fn read_ids(edit connection: Connection, count: IdCount) -> List<BackupId> {
  var ids = List<BackupId>()
  for _ in 0..count {
    line = read_text_line(edit connection, max_request_size)
    ids.push_unique(protocol.parse_backup_id(line) else fail Refusal.bad_request)
  }

  ids.sorted()
}

// Returns whether the owner has all of these backups. If not, it has sent the whole reply.
fn confirm_ids(edit connection: Connection, state: State, owner: Str, ids: [BackupId]) -> Bool {
  id = state.lowest_missing(owner, ids) else return true
  connection.send("ABSENT {id}\n")
  false
}

// Keeps a laptop from giving up on long work, and stops the work if the laptop has hung up.
fn send_wait(edit connection: Connection) {
  stop_if_hung_up(edit connection)
  connection.send("WAIT\n")
  connection.flush()
}

// Each deletion waits for the one before it to be reclaimed, so a chunk that several of these
// backups share is counted once, with the last.
fn clear(edit connection: Connection, owner: Str, ids: [BackupId]) {
  if not confirm_ids(edit connection, database.state(), owner, ids) { return }

  var freed = 0
  for at, id in ids {
    if at > 0 {
      sweeper.finish_reclaiming()
      send_wait(edit connection)
    }

    // A backup that's missing now has expired or been deleted since it was confirmed.
    freed += delete(edit connection, owner, id) catch Refusal.missing { 0 }
  }

  connection.send("OK {freed}\n")
}

fn dry_run(edit connection: Connection, owner: Str, ids: [BackupId]) {
  asked = database.state()  // Every read is of this one version, so that the total adds up.
  if not confirm_ids(edit connection, asked, owner, ids) { return }

  freed = if ids is [id] and asked.own_bytes(id) is some(own_bytes) {
    own_bytes
  } else {
    bytes_used_only_by(edit connection, asked, Set.of(ids))
  }

  connection.send("OK {freed}\n")
}

// The backups' own bytes leave out what they share only with each other, so this looks at who holds
// each chunk. Unlike their listings, the pool has each chunk once, so none has to be remembered.
fn bytes_used_only_by(
  edit connection: Connection,
  asked: Frozen<State>,
  ids: Set<BackupId>,
) -> Int {
  var total = 0, last_sent = Clock.monotonic()
  var previous: ChunkId? = none
  loop {
    chunks = store.read_state(asked, state => state.chunks_after(previous, chunks_per_turn))
    previous = chunks.last() else return total
    total += store.read_state(asked, state => state.used_only_by(ids, chunks)).sum(it => it.size)

    take_turns()
    if Clock.monotonic() - last_sent >= wait_period {
      send_wait(edit connection)
      last_sent = Clock.monotonic()
    }
  }
}
