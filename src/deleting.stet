// Lists backups and deletes them, for LIST, DELETE, CLEAR and FREES.
import semaphore
import tasks
import time
import server/listener { Connection }
import server/store
import /share/chunk { ChunkId }
import /share/protocol { BackupId, IdCount, Refusal }
import ./state { change, database, Listed, Report, State }
import ./sweeper
import ./wire { max_request_size, read_text_line, take_turns }

// ## LIST and DELETE

pub fn list(edit connection: Connection, owner: Str) {
  found = report(owner)
  var text = "OK {found.backups.size} {found.stored_bytes}\n"
  for Listed { id, backup, own_bytes } in found.backups {
    kind = if backup.stage is :finished { "snapshot" } else { "upload" }
    text.add("{id} {kind} {time.format(backup.started)} {backup.size} {own_bytes} {backup.label}\n")
  }

  connection.send(text)
}

pub fn delete_one(edit connection: Connection, owner: Str, id: BackupId) {
  freed = delete(edit connection, owner, id)
  connection.send("OK {freed}\n")
}

// ## Why LIST is final

// Once a laptop has hung up on a deletion, its next LIST shows no backup that the deletion will go
// on to remove. `delete` looks for a hang-up and saves its change in a single turn, and `report`
// first waits for a turn of its own. A deletion whose turn came earlier is then saved, and shows in
// the list. One whose turn comes later sees the hang-up, and deletes nothing.
pub shared port Turns = semaphore.Semaphore

pub fn one_at_a_time() -> semaphore.Semaphore { semaphore.Semaphore.new(1) }

inline fn in_turn<T, E>(work: fn() -> T fails E) -> T {
  semaphore.with_permit(Turns, () => work()) catch tasks.CancelReason(_) { fail Refusal.busy }
}

fn report(owner: Str) -> Report {
  in_turn(() => {})  // This waits for the deletions whose turns came earlier.
  loop {
    if database.state().report(owner) is some(found) { return found }
    sweeper.finish_reclaiming()
  }
}

// Returns the bytes that only this backup used.
fn delete(edit connection: Connection, owner: Str, id: BackupId) -> Int {
  claim before State.delete(_, name, backup) { name == owner and backup == id }

  loop {
    connection.flush()  // so that a laptop that isn't reading can't hold on to the turn
    outcome = in_turn(() => {
      stop_if_hung_up(edit connection)
      change((state, tx) => {
        tx.allow_when_full()
        state.delete(owner, id)
      })
    })

    if outcome is some(freed) { return freed }
    sweeper.finish_reclaiming()
  }
}

// A wait of no time is the listener's way to look for a hang-up without taking any input. It has to
// name something to be woken by, but it never sleeps, so any `tasks.Notify` would do.
fn stop_if_hung_up(edit connection: Connection) {
  if connection.wait_for(store.on_sync, 0s, () => false) is :peer_closed {
    fail listener.EndReason.closed
  }
}

// ## Deleting several backups

// Returns the ids in order, each once.
pub fn read_ids(edit connection: Connection, count: IdCount) -> List<BackupId> {
  var ids = List<BackupId>()
  for _ in 0..count {
    line = read_text_line(edit connection, max_request_size)
    ids.push_unique(protocol.parse_backup_id(line) else fail Refusal.bad_request)
  }

  ids.sorted()
}

// Returns whether the owner has all of these backups. If not, it has sent the whole reply.
fn confirm_ids(edit connection: Connection, state: State, owner: Str, ids: [BackupId]) -> Bool {
  id = state.lowest_missing(owner, ids) else return true
  connection.send("ABSENT {id}\n")
  false
}

// Keeps a laptop from giving up on long work, and stops the work if the laptop has hung up.
fn send_wait(edit connection: Connection) {
  stop_if_hung_up(edit connection)
  connection.send("WAIT\n")
  connection.flush()
}

// Each deletion waits for the one before it to be reclaimed, so a chunk that several of these
// backups share is counted once, with the last.
pub fn clear(edit connection: Connection, owner: Str, ids: [BackupId]) {
  if not confirm_ids(edit connection, database.state(), owner, ids) { return }

  var freed = 0
  for at, id in ids {
    if at > 0 {
      sweeper.finish_reclaiming()
      send_wait(edit connection)
    }

    // A backup that's missing now has expired or been deleted since it was confirmed.
    freed += delete(edit connection, owner, id) catch Refusal.missing { 0 }
  }

  connection.send("OK {freed}\n")
}

// ## A dry run

// A dry run looks at this many chunks before it lets other laptops be served.
const chunks_per_turn = 100

const wait_period = 1s  // how often a dry run says that it's still at work

pub fn dry_run(edit connection: Connection, owner: Str, ids: [BackupId]) {
  asked = database.state()  // Every read is of this one version, so that the total adds up.
  if not confirm_ids(edit connection, asked, owner, ids) { return }

  freed = if ids is [id] and asked.own_bytes(id) is some(own_bytes) {
    own_bytes
  } else {
    bytes_used_only_by(edit connection, asked, Set.of(ids))
  }

  connection.send("OK {freed}\n")
}

// The backups' own bytes leave out what they share only with each other, so this looks at who holds
// each chunk. Unlike their listings, the pool has each chunk once, so none has to be remembered.
fn bytes_used_only_by(
  edit connection: Connection,
  asked: Frozen<State>,
  ids: Set<BackupId>,
) -> Int {
  var total = 0, last_sent = Clock.monotonic()
  var previous: ChunkId? = none
  loop {
    chunks = store.read_state(asked, state => state.chunks_after(previous, chunks_per_turn))
    previous = chunks.last() else return total
    total += store.read_state(asked, state => state.used_only_by(ids, chunks)).sum(it => it.size)

    take_turns()
    if Clock.monotonic() - last_sent >= wait_period {
      send_wait(edit connection)
      last_sent = Clock.monotonic()
    }
  }
}
