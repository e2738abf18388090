// Gives the disk back the space of deleted backups. The store keeps a removed row in its files
// until they're rewritten, which is slow, so that's asked for only when the disk is short of room.
import error
import io
import tasks
import ./state { database }

const period = 5s
const pause_after_failure = 1m

// With less than this free, the store's reserve and one of its merges can fill the disk.
const low_free_bytes = 800 << 20

// A merge borrows the store's reserve for a few seconds, and changes are refused meanwhile.
const merge_wait = 15s

const rewrite_wait = 50m  // A laptop gives up on a reply after an hour.

shared port Waste = Removals { add, count, has_any, ask_for_room, is_wanted, clear, mark_stuck }

default Waste = Removals {}

type Removals {
  made: Int = 0,
  erased: Int = 0,  // how many of those were made before the latest whole rewrite began
  was_refused: Bool = false,
  is_stuck: Bool = false,  // whether a rewrite has failed since the latest removal
}

fn Removals.add(edit self) {
  @made += 1
  @is_stuck = false
}

fn Removals.count(self) -> Int { @made }

fn Removals.has_any(self) -> Bool { @made > @erased }

// Returns whether a rewrite is under way or due.
fn Removals.ask_for_room(edit self) -> Bool {
  @was_refused = true
  @has_any() and not @is_stuck
}

fn Removals.is_wanted(self) -> Bool { @was_refused }

fn Removals.clear(edit self, count: Int) { self = Removals { made: @made, erased: count } }

fn Removals.mark_stuck(edit self) { @is_stuck = true }

// Call this after a change that has removed rows.
pub fn note_removal() { Waste.add() }

// Runs until the server stops.
pub fn run(folder: io.Folder) {
  // Nothing records whether an earlier run left removed rows in the files.
  if not database.state().is_new() { note_removal() }

  loop {
    count = Waste.count()
    if tasks.sleep(period) is not :woke { return }

    // Waiting for a deletion to end lets one rewrite erase all of it.
    if Waste.count() != count or not Waste.has_any() { continue }
    if Waste.is_wanted() or is_low(folder) { rewrite(count) }
  }
}

// A disk that doesn't say what's free gets its rewrite when a change is refused.
fn is_low(folder: io.Folder) -> Bool {
  Disk.free_space(folder.handle) is :ok(free) and free < low_free_bytes
}

fn rewrite(count: Int) {
  Log.line("the disk is short of room, so the store's files are being rewritten")
  tasks.isolated(() => database.erase_removed_data()) catch e {
    if not tasks.is_canceled() { Log.line("can't rewrite the store's files for now: {e}") }
    Waste.mark_stuck()
    _ = tasks.sleep(pause_after_failure)
    return
  }

  Waste.clear(count)
  Log.line("the store's files have been rewritten")
}

// Runs `work`, and tries it again for as long as it's refused by a full disk that may get room.
pub inline fn when_free<T, E>(work: fn() -> T fails E | error.Error) -> T {
  started = Clock.monotonic()
  var last_hope = started
  loop {
    return work() catch error.Error(failure) {
      if failure.cause is not :full or not failure.had_no_effect() { fail failure }

      now = Clock.monotonic()
      if Waste.ask_for_room() { last_hope = now }
      is_over = now - last_hope >= merge_wait or now - started >= rewrite_wait
      if is_over or tasks.sleep(1s) is not :woke { fail failure }
      continue
    }
  }
}
