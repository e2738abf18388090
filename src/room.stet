// Gives the disk back the space of deleted backups. The store keeps a removed row in its files, as
// waste, until they're rewritten. That's slow, so it's asked for only when the disk is short of
// room.
import error
import io
import tasks
import server/saved_state
import ./state { change, database, State }

const period = 5s
const pause_after_failure = 1m

// With less than this free, the store's reserve and one of its merges can fill the disk.
const low_free_bytes = 800 << 20

// A merge borrows the store's reserve for a few seconds, and changes are refused meanwhile.
const merge_wait = 15s

const rewrite_wait = 50m  // A laptop gives up on a reply after an hour.

// ## Keeping track of waste

shared port Waste = WasteTracker {
  note_restart,
  note_removal,
  note_refusal,
  note_rewrite,
  note_failed_rewrite,
  removal_count,
  may_exist,
  is_in_the_way,
  will_be_erased,
}

default Waste = WasteTracker {}

type WasteTracker {
  may_have_old_waste: Bool = false,  // from before the server started
  removals: Int = 0,
  erased_removals: Int = 0,          // those that came before the latest whole rewrite began
  was_change_refused: Bool = false,  // by a full disk, since the latest whole rewrite
  has_rewrite_failed: Bool = false,  // since the latest removal or whole rewrite
}

// Nothing records whether an earlier run left waste.
fn WasteTracker.note_restart(edit self) { @may_have_old_waste = true }

fn WasteTracker.note_removal(edit self) {
  @removals += 1
  @has_rewrite_failed = false
}

fn WasteTracker.note_refusal(edit self) { @was_change_refused = true }

fn WasteTracker.note_rewrite(edit self, removals_before: Int) {
  @may_have_old_waste = false
  @erased_removals = removals_before
  @was_change_refused = false
  @has_rewrite_failed = false
}

fn WasteTracker.note_failed_rewrite(edit self) { @has_rewrite_failed = true }

fn WasteTracker.removal_count(self) -> Int { @removals }

fn WasteTracker.may_exist(self) -> Bool { @may_have_old_waste or @removals > @erased_removals }

fn WasteTracker.is_in_the_way(self) -> Bool { @may_exist() and @was_change_refused }

// Whether a refused change has a rewrite to wait for, which is under way or due.
fn WasteTracker.will_be_erased(self) -> Bool { @is_in_the_way() and not @has_rewrite_failed }

// Call this after a change that has removed rows.
pub fn note_removal() { Waste.note_removal() }

// ## Rewriting the files

// Runs until the server stops.
pub fn run(folder: io.Folder) {
  if not database.state().is_new() { Waste.note_restart() }

  loop {
    removals = Waste.removal_count()
    if tasks.sleep(period) is not :woke { return }

    // Waiting for a deletion to end lets one rewrite erase all of it.
    if Waste.removal_count() != removals { continue }
    if Waste.is_in_the_way() or (Waste.may_exist() and is_low(folder)) { rewrite(removals) }
  }
}

// A disk that doesn't say what's free gets its rewrite when a change is refused.
fn is_low(folder: io.Folder) -> Bool {
  Disk.free_space(folder.handle) is :ok(free) and free < low_free_bytes
}

fn rewrite(removals_before: Int) {
  Log.line("the disk is short of room, so the store's files are being rewritten")
  tasks.isolated(() => database.erase_removed_data()) catch e {
    if not tasks.is_canceled() { Log.line("can't rewrite the store's files for now: {e}") }
    Waste.note_failed_rewrite()
    _ = tasks.sleep(pause_after_failure)
    return
  }

  Waste.note_rewrite(removals_before)
  Log.line("the store's files have been rewritten")
}

// ## Waiting for room

pub type Shortage = disk | memory

const insufficient_storage = 507

// Returns what the store ran out of, if that's why it refused a change. A laptop is told the same
// for either, but only the disk is worth waiting for.
pub fn shortage_in(failure: error.Error) -> Shortage? {
  if failure.status != insufficient_storage { return none }
  if failure.cause is :full { :disk } else { :memory }
}

expect shortage_in(error.failed("refused", :full, :store)) == :disk
expect shortage_in(error.new_with_cause(507, "refused", :no_memory)) == :memory
expect shortage_in(error.outcome_unknown("perhaps saved", :full, :store)) is none

// Makes a change, and tries it again for as long as it's refused by a full disk that may get room.
pub inline fn change_when_free<T: Copy + Owned, E: Copy + Owned>(
  edits: saved_state.Edit<State, T, E>,
) -> T {
  started = Clock.monotonic()
  var last_hope = started
  loop {
    return change(edits) catch error.Error(failure) {
      if shortage_in(failure) != :disk or not failure.had_no_effect() { fail failure }

      now = Clock.monotonic()
      Waste.note_refusal()
      if Waste.will_be_erased() { last_hope = now }
      is_over = now - last_hope >= merge_wait or now - started >= rewrite_wait
      if is_over or tasks.sleep(1s) is not :woke { fail failure }
      continue
    }
  }
}
