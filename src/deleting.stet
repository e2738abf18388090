// Makes a laptop's LIST final once it has hung up on a deletion. A deletion looks for a hang-up and
// is saved in one turn, and LIST waits for the turns that began before it. So a deletion either
// shows in that list, or sees the hang-up.
import semaphore
import tasks
import /share/protocol { Refusal }

pub shared port Turns = semaphore.Semaphore

pub fn one_at_a_time() -> semaphore.Semaphore { semaphore.Semaphore.new(1) }

pub inline fn in_turn<T, E>(work: fn() -> T fails E) -> T {
  semaphore.with_permit(Turns, () => work()) catch tasks.CancelReason(_) { fail Refusal.busy }
}

pub fn wait_for_earlier_turns() {
  in_turn(() => {})
}
