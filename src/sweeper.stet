// The work that goes on between requests.
import tasks
import /share/protocol { BackupId }
import ./connected { Connected }
import ./room
import ./state { change, database, State }

const period = 5s

// Runs until the server stops. It also picks up a deletion that a crash interrupted.
pub fn run() {
  // The only backups that it drops are uploads that have saved nothing for a day.
  claim before State.rules(was, next, tx) {
    every lost: BackupId {
      if next.has_lost(was, lost) { was.is_abandoned(lost, tx.now) }
    }
  }

  while tasks.sleep(period) is :woke {
    // A deletion that panics is still there after a restart. If that ended the server, nobody could
    // restore anything until it was mended.
    tasks.isolated(() => sweep()) catch e {
      if not tasks.is_canceled() { Log.line("can't reclaim space for now: {e}") }
    }
  }
}

fn sweep() {
  finish_reclaiming()
  loop {
    // This can't go stale: an upload is connected before it holds a chunk, and never reconnects.
    connected = Connected.ids()
    if database.state().abandoned_upload(Clock.now(), connected) is none { return }

    change((state, tx) => {
      tx.allow_when_full()
      state.delete_abandoned_upload(tx.now, connected)
    })

    finish_reclaiming()
  }
}

// Returns once every deleted backup has released its chunks. Each page is a change of its own, so
// that uploads go on meanwhile. Any number of tasks may do this at once.
pub fn finish_reclaiming() {
  while database.state().is_reclaiming() {
    change((state, tx) => {
      tx.allow_when_full()
      state.reclaim_page()
    })

    room.note_removal()
  }
}
