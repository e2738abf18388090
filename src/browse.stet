// Reads snapshots' listings, a page at a time, and none of their chunks.
import tasks
import server/store
import /share/listing { Entry, TreePath }
import /share/protocol { BackupId, Refusal }
import ./state { database }

// Each read is of the latest state, so that a slow caller doesn't keep deleted chunks on the disk.
// So it fails if the snapshot has been deleted meanwhile, and none always means the listing's end.
pub fn page(owner: Str, id: BackupId, number: Size) -> List<Entry>? {
  store.read_state(database.state(), state => state.page(owner, id, number))
}

// Lets other laptops be served during long work that may have nothing to send.
pub fn take_turns() {
  if not tasks.yield_now() { fail Refusal.busy }
}

// Returns one of these paths that the snapshot doesn't have, if there is any.
pub fn absent_path(owner: Str, id: BackupId, paths: [TreePath]) -> TreePath? {
  var unseen = Set.of(paths), number = 0
  while not unseen.is_empty() and page(owner, id, number) is some(entries) {
    for entry in entries {
      if entry.item() is some(item) { unseen.swap_remove(item.path) }
    }

    take_turns()
    number += 1
  }

  paths.first_where(path => unseen.has(path))
}
