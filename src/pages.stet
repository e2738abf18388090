// Reads a snapshot's listing, a page at a time.
import server/store
import /share/listing { Entry }
import /share/protocol { BackupId }
import ./state { database }
import ./wire

// Each read is of the latest state, so that a slow caller doesn't keep deleted chunks on the disk.
// So it fails if the snapshot has been deleted meanwhile, and none always means the listing's end.
pub fn get(owner: Str, id: BackupId, number: Size) -> List<Entry>? {
  wire.take_turns()
  store.read_state(database.state(), state => state.page(owner, id, number))
}

// Goes through the pages in order, from this number on.
pub data Pages { owner: Str, id: BackupId, number: Size = 0 }

pub fn Pages.next(edit self) -> List<Entry>? {
  page = get(@owner, @id, @number)
  @number += 1
  page
}
