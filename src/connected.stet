// The uploads that still have their connection. They're open whatever the clock says, and since
// this isn't saved, a restart leaves none.
import /share/protocol { BackupId }

pub shared port Connected = Uploads { add, remove, ids }

default Connected = Uploads {}

// An upload counts as connected until this is dropped.
pub unique type Attachment { id: BackupId } cleanup Connected.remove(id)

pub type Uploads { open: Set<BackupId> = Set() }

pub fn Uploads.add(edit self, id: BackupId) -> Attachment {
  @open.add(id)
  Attachment { id }
}

pub fn Uploads.remove(edit self, id: BackupId) { @open.swap_remove(id) }

pub fn Uploads.ids(self) -> List<BackupId> { @open.keys() }
