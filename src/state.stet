// The saved state. A backup is an upload while it's open, and a snapshot once it's finished.
import server/saved_state
import server/store
import /share/protocol { BackupId, Label, Refusal }

pub const max_backups_per_owner = 10_000

pub data Backup { owner: Text, label: Label, started: Moment }

data BackupIndexes { owner: store.Index<Text> }

BackupIndexes is store.Indexes<BackupId, Backup> {
  fn add_keys(edit self, _id: BackupId, backup: Backup) { @owner.add(backup.owner) }
}

pub type State {
  next_id: BackupId = 1,
  backups: store.Table<BackupId, Backup, store.InMemory, BackupIndexes> = store.Table(),
}

pub State is store.Tables

pub const database = saved_state.Database<State>.new()

pub State is saved_state.Stored {
  fn rules(_before: State, _after: State, edit _tx: saved_state.Tx) {}
}

// Opens an upload.
pub fn State.begin(edit self, owner: Str, label: Label, now: Moment) -> BackupId {
  if @backups.count_by(it => it.owner, owner) >= max_backups_per_owner { fail Refusal.too_many }

  id = @next_id
  @next_id += 1
  @backups.insert(id, Backup { owner, label, started: now })
  id
}
