// The saved state. A backup is an upload while it's open, and a snapshot once it's finished.
part state_rules

import error
import tasks
import server/rules
import server/saved_state
import server/store
import /share/chunk { Chunk, ChunkId }
import /share/listing { Entry, Position }
import /share/protocol { BackupId, Label, Refusal }
import ./pool { Pool }

pub const max_backups_per_owner = 10_000

// How long an upload lasts after its latest page or chunk. A laptop that lost its connection can
// start again in that time, and isn't asked for what it already sent.
pub const upload_lifetime = 24h

pub data Upload {
  last_active: Moment,
  position: Position = :start,
  wanted: List<ChunkId> = [],  // The chunks of its latest page that it still has to send.
}

pub type Stage = uploading(Upload) | finished

pub data Backup {
  owner: Text,
  label: Label,
  started: Moment,
  stage: Stage,
  size: Int = 0,  // The size of its files, with any repeats.
  page_count: Size = 0,
}

// A listing is saved in the pieces that it was sent in, so that no change is large.
data Page { entries: List<Entry> }

data BackupIndexes { owner: store.Index<Text>, last_active: store.Index<Moment> }

BackupIndexes is store.Indexes<BackupId, Backup> {
  fn add_keys(edit self, _id: BackupId, backup: Backup) {
    @owner.add(backup.owner)
    if backup.stage is :uploading(upload) { @last_active.add(upload.last_active) }
  }
}

pub type State {
  next_id: BackupId = 1,
  backups: store.Table<BackupId, Backup, store.InMemory, BackupIndexes> = store.Table(),
  pages: store.Table<(BackupId, Int), Page, store.OnDisk> = store.Table(),
  // The deleted backups that still hold chunks, and how many pages each has left.
  deleted: store.Table<BackupId, Size> = store.Table(),
  pool: Pool = Pool(),
}

pub State is store.Tables

pub const database = saved_state.Database<State>.new()

pub State is saved_state.Stored {
  // This is proved of every change that the server makes, so nothing is left to run.
  fn rules(before: State, after: State, edit tx: saved_state.Tx) {
    if not tx.skips_proof {
      proved require after.is_sound_after(before)
      proved require after.keeps_time(before, tx.now)
      proved require after.deletes_in_turn(before)
    }
  }
}

// Makes one change to the state. The store stops the task of a change that can't read a row, so
// this gives each a task of its own, and fails as a read would.
pub inline fn change<T: Copy + Owned, E: Copy + Owned>(edits: saved_state.Edit<State, T, E>) -> T {
  tasks.isolated(() => database.change(rules.no_caller(), edits)) catch tasks.StopReport(stop) {
    if stop.code == "damaged_row" {
      fail error.failed("a change met a damaged row", :damaged, :store)
    }

    fail error.outcome_unknown("a change was stopped", :other, :store)
  }
}

pub fn State.is_new(self) -> Bool { @next_id == 1 }

// ## Uploading

pub fn State.begin(edit self, owner: Str, label: Label, now: Moment) -> BackupId {
  claim if succeeds {
    @is_sound_after(old self) and @changes_only(old self, result)
  }

  claim if succeeds { @last_active(result) == now }

  // Anyone who is within their quota gets a new, empty upload of their own.
  claim succeeds == ((old self).backups_of(owner).size() < max_backups_per_owner)
  claim if succeeds {
    (old @backups).row(result) is none
      and @is_owner(owner, result)
      and @is_ready(result)
      and @page_count(result) == 0
      and @position(result) == :start
  }

  if @backups.count_by(it => it.owner, owner) >= max_backups_per_owner { fail Refusal.too_many }

  id = @next_id
  @next_id += 1
  @backups.insert(id, Backup {
    owner,
    label,
    started: now,
    stage: :uploading(Upload { last_active: now }),
  })

  id
}

fn State.open_upload(self, id: BackupId) -> (Backup, Upload) {
  backup = @backups.get(id) else fail Refusal.missing
  :uploading(upload) = backup.stage else fail Refusal.missing
  (backup, upload)
}

// Adds to an upload's listing, and returns the chunks that it has to send, each once. It holds the
// others from this change on, so they can't be reclaimed after it was told not to send them.
pub fn State.add_page(edit self, id: BackupId, entries: [Entry], now: Moment) -> List<ChunkId> {
  claim if succeeds { @is_sound_after(old self) and @changes_only(old self, id) }
  claim if succeeds { @last_active(id) == now }

  // A page that's in order is accepted, and goes at the end of the listing.
  claim succeeds == ((old self).is_ready(id) and (old self).position(id).after(entries) is not none)
  claim if succeeds {
    @page_count(id) == (old self).page_count(id) + 1
      and @pages.row((id, (old self).page_count(id)))?.entries == entries
      and @position(id) == (old self).position(id).after(entries)
  }

  // It asks for exactly the listed chunks that aren't stored, each once, and then owes them.
  claim if succeeds and (old self).is_valid() {
    every chunk: ChunkId {
      result.has(chunk) == (entries.has(:chunk(chunk)) and not (old @pool).is_stored(chunk))
    }
  }

  claim if succeeds { has_no_repeats(result) and @upload(id)?.wanted == result }

  (backup, upload) = @open_upload(id)
  if not upload.wanted.is_empty() { fail Refusal.bad_request }
  position = upload.position.after(entries) else fail Refusal.bad_listing

  chunks = listing.chunks_in(entries)
  wanted = hold_known(edit @pool, chunks, id)
  @pages.put((id, backup.page_count), Page { entries: copy entries })
  @backups.put(id, Backup {
    ..backup,
    stage: :uploading(Upload { last_active: now, position, wanted }),
    size: backup.size + chunks.sum(chunk => chunk.size),
    page_count: backup.page_count + 1,
  })

  prove if (old self).has_all_pages() and (old self).has_valid_ids() {
    every other: BackupId, number: Int, chunk: ChunkId {
      if (old self).page_lists(other, number, chunk) { @page_lists(other, number, chunk) }
    }
  }

  wanted
}

// Has the backup hold those chunks that are stored, and returns the others.
fn hold_known(edit pool: Pool, chunks: [ChunkId], id: BackupId) -> List<ChunkId> {
  claim has_no_repeats(result)
  claim if (old pool).is_valid() { pool.is_valid() }
  claim if (old pool).is_valid() {
    every chunk: ChunkId {
      result.has(chunk) == (chunks.has(chunk) and not (old pool).is_stored(chunk))
    }
  }

  claim if (old pool).is_valid() {
    every chunk: ChunkId, holder: BackupId {
      pool.is_held(chunk, holder)
        == ((old pool).is_held(chunk, holder)
          or (holder == id and chunks.has(chunk) and (old pool).is_stored(chunk)))
    }
  }

  var unknown = List<ChunkId>()
  for name in chunks {
    if not pool.hold(name, id) { unknown.push_unique(name) }
  }

  unknown
}

// Reads a chunk that the upload holds, and fails unless its bytes still match its name.
pub fn State.check_chunk(self, id: BackupId, name: ChunkId) {
  // A sound store never refuses an open upload.
  claim if @is_valid() and @upload(id) is not none and @pool.is_held(name, id) { succeeds }

  _ = @open_upload(id)  // One that was deleted may have lost the chunk, which isn't damage.
  bytes = @pool.bytes_of(name) else fail Refusal.damaged
  if chunk.verify(name, bytes) is none { fail Refusal.damaged }
}

pub fn State.receive(edit self, id: BackupId, chunks: [Chunk], now: Moment) {
  claim if succeeds { @is_sound_after(old self) and @changes_only(old self, id) }
  claim if succeeds { @last_active(id) == now }

  // It takes any chunks that the upload owes, each once. They're then stored, and no longer owed.
  claim succeeds
    == ((old self).upload(id) is not none and every at, chunk in chunks {
      (old self).owes(id, chunk.id) and not includes(chunks[..at], chunk.id)
    })

  claim if succeeds {
    every name: ChunkId {
      @owes(id, name) == ((old self).owes(id, name) and not includes(chunks, name))
        and if includes(chunks, name) { @pool.is_held(name, id) }
    }
  }

  claim if succeeds {
    identical(@pages, old @pages) and @position(id) == (old self).position(id)
  }

  (backup, upload) = @open_upload(id)
  var wanted = copy upload.wanted
  for at, chunk in chunks {
    invariant every name: ChunkId {
      wanted.has(name) == (upload.wanted.has(name) and not includes(chunks[..at], name))
    }

    invariant every earlier in 0..at {
      upload.wanted.has(chunks[earlier].id) and not includes(chunks[..earlier], chunks[earlier].id)
    }

    invariant every name: ChunkId, holder: BackupId {
      @pool.is_held(name, holder)
        == ((old @pool).is_held(name, holder)
          or (holder == id and upload.wanted.has(name) and not wanted.has(name)))
    }

    if not wanted.has(chunk.id) { fail Refusal.bad_chunk }
    @pool.store(chunk, id)
    wanted.retain(other => other != chunk.id)
  }

  @backups.put(id, Backup {
    ..backup,
    stage: :uploading(Upload { ..upload, last_active: now, wanted }),
  })
}

// Only `State.finish` makes one, so a change that returns it is the one that finished this upload.
pub type Receipt { pub readonly id: BackupId }

pub fn State.finish(edit self, id: BackupId) -> Receipt {
  claim if succeeds { @is_sound_after(old self) and @changes_only(old self, id) }
  claim if succeeds { result.id == id }

  // An upload that owes nothing becomes a snapshot with the same listing, which can be restored.
  claim succeeds == (old self).is_ready(id)
  claim if succeeds and (old @backups).row(id) is some(was) {
    identical(@backups.row(id), some(Backup { ..was, stage: :finished }))
      and identical(@pages, old @pages)
      and if (old self).is_valid() { @may_restore(was.owner, id) and @is_whole(id) }
  }

  (backup, upload) = @open_upload(id)
  if not upload.wanted.is_empty() { fail Refusal.bad_request }
  @backups.put(id, Backup { ..backup, stage: :finished })
  prove if (old self).is_valid() { @is_whole(id) } by { snapshots_are_whole(self, id) }
  Receipt { id }
}

// ## Restoring

// Someone else's backup looks the same as one that doesn't exist.
fn State.backup_of(self, owner: Str, id: BackupId) -> Backup {
  backup = @backups.get(id) else fail Refusal.missing
  if backup.owner != owner { fail Refusal.missing }
  backup
}

fn State.snapshot_of(self, owner: Str, id: BackupId) -> Backup {
  backup = @backup_of(owner, id)
  if backup.stage is not :finished { fail Refusal.unfinished }
  backup
}

// Returns the owner's snapshots, oldest first.
pub fn State.snapshots(self, owner: Str) -> List<(BackupId, Backup)> {
  claim every row in result {
    @may_restore(owner, row.0) and identical(@backups.row(row.0), some(row.1))
  }

  claim every id: BackupId {
    if @may_restore(owner, id) {
      any row in result { row.0 == id }
    }
  }

  @backups.all_with_key(it => it.owner, owner).to_list().filter(row => row.1.stage is :finished)
}

// Returns a page of a snapshot's listing, or none if the listing ends before it.
pub fn State.page(self, owner: Str, id: BackupId, number: Size) -> List<Entry>? {
  claim succeeds == @may_restore(owner, id)
  claim if not @is_owner(owner, id) { fails Refusal.missing }
  claim if succeeds and @is_valid() { result == @pages.row((id, number))?.entries }

  if number >= @snapshot_of(owner, id).page_count { return none }
  (@pages.get((id, number)) else panic("a snapshot has all of its pages")).entries
}

// Returns the bytes of a chunk that's in one of the snapshot's pages.
pub fn State.chunk_bytes(self, owner: Str, id: BackupId, chunk: ChunkId) -> List<u8> {
  claim succeeds == @may_restore(owner, id)
  claim if not @is_owner(owner, id) { fails Refusal.missing }
  claim if succeeds and @is_valid() { chunk.matches(result) }

  _ = @snapshot_of(owner, id)
  @pool.bytes_of(chunk) else panic("a snapshot holds all of its chunks")
}

// ## Deleting

// While a deleted backup still holds chunks, they look shared to the others that use them, whose
// figures would then be too low. So `report` and `delete` return none until that's over.
pub fn State.is_reclaiming(self) -> Bool { @deleted.size() > 0 }

pub data Listed { id: BackupId, backup: Backup, own_bytes: Int }
pub data Report { backups: List<Listed>, stored_bytes: Int }

// Returns the owner's backups, oldest first, with the space that deleting each would free.
pub fn State.report(self, owner: Str) -> Report? {
  claim (result is none) == @is_reclaiming()
  claim if result is some(report) {
    every listed in report.backups {
      @is_owner(owner, listed.id)
        and identical(@backups.row(listed.id), some(listed.backup))
        and listed.own_bytes == @pool.own_bytes(listed.id)
    }
  }

  // None is left out, and they're in the order of their ids, so none comes twice.
  claim if result is some(report) {
    every id: BackupId {
      if @is_owner(owner, id) {
        any listed in report.backups { listed.id == id }
      }
    }
  }

  claim if result is some(report) {
    every at in 1..report.backups.size { report.backups[at - 1].id < report.backups[at].id }
  }

  claim if result is some(report) and @is_valid() { report.stored_bytes == @pool.size_of_chunks() }

  if @is_reclaiming() { return none }

  var backups = List<Listed>()
  for (id, backup) in @backups.all_with_key(it => it.owner, owner).to_list() {
    backups.push(Listed { id, backup, own_bytes: @pool.own_bytes(id) })
  }

  Report { backups, stored_bytes: @pool.stored_bytes }
}

// Returns the lowest of these ids that isn't one of the owner's backups, if there is any.
pub fn State.lowest_missing(self, owner: Str, ids: [BackupId]) -> BackupId? {
  claim (result is none) == every id in ids { @is_owner(owner, id) }
  claim if result is some(lowest) {
    ids.has(lowest)
      and not @is_owner(owner, lowest)
      and every id in ids { id >= lowest or @is_owner(owner, id) }
  }

  ids.filter(id => not (@backups.get(id) is some(backup) and backup.owner == owner)).min()
}

// Returns the space that deleting just this backup would free, unless that isn't known yet.
pub fn State.own_bytes(self, id: BackupId) -> Int? {
  claim if result is some(bytes) { not @is_reclaiming() and bytes == @pool.own_bytes(id) }

  if @is_reclaiming() { none } else { @pool.own_bytes(id) }
}

pub fn State.chunks_after(self, previous: ChunkId?, count: Size) -> List<ChunkId> {
  @pool.chunks_after(previous, count)
}

// Returns those of the chunks that these backups use and no other does. It's exact even while a
// deleted backup still holds some.
pub fn State.used_only_by(self, ids: Set<BackupId>, chunks: [ChunkId]) -> List<ChunkId> {
  claim if @is_valid() and every id in ids { @backups.row(id) is not none } {
    every name: ChunkId {
      result.has(name) == (chunks.has(name) and @is_used_only_by(ids, name))
    }
  }

  deleted = @deleted.all().keys()
  chunks.filter(name => @pool.is_freed_by(name, ids, deleted))
}

// Deletes a snapshot or an upload, and returns the space that `reclaim_page` will free.
pub fn State.delete(edit self, owner: Str, id: BackupId) -> Int? {
  claim if (old self).is_owner(owner, id) { succeeds } else { fails Refusal.missing }
  claim @is_sound_after(old self) and @changes_only(old self, id)

  // The backup is gone if there's an answer. Otherwise nothing has changed.
  claim if succeeds and result is not none {
    @has_lost(old self, id)
  } else {
    identical(self, old self)
  }

  // The answer is the backup's own bytes, and no other deletion is under way to disturb that.
  claim if succeeds { (result is none) == (old self).is_reclaiming() }
  claim if succeeds and result is some(freed) {
    freed == (old @pool).own_bytes(id) and identical(@pool, old @pool) and @is_only_reclaiming(id)
  }

  _ = @backup_of(owner, id)
  if @is_reclaiming() { return none }

  @discard(id)
  @pool.own_bytes(id)
}

// Of the uploads with no connection, returns the one that has been silent longest, if that's too
// long.
pub fn State.abandoned_upload(self, now: Moment, connected: [BackupId]) -> BackupId? {
  claim if result is some(id) { @is_abandoned(id, now) and not connected.has(id) }
  claim if result is none {
    every id: BackupId { not @is_abandoned(id, now) or connected.has(id) }
  }

  // This is asked again for each upload that expires, so it mustn't list them all.
  for row in @backups.all_by(it => it.last_active).through(now - upload_lifetime) {
    invariant every id: BackupId {
      if @is_abandoned(id, now) { connected.has(id) or _rest.rows_left().has(id) }
    }

    if not connected.has(row.key()) { return row.key() }
  }

  none
}

pub fn State.delete_abandoned_upload(edit self, now: Moment, connected: [BackupId]) {
  claim @is_sound_after(old self)

  // It leaves alone every snapshot, and every upload that's connected or saved anything in the last
  // day.
  claim every id: BackupId {
    identical(@backups.row(id), (old @backups).row(id))
      or (@backups.row(id) is none and (old self).is_abandoned(id, now) and not connected.has(id))
  }

  // It waits its turn, so that it can't disturb what another deletion promised.
  claim if (old self).is_reclaiming() { identical(self, old self) }
  claim if not (old self).is_reclaiming()
      and (old self).abandoned_upload(now, connected) is some(id) {
    @has_lost(old self, id) and @is_only_reclaiming(id)
  }

  if not @is_reclaiming() and @abandoned_upload(now, connected) is some(id) { @discard(id) }
}

fn State.discard(edit self, id: BackupId) {
  claim @has_lost(old self, id)
  claim @is_sound_after(old self)

  backup = @backups.get(id) else panic("the caller found this backup")
  @backups.remove(id)
  @deleted.put(id, backup.page_count)
}

// Releases the chunks in the last page of a deleted backup, if there is one.
pub fn State.reclaim_page(edit self) {
  claim @is_sound_after(old self) and identical(@backups, old @backups)

  // Each step frees as much as it takes off the deleted backup's own bytes, and the last leaves it
  // none. So the steps together free what `delete` promised.
  claim every id: BackupId {
    if (old self).is_valid() and (old self).is_only_reclaiming(id) {
      @pool.stored_bytes - @pool.own_bytes(id) == old @pool.stored_bytes - (old @pool).own_bytes(id)
        and if @deleted.row(id) is none {
          @pool.own_bytes(id) == 0
        } else {
          @page_count(id) < (old self).page_count(id)
        }
    }
  }

  [(id, page_count)] = @deleted.all().limit(1).to_list() else return
  if page_count > 0 {
    page = @pages.get((id, page_count - 1)) else panic("pages are removed from the end")
    release_all(edit @pool, listing.chunks_in(page.entries), id)
    @pages.remove((id, page_count - 1))
  }

  if page_count > 1 { @deleted.put(id, page_count - 1) } else { @deleted.remove(id) }
  prove if (old self).is_valid() { @is_valid() }
  prove if (old self).is_valid() and page_count <= 1 { @pool.own_bytes(id) == 0 } by {
    prove every chunk: ChunkId { not @pool.is_held(chunk, id) }
    pool.nothing_held_is_nothing_owned(@pool, id)
  }
}

fn release_all(edit pool: Pool, chunks: [ChunkId], id: BackupId) {
  claim if (old pool).is_valid() { pool.is_valid() }
  claim if (old pool).is_valid() {
    pool.stored_bytes - pool.own_bytes(id) == old pool.stored_bytes - (old pool).own_bytes(id)
  }

  claim every chunk: ChunkId, holder: BackupId {
    pool.is_held(chunk, holder)
      == ((old pool).is_held(chunk, holder) and not (holder == id and chunks.has(chunk)))
  }

  for name in chunks { pool.release(name, id) }
}
