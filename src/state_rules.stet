// What always holds of the saved state, in terms that only proofs use.
part of state

spec fn State.page_count(self, id: BackupId) -> Int {
  @backups.row(id)?.page_count else @deleted.row(id) else 0
}

spec fn State.page_lists(self, id: BackupId, number: Int, chunk: ChunkId) -> Bool {
  @pages.row((id, number)) is some(page) and page.entries.has(:chunk(chunk))
}

spec fn State.lists(self, id: BackupId, chunk: ChunkId) -> Bool {
  any number: Int { @page_lists(id, number, chunk) }
}

spec fn State.upload(self, id: BackupId) -> Upload? {
  if @backups.row(id)?.stage is some(:uploading(upload)) { upload } else { none }
}

// Whether the backup is an upload that has sent all that it was asked for.
spec fn State.is_ready(self, id: BackupId) -> Bool {
  @upload(id) is some(upload) and upload.wanted.is_empty()
}

spec fn State.position(self, id: BackupId) -> Position { @upload(id)?.position else :start }

spec fn has_no_repeats(names: [ChunkId]) -> Bool {
  every at, name in names { not names[..at].has(name) }
}

spec fn includes(chunks: [Chunk], name: ChunkId) -> Bool {
  any chunk in chunks { chunk.id == name }
}

// Whether the backup is an upload that was asked for this chunk, and hasn't sent it yet.
spec fn State.owes(self, id: BackupId, chunk: ChunkId) -> Bool {
  @upload(id) is some(upload) and upload.wanted.has(chunk)
}

spec fn State.relies_on(self, id: BackupId, chunk: ChunkId) -> Bool {
  @backups.row(id) is not none and @lists(id, chunk) and not @owes(id, chunk)
}

spec fn State.is_used_only_by(self, ids: Set<BackupId>, chunk: ChunkId) -> Bool {
  is_used = any id: BackupId { @relies_on(id, chunk) }
  is_used and every id: BackupId {
    if @relies_on(id, chunk) { ids.has(id) }
  }
}

spec fn State.has_valid_ids(self) -> Bool {
  every id: BackupId {
    (@backups.row(id) is none or @deleted.row(id) is none)
      and if id >= @next_id { @backups.row(id) is none and @deleted.row(id) is none }
  }
}

spec fn State.has_all_pages(self) -> Bool {
  every id: BackupId, number: Int {
    (@pages.row((id, number)) is not none) == (0 <= number < @page_count(id))
  }
}

spec fn State.holds_what_it_lists(self) -> Bool {
  every id: BackupId, number: Int, chunk: ChunkId {
    if @backups.row(id) is not none and @page_lists(id, number, chunk) {
      @pool.is_held(chunk, id) != @owes(id, chunk)
    }
  }
}

spec fn State.lists_what_it_holds(self) -> Bool {
  every id: BackupId, chunk: ChunkId {
    if @pool.is_held(chunk, id) or @owes(id, chunk) { @lists(id, chunk) }
  }
}

spec fn State.is_valid(self) -> Bool {
  @pool.is_valid()
    and @has_valid_ids()
    and @has_all_pages()
    and @holds_what_it_lists()
    and @lists_what_it_holds()
}

// Until a backup is deleted, it never loses a page or a chunk, and a snapshot doesn't change at
// all.
spec fn State.keeps_backups_of(self, before: State) -> Bool {
  keeps_listings = every id: BackupId {
    if before.backups.row(id) is some(was) and @backups.row(id) is some(backup) {
      backup.owner == was.owner
        and (was.stage is not :finished or identical(backup, was))
        and every number in 0..was.page_count {
          identical(@pages.row((id, number)), before.pages.row((id, number)))
        }
    }
  }

  keeps_chunks = every id: BackupId, chunk: ChunkId {
    if @backups.row(id) is not none and before.pool.is_held(chunk, id) { @pool.is_held(chunk, id) }
  }

  keeps_listings and keeps_chunks
}

spec fn State.is_sound_after(self, before: State) -> Bool {
  if before.is_valid() { @is_valid() and @keeps_backups_of(before) }
}

// Every other snapshot and upload is still there, just as it was.
spec fn State.changes_only(self, before: State, id: BackupId) -> Bool {
  every other: BackupId {
    if other != id { identical(@backups.row(other), before.backups.row(other)) }
  }
}

pub spec fn State.has_lost(self, before: State, id: BackupId) -> Bool {
  before.backups.row(id) is not none and @backups.row(id) is none
}

spec fn State.last_active(self, id: BackupId) -> Moment? { @upload(id)?.last_active }

// The day is written out, so that a change to `upload_lifetime` can't go unnoticed.
pub spec fn State.is_abandoned(self, id: BackupId, now: Moment) -> Bool {
  @last_active(id) is some(time) and time <= now - 24h
}

// No upload is made to look older than it is.
spec fn State.keeps_time(self, before: State, now: Moment) -> Bool {
  every id: BackupId {
    if @last_active(id) is some(time) { time == now or before.last_active(id) == time }
  }
}

spec fn State.is_owner(self, owner: Str, id: BackupId) -> Bool {
  @backups.row(id) is some(backup) and backup.owner == owner
}

spec fn State.may_restore(self, owner: Str, id: BackupId) -> Bool {
  @is_owner(owner, id) and @backups.row(id)?.stage is some(:finished)
}

spec fn State.backups_of(self, owner: Str) -> SpecMap<BackupId, Backup> {
  @backups.rows_with(it => it.owner, owner)
}

// Whether all that a restore reads is there: each page, and each chunk that's in one.
spec fn State.is_whole(self, id: BackupId) -> Bool {
  has_pages = every number in 0..@page_count(id) { @pages.row((id, number)) is not none }
  has_chunks = every chunk: ChunkId {
    if @lists(id, chunk) { @pool.is_stored(chunk) }
  }

  has_pages and has_chunks
}

spec fn State.is_only_reclaiming(self, id: BackupId) -> Bool {
  every other: BackupId { (@deleted.row(other) is not none) == (other == id) }
}

// A deletion begins only when no other is under way, as `State.reclaim_page`'s promise assumes.
spec fn State.deletes_in_turn(self, before: State) -> Bool {
  every id: BackupId {
    if before.deleted.row(id) is none and @deleted.row(id) is not none {
      not before.is_reclaiming() and @is_only_reclaiming(id)
    }
  }
}

// ## What follows

pub proof fn new_state_is_valid() { claim State {}.is_valid() }

// No snapshot or open upload is ever without a chunk that it listed, unless it has yet to send it.
pub proof fn no_chunk_is_lost(state: State, id: BackupId, chunk: ChunkId) {
  require state.is_valid(), state.backups.row(id) is not none
  claim if state.lists(id, chunk) and not state.owes(id, chunk) { state.pool.is_stored(chunk) }

  // The backup holds the chunk, and a chunk that's held is stored.
  pool.stored_exactly_while_held(state.pool, chunk)
}

// So neither `State.page` nor `State.chunk_bytes` can find a part of a snapshot missing.
pub proof fn snapshots_are_whole(state: State, id: BackupId) {
  require state.is_valid(), state.backups.row(id)?.stage is some(:finished)
  claim state.is_whole(id)
}

// Once reclaiming is over, a chunk's holders are just the backups that use it. With
// `pool.own_bytes_are_exact`, that makes each promise the size of the chunks that only one uses.
pub proof fn holders_are_users(state: State, id: BackupId, chunk: ChunkId) {
  require state.is_valid(), not state.is_reclaiming()
  claim state.pool.is_held(chunk, id)
    == (state.backups.row(id) is not none and state.lists(id, chunk) and not state.owes(id, chunk))
}
