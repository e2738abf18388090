// The stored chunks, and which backups hold each one. A chunk is stored for exactly as long as some
// backup holds it, so there's no separate collector for an upload to race with.
import server/store
import /share/chunk { Chunk, ChunkId, ChunkSize }
import /share/protocol { BackupId }

data Body { bytes: List<u8> }
data Hold {}

// Whose space a chunk counts toward. It's apart from the Body so that a hold doesn't rewrite that.
type Usage = only(holder: BackupId, size: ChunkSize) | shared

pub type Pool {
  bodies: store.Table<ChunkId, Body, store.OnDisk> = store.Table(),
  holds: store.Table<(ChunkId, BackupId), Hold, store.OnDisk> = store.Table(),
  usage: store.Table<ChunkId, Usage, store.OnDisk> = store.Table(),
  // The size of the chunks that only this backup holds. There's no row if that's 0.
  own_totals: store.Table<BackupId, Int> = store.Table(),
  pub readonly stored_bytes: Int = 0,
}

pub Pool is store.Tables

pub fn Pool.new() -> Pool { Pool {} }

// ## What always holds

pub spec fn Pool.is_held(self, chunk: ChunkId, backup: BackupId) -> Bool {
  @holds.row((chunk, backup)) is not none
}

pub spec fn Pool.is_stored(self, chunk: ChunkId) -> Bool { @bodies.row(chunk) is not none }

pub spec fn Pool.size_of_chunks(self) -> Int { @bodies.sum(body => body.bytes.size) }

spec fn Pool.has_other_holder(self, chunk: ChunkId, backup: BackupId) -> Bool {
  any other: BackupId { other != backup and @is_held(chunk, other) }
}

spec fn Pool.has_right_usage(self, chunk: ChunkId) -> Bool {
  match @usage.row(chunk) {
    none => every backup: BackupId { not @is_held(chunk, backup) }
    some(:only(holder, size)) => size == chunk.size
      and every backup: BackupId { @is_held(chunk, backup) == (backup == holder) }
    some(:shared) => every backup: BackupId { @has_other_holder(chunk, backup) }
  }
}

spec fn size_if_only(usage: Usage, backup: BackupId) -> Int {
  if usage is :only(holder, size) and holder == backup { size } else { 0 }
}

pub spec fn Pool.is_valid(self) -> Bool {
  opaque
  bodies_match_names = every chunk: ChunkId {
    if @bodies.row(chunk) is some(body) { chunk.matches(body.bytes) }
  }

  bodies_have_usage = every chunk: ChunkId { @is_stored(chunk) == (@usage.row(chunk) is not none) }
  usage_is_right = every chunk: ChunkId { @has_right_usage(chunk) }

  totals_add_up = every backup: BackupId {
    @own_bytes(backup) == @usage.sum(usage => size_if_only(usage, backup))
  }

  bodies_match_names
    and bodies_have_usage
    and usage_is_right
    and totals_add_up
    and @stored_bytes == @size_of_chunks()
}

pub proof fn stored_exactly_while_held(pool: Pool, chunk: ChunkId) {
  require pool.is_valid()
  claim pool.is_stored(chunk) == any backup: BackupId { pool.is_held(chunk, backup) }
}

// A stored chunk adds its size to a backup's own bytes if that backup alone holds it, and otherwise
// adds nothing.
pub proof fn own_bytes_are_exact(pool: Pool, backup: BackupId, chunk: ChunkId) {
  require pool.is_valid()
  claim pool.own_bytes(backup) == pool.usage.sum(usage => size_if_only(usage, backup))
  claim (pool.usage.row(chunk) is not none) == pool.is_stored(chunk)
  claim if pool.usage.row(chunk) is some(usage) {
    is_its_own = pool.is_held(chunk, backup) and not pool.has_other_holder(chunk, backup)
    size_if_only(usage, backup) == if is_its_own { chunk.size } else { 0 }
  }
}

pub proof fn nothing_held_is_nothing_owned(pool: Pool, backup: BackupId) {
  require pool.is_valid(), every chunk: ChunkId { not pool.is_held(chunk, backup) }
  claim pool.own_bytes(backup) == 0

  sum_of_zeros(pool.usage, backup)
}

// So taking a chunk's size off a total can't overflow, and no promise is for less than nothing.
pub proof fn totals_are_not_negative(pool: Pool, backup: BackupId) {
  require pool.is_valid()
  claim pool.stored_bytes >= 0 and pool.own_bytes(backup) >= 0
}

proof fn sum_of_zeros(rows: store.Table<ChunkId, Usage, store.OnDisk>, backup: BackupId) {
  require every chunk: ChunkId {
    if rows.row(chunk) is some(usage) { size_if_only(usage, backup) == 0 }
  }

  claim rows.sum(usage => size_if_only(usage, backup)) == 0

  prove every entry in rows.contents().entry_list() {
    identical(rows.row(entry.key), some(entry.value))
  }

  unfold rows.sum(usage => size_if_only(usage, backup)) 3
}

// ## Reading

pub fn Pool.bytes_of(self, chunk: ChunkId) -> List<u8>? {
  claim (result is not none) == @is_stored(chunk)
  claim if @is_valid() and result is some(bytes) { chunk.matches(bytes) }

  @bodies.get(chunk)?.bytes
}

// The bytes that would be freed if this backup released all of its chunks.
pub fn Pool.own_bytes(self, backup: BackupId) -> Int { @own_totals.get(backup) else 0 }

// Returns the next few stored chunks, in the order of their names.
pub fn Pool.chunks_after(self, previous: ChunkId?, count: Size) -> List<ChunkId> {
  @usage.all().after(previous).limit(count).keys()
}

// Whether one of the `named` backups holds the chunk, and any other holder is already `deleted`.
pub fn Pool.is_freed_by(self, chunk: ChunkId, named: Set<BackupId>, deleted: [BackupId]) -> Bool {
  claim result
    == (any holder: BackupId { @is_held(chunk, holder) and named.has(holder) }
      and every holder: BackupId {
        if @is_held(chunk, holder) { named.has(holder) or deleted.has(holder) }
      })

  var is_named = false
  for row in @holds.all().under(chunk) {
    invariant if is_named {
      any seen: BackupId { @is_held(chunk, seen) and named.has(seen) }
    }

    invariant every seen: BackupId {
      if @is_held(chunk, seen) and not _rest.rows_left().has((chunk, seen)) {
        if named.has(seen) { is_named } else { deleted.has(seen) }
      }
    }

    (held, holder) = row.key()
    if held != chunk { panic("a walk stays under its prefix") }
    if named.has(holder) { is_named = true } else if not deleted.has(holder) { return false }
  }

  is_named
}

// ## Holding and releasing

// Has the backup hold a chunk, and returns false if the chunk isn't stored. A backup holds a chunk
// once, however often it asks.
pub fn Pool.hold(edit self, chunk: ChunkId, backup: BackupId) -> Bool {
  claim if (old self).is_valid() { @is_valid() and result == (old self).is_stored(chunk) }
  claim every other: ChunkId { @is_stored(other) == (old self).is_stored(other) }
  claim every other: ChunkId, holder: BackupId {
    @is_held(other, holder)
      == ((old self).is_held(other, holder) or (result and other == chunk and holder == backup))
  }

  usage = @usage.get(chunk) else return false
  @holds.put((chunk, backup), Hold {})
  if usage is :only(holder, size) and holder != backup {
    @usage.put(chunk, :shared)
    @add_own_bytes(holder, -size)
  }

  prove if (old self).has_right_usage(chunk) { @has_right_usage(chunk) }
  prove every other: ChunkId {
    if other != chunk and (old self).has_right_usage(other) { @has_right_usage(other) }
  }

  true
}

// Has the backup hold a chunk, which is stored unless another upload got there first.
pub fn Pool.store(edit self, chunk: Chunk, backup: BackupId) {
  claim if (old self).is_valid() { @is_valid() }
  claim every other: ChunkId, holder: BackupId {
    @is_held(other, holder)
      == ((old self).is_held(other, holder) or (other == chunk.id and holder == backup))
  }

  if @hold(chunk.id, backup) { return }

  @bodies.put(chunk.id, Body { bytes: chunk.bytes })
  @holds.put((chunk.id, backup), Hold {})
  @usage.put(chunk.id, :only(backup, chunk.id.size))
  @add_own_bytes(backup, chunk.id.size)
  @stored_bytes += chunk.id.size
}

// Ends the backup's hold on a chunk, if it has one, and reclaims the chunk if that was the last.
pub fn Pool.release(edit self, chunk: ChunkId, backup: BackupId) {
  claim if (old self).is_valid() { @is_valid() }
  claim every other: ChunkId, holder: BackupId {
    @is_held(other, holder)
      == ((old self).is_held(other, holder) and not (other == chunk and holder == backup))
  }

  // What's freed comes off the backup's own bytes, and nothing else does.
  claim if (old self).is_valid() {
    @stored_bytes - @own_bytes(backup) == old @stored_bytes - (old self).own_bytes(backup)
  }

  if not @holds.has((chunk, backup)) { return }

  @holds.remove((chunk, backup))
  match @first_two_holders(chunk) {
    [] => {
      @bodies.remove(chunk)
      @usage.remove(chunk)
      @add_own_bytes(backup, -chunk.size)
      @stored_bytes -= chunk.size
    }
    [holder] => {
      @usage.put(chunk, :only(holder, chunk.size))
      @add_own_bytes(holder, chunk.size)
    }
    else => {}
  }

  prove if (old self).has_right_usage(chunk) { @has_right_usage(chunk) }
  prove every other: ChunkId {
    if other != chunk and (old self).has_right_usage(other) { @has_right_usage(other) }
  }
}

fn Pool.first_two_holders(self, chunk: ChunkId) -> List<BackupId> {
  claim every holder in result { @is_held(chunk, holder) }
  claim if result.size >= 2 { result[0] != result[1] }
  claim every holder: BackupId {
    if result.size < 2 and @is_held(chunk, holder) { result.has(holder) }
  }

  keys = @holds.all().under(chunk).limit(2).keys()
  if keys.any(key => key.0 != chunk) { panic("a walk stays under its prefix") }
  keys.map(key => key.1)
}

fn Pool.add_own_bytes(edit self, backup: BackupId, change: Int) {
  total = @own_bytes(backup) + change
  if total == 0 { @own_totals.remove(backup) } else { @own_totals.put(backup, total) }
}
