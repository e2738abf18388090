// The stored chunks, and which backups hold each one. A chunk is stored for exactly as long as some
// backup holds it, so there's no separate collector for an upload to race with.
import server/store
import /share/chunk { Chunk, ChunkId, ChunkSize }
import /share/protocol { BackupId }

data Body { bytes: List<u8> }
data Hold {}

// A summary of a chunk's holds. It's apart from the Body so that a new hold doesn't rewrite that.
type Usage = only(holder: BackupId, size: ChunkSize) | shared(holders: Int)

pub type Pool {
  bodies: store.Table<ChunkId, Body, store.OnDisk> = store.Table(),
  holds: store.Table<(ChunkId, BackupId), Hold, store.OnDisk> = store.Table(),
  usage: store.Table<ChunkId, Usage, store.OnDisk> = store.Table(),
  // The size of the chunks that only this backup holds. There's no row if that's 0.
  own_totals: store.Table<BackupId, Int> = store.Table(),
  pub readonly stored_bytes: Int = 0,
}

pub Pool is store.Tables

pub fn Pool.new() -> Pool { Pool {} }

pub fn Pool.bytes_of(self, chunk: ChunkId) -> List<u8>? { @bodies.get(chunk)?.bytes }

// The bytes that would be freed if this backup released all of its chunks.
pub fn Pool.own_bytes(self, backup: BackupId) -> Int { @own_totals.get(backup) else 0 }

// Has the backup hold a chunk, and returns false if the chunk isn't stored. A backup holds a chunk
// once, however often it asks.
pub fn Pool.hold(edit self, chunk: ChunkId, backup: BackupId) -> Bool {
  usage = @usage.get(chunk) else return false
  if @holds.has((chunk, backup)) { return true }

  @holds.put((chunk, backup), Hold {})
  match usage {
    :only(holder, size) => {
      @add_own_bytes(holder, -size)
      @usage.put(chunk, :shared(2))
    }
    :shared(holders) => @usage.put(chunk, :shared(holders + 1))
  }

  true
}

// Has the backup hold a chunk, which is stored unless another upload got there first.
pub fn Pool.store(edit self, chunk: Chunk, backup: BackupId) {
  if @hold(chunk.id, backup) { return }

  @bodies.put(chunk.id, Body { bytes: chunk.bytes })
  @holds.put((chunk.id, backup), Hold {})
  @usage.put(chunk.id, :only(backup, chunk.id.size))
  @add_own_bytes(backup, chunk.id.size)
  @stored_bytes += chunk.id.size
}

// Ends the backup's hold on a chunk, if it has one, and reclaims the chunk if that was the last.
pub fn Pool.release(edit self, chunk: ChunkId, backup: BackupId) {
  if not @holds.has((chunk, backup)) { return }

  @holds.remove((chunk, backup))
  match @usage.get(chunk) else panic("a held chunk is stored") {
    :only(holder, size) => {
      @bodies.remove(chunk)
      @usage.remove(chunk)
      @add_own_bytes(holder, -size)
      @stored_bytes -= size
    }
    :shared(2) => {
      [(_, holder)] = @holds.all().under(chunk).keys() else panic("one of two holds is left")
      @usage.put(chunk, :only(holder, chunk.size))
      @add_own_bytes(holder, chunk.size)
    }
    :shared(holders) => @usage.put(chunk, :shared(holders - 1))
  }
}

fn Pool.add_own_bytes(edit self, backup: BackupId, change: Int) {
  total = @own_bytes(backup) + change
  if total == 0 { @own_totals.remove(backup) } else { @own_totals.put(backup, total) }
}
