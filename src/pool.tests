type Backup = Int where 1 <= it <= 4
type Piece = Int where 0 <= it <= 2
type Step = hold(Piece, Backup) | store(Piece, Backup) | release(Piece, Backup)

// The sizes are 1, 10 and 100, so a total shows which pieces it counted.
fn chunk_of(piece: Piece) -> Chunk {
  bytes = List.filled(Int(10).pow(piece), u8('x'))
  chunk.verify(ChunkId.of(bytes), bytes) else panic("bytes match their own name")
}

test "a pool agrees with a plain list of each piece's holders" (steps: List<Step>) {
  var pool = Pool(), holders = List.filled(3, Set<Int>())
  for step in steps {
    match step {
      :hold(piece, backup) => {
        is_stored = not holders[piece].is_empty()
        expect pool.hold(chunk_of(piece).id, backup) == is_stored
        if is_stored { holders[piece].add(backup) }
      }
      :store(piece, backup) => {
        pool.store(chunk_of(piece), backup)
        holders[piece].add(backup)
      }
      :release(piece, backup) => {
        pool.release(chunk_of(piece).id, backup)
        holders[piece].swap_remove(backup)
      }
    }

    var own_bytes = List.filled(5, 0), stored_bytes = 0
    for piece in 0..3 {
      sent = chunk_of(piece)
      expect pool.bytes_of(sent.id) == if holders[piece].is_empty() { none } else { sent.bytes }
      if not holders[piece].is_empty() { stored_bytes += sent.bytes.size }
      if holders[piece].keys() is [holder] { own_bytes[holder] += sent.bytes.size }
    }

    expect pool.stored_bytes == stored_bytes
    for backup in 1..=4 { expect pool.own_bytes(backup) == own_bytes[backup] }
  }
}
