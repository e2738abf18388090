import random
import system { FakeDisk }

fn noise(size: Size, seed: u64) -> List<u8> {
  var rng = random.new(seed)
  List.filled_by(size, _ => u8(rng.below(256)))
}

// Cuts the bytes as a file.
fn chunks_of(bytes: [u8]) -> List<List<u8>> {
  io.save("file", bytes)
  var chunks = List<List<u8>>(), reader = io.reader("file")
  while next_chunk(edit reader) is some(piece) { chunks.push(piece.bytes) }
  chunks
}

with Fs, Disk, FileInfo, FileControl = FakeDisk.new()

test "a file's chunks add up to the file" {
  size = each(0, 1, min_chunk_size, min_chunk_size + 1, max_chunk_size, max_chunk_size + 1, 900_000)
  bytes = if each(true, false) { noise(size, 1) } else { List.filled(size, u8(0)) }
  chunks = chunks_of(bytes)
  expect chunks.join([]) == bytes
  expect chunks.all(piece => 1 <= piece.size <= max_chunk_size)
}

test "an insertion or a removal disturbs only nearby chunks" {
  bytes = noise(2 << 20, 2)
  before = chunks_of(bytes)
  expect 30 <= before.size <= 60

  at = each(0, 700_000, bytes.size - 100)
  (added, removed) = each((1, 0), (5_000, 0), (0, 100))
  after = chunks_of(concat([bytes[..at], noise(added, 3), bytes[at + removed..]]))
  expect 1 <= after.count(piece => not before.has(piece)) <= 2
}

// The sizes are from a separate version, in Python, that works out each window's checksum afresh.
test "the cuts stay where earlier releases made them" {
  text = List.filled_by(60_000, number => "{number}\n").join("")
  expect chunks_of(text).map(piece => piece.size)
    == [22303, 24535, 22754, 22199, 141315, 17313, 34619, 63852]
}
