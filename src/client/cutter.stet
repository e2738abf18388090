// Cuts a file wherever a rolling checksum hits a pattern. The checksum covers only the latest 64
// bytes, so the cuts move along with the data when bytes are inserted or removed.
//
// Careful: after any change to where the cuts fall, every laptop would send everything again.
import io
import sha256
import system
import /share/chunk { Chunk, max_chunk_size }

pub const min_chunk_size = 16 << 10

// Each step shifts the checksum left by a bit, so a byte has dropped out of it 64 steps later.
const window_size = 64

// A cut is made where this many of the checksum's top bits are 0, for chunks of about 48 KiB.
const pattern_bits = 15

// A random-looking number for each value of a byte.
const gear: List<u64> =
  List.filled_by(256, byte => sha256.sha256([u8(byte)]).be64(0) else panic("a hash has 32 bytes"))

// Returns the size of the first chunk of `bytes`, which has to be all that's left of the file or at
// least `max_chunk_size` of it.
pub fn first_cut(bytes: [u8]) -> Size {
  claim result <= min(bytes.size, max_chunk_size)
  claim result >= min(bytes.size, min_chunk_size)

  limit = min(bytes.size, max_chunk_size)
  var checksum: u64 = 0
  for at in min_chunk_size - window_size..limit {
    checksum = (checksum <<% 1) +% gear[bytes[at]]
    if (checksum >> (64 - pattern_bits)) == 0 and at + 1 >= min_chunk_size { return at + 1 }
  }

  limit
}

// Takes the next chunk from a file, or returns none at its end. An empty file has no chunks.
pub fn next_chunk(edit reader: io.Reader) -> Chunk? {
  claim never uses files except [files.read]
  claim reader.name == old reader.name and reader.end == old reader.end

  // If the file stays as it is, each chunk is the bytes from where the one before it ended.
  claim every contents: List<u8> {
    if succeeds and reader.end == system.no_limit and io.holds(reader.name, contents) {
      match result {
        some(piece) => reader.position() == (old reader).position() + piece.id.size
          and appears_at(contents, piece.bytes, (old reader).position())
        none => (old reader).position() >= contents.size
      }
    }
  }

  if reader.fill(max_chunk_size) == 0 { return none }
  piece = Chunk.of(copy reader.buffered()[..first_cut(reader.buffered())])
  reader.skip(piece.id.size)
  piece
}
