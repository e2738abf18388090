// Cuts a file wherever a rolling checksum hits a pattern. The checksum covers only the latest 64
// bytes, so the cuts move along with the data when bytes are inserted or removed.
//
// Careful: after any change to where the cuts fall, every laptop would send everything again.
import io
import sha256
import /share/chunk { max_chunk_size }

pub const min_chunk_size = 16 << 10

// Each step shifts the checksum left by a bit, so a byte has dropped out of it 64 steps later.
const window_size = 64

// A cut is made where this many of the checksum's top bits are 0, for chunks of about 48 KiB.
const pattern_bits = 15

// A random-looking number for each value of a byte.
const gear: List<u64> =
  List.filled_by(256, byte => sha256.sha256([u8(byte)]).be64(0) else panic("a hash has 32 bytes"))

// Returns the size of the first chunk of `bytes`, which has to be all that's left of the file or at
// least `max_chunk_size` of it.
pub fn first_cut(bytes: [u8]) -> Size {
  claim result <= min(bytes.size, max_chunk_size)
  claim result >= min(bytes.size, min_chunk_size)

  limit = min(bytes.size, max_chunk_size)
  var checksum: u64 = 0
  for at in min_chunk_size - window_size..limit {
    checksum = (checksum <<% 1) +% gear[bytes[at]]
    if (checksum >> (64 - pattern_bits)) == 0 and at + 1 >= min_chunk_size { return at + 1 }
  }

  limit
}

// Passes each of the file's chunks to `add`, in order. An empty file has none.
pub fn cut_file<E>(file: io.File, add: fn([u8]) fails E | io.Error) fails E | io.Error {
  var reader = file.reader()
  while reader.fill(max_chunk_size) > 0 {
    size = first_cut(reader.buffered())
    add(reader.buffered()[..size])
    reader.skip(size)
  }
}
