// A chunk is a piece of a file, and is named by its contents.
import codec
import sha256

pub const max_chunk_size = 256 << 10

pub type ChunkSize = Int where 1 <= it <= max_chunk_size

// The size is part of the name, so a caller who lies about it names a chunk that can't be sent.
pub data ChunkId { hash: [u8; 32], size: ChunkSize }
pub ChunkId is Ordered

pub fn ChunkId.of(bytes: [u8]) -> ChunkId {
  require 1 <= bytes.size <= max_chunk_size

  ChunkId { hash: sha256.sha256(bytes), size: bytes.size }
}

pub fn ChunkId.matches(self, bytes: [u8]) -> Bool {
  bytes.size == @size and sha256.sha256(bytes) == @hash
}

pub fn ChunkId.text(self) -> Text { "{codec.hex(@hash)} {@size}" }

pub fn parse_id(hash: Str, size: Str) -> ChunkId? {
  digest = try codec.from_hex(hash)
  if digest.size != 32 { return none }

  var array: [u8; 32] = [0; 32]
  for at, byte in digest { array[at] = byte }
  ChunkId { hash: array, size: try ChunkSize.of(try size.to_u64()) }
}

// Bytes that have been checked against their name.
pub type Chunk { pub readonly id: ChunkId, pub readonly bytes: List<u8> }
  claim @id.matches(@bytes)

pub fn Chunk.of(take bytes: List<u8>) -> Chunk {
  require 1 <= bytes.size <= max_chunk_size
  claim result.bytes == old bytes

  Chunk { id: ChunkId.of(bytes), bytes }
}

pub fn verify(id: ChunkId, take bytes: List<u8>) -> Chunk? {
  claim (result is not none) == id.matches(bytes)

  if id.matches(bytes) { Chunk { id, bytes } } else { none }
}

// This is the first example in FIPS 180.
expect ChunkId.of("abc").text()
  == "ba7816bf8f01cfea414140de5dae2223b00361a396177a9cb410ff61f20015ad 3"

test "a name matches only its own bytes, at its own size" {
  id = ChunkId.of("abc")
  expect id.matches("abc")
  expect not id.matches(each("abd", "ab", "abcd", ""))
  expect not ChunkId { ..id, size: 4 }.matches("abc")
}
