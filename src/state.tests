const now = Moment.epoch()

fn chunk_of(text: Str) -> Chunk {
  chunk.verify(ChunkId.of(text), copy text.bytes) else panic("bytes match their own name")
}

fn file_of(path: Str, pieces: [Str]) -> List<Entry> {
  var entries: List<Entry> = [:file(listing.Item { path: copy path.bytes, mode: 0o644 })]
  for piece in pieces { entries.push(:chunk(ChunkId.of(piece))) }
  entries
}

test "an upload can't go on or finish until it has sent what it was asked for" {
  var state = State {}
  id = state.begin("ann", "home", now)
  expect state.add_page(id, file_of("a", ["one", "two"]), now).size == 2
  state.receive(id, [chunk_of("two")], now)
  expect state.finish(id) fails Refusal.bad_request
  expect state.add_page(id, file_of("b", []), now) fails Refusal.bad_request
  expect state.receive(id, [chunk_of("three")], now) fails Refusal.bad_chunk

  state.receive(id, [chunk_of("one")], now)
  state.finish(id)
  expect state.add_page(id, file_of("b", []), now) fails Refusal.missing
}

test "one laptop can't use up another's quota of backups" {
  var state = State {}
  for id in 1..=max_backups_per_owner { expect state.begin("ann", "home", now) == id }

  expect state.begin("ann", "home", now) fails Refusal.too_many
  expect state.begin("bo", "home", now) == max_backups_per_owner + 1
}

test "no figure is given until a deleted backup has released all of its chunks" {
  var state = State {}
  for id in 1..=2 {
    expect state.begin("ann", "home", now) == id
    for piece in ["one", "three"] {
      if state.add_page(id, file_of(piece, [piece]), now).size == 1 {
        state.receive(id, [chunk_of(piece)], now)
      }
    }

    state.finish(id)
  }

  expect state.delete("ann", 1) == 0
  for _ in 0..2 {
    expect state.report("ann") is none
    expect state.delete("ann", 2) is none
    state.reclaim_page()
  }

  expect state.delete("ann", 2) == 8
}
