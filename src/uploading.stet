// Takes an upload, from its BEGIN to its FINISH.
import server/listener { Connection }
import server/saved_state
import server/store
import /share/chunk { Chunk, ChunkId }
import /share/listing { Entry }
import /share/protocol { BackupId, EntryCount, Label, Refusal }
import ./connected { Connected }
import ./room
import ./state { change, database, Receipt, State }
import ./wire { read_request, read_text_line }

// Chunks are saved in batches of about this many bytes, which share a sync.
pub const batch_size = 4 << 20

// Only this connection can add to the upload, so a request whose reply was lost can't be repeated.
pub fn upload(edit connection: Connection, owner: Str, label: Label) {
  claim before State.rules(was, next, _) {
    every lost: BackupId { not next.has_lost(was, lost) }
  }

  // It adds only to the upload that it began, and finishes only that one.
  claim before State.add_page(_, backup, _, _) { State.begin returned backup }
  claim before State.receive(_, backup, _, _) { State.begin returned backup }
  claim before finish(backup) { State.begin returned backup }

  // FINISH gets no reply until the store has saved the snapshot.
  claim before Connection.send(_, _) {
    if last read_request returned :finish { finish returned _ }
  }

  // Each chunk of a new snapshot was seen to match its name since the upload began, whether its
  // bytes came from the laptop or from the store.
  claim before finish(_) { has_verified_every_page() }

  id = room.change_when_free((state, tx) => state.begin(owner, label, tx.now))
  _attachment = Connected.add(id)
  connection.send("OK {id}\n")
  loop {
    invariant has_verified_every_page()

    match read_request(edit connection) {
      :add(count) => {
        entries = read_page(edit connection, count)
        add_page(edit connection, id, entries)
      }
      :finish => break
      else => fail Refusal.bad_request
    }
  }

  finish(id)
  connection.send("OK\n")
}

spec fn has_verified_every_page() -> Bool {
  every read_page returned entries { has_verified(entries) }
}

spec fn has_verified(entries: [Entry]) -> Bool {
  every name: ChunkId {
    if entries.has(:chunk(name)) { is_verified(name) }
  }
}

spec fn is_verified(name: ChunkId) -> Bool { chunk.verify(name) returned some(_) }

fn finish(id: BackupId) {
  claim if succeeds { State.finish(id: id) returned _ }
  claim if succeeds { last change returned _ }

  // The change that was saved is the one that finished the upload, since it gave back the receipt.
  claim if succeeds {
    any saved_state.Database<State>.change<Receipt>(_, _) returned receipt {
      State.finish(id: id) returned receipt and receipt.id == id
    }
  }

  _ = room.change_when_free((state, _) => state.finish(id))
}

fn read_page(edit connection: Connection, count: EntryCount) -> List<Entry> {
  var entries = List<Entry>()
  for _ in 0..count {
    line = read_text_line(edit connection, listing.max_entry_line_size)
    entry = listing.parse_entry(line) else fail Refusal.bad_listing
    if entry.item() is some(item) and listing.has_long_name(item.path) { fail Refusal.bad_listing }
    entries.push(entry)
  }

  entries
}

fn add_page(edit connection: Connection, id: BackupId, entries: [Entry]) {
  claim if succeeds { has_verified(entries) }

  wanted = room.change_when_free((state, tx) => state.add_page(id, entries, tx.now))
  read_back(id, listing.chunks_in(entries), except: wanted)
  connection.send("NEED {wanted.size}\n" + wanted.map(name => Entry.chunk(name).line()).join(""))
  receive_chunks(edit connection, id, wanted)
  connection.send("OK\n")
}

// Checks the chunks that an upload won't be asked for. It reads one at a time, and outside any
// change, so that it takes little memory and holds up no other laptop.
fn read_back(id: BackupId, listed: [ChunkId], except: [ChunkId]) {
  claim if succeeds {
    every name in listed { except.has(name) or is_verified(name) }
  }

  for at, name in listed {
    if except.has(name) or listed[..at].has(name) { continue }
    store.read_state(database.state(), state => state.check_chunk(id, name))
  }
}

fn receive_chunks(edit connection: Connection, id: BackupId, wanted: [ChunkId]) {
  claim if succeeds {
    every name in wanted { is_verified(name) }
  }

  var batch = List<Chunk>(), batched_bytes = 0
  for index, name in wanted {
    batch.push(chunk.verify(name, connection.read_exact(name.size)) else fail Refusal.bad_chunk)
    batched_bytes += name.size
    if batched_bytes >= batch_size or index == wanted.size - 1 {
      room.change_when_free((state, tx) => state.receive(id, batch, tx.now))
      batch.clear()
      batched_bytes = 0
    }
  }
}
