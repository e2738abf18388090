import sim
import server/rules
import server/saved_state_disk
import server/scenarios { checkpoint, run_command, start, wait, write_bytes }
import ./main as server

const now = Moment.epoch()

fn chunk_of(text: Str) -> Chunk {
  chunk.verify(ChunkId.of(text), copy text.bytes) else panic("bytes match their own name")
}

fn file_of(path: Str, pieces: [Str]) -> List<Entry> {
  var entries: List<Entry> = [:file(listing.Item { path: copy path.bytes, mode: 0o644 })]
  for piece in pieces { entries.push(:chunk(ChunkId.of(piece))) }
  entries
}

test "an upload can't go on or finish until it has sent what it was asked for" {
  var state = State {}
  id = state.begin("ann", "home", now)
  expect state.add_page(id, file_of("a", ["one", "two"]), now).size == 2
  state.receive(id, [chunk_of("two")], now)
  expect state.finish(id) fails Refusal.bad_request
  expect state.add_page(id, file_of("b", []), now) fails Refusal.bad_request
  expect state.receive(id, [chunk_of("three")], now) fails Refusal.bad_chunk

  state.receive(id, [chunk_of("one")], now)
  _ = state.finish(id)
  expect state.add_page(id, file_of("b", []), now) fails Refusal.missing
}

test "a chunk that went with its deleted upload isn't taken for damage" {
  var state = State {}
  id = state.begin("ann", "home", now)
  _ = state.add_page(id, file_of("a", ["one"]), now)
  state.receive(id, [chunk_of("one")], now)
  state.check_chunk(id, ChunkId.of("one"))

  expect state.delete("ann", id) == 3
  state.reclaim_page()
  expect state.check_chunk(id, ChunkId.of("one")) fails Refusal.missing
}

test "one laptop can't use up another's quota of backups" {
  var state = State {}
  for id in 1..=max_backups_per_owner { expect state.begin("ann", "home", now) == id }

  expect state.begin("ann", "home", now) fails Refusal.too_many
  expect state.begin("bo", "home", now) == max_backups_per_owner + 1
}

test "no figure is given until a deleted backup has released all of its chunks" {
  var state = State {}
  for id in 1..=2 {
    expect state.begin("ann", "home", now) == id
    for piece in ["one", "three"] {
      if state.add_page(id, file_of(piece, [piece]), now).size == 1 {
        state.receive(id, [chunk_of(piece)], now)
      }
    }

    _ = state.finish(id)
  }

  expect state.delete("ann", 1) == 0
  for _ in 0..2 {
    expect state.report("ann") is none
    expect state.delete("ann", 2) is none
    state.reclaim_page()
  }

  expect state.delete("ann", 2) == 8
}

test "an abandoned upload isn't deleted during another deletion" {
  var state = State {}
  for id in 1..=2 { expect state.begin("ann", "home", now) == id }
  later = now + upload_lifetime

  expect state.delete("ann", 2) == 0
  state.delete_abandoned_upload(later, [])
  expect state.abandoned_upload(later, []) == 1

  state.reclaim_page()
  state.delete_abandoned_upload(later, [])
  expect state.abandoned_upload(later, []) is none
}

test "an upload expires a whole day after it last saved anything, and takes no other with it" {
  var state = State {}
  for id in 1..=3 { expect state.begin("ann", "home", now) == id }
  _ = state.add_page(2, file_of("a", ["one"]), now + 1h)
  _ = state.add_page(3, file_of("a", ["two"]), now + 1h)
  state.receive(3, [chunk_of("two")], now + 2h)

  // The last of these times is from a clock that has been set back.
  (time, left): (Moment, List<Int>) = each(
    (now + 24h - 1ms, [1, 2, 3]),
    (now + 24h, [2, 3]),
    (now + 25h - 1ms, [2, 3]),
    (now + 25h, [3]),
    (now + 26h - 1ms, [3]),
    (now + 26h, []),
    (now - 48h, [1, 2, 3]),
  )

  for _ in 0..3 {
    state.delete_abandoned_upload(time, [])
    state.reclaim_page()
  }

  expect state.backups.all().keys().map(id => Int(id)) == left
}

// If each expiry looked at all of the others, this would run far past a test's limit.
test "the uploads of several laptops that used up their quotas expire quickly" {
  var state = State {}, expired = 0
  for owner in ["ann", "bo", "cy"] {
    for _ in 0..max_backups_per_owner { _ = state.begin(owner, "home", now) }
  }

  later = now + upload_lifetime
  while state.abandoned_upload(later, [1]) is not none {
    state.delete_abandoned_upload(later, [1])
    state.reclaim_page()
    expired += 1
  }

  expect expired == 3 * max_backups_per_owner - 1
  expect state.backups.has(1)
}

// ## A damaged state

// Saves a snapshot, and a deletion that no change of the server's could have left.
fn save_damaged_state() -> u8 {
  with saved_state.Store = saved_state_disk.open_in(database, "data") {
    database.change(rules.no_caller(), (state, tx) => {
      tx.skip_proof()
      _ = state.begin("ann", "home", now)
      _ = state.add_page(1, file_of("a", []), now)
      _ = state.finish(1)
      state.deleted.put(2, 1)
    })
  }

  0
}

test "a panic while reclaiming doesn't stop the server from restoring" with scenarios {
  sim.allow_panics(10)
  settings: [Str] = ["--listen", "0.0.0.0:8090", "--data", "data", "TOKENS=ann:0123456789abcdef"]
  scenarios.run(
    server.main,
    autostart: false,
    settings: settings,
    other_programs: _ => save_damaged_state(),
    () => {
      expect run_command("", program: "damage").exit_code == 0
      start([])
      since = checkpoint()
      wait(20s)
      expect since.exit_codes().is_empty()
      expect since.was_logged("can't reclaim space")

      reply = write_bytes("ann", "LOGIN 0123456789abcdef\nRESTORE 1\n", 30s)
      expect reply.bytes().utf8_lossy() == "OK\nFILE 644 a\nOK\n"
    },
  )
}

// ## A model

// The sizes are powers of two, so a total shows which pieces it counted.
const all_pieces: List<Text> = ["a", "bb", "cccc", "dddddddd"]

// What a laptop knows about one of its backups.
type ModelBackup {
  id: BackupId,
  listing: List<Text> = [],
  owed: List<Text> = [],  // It was asked for these, and hasn't sent them yet.
  is_finished: Bool = false,
}

fn ModelBackup.uses(self, piece: Str) -> Bool { @listing.has(piece) and not @owed.has(piece) }

fn stored_bytes(backups: [ModelBackup]) -> Int {
  all_pieces.filter(piece => backups.any(backup => backup.uses(piece))).sum(piece => piece.size)
}

// The space that deleting backups frees is what's stored with them, less what's stored without.
fn freed_by(backups: [ModelBackup], ids: [BackupId]) -> Int {
  stored_bytes(backups) - stored_bytes(backups.filter(backup => not ids.has(backup.id)))
}

fn restored_pieces(state: State, id: BackupId) -> List<Text> {
  var restored = List<Text>(), number = 0
  while state.page("ann", id, number) is some(page) {
    for name in listing.chunks_in(page) {
      restored.push(state.chunk_bytes("ann", id, name).utf8_lossy())
    }

    number += 1
  }

  restored
}

// Takes an upload's next step: it sends a piece that it owes, lists two more, or finishes.
fn continue_upload(edit state: State, edit backups: List<ModelBackup>, index: Size) {
  in_use = all_pieces.filter(piece => backups.any(backup => backup.uses(piece)))
  edit backup = backups[index]
  if backup.owed.pop() is some(piece) {
    state.receive(backup.id, [chunk_of(piece)], now)
  } else if Sim.below(3) == 0 {
    _ = state.finish(backup.id)
    backup.is_finished = true
  } else {
    listed = [sim.one_of(all_pieces), sim.one_of(all_pieces)]
    path = backup.listing.size.zero_pad(4)
    wanted = state.add_page(backup.id, file_of(path, [listed[0], listed[1]]), now)
    backup.listing.extend(listed)
    backup.owed = all_pieces.filter(piece => wanted.has(ChunkId.of(piece)))
    expect wanted.size == backup.owed.size
    expect backup.owed.all(piece => listed.has(piece) and not in_use.has(piece))
  }
}

test "uploads, deletions and reclaiming agree with a model, however they're interleaved" {
  simulate(() => {
    var state = State {}, backups = List<ModelBackup>()
    for _ in 0..150 {
      index = Sim.below(4)
      if Sim.below(6) == 0 {
        state.reclaim_page()
      } else if index >= backups.size {
        backups.push(ModelBackup { id: state.begin("ann", "home", now) })
      } else if Sim.below(6) == 0 {
        if state.delete("ann", backups[index].id) is some(freed) {
          expect freed == freed_by(backups, [backups[index].id])
          _ = backups.remove(index)
        }
      } else if not backups[index].is_finished {
        continue_upload(edit state, edit backups, index)
      }

      for backup in backups {
        if backup.is_finished { expect restored_pieces(state, backup.id) == backup.listing }
      }

      ids = backups.map(backup => backup.id).filter(_ => Sim.below(2) == 0)
      expect state.used_only_by(Set.of(ids), state.chunks_after(none, 9)).sum(name => name.size)
        == freed_by(backups, ids)

      if state.report("ann") is some(report) {
        expect report.stored_bytes == stored_bytes(backups)
        expect report.backups.map(listed => (listed.id, listed.own_bytes))
          == backups.map(backup => (backup.id, freed_by(backups, [backup.id])))
      }
    }
  })
}
