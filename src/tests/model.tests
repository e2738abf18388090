// Compares the server with a plain model of which backups use which chunks.
import random
import server/scenarios { close, day, move_clock, power_loss, start, wait }
import ./helpers/wire {
  add_file, as_strs, ask_about, begin, list, need, restored_file, send, sign_in, with_server,
}

with scenarios

// The sizes are powers of two, so a total shows which pieces it counted.
const all_pieces: List<Text> = ["a", "bb", "cccc", "dddddddd"]

// What a laptop knows about one of its backups.
type ModelBackup {
  id: Int,
  owner: Text,
  files: List<List<Text>> = [],
  owed: List<Text> = [],  // It was asked for these, and hasn't sent them yet.
  stage: ModelStage = :open,
}

type ModelStage = open | cut_off | finished

fn ModelBackup.uses(self, piece: Str) -> Bool {
  @files.any(file => file.has(piece)) and not @owed.has(piece)
}

fn in_use(backups: [ModelBackup]) -> List<Text> {
  all_pieces.filter(piece => backups.any(backup => backup.uses(piece)))
}

fn freed_by(backups: [ModelBackup], ids: [Int]) -> Int {
  others = backups.filter(backup => not ids.has(backup.id))
  in_use(backups).join("").size - in_use(others).join("").size
}

// Takes an upload's next step: it sends what it owes, lists another file, or finishes.
fn continue_upload(edit backup: ModelBackup, stored: [Text], edit rng: random.Rng) {
  connection = "upload {backup.id}"
  if not backup.owed.is_empty() {
    expect send(connection, backup.owed.join("")) == "OK\n"
    backup.owed.clear()
  } else if rng.below(3) < backup.files.size {
    expect send(connection, "FINISH\n") == "OK\n"
    backup.stage = :finished
  } else {
    file = List.filled_by(2, _ => all_pieces[rng.below(all_pieces.size)])
    backup.owed = file.filter(piece => not stored.has(piece))
    backup.owed.dedup()
    request = add_file("{backup.files.size}", as_strs(file))
    expect send(connection, request) == need(as_strs(backup.owed))
    backup.files.push(file)
  }
}

// Expects the owner's LIST, and a restore of each of their snapshots, to be as the model says.
fn expect_backups(owner: Str, backups: [ModelBackup]) {
  var rows = List<Text>()
  for backup in backups.filter(backup => backup.owner == owner) {
    kind = if backup.stage is :finished { "snapshot" } else { "upload" }
    size = backup.files.sum(file => file.join("").size)
    rows.push("{backup.id} {kind} {size} {freed_by(backups, [backup.id])}")
    if backup.stage is :finished {
      files =
        List.filled_by(backup.files.size, at => restored_file("{at}", as_strs(backup.files[at])))
      expect send(owner, "RESTORE {backup.id}\n") == files.join("") + "OK\n"
    }
  }

  expect list(owner) == (in_use(backups).join("").size, rows)
}

test "two laptops' replies agree with a model, through deletions, expiries and power failures" {
  with_server(() => {
    owners = ["ann", "bo"]
    for owner in owners { sign_in(owner, owner) }

    var rng = random.new(each(0..6)), backups = List<ModelBackup>(), next_id = 1
    for _ in 0..60 {
      (index, choice) = (rng.below(4), rng.below(30))
      if choice == 0 {
        power_loss()
        start([])
        for owner in owners {
          close(owner)
          sign_in(owner, owner)
        }

        for edit backup in backups {
          if backup.stage is :open { backup.stage = :cut_off }
        }
      } else if choice == 1 {
        move_clock(day)
        wait(10s)
        backups.retain(backup => backup.stage is not :cut_off)
      } else if index >= backups.size {
        owner = owners[rng.below(2)]
        expect begin("upload {next_id}", owner) == next_id
        backups.push(ModelBackup { id: next_id, owner })
        next_id += 1
      } else if choice < 6 {
        ModelBackup { id, owner, .. } = backups[index]
        expect send(owner, "DELETE {id}\n") == "OK {freed_by(backups, [id])}\n"
        _ = backups.remove(index)
      } else if choice < 8 and backups[index].stage is :open {
        close("upload {backups[index].id}")
        backups[index].stage = :cut_off
      } else if backups[index].stage is :open {
        stored = in_use(backups)
        continue_upload(edit backups[index], stored, edit rng)
      }

      for owner in owners { expect_backups(owner, backups) }
    }
  })
}

test "FREES and CLEAR agree with a model, whichever backups are named" {
  with_server(() => {
    owners = ["ann", "bo"]
    for owner in owners { sign_in(owner, owner) }

    var rng = random.new(each(0..3)), backups = List<ModelBackup>(), next_id = 1
    for _ in 0..12 {
      while backups.size < 4 {
        owner = if rng.below(4) == 0 { "bo" } else { "ann" }
        backups.push(ModelBackup { id: begin("upload {next_id}", owner), owner })
        next_id += 1
        for _ in 0..=rng.below(5) {
          stored = in_use(backups)
          edit backup = backups[backups.size - 1]
          if backup.stage is :open { continue_upload(edit backup, stored, edit rng) }
        }
      }

      asker = copy backups[rng.below(4)].owner
      own_ids = backups.filter(backup => backup.owner == asker).map(backup => backup.id)
      ids = List.filled_by(1 + rng.below(5), _ => {
        if rng.below(10) == 0 { 1 + rng.below(next_id) } else { own_ids[rng.below(own_ids.size)] }
      })

      var expected = "OK {freed_by(backups, ids)}\n"
      if ids.sorted().first_where(id => not own_ids.has(id)) is some(absent) {
        expected = "ABSENT {absent}\n"
      } else {
        backups.retain(backup => not ids.has(backup.id))
      }

      for word in ["FREES", "CLEAR"] { expect ask_about(asker, word, ids) == expected }
      for owner in owners { expect_backups(owner, backups) }
    }
  })
}
