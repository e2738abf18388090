// What the server does when its disk is full, and how it gives deleted backups' space back.
import random
import server/scenarios {
  CommandResult, HostProcess, checkpoint, close, day, host, main_host, move_clock, power_loss,
  send_sigterm, set_disk_fault, start, wait, write_bytes,
}
import ./helpers/laptop {
  failed_with, listed, printed, result_of, run_client, snapshot_id, start_client,
}
import ./helpers/store_files { table_files }
import ./helpers/wire {
  add_file, back_up, begin, expect_refusal, expect_restore, need, noise, send, with_server,
}

with scenarios

const kb = 1 << 10

data NewFile { seed: Int, size: Size }

// Expects the store's tables to have next to nothing but what the server says that it stores.
fn expect_no_waste() {
  stored = listed().1.to_int() else panic("no total")
  expect table_files().sum(file => file.1.size) < stored + stored / 50
}

// Waits for a backup, for as long as its client does. Returns the snapshot's id, or none if the
// server is out of space, which it mustn't be while it could give some back.
fn outcome_of(backup: HostProcess) -> Int? {
  result = result_of(backup, 2h)
  if result.exit_code == 0 { return snapshot_id(result) }

  expect result == failed_with("the server is out of space")
  expect_no_waste()
  none
}

// Has Ann back up a new file, and returns whether it fit.
fn back_up_new(edit snapshots: Map<Int, NewFile>, edit rng: random.Rng, size: Size) -> Bool {
  file = NewFile { seed: rng.below(1 << 40), size }
  host("ann").write_file("new/file", noise(file.seed, size))
  id = outcome_of(start_client("ann", "backup daily new")) else return false
  snapshots[id] = file
  true
}

fn delete_all(edit snapshots: Map<Int, NewFile>, ids: [Int]) -> Int {
  freed = ids.sum(id => snapshots[id].size)
  expect run_client("ann", "delete {ids.map(id => "{id}").join(" ")}")
    == printed(["freed {freed} bytes"])
  snapshots.retain((id, _) => not ids.has(id))
  freed
}

fn expect_all_restore(snapshots: Map<Int, NewFile>) {
  for id, file in snapshots {
    expect run_client("ann", "restore {id} --into copy{id}") == CommandResult {}
    expect host("ann").read_file("copy{id}/file") == noise(file.seed, file.size)
  }
}

test "a full disk refuses an upload, but not a restore" {
  with_server(() => {
    id = back_up("ann", "ann", ["red"], unknown: ["red"])
    _ = begin("bo", "bo")
    set_disk_fault(:full)
    expect_refusal("bo", add_file("a", ["blue"]), "full")
    expect_restore("ann", id, ["red"])

    set_disk_fault(:ok)
    wait(10s)
    _ = back_up("bo again", "bo", ["blue"], unknown: ["blue"])
  })
}

test "ten minutes after a deletion, a full server takes a backup of half of what was freed" {
  set_time_limit(120s)
  with_server(() => {
    // On a smaller disk, the store's reserve would grow by more than is freed.
    main_host().edit_disk(disk => disk.free_bytes = 80_000 * kb)
    var snapshots = Map<Int, NewFile>(), rng = random.new(1)
    is_killed = each(false, true)
    for _ in 0..2 {
      while back_up_new(edit snapshots, edit rng, 2_500 * kb) {}
      freed = delete_all(edit snapshots, snapshots.keys()[..4])
      if is_killed {
        wait(7s)
        scenarios.kill()
        start([])
      }

      wait(10m)
      expect back_up_new(edit snapshots, edit rng, freed / 2)
    }

    expect_all_restore(snapshots)
  })
}

test "however a full server's space is freed, it leaves the files before a backup is refused" {
  set_time_limit(120s)
  with_server(() => {
    main_host().edit_disk(disk => disk.free_bytes = 32_000 * kb)
    (seed, size) = (each(0..4), 250 * kb)
    var snapshots = Map<Int, NewFile>(), rng = random.new(seed)
    abandoned = noise(0, size)
    _ = begin("upload", "ann")
    expect send("upload", add_file("a", [abandoned]) + abandoned) == need([abandoned]) + "OK\n"
    close("upload")

    for round in 0..4 {
      while back_up_new(edit snapshots, edit rng, size) {}
      if round == seed {
        move_clock(day)
        wait(10s)
      } else {
        var ids = snapshots.keys()
        rng.shuffle(edit ids)
        _ = delete_all(edit snapshots, ids[..1 + rng.below(6)])
      }

      wait(250ms * rng.below(60))
      if rng.below(2) == 0 {
        power_loss()
        start([])
      }

      if rng.below(2) == 0 {
        // Two laptops need the space at once, before the server has had any time.
        host("bo").write_file("new/file", noise(rng.below(1 << 40), size))
        others = start_client("bo", "backup daily new")
        _ = back_up_new(edit snapshots, edit rng, size)
        _ = outcome_of(others)
      }

      wait(10m)
      expect_no_waste()
    }

    expect_all_restore(snapshots)
  })
}

test "a disk that has room isn't rewritten after a deletion or a restart" {
  with_server(() => {
    since = checkpoint()
    _ = back_up("ann", "ann", ["red"], unknown: ["red"])
    expect send("ann", "DELETE 1\n") == "OK 3\n"
    wait(1m)
    start([])
    wait(1m)
    expect not since.was_logged("being rewritten")

    // Whatever takes the room, the server then rewrites its files, once.
    main_host().edit_disk(disk => disk.free_bytes = 700_000 * kb)
    wait(5m)
    expect since.log_lines().count(line => line.contains("being rewritten")) == 1
  })
}

test "a rewrite that fails is tried again, and holds up neither a refusal nor a shutdown" {
  with_server(() => {
    _ = back_up("ann", "ann", ["red"], unknown: ["red"])
    expect send("ann", "DELETE 1\nLIST\n") == "OK 3\nOK 0 0\n"
    since = checkpoint()
    set_disk_fault(:full)
    expect write_bytes("ann", "BEGIN home\n", 2m).bytes().utf8_lossy() == "ERR full\n"
    expect since.was_logged("can't rewrite")

    set_disk_fault(:ok)
    if each(true, false) {
      wait(2m)
      expect since.was_logged("have been rewritten")
    } else {
      stopped = checkpoint()
      send_sigterm()
      expect stopped.exit_codes() == [0] and checkpoint().at - stopped.at < 5000
    }
  })
}
