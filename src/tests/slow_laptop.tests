// A laptop whose disk is slow still gets its backups and restores.
import io
import tasks
import server/scenarios { CommandResult, day, host, wait, write_bytes }
import ./helpers/laptop { result_of, run_client, start_client, tree_at }
import ./helpers/wire { as_strs, back_up, list, restored_file, with_server }

with scenarios

// ## Backing up

// Backs up Ann's home from a disk that takes `delay` to reach each of these paths in it.
fn back_up_slowly(paths: [Text], delay: Duration) -> CommandResult {
  host("ann").set_disk_fault(:stalled("home/{paths[0]}"))
  (result, _) = tasks.all(
    () => result_of(start_client("ann", "backup home home"), day),
    () => {
      for path in paths {
        host("ann").set_disk_fault(:stalled("home/{path}"))
        wait(delay)
      }

      host("ann").set_disk_fault(:ok)
    },
  )

  result
}

test "a folder of small files on a slow mount can be backed up" {
  with_server(() => {
    paths = List.filled_by(70, number => number.zero_pad(2))
    for path in paths { host("ann").write_file("home/{path}", "x") }
    result = back_up_slowly(paths, 10s)
    expect result.stderr == ""
    expect result.stdout == "snapshot 1: 70 files, 70 bytes, 1 sent\n"
  })
}

test "a backup finishes however long it takes, if the disk gives it an entry every few minutes" {
  with_server(() => {
    (count, delay) = each((1, 9m), (12, 59s), (12, 61s), (5, 8m))
    paths = List.filled_by(count, number => number.zero_pad(2))
    kind = each("file", "empty file", "folder")
    host("ann").run_function(() => {
      top = io.Folder.open_or_create("home")
      for path in paths {
        match kind {
          "file" => top.save(path, path)
          "empty file" => top.save(path, "")
          else => top.make_folders(path)
        }
      }
    })

    expect back_up_slowly(paths, delay).stderr == ""
    expect run_client("ann", "restore 1 --into copy").exit_code == 0
    expect tree_at("copy") == tree_at("home")
  })
}

// ## Restoring

// Restores Ann's first snapshot to usb/copy, on a disk that takes `delay` to answer.
fn restore_slowly(delay: Duration) -> (Int?, Text) {
  laptop = host("ann")
  laptop.write_file("usb/other", "")
  laptop.set_disk_fault(:stalled("usb"))
  client_process = start_client("ann", "restore 1 --into usb/copy")
  wait(delay)
  expect client_process.exit_code() is none
  laptop.set_disk_fault(:ok)
  (client_process.wait_for_exit(1m), client_process.stderr())
}

test "a snapshot can be restored onto a slow mount" {
  with_server(() => {
    host("ann").write_file("home/mail", "x".repeat(600_000))
    expect run_client("ann", "backup home home").exit_code == 0
    expect restore_slowly(2m) == (0, "")
    expect tree_at("usb/copy") == tree_at("home")
  })
}

// A hang-up loses what's still in the server's socket, so it mustn't come after the last send
// either.
test "a laptop has a day to take each part of a restore, including the last, and no longer" {
  with_server(() => {
    // The first of these fits in the connection, and the others make the server wait.
    (count, size) = each((1, 10), (1, 100_000), (3, 200_000))
    pieces = List.filled_by(count, number => "{number}".repeat(size))
    id = back_up("ann", "ann", as_strs(pieces), as_strs(pieces))
    delay = each(61s, 15m, 23h, 25h)
    _ = write_bytes("ann", "RESTORE {id}\n", 0s)
    wait(delay)

    reply = write_bytes("ann", "", 30s)
    expect reply.is_closed() == (delay > day)
    if delay < day {
      expect reply.bytes().utf8_lossy() == restored_file("a", as_strs(pieces)) + "OK\n"

      // The next request puts the connection back on its usual 10 minutes.
      _ = list("ann")
      wait(15m)
      expect write_bytes("ann", "", 1s).is_closed()
    }
  })
}
