// A backup goes on past what it can't open or read, and past whatever changes meanwhile, and warns
// of each.
import file_details
import io
import sim
import unix
import server/scenarios { CommandResult, close, host, wait }
import ./helpers/laptop {
  failed_with, printed, restore_from, restore_into, result_of, run_client, start_client,
  start_with_impostor, tree_at, while_reading,
}
import ./helpers/wire { list, noise, send, sign_in, with_server }

with scenarios

// ## What can't be opened

test "the client leaves out what it can't open, and says so" {
  with_server(() => {
    laptop = host("ann")
    for path in ["home/a.txt", "home/b/inner.txt", "home/c.txt", "home/d.txt"] {
      laptop.write_file(path, "kept")
    }

    (denied, lost) = each(("b", "b/inner.txt"), ("b/inner.txt", "b/inner.txt"), ("c.txt", "c.txt"))
    laptop.edit_disk(disk => disk.denied.push("home/{denied}"))
    result = run_client("ann", "backup home home")
    expect result.exit_code == 3
    expect result.stdout == "snapshot 1: 3 files, 12 bytes, 4 sent\n"
    expect result.stderr == "client: left out \"home/{denied}\": access is denied\n"

    expect run_client("ann", "restore 1 --into copy").exit_code == 0
    for path in ["a.txt", "b/inner.txt", "c.txt", "d.txt"] {
      expect laptop.read_file("copy/{path}") == if path == lost { none } else { "kept" }
    }
  })
}

test "a link is left out, and its warning calls it a link" {
  with_server(() => {
    host("ann").write_file("home/a", "kept")
    host("ann").run_function(() => file_details.make_symlink("a", "home/short\ncut"))
    expect run_client("ann", "backup home home") == CommandResult {
      exit_code: 3,
      stdout: "snapshot 1: 1 file, 4 bytes, 4 sent\n",
      stderr: "client: left out \"home/short\\x0acut\": it's a link\n",
    }
  })
}

// ## A file that can't be read

// Backs up Ann's home from a disk that lets this many calls through, and then fails `count` in a
// row.
fn back_up_failing(after: Int, count: Size) -> CommandResult {
  failing_calls = List.filled_by(count, at => if at == 0 { after } else { 0 })
  host("ann").edit_disk(disk => disk.failing_calls = failing_calls)
  result = run_client("ann", "backup home home")
  host("ann").edit_disk(disk => disk.failing_calls = [])
  result
}

fn cut_short_warning(path: Str, kept: Int) -> Text {
  "client: {path} couldn't be read to its end, so only its first {kept} bytes are kept\n"
}

test "a bad sector costs only the rest of its file" {
  with_server(() => {
    (laptop, contents) = (host("ann"), noise(1, 400_000))
    laptop.write_file("home/a", "first")
    laptop.write_file("home/m", contents)
    laptop.write_file("home/z", "last")

    var sizes = List<Int>()
    for call in 0..50 {
      result = back_up_failing(after: call, count: 1)
      if not result.stderr.starts_with("client: home/m couldn't be read") { continue }

      folder = restore_from(result)
      kept = laptop.read_file("{folder}/m") else panic("m was left out")
      expect contents.starts_with(kept)
      expect (result.exit_code, result.stderr) == (3, cut_short_warning("home/m", kept.size))
      expect result.stdout.contains(": 3 files, {kept.size + 9} bytes, ")
      expect (laptop.read_file("{folder}/a"), laptop.read_file("{folder}/z")) == ("first", "last")
      sizes.push(kept.size)
    }

    expect sizes.has(0) and sizes.any(size => 0 < size < contents.size)
  })
}

test "a connection that's lost or refused in the middle of a file isn't blamed on the file" {
  with_server(() => {
    // These leave room in the first page for just one of m's chunks.
    for number in 0..998 { host("ann").write_file("home/{number}", "") }
    host("ann").write_file("home/m", noise(1, 400_000))

    backup = start_with_impostor("backup home home", "BEGIN home\n")
    expect send("impostor", "OK 1\n").contains(" m\nCHUNK ")
    (reply, message) = each(
      ("", "the connection to the server was lost"),
      ("ERR damaged\n", "the server's stored data is damaged"),
    )
    _ = send("impostor", reply)
    close("impostor")

    expect result_of(backup, 1m) == failed_with(message)
  })
}

test "wherever a laptop's disk fails, it costs only the rest of a file, and a warning says so" {
  with_server(() => {
    laptop = host("ann")
    contents = "a".repeat(400_000)
    laptop.write_file("home/large", contents)
    sign_in("ann", "ann")

    var exit_codes = List<Int>()
    count = each(1, 2, 100)
    for call in 0..30 {
      result = back_up_failing(after: call, count: count)
      exit_codes.push(result.exit_code)

      // A backup that has begun is always finished.
      backups = list("ann").1
      expect backups.all(row => row.contains("snapshot"))
      expect backups.size == exit_codes.count(code => code != 1)
      if result.exit_code == 1 { continue }

      outcome = (result.exit_code, result.stderr)
      match laptop.read_file("{restore_from(result)}/large") {
        none => {
          expect result.exit_code == 3 and result.stderr.lines().size == 1
          expect result.stderr.starts_with("client: left out \"home/large\": ")
        }
        some(kept) if kept == contents => expect outcome == (0, "")
        some(kept) => {
          expect contents.starts_with(kept)
          expect outcome == (3, cut_short_warning("home/large", kept.size))
        }
      }
    }

    // The failure came in opening the folder, in opening or reading the file, and then not at all.
    exit_codes.dedup()
    expect exit_codes == [1, 3, 0]
  })
}

// ## A file that changes

// Writes over a file on Ann's laptop and then puts its time back, as `cp -p` and tag editors do.
fn overwrite_keeping_time(path: Path, contents: Str) {
  host("ann").run_function(() => {
    before = file_details.metadata(path, follow: false) else panic("there's no such file")
    host("ann").write_file(path.display(), contents)
    file_details.set_times(path, before.modified, before.accessed)
  })
}

test "a file that changes while it's read gets a warning, and doesn't cost the snapshot" {
  with_server(() => {
    laptop = host("ann")
    first = "a".repeat(20_000)
    second = each("b".repeat(20_000), first + "more", "a".repeat(100), "")
    laptop.write_file("home/changing", first)
    laptop.write_file("home/later", "kept")
    wait(1s)

    (keeps_time, operation) = (each(false, true), each(1..=30))
    (result, change) = sim.pause_at_file_operation(
      operation,
      1m,
      () => run_client("ann", "backup home home"),
      _ => if keeps_time {
        overwrite_keeping_time("home/changing", second)
      } else {
        laptop.write_file("home/changing", second)
      },
    )
    if operation == 30 { expect change is none }  // So no operation was left out.

    expect run_client("ann", "restore 1 --into copy").exit_code == 0
    expect laptop.read_file("copy/later") == "kept"
    restored = laptop.read_file("copy/changing")
    if result.exit_code == 0 {
      expect result.stderr == "" and (restored == first or restored == second)
    } else {
      expect (result.exit_code, result.stderr)
        == (3, "client: home/changing changed while it was read\n")
    }
  })
}

test "a file that's half old and half new isn't passed as good because it kept its time" {
  with_server(() => {
    laptop = host("ann")
    laptop.write_file("home/song", "a".repeat(600_000))
    wait(1s)
    (result, _) = sim.pause_at_file_operation(
      each(1..30),
      1m,
      () => run_client("ann", "backup home home"),
      _ => overwrite_keeping_time("home/song", "b".repeat(600_000)),
    )

    expect run_client("ann", "restore 1 --into copy").exit_code == 0
    restored = laptop.read_file("copy/song") else ""
    if restored.has('a') and restored.has('b') { expect result.exit_code == 3 }
  })
}

test "a file that changes and then can't be read gets only the warning of a change" {
  with_server(() => {
    laptop = host("ann")
    var warnings = List<Text>()
    for operation in 1..30 {
      laptop.write_file("home/log", "a".repeat(20_000))
      (result, _) = sim.pause_at_file_operation(
        operation,
        1m,
        () => run_client("ann", "backup home home"),
        _ => {
          laptop.write_file("home/log", "a".repeat(30_000))
          laptop.edit_disk(disk => disk.failing_calls = [0])
        },
      )
      laptop.edit_disk(disk => disk.failing_calls = [])
      if result.exit_code == 3 { warnings.push(result.stderr) }
    }

    // The change came before the file was open, before its reading began, and then during that.
    warnings.dedup()
    expect warnings == [
      "client: left out \"home/log\": the system reported an error\n",
      cut_short_warning("home/log", 0),
      "client: home/log changed while it was read\n",
    ]
  })
}

test "an open file whose size and times can't be looked up doesn't cost the snapshot" {
  with_server(() => {
    host("ann").write_file("home/a", "kept")
    var warnings = List<Text>()
    for operation in 1..30 {
      (result, _) = sim.pause_at_file_operation(
        operation,
        1m,
        () => run_client("ann", "backup home home"),
        _ => unix.FileInfo.stat_of.answer_next(:failed(:other)),
      )
      if result.exit_code == 0 { break }  // That was after the last lookup.
      if result.stderr.starts_with("error: \"home\": ") { continue }

      expect result.exit_code == 3 and result.stdout.starts_with("snapshot")
      warnings.push_unique(result.stderr)
    }

    expect warnings == [
      "client: left out \"home/a\": the system reported an error\n",
      "client: home/a may have changed while it was read\n",
      "client: home may have changed while it was read\n",
    ]
  })
}

// ## A folder that changes

fn move_on_laptop(from: Str, to: Str) {
  host("ann").run_function(() => io.Folder.open_to_edit(".").rename(from, to))
}

// Backs up a folder of Ann's, and calls `change` just before the client's nth file operation.
// Returns none if it made no such operation.
fn back_up_changing(operation: Int, change: concurrent fn(), top: Str = "t") -> CommandResult? {
  wait(1s)
  (result, changed) = sim.pause_at_file_operation(
    operation,
    5m,
    () => run_client("ann", "backup t {top}"),
    _ => change(),
  )
  changed.map(_ => result)
}

fn changed_warnings(paths: [Text]) -> Text {
  paths.map(path => "client: {path} changed while it was read\n").join("")
}

test "a file that's moved to a folder that has been read gets that folder a warning" {
  with_server(() => {
    host("ann").write_file("t/a/note", "note")
    host("ann").write_file("t/big", noise(1, 600_000))
    host("ann").write_file("t/z/thesis", "thesis")
    result = back_up_changing(while_reading, () => move_on_laptop("t/z/thesis", "t/a/thesis"))
    expect result == CommandResult {
      exit_code: 3,
      stdout: "snapshot 1: 2 files, 600004 bytes, 600004 sent\n",
      stderr: changed_warnings(["t/a"]),
    }

    expect restore_into("copy", "1")
      == ["a 755 -", "a/note 644 note", "big 644 {noise(1, 600_000)}", "z 755 -"]

    // A move just before a backup is no change.
    move_on_laptop("t/a/thesis", "t/z/thesis")
    expect run_client("ann", "backup t t") == printed(["snapshot 2: 3 files, 600010 bytes, 6 sent"])
  })
}

test "a folder that's replaced while it's read gets a warning, and so does the one above" {
  with_server(() => {
    host("ann").write_file("t/p/a", noise(1, 600_000))
    for path in ["t/p/b", "new/a", "new/b", "new/c"] { host("ann").write_file(path, path) }
    result = back_up_changing(while_reading, () => {
      move_on_laptop("t/p", "old")
      move_on_laptop("new", "t/p")
    })

    expect result == CommandResult {
      exit_code: 3,
      stdout: "snapshot 1: 2 files, 600005 bytes, 600005 sent\n",
      stderr: changed_warnings(["t", "t/p"]),
    }
  })
}

test "a folder that's given by a link is backed up, and its warning has the link's name" {
  with_server(() => {
    host("ann").write_file("t/big", noise(1, 600_000))
    host("ann").run_function(() => file_details.make_symlink("t", "link"))
    expect run_client("ann", "backup x link")
      == printed(["snapshot 1: 1 file, 600000 bytes, 600000 sent"])

    result = back_up_changing(while_reading, () => host("ann").write_file("t/new", ""), top: "link")
    expect result == CommandResult {
      exit_code: 3,
      stdout: "snapshot 2: 1 file, 600000 bytes, 0 sent\n",
      stderr: changed_warnings(["link"]),
    }
  })
}

test "whenever a tree's names change, a backup has all of it as it once was, or else it warns" {
  set_time_limit(120s)
  with_server(() => {
    // Each has its moves, and the folders whose names or times those change.
    (moves, folders): (List<(Text, Text)>, List<Text>) = each(
      ([("t/z/x", "t/a/x")], ["t/a", "t/z"]),
      ([("t/a/d/x", "t/z/y")], ["t/a/d", "t/z"]),
      ([("t/z/x", "t/b")], ["t", "t/z"]),
      ([("t/z", "t/a/d/z")], ["t", "t/a/d", "t/z"]),
      ([("t/a/d/x", "out/x")], ["t/a/d"]),
      ([("out/new/x", "t/a/d/x")], ["t/a/d"]),
      ([("t/a/d", "out/d"), ("out/new", "t/a/d")], ["t/a", "t/a/d"]),
      ([("t/a", "out/a"), ("t/z", "t/a"), ("out/a", "t/z")], ["t", "t/a", "t/a/d", "t/z"]),
    )

    var warned = 0
    for operation in 1..1_000 {
      for path in ["t/a/d/x", "t/m", "t/z/x", "out/new/x", "out/new/y"] {
        host("ann").write_file(path, path)
      }

      before = tree_at("t")
      result = back_up_changing(operation, () => {
        for (from, to) in moves { move_on_laptop(from, to) }
      }) else break

      if result.exit_code == 0 {
        saved = tree_at("./{restore_from(result)}")
        expect result.stderr == "" and (saved == before or saved == tree_at("t"))
      } else {
        expect result.exit_code == 3 and result.stdout.starts_with("snapshot")
        lines = result.stderr.lines()
        expect Set.of(lines.map(line => Text(line))).size == lines.size
        for line in lines {
          path =
            line.trim_prefix("client: ").strip_suffix(" changed while it was read") else continue
          is_file = before.any(entry => "t/{entry.0}" == path and entry.1 is not none)
          expect is_file or folders.has(path)
          if not is_file { warned += 1 }
        }
      }

      host("ann").run_function(() => {
        for name in ["t", "out"] { io.Folder.open_to_edit(".").remove_tree(name) }
      })
    }

    expect warned > 0
  })
}

test "a disk that's slow while folders are checked doesn't make the client skip one" {
  with_server(() => {
    laptop = host("ann")
    for path in ["t/a/x", "t/b/x", "t/c/x", "t/z"] { laptop.write_file(path, "x") }
    wait(1s)
    laptop.set_disk_fault(:stalled("t/z"))
    backup = start_client("ann", "backup t t")
    wait(1s)
    for folder in ["t", "t/a", "t/c"] { laptop.write_file("{folder}/new", "") }

    operation = each(1..=20)
    (exit_code, delay) = sim.pause_at_file_operation(
      operation,
      5m,
      () => {
        laptop.set_disk_fault(:ok)
        backup.wait_for_exit(1h)
      },
      _ => wait(2m),
    )
    if operation == 20 { expect delay is none }  // So no operation was left out.

    expect (exit_code, backup.stdout()) == (3, "snapshot 1: 4 files, 4 bytes, 1 sent\n")
    expect backup.stderr() == changed_warnings(["t", "t/a", "t/c"])
  })
}
