// Restoring a whole snapshot, and what's left if that's refused, cut short or stopped.
import io
import sim
import unix
import server/scenarios {
  checkpoint, close, host, power_loss, send_sigterm, start, wait, write_bytes,
}
import ./helpers/laptop {
  names_in, result_of, run_client, set_mode, start_client, start_with_impostor, tree_at,
}
import ./helpers/wire {
  add_file, as_strs, back_up, begin, chunk_line, list, need, noise, restored_file, send, sign_in,
  with_server,
}

with scenarios

// ## The server

test "a snapshot of several pages restores after a power failure" {
  with_server(() => {
    _ = back_up("bo", "bo", ["red"], unknown: ["red"])
    id = begin("ann", "ann")
    expect send("ann", "ADD 1\nFOLDER 700 docs\n") == need([])
    expect send("ann", add_file("docs/a%20b", ["red", "OK\n"])) == need(["OK\n"])
    expect send("ann", "OK\n") == "OK\n"
    expect send("ann", "ADD 1\n{chunk_line("red")}") == need([])
    expect send("ann", add_file("empty", [])) == need([])
    expect send("ann", "FINISH\n") == "OK\n"

    power_loss()
    start([])
    sign_in("ann again", "ann")
    expect send("ann again", "RESTORE {id}\n")
      == "FOLDER 700 docs\n{restored_file("docs/a%20b", ["red", "OK\n", "red"])}FILE 644 empty\nOK\n"
  })
}

test "a snapshot of nothing restores as nothing" {
  with_server(() => {
    id = begin("ann", "ann")
    expect send("ann", "FINISH\nRESTORE {id}\n") == "OK\nOK\n"
  })
}

test "a restore whose snapshot is deleted partway through doesn't end with OK" {
  with_server(() => {
    pieces = ["a", "b", "c"].map(letter => letter.repeat(100_000))
    id = back_up("ann", "ann", as_strs(pieces), as_strs(pieces))
    sign_in("slow", "ann")
    var reply = write_bytes("slow", "RESTORE {id}\n", 0s).bytes().utf8_lossy()
    wait(1s)  // The server sends until the connection is full.
    expect send("ann", "DELETE {id}\n") == "OK 300000\n"
    expect list("ann") == (0, [])
    reply.add(send("slow", ""))
    expect reply == restored_file("a", [pieces[0]]) + "ERR missing\n"
  })
}

test "a restore that isn't being read doesn't hold up a shutdown" {
  with_server(() => {
    piece = "a".repeat(200_000)
    id = back_up("ann", "ann", [piece], unknown: [piece])
    _ = write_bytes("ann", "RESTORE {id}\n", 0s)
    wait(1s)
    since = checkpoint()
    send_sigterm()
    expect since.exit_codes() == [0]
    expect checkpoint().at - since.at < 5000
  })
}

// ## The client

test "a restore doesn't overwrite a folder" {
  with_server(() => {
    host("ann").write_file("home/a.txt", "old")
    expect run_client("ann", "backup home home").exit_code == 0
    host("ann").write_file("home/a.txt", "new")
    expect run_client("ann", "restore 1 --into home").exit_code == 1
    expect host("ann").read_file("home/a.txt") == "new"
  })
}

test "a restore that's refused because another is under way doesn't pass for one with warnings" {
  with_server(() => {
    host("ann").write_file("home/a.txt", "kept")
    expect run_client("ann", "backup home home").exit_code == 0

    // The first restore waits for a server that has stopped answering.
    _ = start_with_impostor("restore 1 --into copy", "PICK 1 0\n")

    result = run_client("ann", "restore 1 --into copy")
    expect (result.exit_code, result.stderr) == (1, "error: \"copy\": it's busy\n")
  })
}

test "the client restores nothing from a reply that's damaged or cut short" {
  with_server(() => {
    whole = restored_file("a", ["red"])
    (reply, is_good) = each(
      (whole + "OK\n", true),
      (whole.replace("red", "rod") + "OK\n", false),
      (whole + "ERR missing\n", false),
      (whole + "DAMAGED\nOK\n", false),
      (whole + whole + "OK\n", false),
      (whole + "FILE 644 ../b\nOK\n", false),
      (whole + "FOLDER 755 b\n{chunk_line("red")}redOK\n", false),
      ("{chunk_line("red")}red{whole}OK\n", false),
      (whole, false),
    )

    restore = start_with_impostor("restore 1 --into copy", "PICK 1 0\n")
    _ = send("impostor", reply)
    close("impostor")
    result = result_of(restore, 1m)
    expect result.exit_code == if is_good { 0 } else { 1 }
    expect result.stderr.starts_with("client: a is damaged on the server\nerror: ")
      == (reply.contains("rod") or reply.contains("DAMAGED"))
    expect host("ann").read_file("copy/a") == if is_good { "red" } else { none }
  })
}

// ## A stopped restore

test "a restore that's stopped while its server is silent leaves nothing" {
  with_server(() => {
    host("ann").write_file("src/f", "mine")
    restore = start_with_impostor("restore 1 --into src/back", "PICK 1 0\n")
    _ = send(
      "impostor",
      restored_file("a", ["red"]) + each("", "FILE 6", chunk_line("blue") + "bl"),
    )

    (signal, exit_code): (unix.SignalKind, Int) = each((:int, 130), (:term, 143), (:hup, 129))
    restore.signal(signal)
    expect restore.wait_for_exit(1s) == exit_code
    expect names_in("src") == ["f"]
  })
}

test "whenever a restore is stopped, and however often, it leaves the whole folder or nothing" {
  set_time_limit(120s)
  with_server(() => {
    laptop = host("ann")
    laptop.write_file("home/.partial-tree-of-old/a", "renamed last")
    laptop.write_file("home/docs/large", noise(1, 200_000))
    laptop.write_file("home/docs/small", "small")
    set_mode("home/docs", 0o700)
    expect run_client("ann", "backup home home").exit_code == 0
    laptop.write_file("src/f", "mine")

    (signal, exit_code): (unix.SignalKind, Int) = each((:int, 130), (:term, 143), (:hup, 129))
    is_repeated = each(false, true)
    var outcomes = List<Int?>()
    for operation in 1..1_000 {
      restore = start_client("ann", "restore 1 --into src/back")
      (outcome, stop) = sim.pause_at_file_operation(
        operation,
        1m,
        () => restore.wait_for_exit(1m),
        _ => {
          restore.signal(signal)
          if is_repeated {
            wait(1s)
            if restore.exit_code() is none { restore.signal(signal) }
          }
        },
      )

      outcomes.push(outcome)
      if outcome == 0 {
        expect names_in("src") == ["back", "f"] and tree_at("src/back") == tree_at("home")
        laptop.run_function(() => io.Folder.open_to_edit("src").remove_tree("back"))
      } else {
        expect outcome == exit_code and names_in("src") == ["f"]
      }

      if stop is none { break }
    }

    // Only a restore that's all but done goes on to its end.
    expect outcomes.count(it => it == exit_code) > outcomes.size / 2
    outcomes.dedup()
    expect outcomes == [exit_code, 0]
  })
}
