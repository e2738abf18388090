// Making a snapshot, and what becomes of an upload that is never finished.
import tasks
import server/scenarios { CommandResult, close, day, host, move_clock, power_loss, start, wait }
import ./helpers/laptop { failed_with, run_client, snapshot_id }
import ./helpers/wire {
  add_file, back_up, begin, chunk_line, expect_refusal, expect_restore, list, need, restored_file,
  send, sign_in, with_server,
}

with scenarios

// ## Chunks and listings

test "a chunk is asked for once, whoever lists it and however often" {
  with_server(() => {
    _ = back_up("ann", "ann", ["red", "green", "red"], unknown: ["red", "green"])
    _ = back_up("bo", "bo", ["green", "blue", "red"], unknown: ["blue"])

    power_loss()
    start([])
    _ = back_up("ann again", "ann", ["blue", "red"], unknown: [])
  })
}

test "bytes that don't match their name aren't stored" {
  with_server(() => {
    _ = begin("forger", "bo")
    expect send("forger", add_file("a", ["red"])) == need(["red"])
    expect_refusal("forger", "rod", "bad_chunk")

    _ = back_up("ann", "ann", ["red"], unknown: ["red"])
  })
}

test "a known hash with the wrong size isn't taken for the stored chunk" {
  with_server(() => {
    _ = back_up("ann", "ann", ["red"], unknown: ["red"])
    _ = begin("liar", "bo")
    lie = chunk_line("red").replace(" 3\n", " 2\n")
    expect send("liar", "ADD 2\nFILE 644 a\n{lie}") == "NEED 1\n{lie}"
    expect_refusal("liar", "re", "bad_chunk")
  })
}

test "a listing that couldn't be restored is refused, even across pages" {
  with_server(() => {
    _ = begin("ann", "ann")
    expect send("ann", add_file("a", [])) == need([])
    expect_refusal("ann", add_file(each("a", "a/b", "b/c", "../b"), []), "bad_listing")
  })
}

// ## The client's backup

test "a second laptop sends only what the first didn't have" {
  with_server(() => {
    host("ann").write_file("home/a.txt", "shared")
    host("ann").write_file("home/a/copy.txt", "shared")
    expect run_client("ann", "backup home home").stdout == "snapshot 1: 2 files, 12 bytes, 6 sent\n"

    host("bo").write_file("home/renamed.txt", "shared")
    host("bo").write_file("home/notes.txt", "mine")
    expect run_client("bo", "backup home home").stdout == "snapshot 2: 2 files, 10 bytes, 4 sent\n"
  })
}

test "the client says why it was refused" {
  with_server(() => {
    host("eve").write_file("home/a.txt", "mine")
    result = run_client("eve", "backup home home")
    expect (result.exit_code, result.stderr) == (1, "error: the token is wrong\n")
  })
}

test "a backup that can't begin says why, and leaves no upload" {
  with_server(() => {
    host("ann").write_file("t/f", "x")
    expect run_client("ann", "backup x none") == failed_with(`"none": no such file or folder`)
    expect run_client("ann", "backup x t/f") == failed_with(`"t/f": it isn't a folder`)
    expect run_client("ann", "backup 'a b' t").exit_code == 2
    expect host("ann").run_command("--server server:8090 list", program: "client")
      == CommandResult { exit_code: 2, stderr: "client: set BACKUP_TOKEN\n" }

    expect snapshot_id(run_client("ann", "backup x t")) == 1
  })
}

// ## Races and failures

test "two uploads that send the same new chunk at once share it" {
  with_server(() => {
    owners = ["ann", "bo"]
    for owner in owners {
      _ = begin(owner, owner)
      expect send(owner, add_file("a", ["red"])) == need(["red"])
    }

    replies = simulate(only: [], () => tasks.map(owners, owner => send(owner, "redFINISH\n")))
    expect replies == ["OK\nOK\n", "OK\nOK\n"]
    expect list("ann") == (3, ["1 snapshot 3 0"])
    expect send("ann", "DELETE 1\n") == "OK 0\n"
    expect list("bo") == (3, ["2 snapshot 3 3"])
    expect_restore("bo", 2, ["red"])
  })
}

test "an id isn't given out again after a power failure" {
  with_server(() => {
    sign_in("ann", "ann")
    expect send("ann", "BEGIN home\n") == "OK 1\n"

    power_loss()
    start([])
    sign_in("bo", "bo")
    expect send("bo", "BEGIN home\n") == "OK 2\n"
  })
}

// `simulate` tries a crash, a power loss, a full disk and a failed sync at each write in turn.
test "whatever fails, a snapshot is whole or unfinished, and a confirmed one is kept" {
  with_server(() => {
    _ = back_up("bo", "bo", ["red"], unknown: ["red"])
    id = begin("uploader", "ann")
    reply = simulate(() => send("uploader", add_file("a", ["red", "blue"]) + "blueFINISH\n"))

    sign_in("ann", "ann")
    restored = send("ann", "RESTORE {id}\n")
    was_confirmed = reply == need(["blue"]) + "OK\nOK\n"
    is_whole = restored == restored_file("a", ["red", "blue"]) + "OK\n"
    expect is_whole or (restored == "ERR unfinished\n" and not was_confirmed)
  })
}

// ## Abandoned uploads

test "an interrupted upload's chunks are kept for a day, and a snapshot's for good" {
  with_server(() => {
    _ = begin("dropped", "ann")
    expect send("dropped", add_file("a", ["red", "green"])) == need(["red", "green"])
    expect send("dropped", "redgreen") == "OK\n"
    close("dropped")

    move_clock(23h)
    wait(10s)
    _ = back_up("ann", "ann", ["red"], unknown: [])
    expect list("ann") == (8, ["1 upload 8 5", "2 snapshot 3 0"])

    move_clock(each(1h, day * 4000))
    wait(10s)
    expect list("ann") == (3, ["2 snapshot 3 3"])
    expect_restore("ann", 2, ["red"])
  })
}

test "an upload that keeps sending doesn't expire" {
  with_server(() => {
    id = begin("ann", "ann")
    for (request, reply) in [
      (add_file("a", ["red"]), need(["red"])),
      ("red", "OK\n"),
      ("FINISH\n", "OK\n"),
    ] {
      move_clock(23h)
      wait(10s)
      expect send("ann", request) == reply
    }

    expect_restore("ann", id, ["red"])
  })
}

test "setting the server's clock ahead doesn't end an upload that's under way" {
  with_server(() => {
    id = begin("ann", "ann")
    expect send("ann", add_file("a", ["red"]) + "red") == need(["red"]) + "OK\n"
    move_clock(day)
    wait(10s)
    expect send("ann", "FINISH\n") == "OK\n"
    expect_restore("ann", id, ["red"])
  })
}

test "an upload outlasts any time while it's connected, and expires however its connection ends" {
  with_server(() => {
    // The older upload is the one that stays, so it mustn't hold up the other's expiry.
    _ = begin("stays", "ann")
    _ = begin("goes", "ann")
    expect send("goes", add_file("a", ["red"]) + "red") == need(["red"]) + "OK\n"
    if each(true, false) {
      expect send("goes", add_file("b", ["blue"])) == need(["blue"])
    }

    move_clock(each(day, day * 4000))
    wait(10s)
    sign_in("ann", "ann")
    expect list("ann").1.size == 2

    match each("closed", "refused", "silent") {
      "closed" => close("goes")
      "refused" => expect send("goes", "BAD\n").starts_with("ERR")
      else => {
        wait(6m)
        expect send("stays", "ADD 1\nFILE 644 a\n") == need([])
        _ = list("ann")
        wait(6m)
      }
    }

    wait(10s)
    expect list("ann") == (0, ["1 upload 0 0"])
  })
}
