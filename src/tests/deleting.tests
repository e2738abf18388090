// Listing backups, deleting them, and the space that's promised for that.
import io
import sim
import tasks
import server/scenarios {
  CommandResult, checkpoint, close, host, main_host, power_loss, set_disk_fault, start, wait,
  write_bytes,
}
import ./helpers/laptop {
  failed_with, listed, mode_of, printed, restore_into, run_client, start_client,
  start_with_impostor, while_reading,
}
import ./helpers/samples { back_up_twins }
import ./helpers/wire {
  add_file, as_strs, ask_about, back_up, back_up_pages, begin, expect_refusal, expect_restore, list,
  need, noise, send, sign_in, with_ids, with_server,
}

with scenarios

// ## One backup

test "a deletion frees what was promised, and leaves what others use" {
  with_server(() => {
    _ = back_up("monday", "ann", ["red", "green", "green"], unknown: ["red", "green"])
    _ = back_up("ann", "ann", ["red", "blue"], unknown: ["blue"])
    expect list("ann") == (12, ["1 snapshot 13 5", "2 snapshot 7 4"])

    expect send("ann", "DELETE 1\n") == "OK 5\n"
    expect list("ann") == (7, ["2 snapshot 7 7"])
    expect_restore("ann", 2, ["red", "blue"])
    expect_refusal("ann", "{each("RESTORE", "DELETE")} 1\n", "missing")
    _ = back_up("bo", "bo", ["red", "green"], unknown: ["green"])
  })
}

test "a line of LIST also says when the backup began, and its label" {
  with_server(() => {
    _ = back_up("ann", "ann", ["red"], unknown: ["red"])
    reply = send("ann", "LIST\n")
    expect reply.starts_with("OK 1 3\n1 snapshot 2027-03-01T09:0")
    expect reply.ends_with("Z 3 3 home\n")
  })
}

test "an open upload keeps a chunk that it was told not to send" {
  with_server(() => {
    _ = back_up("ann", "ann", ["red", "green"], unknown: ["red", "green"])
    upload = begin("bo", "bo")
    expect send("bo", add_file("a", ["red", "blue"])) == need(["blue"])

    expect send("ann", "DELETE 1\n") == "OK 5\n"
    expect list("ann") == (3, [])

    expect send("bo", "blueFINISH\n") == "OK\nOK\n"
    expect_restore("bo", upload, ["red", "blue"])
  })
}

test "deleting an open upload frees its chunks, and stops it" {
  with_server(() => {
    _ = begin("uploader", "ann")
    expect send("uploader", add_file("a", ["red"]) + "red") == need(["red"]) + "OK\n"
    expect send("uploader", add_file("b", ["blue"])) == need(["blue"])

    sign_in("ann", "ann")
    expect list("ann") == (3, ["1 upload 7 3"])
    expect send("ann", "DELETE 1\n") == "OK 3\n"
    expect_refusal("uploader", "blue", "missing")
    expect list("ann") == (0, [])
  })
}

test "space is reclaimed without another request, even after a restart" {
  with_server(() => {
    _ = back_up("ann", "ann", ["red"], unknown: ["red"])
    expect send("ann", "DELETE 1\n") == "OK 3\n"
    power_loss()
    start([])
    wait(10s)
    _ = back_up("bo", "bo", ["red"], unknown: ["red"])
  })
}

test "reclaiming goes on by itself once a full disk has room again" {
  with_server(() => {
    _ = back_up("ann", "ann", ["red"], unknown: ["red"])
    since = checkpoint()
    expect send("ann", "DELETE 1\n") == "OK 3\n"
    set_disk_fault(:full)
    wait(20s)
    expect since.was_logged("can't reclaim space")

    set_disk_fault(:ok)
    wait(20s)
    _ = back_up("bo", "bo", ["red"], unknown: ["red"])
    expect since.exit_codes().is_empty()
  })
}

// ## Several backups

// Makes Ann's snapshots 1 to 3 and Bo's 4. The sizes show which pieces a total counted.
fn back_up_overlapping() {
  _ = back_up("first", "ann", ["a", "bb", "a", "dddddddd"], unknown: ["a", "bb", "dddddddd"])
  _ = back_up("second", "ann", ["bb", "cccc", "bb"], unknown: ["cccc"])
  _ = back_up("ann", "ann", ["cccc", "dddddddd"], unknown: [])
  _ = back_up("bo", "bo", ["dddddddd"], unknown: [])
}

test "CLEAR frees what its backups share only with each other, and counts it once" {
  with_server(() => {
    back_up_overlapping()
    expect list("ann") == (15, ["1 snapshot 12 1", "2 snapshot 8 0", "3 snapshot 12 0"])
    expect send("ann", "CLEAR 3\n2\n1\n2\n") == "WAIT\nOK 3\n"
    expect list("ann") == (12, ["3 snapshot 12 4"])
    expect_restore("ann", 3, ["cccc", "dddddddd"])
  })
}

test "CLEAR deletes nothing if an id is absent or malformed, or never arrives" {
  with_server(() => {
    back_up_overlapping()
    before = (list("ann"), list("bo"))
    expect send("ann", with_ids("CLEAR", [9, 1, 4])) == "ABSENT 4\n"
    expect_refusal("first", "CLEAR 2\n1\n{each("", "0", "x", "2 3")}\n", "bad_request")
    expect send("second", "CLEAR 2\n1\n2") == ""
    close("second")
    expect (list("ann"), list("bo")) == before
  })
}

test "FREES is exact before an earlier deletion is reclaimed, and writes nothing" {
  with_server(() => {
    back_up_overlapping()
    expect send("bo", "DELETE 4\n") == "OK 0\n"
    files = main_host().edit_disk(disk => disk.files)
    requests = with_ids("FREES", [1]) + with_ids("FREES", [1, 3]) + with_ids("FREES", [3, 2, 1, 3])
    expect send("ann", requests) == "OK 1\nOK 9\nOK 15\n"
    expect main_host().edit_disk(disk => disk.files) == files
  })
}

test "a slow FREES says WAIT, lets others go on, and gives the total as of when it was asked" {
  with_server(() => {
    pieces = back_up_twins()
    sign_in("asker", "ann")
    (reply, others) = sim.pause_at_file_operation(
      1,
      20s,
      () => send("asker", with_ids("FREES", [1, 2])),
      _ => {
        wait(2s)
        back_up("bo", "bo", as_strs(pieces), unknown: [])
      },
    )
    expect (reply + send("asker", ""), others) == ("WAIT\nOK 10000\n", 3)
    expect ask_about("asker", "FREES", [1, 2]) == "OK 0\n"
  })
}

// ## Races and failures

test "an upload that races the deletion of its chunk's only snapshot still restores" {
  with_server(() => {
    _ = back_up("ann", "ann", ["red", "green"], unknown: ["red", "green"])
    upload = begin("bo", "bo")
    delay = each(0s, 1s)
    (deletion, request) = simulate(only: [], () => {
      // LIST makes the server reclaim the space at once.
      tasks.all(
        () => send("ann", "DELETE 1\nLIST\n"),
        () => {
          wait(delay)
          send("bo", add_file("a", ["red"]))
        },
      )
    })

    if request == need(["red"]) {
      expect deletion.starts_with("OK 8\n")
      expect send("bo", "red") == "OK\n"
    } else {
      expect request == need([])
      expect deletion.starts_with("OK 5\n") or deletion.starts_with("OK 8\n")
    }

    expect send("bo", "FINISH\n") == "OK\n"
    expect_restore("bo", upload, ["red"])
    expect list("bo") == (3, ["2 snapshot 3 3"])
  })
}

test "when two snapshots are deleted at once, just one is credited with what they shared" {
  with_server(() => {
    _ = back_up("ann", "ann", ["red", "green"], unknown: ["red", "green"])
    _ = back_up("bo", "bo", ["red", "blue"], unknown: ["blue"])
    replies = simulate(only: [], () => {
      tasks.all(() => send("ann", "DELETE 1\n"), () => send("bo", "DELETE 2\n"))
    })

    expect replies == ("OK 5\n", "OK 7\n") or replies == ("OK 8\n", "OK 4\n")
    expect list("ann") == (0, [])
  })
}

test "deletions that overlap all finish, and each byte is credited to just one" {
  with_server(() => {
    back_up_overlapping()
    requests: List<(Text, List<Int>)> = [("first", [1, 2, 3]), ("second", [3, 2]), ("bo", [4])]
    replies = simulate(only: [], () => {
      tasks.map(requests, ((connection, ids)) => ask_about(connection, "CLEAR", ids))
    })

    // Only a request that came after the other had begun is refused.
    totals = replies.filter_map(reply => reply.trim_prefix("OK ").trim_end().to_int())
    expect totals.size == if replies[..2].has("ABSENT 2\n") { 2 } else { 3 }
    expect (totals.sum(), list("ann"))
      == if replies[0] == "ABSENT 2\n" { (4, (11, ["1 snapshot 12 11"])) } else { (15, (0, [])) }
  })
}

test "whatever fails, a deletion frees all that it promised or nothing, and no more" {
  with_server(() => {
    _ = begin("deleter", "ann")
    expect send("deleter", add_file("a", ["red"]) + "red") == need(["red"]) + "OK\n"
    expect send("deleter", add_file("b", ["green"]) + "green") == need(["green"]) + "OK\n"
    expect send("deleter", add_file("c", ["blue"]) + "blue") == need(["blue"]) + "OK\n"
    expect send("deleter", "FINISH\n") == "OK\n"
    kept = back_up("keeper", "ann", ["green"], unknown: [])
    reply = simulate(() => send("deleter", "DELETE 1\nLIST\n"))

    sign_in("ann", "ann")
    after = list("ann")
    was_deleted = after == (5, ["2 snapshot 5 5"])
    was_kept = after == (12, ["1 snapshot 12 7", "2 snapshot 5 0"])
    expect was_deleted or (was_kept and not reply.starts_with("OK"))
    expect_restore("ann", kept, ["green"])
  })
}

test "whatever fails during CLEAR, each backup is deleted or untouched, and LIST shows which" {
  with_server(() => {
    back_up_overlapping()
    reply = simulate(() => ask_about("ann", "CLEAR", [2, 1]))

    sign_in("later", "ann")
    after = list("later")
    outcomes: List<(Int, List<Text>)> = [
      (12, ["3 snapshot 12 4"]),
      (14, ["2 snapshot 8 2", "3 snapshot 12 0"]),
      (15, ["1 snapshot 12 1", "2 snapshot 8 0", "3 snapshot 12 0"]),
    ]
    expect outcomes.has(after)
    if reply.starts_with("OK") { expect (reply, after) == ("OK 3\n", outcomes[0]) }
    if after.1.size >= 3 { expect_restore("later", 1, ["a", "bb", "a", "dddddddd"]) }
    if after.1.size >= 2 { expect_restore("later", 2, ["bb", "cccc", "bb"]) }
    expect_restore("later", 3, ["cccc", "dddddddd"])
  })
}

// ## The client

test "the client lists, deletes and restores" {
  with_server(() => {
    laptop = host("ann")
    laptop.write_file("home/a/old.txt", "old")
    laptop.write_file("home/a-z.txt", "kept")
    laptop.write_file("home/empty", "")
    expect run_client("ann", "backup monday home").exit_code == 0
    laptop.write_file("home/a/old.txt", "newer")
    expect run_client("ann", "backup tuesday home").exit_code == 0

    expect run_client("ann", "list").stdout.lines().map(line => line.words().get(4) else "")
      == ["FREES", "3", "5", "bytes"]
    expect run_client("ann", "delete 1").stdout == "freed 3 bytes\n"

    expect run_client("ann", "restore 2 --into copy").exit_code == 0
    expect laptop.read_file("copy/a/old.txt") == "newer"
    expect laptop.read_file("copy/a-z.txt") == "kept"
    expect laptop.read_file("copy/empty") == ""
    expect run_client("ann", "restore 1 --into gone").stderr == "error: there's no such backup\n"
  })
}

test "an empty folder is backed up, restored and deleted like any other" {
  with_server(() => {
    expect run_client("ann", "list") == printed([
      "ID  KIND  STARTED  BYTES  FREES  LABEL",
      "the server stores 0 bytes for all laptops",
    ])

    host("ann").run_function(() => io.make_folders("empty"))
    for id in 1..=2 {
      expect run_client("ann", "backup x empty")
        == printed(["snapshot {id}: 0 files, 0 bytes, 0 sent"])
    }

    expect run_client("ann", "files 1") == printed([])
    expect restore_into("r", "1") == [] and mode_of("r") == 0o700
    expect run_client("ann", "delete --dry-run 1 2") == printed(["would free 0 bytes"])
    expect run_client("ann", "delete 1 2") == printed(["freed 0 bytes"])
  })
}

test "list and versions line up their columns, with numbers on the right" {
  with_server(() => {
    host("ann").write_file("home/f", "abc")
    for _ in 1..=9 { expect run_client("ann", "backup mon home").exit_code == 0 }
    host("ann").write_file("home/f", "z".repeat(123_456))
    expect run_client("ann", "backup tuesday home").exit_code == 0
    expect run_client("ann", "delete 1 2 3 4 5 6 7 8") == printed(["freed 0 bytes"])

    sign_in("ann", "ann")
    started = send("ann", "LIST\n").lines()[1..].map(line => Text(line.words().list()[2]))
    expect run_client("ann", "list") == printed([
      "ID  KIND      STARTED                    BYTES   FREES  LABEL",
      " 9  snapshot  {started[0]}       3       3  mon",
      "10  snapshot  {started[1]}  123456  123456  tuesday",
      "the server stores 123459 bytes for all laptops",
    ])

    expect run_client("ann", "versions f") == printed([
      "ID  STARTED                    BYTES  VERSION  LABEL",
      " 9  {started[0]}       3        1  mon",
      "10  {started[1]}  123456        2  tuesday",
    ])
  })
}

// Makes Ann's snapshots 1, 2, 3 and 5, Bo's snapshot 4, and Ann's unfinished upload 6.
fn back_up_a_month() {
  for at, (owner, own_size) in [("ann", 100), ("ann", 20), ("ann", 3), ("bo", 4_000), ("ann", 0)] {
    id = at + 1
    host(owner).write_file("day{id}/common", noise(0, 1_000))
    if own_size > 0 { host(owner).write_file("day{id}/own", noise(id, own_size)) }
    expect run_client(owner, "backup daily day{id}").exit_code == 0
  }

  unfinished = noise(6, 50)
  expect begin("upload", "ann") == 6
  expect send("upload", add_file("own", [unfinished]) + unfinished) == need([unfinished]) + "OK\n"
  close("upload")
}

fn expect_day_restores(owner: Str, id: Int) {
  expect run_client(owner, "restore {id} --into copy{id}") == CommandResult {}
  for name in ["common", "own"] {
    expect host(owner).read_file("copy{id}/{name}") == host(owner).read_file("day{id}/{name}")
  }
}

fn ids_from(first: Int, count: Size) -> Text {
  List.filled_by(count, at => "{first + at}").join(" ")
}

test "a dry run prints the total, and deletes nothing" {
  with_server(() => {
    back_up_a_month()
    before = run_client("ann", "list")
    for (ids, total) in [("1 2", 120), ("3 3", 3), ("5", 0), ("6 5 3 2 1", 173)] {
      expect run_client("ann", "delete --dry-run {ids}") == printed(["would free {total} bytes"])
    }

    expect run_client("ann", "list") == before
    for id in 1..=2 { expect_day_restores("ann", id) }
  })
}

test "delete prints one line for several backups, which stay deleted" {
  with_server(() => {
    back_up_a_month()
    expect run_client("ann", "delete 2 1 2") == printed(["freed 120 bytes"])
    expect listed() == ("3 5 6", "5053")

    power_loss()
    start([])
    expect listed() == ("3 5 6", "5053")
    expect_day_restores("ann", 3)
    expect_day_restores("bo", 4)
  })
}

test "delete takes an upload along with a snapshot" {
  with_server(() => {
    back_up_a_month()
    expect run_client("ann", "delete 6 3") == printed(["freed 53 bytes"])
    expect run_client("ann", "delete 1") == printed(["freed 100 bytes"])
    expect listed() == ("2 5", "5020")
  })
}

test "delete takes an upload that's still running, whose backup then fails" {
  with_server(() => {
    host("ann").write_file("home/large", noise(1, 600_000))
    (backup, deletion) = sim.pause_at_file_operation(
      while_reading,
      1m,
      () => run_client("ann", "backup home home"),
      _ => run_client("ann", "delete 1"),
    )
    expect deletion == printed(["freed 0 bytes"])
    expect backup == failed_with("there's no such backup")
    expect listed() == ("", "0")
  })
}

test "a file that only the named backups share is in their total, though in nobody's FREES" {
  with_server(() => {
    back_up_a_month()
    expect run_client("bo", "delete 4") == printed(["freed 4000 bytes"])
    expect run_client("ann", "delete 1 2 3 5 --dry-run") == printed(["would free 1123 bytes"])
    expect run_client("ann", "delete 1 2 3 5") == printed(["freed 1123 bytes"])
    expect listed() == ("6", "50")
  })
}

test "one id that isn't mine stops a whole delete, and the lowest of several is named" {
  with_server(() => {
    back_up_a_month()
    before = (run_client("ann", "list"), run_client("bo", "list"))
    for (owner, ids, first_line) in [
      ("ann", "9 1 4", "client: you have no backup 4\n"),
      ("ann", "1 9", "client: you have no backup 9\n"),
      ("bo", "4 2", "client: you have no backup 2\n"),
      ("ann", "9", ""),
      ("ann", "4", ""),
      ("ann", "4 4", ""),
    ] {
      for command in ["delete", "delete --dry-run"] {
        expect run_client(owner, "{command} {ids}")
          == CommandResult { exit_code: 1, stderr: "{first_line}error: there's no such backup\n" }
      }
    }

    expect (run_client("ann", "list"), run_client("bo", "list")) == before
  })
}

test "no id, a malformed one or too many is a usage error" {
  with_server(() => {
    back_up_a_month()
    for ids in ["", "1 0", "1 x", "1 -2", "1 9223372036854775808", ids_from(1, 1_001)] {
      for command in ["delete", "delete --dry-run"] {
        expect run_client("ann", "{command} {ids}").exit_code == 2
      }
    }

    expect listed() == ("1 2 3 5 6", "5173")
  })
}

test "delete takes 1,000 different ids, however often they're repeated" {
  set_time_limit(120s)
  with_server(() => {
    back_up_a_month()
    sign_in("ann", "ann")
    for id in 7..=1_006 {
      own = id.zero_pad(10)
      expect send("ann", "BEGIN daily\n{add_file("a", [noise(0, 1_000), own])}{own}FINISH\n")
        == "OK {id}\n{need([own])}OK\nOK\n"
    }

    ids = ids_from(7, 1_000)
    expect run_client("ann", "delete --dry-run {ids} 7") == printed(["would free 10000 bytes"])
    expect run_client("ann", "delete {ids}") == printed(["freed 10000 bytes"])
    expect listed() == ("1 2 3 5 6", "5173")
  })
}

test "delete waits for as long as the server says WAIT, and prints no total if it's cut short" {
  with_server(() => {
    client_process = start_with_impostor("delete 1 2", "CLEAR 2\n1\n2\n")
    for _ in 0..3 {
      wait(50m)
      _ = send("impostor", "WAIT\n")
    }

    (last_line, outcome) = each(("OK 12\n", (0, "freed 12 bytes\n")), ("OK 1", (1, "")))
    _ = send("impostor", last_line)
    close("impostor")
    expect client_process.wait_for_exit(1m) == outcome.0
    expect client_process.stdout() == outcome.1
  })
}

// ## Hanging up

test "CLEAR begins no more deletions once its laptop has hung up" {
  with_server(() => {
    back_up_overlapping()
    _ = sim.pause_at_file_operation(
      1,
      10s,
      () => {
        _ = write_bytes("first", with_ids("CLEAR", [1, 2, 3]), 0s)
        wait(20s)
      },
      _ => close("first"),
    )
    expect list("ann") == (14, ["2 snapshot 8 2", "3 snapshot 12 0"])
  })
}

// Makes a snapshot of this many pages, each of which takes a change to reclaim.
fn back_up_long(connection: Str, pages: Size) {
  back_up_pages(connection, List.filled_by(pages, at => "FILE 644 {at.zero_pad(2)}\n"))
}

test "whenever a laptop hangs up on a deletion, its next LIST is final" {
  with_server(() => {
    for owner in ["ann", "bo"] { sign_in(owner, owner) }
    for _ in 1..=3 { back_up_long("ann", pages: 1) }
    back_up_long("bo", pages: 2)
    sign_in("deleter", "ann")

    request = each("DELETE 1\n", "DELETE 1\nDELETE 2\n", with_ids("CLEAR", [1, 2, 3]))
    (others_request, syncs) = (each("", "DELETE 4\nLIST\n"), each(0..8))
    sync_time = each(1s, 90s)  // Any longer, and the wait would outlast an idle connection.
    set_disk_fault(:slow(sync_time), optional: true)
    _ = write_bytes("bo", others_request, 0s)
    _ = write_bytes("deleter", request, 0s)
    wait(sync_time * syncs * 3 / 4)
    close("deleter")

    // The store never catches up while its syncs take minutes, so the disk has to recover.
    var shown = write_bytes("ann", "LIST\n", 5m).bytes().utf8_lossy()
    set_disk_fault(:ok)
    wait(3m)
    shown.add(send("ann", ""))
    expect shown.starts_with("OK ")
    sign_in("later", "ann")
    expect send("later", "LIST\n") == shown
  })
}

test "a delete that's stopped while it waits for another laptop's deletes nothing" {
  with_server(() => {
    sign_in("bo", "bo")
    for _ in 1..=10 { back_up_long("bo", pages: 2) }
    for id in 11..=13 {
      host("ann").write_file("day{id}/own", "{id}")
      expect run_client("ann", "backup daily day{id}").exit_code == 0
    }

    (ids, is_stopped) = each(("11 12 13", true), ("11", true), ("11 12 13", false))
    set_disk_fault(:slow(200ms))
    long_deletion = start_client("bo", "delete {ids_from(1, 10)}")
    wait(250ms)
    deletion = start_client("ann", "delete {ids}")
    wait(100ms)
    if is_stopped { deletion.signal(:int) }
    expect deletion.wait_for_exit(1m) == if is_stopped { 130 } else { 0 }
    shown = listed()
    expect shown == if is_stopped { ("11 12 13", "6") } else { ("", "0") }

    expect long_deletion.wait_for_exit(1m) == 0
    wait(1m)
    expect listed() == shown
    if is_stopped {
      for id in 11..=13 { expect_day_restores("ann", id) }
    }
  })
}
