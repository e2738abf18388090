// What each request and command does when the server's disk has damaged what it saved.
import random
import sim
import server/scenarios {
  CommandResult, checkpoint, close, host, main_host, send_sigterm, start, wait,
}
import ./helpers/laptop { names_in, printed, restore_into, run_client }
import ./helpers/samples { back_up_a_week, back_up_twins, long_pages, monday_files, video }
import ./helpers/store_files { damage, flip_bit, flip_bit_of, move_rows_to_files, table_files }
import ./helpers/wire {
  add_file, as_strs, back_up, back_up_pages, begin, chunk_line, expect_refusal, expect_restore,
  list, need, noise, restored_file, send, sign_in, with_ids, with_server,
}

with scenarios

// ## Requests

test "a restore that meets a damaged chunk says so, where an entry would begin" {
  with_server(() => {
    (good, bad) = (noise(1, 70_000), noise(2, 70_000))
    id = back_up("uploader", "ann", [good, bad], unknown: [good, bad])
    _ = damage(bad)
    sign_in("ann", "ann")
    expect send("ann", "RESTORE {id}\n").strip_prefix(restored_file("a", [good])) == "ERR damaged\n"
  })
}

test "a request that waits for a damaged chunk to be reclaimed says so, and restores go on" {
  with_server(() => {
    (good, bad) = (noise(1, 70_000), noise(2, 70_000))
    _ = back_up("first", "ann", [bad], unknown: [bad])
    _ = back_up("second", "bo", [good], unknown: [good])
    _ = damage(bad)
    for owner in ["ann", "bo"] { sign_in(owner, owner) }
    expect send("ann", "DELETE 1\n") == "OK 70000\n"
    wait(each(0s, 10s))
    expect_refusal("ann", "LIST\n", "damaged")
    expect_restore("bo", 2, [good])
    expect_refusal("bo", "DELETE 2\n", "damaged")
  })
}

test "a sector that the server can't read counts as damage" {
  with_server(() => {
    piece = noise(1, 20_000)
    id = back_up("uploader", "ann", [piece], unknown: [piece])
    move_rows_to_files()
    sign_in("ann", "ann")
    sim.allow_panics(1)
    main_host().edit_disk(disk => disk.failing_calls = List.filled(50, 0))
    expect_refusal("ann", "RESTORE {id}\n", "damaged")
  })
}

// Sends requests on a new connection. Expects their right answer, or else its first few parts and
// then ERR damaged, and returns whether it was that refusal.
fn is_refused_as_damaged(requests: Str, answer: [Text]) -> Bool {
  sign_in("asker", "ann")
  reply = send("asker", requests)
  close("asker")
  if reply == answer.join("") { return false }

  var rest = reply[..]
  for part in answer[..answer.size - 1] { rest = rest.strip_prefix(part) else break }
  expect rest == "ERR damaged\n"
  true
}

test "wherever the store is damaged, a request gets its right answer or ERR damaged" {
  with_server(() => {
    // With chunks this small, the listing and the records of who holds them fill most of the file.
    pieces = List.filled_by(300, seed => noise(seed, 40))
    _ = back_up("uploader", "ann", as_strs(pieces), unknown: as_strs(pieces))
    move_rows_to_files()
    [(path, bytes)] = table_files() else panic("so few rows fit in one file")
    flip_bit(path, bytes.size * each(1..16) / 16)

    entries = ["FILE 644 a\n"] + pieces.map(piece => chunk_line(piece) + piece)
    upload = "BEGIN home\n{add_file("a", as_strs(pieces))}FINISH\n"
    refusals = [
      is_refused_as_damaged("RESTORE 1\n", entries + ["OK\n"]),
      is_refused_as_damaged(upload, ["OK 2\n", need([]), "OK\n"]),
      is_refused_as_damaged("DELETE 2\nDELETE 1\nLIST\n", ["OK 0\n", "OK 12000\n", "OK 0 0\n"]),
    ]

    // Only damage to what the store read as it started is met by none of those.
    if not refusals.has(true) {
      since = checkpoint()
      start([])
      expect since.exit_codes() == [0, 4]
    }
  })
}

test "wherever the store is damaged, FREES gets its right answer or ERR damaged" {
  with_server(() => {
    _ = back_up_twins()
    [(path, bytes)] = table_files() else panic("so few rows fit in one file")
    var refusals = 0
    for part in 1..16 {
      flip_bit(path, bytes.size * part / 16)
      if is_refused_as_damaged(with_ids("FREES", [1, 2]), ["OK 10000\n"]) { refusals += 1 }
      flip_bit(path, bytes.size * part / 16)
      start([])
    }

    expect refusals > 0
  })
}

test "an upload is refused just if it lists a damaged chunk, whatever else it lists or was read" {
  with_server(() => {
    var rng = random.new(each(0..4))
    stored = [noise(1, 9_000), noise(2, 20_000), noise(3, 70_000), noise(4, 9_000)]
    bad = stored[rng.below(stored.size)]
    _ = back_up("bo", "bo", as_strs(stored), unknown: as_strs(stored))
    move_rows_to_files()

    // The damage comes while the server runs, just after another upload found every chunk intact.
    _ = back_up("bo again", "bo", as_strs(stored), unknown: [])
    _ = flip_bit_of(bad)

    // A small chunk is still in the store's cache, and so stays readable until a restart.
    if bad.size < 16 << 10 {
      expect_restore("cached", back_up("cached", "bo", [bad], unknown: []), [bad])
      start([])
    }

    var outcomes = Set<Bool>()
    for number in 0..12 {
      connection = "upload {number}"
      id = begin(connection, "ann")
      var restored = "", is_refused = false
      for page in 0..=rng.below(3) {
        new = "new {number} {page}"
        choices = stored[..] + [new]
        pieces = List.filled_by(1 + rng.below(3), _ => choices[rng.below(choices.size)])
        request = add_file("{page}", as_strs(pieces))
        is_refused = pieces.has(bad)
        if is_refused {
          expect_refusal(connection, request, "damaged")
          break
        }

        expect send(connection, request) == if pieces.has(new) { need([new]) } else { need([]) }
        if pieces.has(new) { expect send(connection, new) == "OK\n" }
        restored.add(restored_file("{page}", as_strs(pieces)))
      }

      outcomes.add(is_refused)
      if not is_refused {
        expect send(connection, "FINISH\nRESTORE {id}\n") == "OK\n{restored}OK\n"
      }
    }

    expect outcomes.size == 2
  })
}

// ## The client

const refused_as_damaged: CommandResult = CommandResult {
  exit_code: 1,
  stderr: "error: the server's stored data is damaged\n",
}

fn refused_for_file(path: Str) -> CommandResult {
  stderr = "client: {path} is damaged on the server\n{refused_as_damaged.stderr}"
  CommandResult { exit_code: 1, stderr }
}

// Ann and Bo each back up their own files, as snapshots 1 and 2, and then one of Ann's chunks is
// damaged. Returns the store's file as it was before that.
fn back_up_both_and_damage_ann() -> (Text, List<u8>) {
  for seed, owner in ["ann", "bo"] {
    host(owner).write_file("home/mail", noise(seed, 200_000))
    expect run_client(owner, "backup home home").exit_code == 0
  }

  damage(noise(0, 200_000)[100_000..100_032])
}

test "a backup that needs a damaged chunk is refused, whoever makes it and however often" {
  with_server(() => {
    _ = back_up_both_and_damage_ann()
    expect run_client("ann", "backup home home") == refused_as_damaged
    sign_in("ann", "ann")
    expect list("ann") == (400_000, ["1 snapshot 200000 0", "3 upload 200000 0"])

    host("bo").write_file("copy/mail", noise(0, 200_000))
    expect run_client("bo", "backup copy copy") == refused_as_damaged
    start([])
    expect run_client("ann", "backup home home") == refused_as_damaged

    expect run_client("ann", "restore 1 --into copy") == refused_for_file("mail")
    expect not host("ann").edit_disk(disk => disk.is_folder("copy"))
  })
}

test "after a refusal other backups go on, and a good copy of the damaged file mends the rest" {
  with_server(() => {
    (path, good_copy) = back_up_both_and_damage_ann()
    expect run_client("ann", "backup home home") == refused_as_damaged
    expect run_client("bo", "backup home home")
      == CommandResult { stdout: "snapshot 4: 1 file, 200000 bytes, 0 sent\n" }
    expect run_client("bo", "restore 4 --into copy").exit_code == 0
    expect host("bo").read_file("copy/mail") == noise(1, 200_000)

    send_sigterm()
    main_host().write_file(path, good_copy)
    start([])
    expect run_client("ann", "backup home home")
      == CommandResult { stdout: "snapshot 5: 1 file, 200000 bytes, 0 sent\n" }
    for id in [1, 5] {
      expect run_client("ann", "restore {id} --into copy{id}").exit_code == 0
      expect host("ann").read_file("copy{id}/mail") == noise(0, 200_000)
    }
  })
}

test "a damaged chunk costs only its file, which a restore names" {
  with_server(() => {
    back_up_a_week()
    whole = restore_into("whole", "1")
    _ = damage(video()[each(0, 100_000, 199_000)..][..32])
    expect run_client("ann", "files 1") == printed(monday_files)
    for options in ["", "--only video", "--except docs"] {
      expect run_client("ann", "restore 1 {options} --into r") == refused_for_file("video")
      expect names_in(".") == ["home", "whole"]
    }

    expect restore_into("r", "1 --except video") == whole[..6]
  })
}

test "of the chosen files that share a damaged chunk, the first is named, as it can be typed" {
  with_server(() => {
    for name in ["a\n", "b", "c"] { host("ann").write_file("home/{name}", noise(1, 9_000)) }
    host("ann").write_file("home/d", video())
    expect run_client("ann", "backup home home").exit_code == 0
    _ = damage(noise(1, 9_000))
    expect run_client("ann", "restore 1 --into r") == refused_for_file(`a\x0a`)
    expect run_client("ann", `restore 1 --except 'a\x0a' --into r`) == refused_for_file("b")
  })
}

test "a listing that's damaged anywhere gives no short answer, and has no file blamed" {
  with_server(() => {
    pages = long_pages()
    sign_in("ann", "ann")
    back_up_pages("ann", pages)
    name = pages[each(0, 4, 9)].lines()[3].trim_prefix("FILE 644 ")
    _ = damage(name[100..200])

    path = name.replace("\\", `\x5c`)
    for command in [
      "versions '{path}'",
      "files 1 '{path}'",
      "restore 1 --only '{path}' --into r",
      "restore 1 --into r",
    ] {
      expect run_client("ann", command) == refused_as_damaged
    }

    expect CommandResult { ..run_client("ann", "files 1"), stdout: "" } == refused_as_damaged
  })
}
