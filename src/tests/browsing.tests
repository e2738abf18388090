// Getting one file back: `files`, `versions`, and restoring part of a snapshot.
import io
import random
import sim
import server/scenarios { CommandResult, close, host, send_sigterm, wait, write_bytes }
import ./helpers/laptop {
  failed_with, printed, restore_into, result_of, run_client, start_with_impostor,
}
import ./helpers/samples { back_up_a_week, long_pages, monday_files, video }
import ./helpers/store_files { move_rows_to_files }
import ./helpers/wire {
  back_up, back_up_pages, chunk_line, expect_refusal, send, sign_in, with_server,
}

with scenarios

// ## Choosing paths

test "FILES gives the chosen entries, and adds up a file's chunks across pages" {
  with_server(() => {
    _ = back_up("ann", "ann", ["red"], unknown: ["red"])
    red = chunk_line("red")
    back_up_pages("ann", ["FOLDER 700 a\nFILE 600 a/b%20c\n", red, "{red}FILE 644 ab\n"])
    (folder, inner, empty) =
      ("FOLDER 700 a\n", "FILE 600 a/b%20c\nSIZE 6\n", "FILE 644 ab\nSIZE 0\n")
    expect send("ann", "FILES 2 0\n") == "{folder}{inner}{empty}OK\n"
    expect send("ann", "FILES 2 1\nONLY a\n") == "{folder}{inner}OK\n"
    expect send("ann", "FILES 2 2\nONLY a\nEXCEPT a/b\n") == "ABSENT a/b\n"
    expect send("ann", "FILES 2 1\nONLY a/b%20c\n") == "{inner}OK\n"
    expect send("ann", "FILES 2 1\nEXCEPT a\n") == "{empty}OK\n"
  })
}

test "a choice of paths that's malformed or contradicts itself is refused" {
  with_server(() => {
    _ = back_up("ann", "ann", [], unknown: [])
    line = each("", "a", "ONLY", "ONLY ", "ONLY /a", "ONLY a b", "EXCEPT a%00", "EXCEPT a")
    expect_refusal("ann", "{each("FILES", "PICK")} 1 2\nONLY a\n{line}\n", "bad_request")
  })
}

test "files prints what a path covers, by whole names" {
  with_server(() => {
    back_up_a_week()
    expect run_client("ann", "files 1") == printed(monday_files)
    expect run_client("ann", "files 1 ./docs/") == printed(monday_files[1..5])
    expect run_client("ann", "files 1 doc") == printed(monday_files[..1])
    expect run_client("ann", "files 1 'docs/q3 café.txt'") == printed(monday_files[4..5])
  })
}

test "a path that a snapshot lacks is named, but only to its owner once it's finished" {
  with_server(() => {
    back_up_a_week()
    no_plan = "snapshot 4 has no docs/plan.txt"
    for (owner, command, message) in [
      ("ann", "files 4 docs/plan.txt", no_plan),
      ("ann", `files 4 'doc/é \x0a\xff'`, `snapshot 4 has no doc/é \x0a\xff`),
      ("bo", "files 1", "there's no such backup"),
      ("bo", "files 1 doc", "there's no such backup"),
      ("bo", "files 1 nothing", "there's no such backup"),
      ("bo", "files 6", "there's no such backup"),
      ("ann", "files 9 doc", "there's no such backup"),
      ("ann", "files 6", "that backup wasn't finished"),
      ("ann", "files 6 nothing", "that backup wasn't finished"),
      ("ann", "restore 4 --only doc --only docs/plan.txt --into r", no_plan),
      ("ann", "restore 4 --except docs/plan.txt --into r", no_plan),
      ("bo", "restore 1 --only doc --into r", "there's no such backup"),
      ("ann", "restore 6 --only nothing --into r", "that backup wasn't finished"),
    ] {
      expect run_client(owner, command) == failed_with(message)
      expect host(owner).run_function(() => io.list_names(".")) == ["home"]
    }
  })
}

test "a bad path is a usage error, before the server is asked" {
  with_server(() => {
    send_sigterm()
    for command in [
      "files 1 /docs",
      "files 1 docs/../doc",
      `versions 'a\b'`,
      `versions 'a\x00'`,
      "restore 1 --only docs/old --except docs --into r",
      "restore 1 --only doc --except ./doc/ --into r",
      "restore 1 --except /doc --into r",
    ] {
      expect run_client("ann", command).exit_code == 2
    }
  })
}

test "a restore gives just what's chosen, and the folders above it" {
  with_server(() => {
    back_up_a_week()
    expect restore_into("a", "2 --only docs/plan.txt") == ["docs 750 -", "docs/plan.txt 600 two"]
    expect restore_into("b", "1 --only video") == ["video 644 {video()}"]
    expect restore_into("c", "1 --only docs/plan.txt --only docs --only doc --except docs/old")
      == ["doc 644 x", "docs 750 -", "docs/plan.txt 600 one", "docs/q3 café.txt 644 sums"]
    expect restore_into("d", "1 --only docs/old") == ["docs 750 -", "docs/old 700 -"]
    expect restore_into("e", "1 --except doc --except docs --except docs.txt --except video") == []
    expect run_client("ann", "restore 1 --only doc --into d").exit_code == 1

    sign_in("ann", "ann")
    expect send("ann", "PICK 2 1\nONLY docs/plan.txt\n")
      == "FOLDER 750 docs\nFILE 600 docs/plan.txt\n{chunk_line("two")}twoOK\n"
  })
}

test "a restore takes 1,000 different paths, however often they're repeated" {
  with_server(() => {
    sign_in("ann", "ann")
    names = List.filled_by(1_002, number => number.zero_pad(4))
    back_up_pages(
      "ann",
      names.chunks(501).map(page => page.map(name => "FILE 644 {name}\n").join("")),
    )
    most = names[..999].map(name => "--except {name} ").join("") + "--only 1001"
    expect restore_into("a", "1 {most} --only ./1001 --except 0000") == ["1001 644 "]
    expect run_client("ann", "restore 1 {most} --only 1000 --into b").exit_code == 2
  })
}

// ## Versions

// Takes the time out of each row of a table of versions.
fn without_started(rows: [Str]) -> List<Text> {
  rows.map(row => {
    words = row.words().list()
    "{words[0]} {words[2..].join(" ")}"
  })
}

test "versions numbers a file's contents in its owner's snapshots" {
  with_server(() => {
    back_up_a_week()
    result = run_client("ann", "versions docs/plan.txt")
    lines = result.stdout.lines()
    expect (result.exit_code, result.stderr) == (0, "")
    expect lines[0] == "ID  STARTED                   BYTES  VERSION  LABEL"
    expect lines[1].starts_with(" 1  2027-03-01T") and lines[1].ends_with("Z      3        1  mon")
    expect without_started(lines[1..]) == ["1 3 1 mon", "2 3 2 tue", "5 3 1 thu"]
    expect without_started(run_client("bo", "versions docs/plan.txt").stdout.lines()[1..])
      == ["3 4 1 mon"]

    expect run_client("ann", "versions docs") == failed_with("no snapshot has that file")
    expect run_client("bo", "versions video") == failed_with("no snapshot has that file")
  })
}

// ## Short answers

test "FILES and PICK wait for a slow reader, but don't end with OK if the snapshot is deleted" {
  with_server(() => {
    for connection in ["ann", "slow"] { sign_in(connection, "ann") }
    back_up_pages("ann", long_pages())
    (request, line_end) = each(("FILES 1 0\n", "\nSIZE 0\n"), ("PICK 1 0\n", "\n"))
    whole = long_pages().join("").replace("\n", line_end) + "OK\n"
    _ = write_bytes("slow", request, 0s)
    wait(1s)  // The server sends until the connection is full.
    if each(true, false) {
      expect send("ann", "DELETE 1\n") == "OK 0\n"
      expect send("slow", "").strip_suffix("ERR missing\n") is some(sent)
        and whole.starts_with(sent)
    } else {
      wait(23h)
      expect send("slow", "") == whole
      wait(23h)
      expect not write_bytes("slow", "", 1s).is_closed()
    }
  })
}

test "a snapshot that's deleted during VERSIONS is left out, and takes no number" {
  with_server(() => {
    for piece in ["red", "green", "blue"] {
      _ = back_up(piece, "bo", [piece], unknown: [piece])
      sign_in("ann's {piece}", "ann")

      // With its other files, the page is too large for the store's cache.
      back_up_pages("ann's {piece}", ["{long_pages()[0]}FILE 644 a\n{chunk_line(piece)}"])
    }

    move_rows_to_files()
    for connection in ["ann", "asker"] { sign_in(connection, "ann") }
    (reply, deletion) = sim.pause_at_file_operation(
      1,
      10s,
      () => send("asker", "VERSIONS\na\n"),
      _ => send("ann", "DELETE 4\n"),
    )
    expect deletion == "OK 0\n"
    expect reply.starts_with("OK 2\n")
    expect without_started(reply.lines()[1..]) == ["2 3 1 home", "6 4 2 home"]
  })
}

test "files and versions fail if their reply is cut short" {
  with_server(() => {
    (command, request, reply, stdout) = each(
      ("files 1", "FILES 1 0\n", "FILE 644 a\n", ""),
      ("files 1", "FILES 1 0\n", "FILE 644 a\nSIZE 1", ""),
      ("files 1", "FILES 1 0\n", "FILE 644 a\nSIZE 12\n", "file 644 12 a\n"),
      ("versions a", "VERSIONS\na\n", "OK 2\n1 2027-03-01T09:00:00Z 3 1 mon\n", ""),
    )

    client_process = start_with_impostor(command, request)
    _ = send("impostor", reply)
    close("impostor")
    expect result_of(client_process, 1m)
      == CommandResult { ..failed_with("the connection to the server was lost"), stdout }
  })
}

// ## A model of choosing

// A folder has no pieces at all.
data ModelEntry { path: Text, mode: Text, pieces: List<Text>? }

// These are in depth-first order, which isn't the order of their bytes.
const model_paths: List<Text> = [
  "a", "a/a", "a/a/a", "a/a/b", "a/aa", "a/b", "a-", "a-/a", "aa", "b", "b/a", "c",
]

fn draw_tree(edit rng: random.Rng) -> List<ModelEntry> {
  contents: List<Text> = ["", "a", "a bb", "bb a", "abb", "a ".repeat(30), "a ".repeat(29) + "b"]
  var tree = List<ModelEntry>()
  for path in model_paths {
    parent = path.cut_last('/').0
    has_parent = not path.has('/') or tree.any(it => it.path == parent and it.pieces is none)
    if not has_parent or rng.below(6) == 0 { continue }

    is_folder = model_paths.has("{path}/a") == (rng.below(5) > 0)
    pieces = contents[rng.below(contents.size)].words().map(word => Text(word))
    mode = "7{rng.below(8)}0"
    tree.push(ModelEntry { path, mode, pieces: if is_folder { none } else { pieces } })
  }

  tree
}

fn ModelEntry.line(self) -> Text {
  "{if @pieces is none { "FOLDER" } else { "FILE" }} {@mode} {@path}\n"
}

// Makes snapshots 2 and up from drawn trees, whose listings are cut into pages anywhere.
fn back_up_drawn_trees(edit rng: random.Rng, count: Size) -> List<List<ModelEntry>> {
  _ = back_up("bo", "bo", ["a", "b", "bb", "abb"], unknown: ["a", "b", "bb", "abb"])
  sign_in("ann", "ann")
  trees = List.filled_by(count, _ => draw_tree(edit rng))
  for tree in trees {
    var pages = List<Text>()
    usual_size = 1 + rng.below(6)
    for entry in tree {
      for line in [entry.line()] + (entry.pieces else []).map(piece => chunk_line(piece)) {
        if pages.is_empty() or rng.below(usual_size) == 0 { pages.push("") }
        pages[pages.size - 1].add(line)
      }
    }

    back_up_pages("ann", pages)
  }

  trees
}

fn is_covered(path: Str, outers: [Text]) -> Bool {
  outers.any(outer => "{path}/".starts_with("{outer}/"))
}

// Returns the replies to FILES and to PICK.
fn model_replies(tree: [ModelEntry], only: [Text], except: [Text]) -> (Text, Text) {
  for path in only + except {
    if not tree.any(entry => entry.path == path) { return ("ABSENT {path}\n", "ABSENT {path}\n") }
  }

  wanted = tree.map(entry => entry.path).filter(path => only.is_empty() or is_covered(path, only))
  chosen = wanted.filter(path => not is_covered(path, except))
  var files = "", picked = ""
  for entry in tree {
    if chosen.has(entry.path) {
      files.add(entry.line())
      picked.add(entry.line())
      pieces = entry.pieces else continue
      files.add("SIZE {pieces.join("").size}\n")
      for piece in pieces { picked.add(chunk_line(piece) + piece) }
    } else if chosen.any(path => path.starts_with("{entry.path}/")) {
      picked.add(entry.line())
    }
  }

  (files + "OK\n", picked + "OK\n")
}

test "FILES and PICK agree with a model, whatever is chosen and wherever the pages end" {
  with_server(() => {
    var rng = random.new(each(0..3))
    for at, tree in back_up_drawn_trees(edit rng, 5) {
      for _ in 0..60 {
        only = List.filled_by(rng.below(4), _ => model_paths[rng.below(model_paths.size)])
        except = List.filled_by(rng.below(3), _ => model_paths[rng.below(model_paths.size)])
        lines = only.map(path => "ONLY {path}\n") + except.map(path => "EXCEPT {path}\n")
        request = "{at + 2} {lines.size}\n{lines.join("")}"
        if only.any(path => is_covered(path, except)) {
          expect_refusal("ann", "PICK {request}", "bad_request")
          close("ann")
          sign_in("ann", "ann")
        } else {
          expect (send("ann", "FILES {request}"), send("ann", "PICK {request}"))
            == model_replies(tree, only, except)
        }
      }
    }
  })
}

test "VERSIONS agrees with a model, wherever the pages end" {
  with_server(() => {
    var rng = random.new(each(0..3))
    trees = back_up_drawn_trees(edit rng, 15)
    back_up_pages("ann", [])
    for path in model_paths + ["0", "a/ab", "z"] {
      var rows = List<Text>(), seen = List<List<Text>>()
      for at, tree in trees {
        pieces = tree.first_where(entry => entry.path == path)?.pieces else continue
        seen.push_unique(pieces)
        number = 1 + (seen.find(pieces) else panic("it was just added"))
        rows.push("{at + 2} {pieces.join("").size} {number} home")
      }

      reply = send("ann", "VERSIONS\n{path}\n")
      expect reply.starts_with("OK {rows.size}\n")
      expect without_started(reply.lines()[1..]) == rows
    }
  })
}
