// Names of files and folders that are odd, or too long.
import file_details
import io
import random
import system
import server/saved_state
import server/saved_state_disk
import server/scenarios { CommandResult, close, host, run_command, start }
import /share/listing
import /src/client/main as client
import /src/main
import /src/state { database }
import ./helpers/laptop { listed, printed, restore_into, run_client, tree_at }
import ./helpers/wire {
  as_strs, back_up_pages, begin, expect_refusal, need, send, server_settings, sign_in, with_server,
}

with scenarios

// ## Odd names

// The beginnings of names that a shell, a file system, git, the protocol or std treats specially.
const odd_stems: List<Text> = [
  "a", "A", " ", "-", "~", "...", "%2F", "\\", "\n", "\t", "é", "OK", "CON", "C:", ".git", ".GIT",
  ".partial-", ".partial-tree-of-", ".PARTIAL-tree-of-",
]

fn odd_name(edit rng: random.Rng) -> Text {
  stem = odd_stems[rng.below(odd_stems.size)]
  endings: List<Text> = [
    "",
    ".",
    " ",
    "copy",
    system.decode_file_name([0xff]),
    "x".repeat(255 - stem.size),
  ]
  stem + endings[rng.below(endings.size)]
}

test "a tree comes back exactly as it was, whatever its names" {
  with_server(() => {
    var rng = random.new(each(0..4)), folders: List<Text> = [""], paths = Set<Text>()
    host("ann").run_function(() => {
      top = io.Folder.open_or_create("home")
      for number in 0..150 {
        path = folders[rng.below(folders.size)] + odd_name(edit rng)
        if not paths.add(path) { continue }
        if rng.below(4) == 0 {
          top.make_folders(path)
          folders.push("{path}/")
        } else {
          top.save(path, "{number}")
        }
      }
    })

    expect run_client("ann", "backup home home").exit_code == 0
    expect run_client("ann", "restore 1 --into copy").stderr == ""
    expect tree_at("copy").size == paths.size
    expect tree_at("copy") == tree_at("home")
  })
}

test "a snapshot restores even if it holds what a killed restore left behind" {
  with_server(() => {
    laptop = host("ann")
    laptop.write_file("home/.partial-tree-of-photos/tree/a.jpg", "half")
    laptop.write_file("home/thesis.txt", "kept")
    expect run_client("ann", "backup home home").exit_code == 0

    result = run_client("ann", "restore 1 --into copy")
    expect (result.exit_code, result.stderr) == (0, "")
    expect laptop.read_file("copy/.partial-tree-of-photos/tree/a.jpg") == "half"
    expect laptop.read_file("copy/thesis.txt") == "kept"
  })
}

test "an odd name can be pasted from files into a restore" {
  with_server(() => {
    odd = system.decode_file_name(concat(["a\n\\", [0xff], "z"]))
    host("ann").run_function(() => {
      top = io.Folder.open_or_create("home")
      for name in ["100%", odd[..]] { top.save(name, "x") }
      file_details.make_symlink("100%", "home/link")
    })

    result = run_client("ann", "backup odd home")
    expect (result.exit_code, result.stderr) == (3, "client: left out \"home/link\": it's a link\n")
    expect run_client("ann", "files 1") == printed(["file 644 1 100%", `file 644 1 a\x0a\x5c\xffz`])
    expect restore_into("a", "1 --only 100%") == ["100% 644 x"]
    expect restore_into("b", `1 --only 'a\x0a\x5c\xffz'`) == ["{odd} 644 x"]
  })
}

// ## Long names

test "a name of 255 bytes restores, and a longer one is refused" {
  with_server(() => {
    (longest, too_long) = ("n".repeat(255), "n".repeat(256))
    sign_in("ann", "ann")
    back_up_pages("ann", ["FILE 644 {longest}\n"])
    back_up_pages("ann", ["FOLDER 755 {longest}\nFILE 644 {longest}/{longest}\n"])
    expect restore_into("a", "1") == ["{longest} 644 "]
    expect restore_into("b", "2") == ["{longest} 755 -", "{longest}/{longest} 644 "]

    for page in [
      "FILE 644 {too_long}\n",
      "FOLDER 755 {too_long}\n",
      "FOLDER 755 d\nFILE 644 d/{too_long}\n",
      "FILE 644 {"%C3%A9".repeat(128)}\n",
    ] {
      _ = begin("uploader", "ann")
      expect_refusal("uploader", "ADD {page.lines().size}\n{page}", "bad_listing")
      close("uploader")
    }
  })
}

test "a listing of any names is either refused or restores, and only a long name is refused" {
  with_server(() => {
    var rng = random.new(each(0..3)), outcomes = Set<Bool>()
    for _ in 0..30 {
      // A chain of folders that ends in a file or a folder, with each entry on a page of its own.
      id = begin("uploader", "ann")
      var path = List<u8>(), is_refused = false
      depth = 1 + rng.below(16)
      for level in 1..=depth {
        unit = ["n", " ", "%", "é", "€", ".partial-tree-of-"][rng.below(6)]
        size = if rng.below(12) == 0 { 256 + rng.below(3) } else { [9, 254, 255][rng.below(3)] }
        if level > 1 { path.push('/') }
        path.extend(unit.repeat(size).bytes[..size])

        kind = if level == depth and rng.below(2) == 0 { "FILE" } else { "FOLDER" }
        reply = send("uploader", "ADD 1\n{kind} 755 {path.percent_encode()}\n")
        is_refused = reply != need([])
        if is_refused {
          expect reply == "ERR bad_listing\n" and size > 255
          break
        }
      }

      outcomes.add(is_refused)
      if not is_refused {
        expect send("uploader", "FINISH\n") == "OK\n"
        expect run_client("ann", "restore {id} --into copy{id}") == CommandResult {}
        restored = tree_at("./copy{id}")
        expect restored.size == depth and system.raw_name_bytes(restored[depth - 1].0) == path
      }

      close("uploader")
    }

    expect outcomes.size == 2
  })
}

test "the client leaves out a name that's too long, and all that's below it" {
  with_server(() => {
    (longest, too_long) = ("n".repeat(255), each("n".repeat(256), "é".repeat(128)))
    host("ann").edit_disk(disk => {
      for path in [longest, "{too_long}{each("", "/inner")}"] {
        disk.write_file("home/{path}", "x")
      }
    })

    expect run_client("ann", "backup home home") == CommandResult {
      exit_code: 3,
      stdout: "snapshot 1: 1 file, 1 bytes, 1 sent\n",
      stderr: "client: left out \"home/{too_long}\": its name has over 255 bytes\n",
    }

    expect restore_into("copy", "1") == ["{longest} 644 x"]
  })
}

// Saves a snapshot with a name that's too long, as an earlier server would have.
fn save_long_name() -> u8 {
  entries = ["a", "n".repeat(256)].map(name => {
    listing.parse_entry("FILE 644 {name}") else panic("it can't be parsed")
  })

  with saved_state.Store = saved_state_disk.open_in(database, "data") {
    state.change((saved, tx) => {
      id = saved.begin("ann", "home", tx.now)
      _ = saved.add_page(id, entries, tx.now)
      _ = saved.finish(id)
    })
  }

  0
}

test "a snapshot that already has a name that's too long can be listed, used and deleted" {
  settings = server_settings()
  scenarios.run(
    main.main,
    autostart: false,
    settings: as_strs(settings),
    other_programs: name => if name == "client" {
      client.main()
    } else {
      save_long_name() catch _ { 1 }
    },
    () => {
      expect run_command("", program: "earlier").exit_code == 0
      start([])
      too_long = "n".repeat(256)
      expect listed() == ("1", "0")
      expect run_client("ann", "files 1") == printed(["file 644 0 a", "file 644 0 {too_long}"])
      expect restore_into("copy", "1 --except {too_long}") == ["a 644 "]
      expect run_client("ann", "delete 1") == printed(["freed 0 bytes"])
    },
  )
}
