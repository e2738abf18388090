// Backups that the tests of several subjects start from.
import io
import server/scenarios { host }
import ./laptop { run_client, set_mode }
import ./store_files { move_rows_to_files }
import ./wire { add_file, as_strs, back_up, begin, need, noise, send }

pub fn video() -> Text { noise(7, 200_000) }

// Makes Ann's snapshots 1, 2, 4 and 5, Bo's snapshot 3, and Ann's unfinished upload 6.
pub fn back_up_a_week() {
  laptop = host("ann")
  laptop.write_file("home/doc", "x")
  laptop.write_file("home/docs/plan.txt", "one")
  laptop.write_file("home/docs/q3 café.txt", "sums")
  laptop.write_file("home/docs.txt", "")
  laptop.write_file("home/video", video())
  laptop.run_function(() => io.make_folders("home/docs/old"))
  set_mode("home/docs", 0o750)
  set_mode("home/docs/old", 0o700)
  set_mode("home/docs/plan.txt", 0o600)
  expect run_client("ann", "backup mon home").exit_code == 0
  laptop.write_file("home/docs/plan.txt", "two")
  set_mode("home/docs/plan.txt", 0o600)
  expect run_client("ann", "backup tue home").exit_code == 0

  host("bo").write_file("home/docs/plan.txt", "mine")
  expect run_client("bo", "backup mon home").exit_code == 0

  laptop.run_function(() => io.remove("home/docs/plan.txt"))
  expect run_client("ann", "backup wed home").exit_code == 0
  laptop.write_file("home/docs/plan.txt", "one")
  set_mode("home/docs/plan.txt", 0o644)
  expect run_client("ann", "backup thu home").exit_code == 0

  expect begin("upload", "ann") == 6
  expect send("upload", "ADD 1\nFOLDER 750 docs\n") == need([])
  expect send("upload", add_file("docs/plan.txt", ["one"])) == need([])
}

// What `files` prints for the first of those.
pub const monday_files: List<Text> = [
  "file 644 1 doc",
  "folder 750 - docs",
  "folder 700 - docs/old",
  "file 600 3 docs/plan.txt",
  "file 644 4 docs/q3 café.txt",
  "file 644 0 docs.txt",
  "file 644 200000 video",
]

// Pages of empty files, whose names are long and don't compress.
pub fn long_pages() -> List<Text> {
  lines = List.filled_by(1_000, at => "FILE 644 {at.zero_pad(3)}{noise(at, 240)}\n")
  lines.chunks(100).map(page => page.join(""))
}

// Makes Ann's snapshots 1 and 2, which share 10,000 bytes in more chunks than a dry run reads at
// once, and leaves them to be read from the disk.
pub fn back_up_twins() -> List<Text> {
  pieces = List.filled_by(250, seed => noise(seed, 40))
  _ = back_up("first", "ann", as_strs(pieces), unknown: as_strs(pieces))
  _ = back_up("second", "ann", as_strs(pieces), unknown: [])
  move_rows_to_files()
  pieces
}
