// The modes that a restore gives files and folders.
import file_details
import io
import random
import server/scenarios { host }
import ./helpers/laptop { mode_of, printed, restore_into, run_client, set_mode }
import ./helpers/wire { with_server }

with scenarios

test "a file that only its folder kept private isn't restored for all to read" {
  with_server(() => {
    host("ann").write_file("home/docs/diary", "secret")
    (original, restored, mode): (Path, Path, Int) =
      each(("home", "copy", 0o700), ("home/docs", "copy/docs", 0o744))
    set_mode(original, mode)
    expect run_client("ann", "backup home home").exit_code == 0
    expect run_client("ann", "restore 1 --into copy").exit_code == 0
    expect mode_of(restored) == mode
  })
}

// Returns what the group and others may do to a file, as the low six bits of a mode.
fn rights_to(file: Path, through: [Path]) -> Int {
  var rights = mode_of(file) & 0o077
  for folder in through { rights &= (mode_of(folder) & 0o011) * 7 }
  rights
}

test "a restore gives nobody a right to a file that they didn't have, whatever the modes" {
  with_server(() => {
    // Each folder's name is the low six bits of its mode.
    var rng = random.new(1)
    for bits in 0..64 {
      host("ann").write_file("home/{bits}/file", "secret")
      set_mode("home/{bits}/file", (if rng.below(2) == 0 { 0o600 } else { 0o700 }) | rng.below(64))
      set_mode("home/{bits}", 0o700 | bits)
    }

    set_mode("home", each(0o700, 0o744, 0o750, 0o705, 0o755))
    expect run_client("ann", "backup home home").exit_code == 0
    expect run_client("ann", "restore 1 --into copy").exit_code == 0

    for bits in 0..64 {
      (file, copied): (Path, Path) = ("home/{bits}/file", "copy/{bits}/file")
      had = rights_to(file, ["home", "home/{bits}"])
      expect (rights_to(copied, ["copy", "copy/{bits}"]) & ~had) == 0

      // Its owner may move a folder out of the copy, so each also has to be safe by itself.
      expect (rights_to(copied, ["copy/{bits}"]) & ~rights_to(file, ["home/{bits}"])) == 0
      expect (mode_of(copied) & 0o700) == (mode_of(file) & 0o700)
    }
  })
}

test "a read-only tree restores, even onto a disk that has no modes" {
  with_server(() => {
    laptop = host("ann")
    laptop.write_file("home/docs/a.txt", "kept")
    set_mode("home/docs/a.txt", 0o400)
    set_mode("home/docs", 0o500)
    expect run_client("ann", "backup home home").exit_code == 0

    fixed_mode: Int? = each(none, some(0o777))
    laptop.edit_disk(disk => disk.fixed_mode = fixed_mode)
    expect run_client("ann", "restore 1 --into copy").exit_code == 0
    expect laptop.read_file("copy/docs/a.txt") == "kept"
  })
}

test "special bits are dropped and hard links become separate files, with no warning" {
  with_server(() => {
    laptop = host("ann")
    laptop.write_file("home/team/f", "yz")
    laptop.write_file("home/tool", "x")
    laptop.run_function(() => file_details.make_hard_link("home/team/f", "home/twin"))
    set_mode("home/team", 0o3775)
    set_mode("home/tool", 0o4755)
    expect run_client("ann", "backup x home") == printed(["snapshot 1: 3 files, 5 bytes, 3 sent"])
    expect run_client("ann", "files 1")
      == printed(["folder 775 - team", "file 644 2 team/f", "file 755 1 tool", "file 644 2 twin"])

    expect restore_into("copy", "1") == ["team 755 -", "team/f 644 yz", "tool 755 x", "twin 644 yz"]
    expect laptop.run_function(() => io.is_same_file("home/team/f", "home/twin"))
    expect not laptop.run_function(() => io.is_same_file("copy/team/f", "copy/twin"))
  })
}
