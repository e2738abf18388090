fn item(path: Str) -> Item { Item { path: copy path.bytes, mode: 0o644 } }

fn is_in_order(entries: [Entry]) -> Bool { Position.start.after(entries) is not none }

expect Entry.file(item("my notes/100%\n")).line() == "FILE 644 my%20notes/100%25%0A\n"

test "an entry reads back as it was written" (entry: Entry) {
  line = entry.line()
  expect line.size <= max_entry_line_size
  expect parse_entry(line.trim_suffix("\n")) == entry
}

test "the longest path fits in a line, and a longer one is refused" {
  longest = Entry.folder(item(" ".repeat(max_path_size)))
  expect longest.line().size <= max_entry_line_size
  expect parse_entry(longest.line().trim_end()) == longest
  expect parse_entry("FILE 644 {"a".repeat(max_path_size + 1)}") is none
}

test "a path can't leave the tree, or have two spellings" {
  path = each("", "/etc", "..", "a/../b", "%2E%2E/a", ".", "a/./b", "a//b", "a/", "a%00", "a%2")
  expect parse_entry("FILE 644 {path}") is none
}

test "a mode, a hash or a size that's out of range is refused" {
  hash = "ab".repeat(32)
  expect parse_entry("CHUNK {hash} 262144") is not none
  expect parse_entry("CHUNK {hash} {each("0", "262145", "-1", "99999999999999999999")}") is none
  expect parse_entry("CHUNK {hash}ab 1") is none
  expect parse_entry("FILE 4755 a") is none
}

test "a chunk has to follow a file" {
  piece = Entry.chunk(ChunkId.of("a"))
  expect is_in_order([:file(item("a")), piece, piece])
  expect not is_in_order([piece])
  expect not is_in_order([:file(item("a")), :folder(item("b")), piece])
}

test "a folder's contents come before a sibling whose name starts the same way" {
  expect is_in_order([:folder(item("a")), :file(item("a/z")), :file(item("a.txt"))])
}

test "a listing is accepted exactly when it's a sorted tree" {
  // These are in depth-first order.
  paths = ["a", "a/a", "a/a/a", "a/b", "a-", "a-/a", "b", "b/a"]
  choices = 2 * paths.size
  for number in 0..choices.pow(4) {
    var entries = List<Entry>(), folders = Set.of([""]), latest = -1, is_tree = true
    for place in 0..4 {
      choice = number / choices.pow(place) % choices
      (rank, is_folder) = (choice / 2, choice % 2 == 0)
      path = paths[rank]
      parent = if path.has('/') { path.cut_last('/').0 } else { "" }
      is_tree = is_tree and rank > latest and folders.has(parent)
      entries.push(if is_folder { :folder(item(path)) } else { :file(item(path)) })
      expect is_in_order(entries) == is_tree

      latest = rank
      if is_folder { folders.add(path) }
    }
  }
}
