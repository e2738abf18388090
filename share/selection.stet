// The part of a snapshot that a laptop asks for.
import ./listing { TreePath }

pub const max_paths = 1_000
pub type PathCount = Int where 0 <= it <= max_paths

// Whether `path` is `outer` or is below it, by whole names.
fn covers(outer: [u8], path: [u8]) -> Bool {
  (path.size == outer.size or path.get(outer.size) == '/') and path.starts_with(outer)
}

// What a path in `only` covers, or everything if there's none, less what a path in `except` covers.
pub type Selection { only: List<TreePath>, except: List<TreePath> }

pub fn Selection.everything() -> Selection { Selection { only: [], except: [] } }

pub fn Selection.under(take path: TreePath) -> Selection { Selection { only: [path], except: [] } }

// Returns none if a path in `except` covers one in `only`.
pub fn Selection.of(take only: List<TreePath>, take except: List<TreePath>) -> Selection? {
  if only.any(path => except.any(outer => covers(outer, path))) { return none }
  Selection { only, except }
}

pub fn Selection.paths(self) -> List<TreePath> { @only + @except }

// Whether the entry at this path is one of those that were chosen.
pub fn Selection.chooses(self, path: [u8]) -> Bool {
  (@only.is_empty() or @only.any(outer => covers(outer, path)))
    and not @except.any(outer => covers(outer, path))
}

// Whether a restore needs the entry at this path, because it's chosen or is above one that is.
pub fn Selection.restores(self, path: [u8]) -> Bool {
  @chooses(path) or @only.any(inner => covers(path, inner))
}

// ## Lines

// How a request ends: with the number of paths, and then a line for each.
pub fn Selection.text(self) -> Text {
  var text = "{@only.size + @except.size}\n"
  for path in @only { text.add("ONLY {listing.encode_path(path)}\n") }
  for path in @except { text.add("EXCEPT {listing.encode_path(path)}\n") }
  text
}

pub type Choice = only(TreePath) | except(TreePath)

pub fn parse_choice(line: Str) -> Choice? {
  match line.split(' ').list() {
    ["ONLY", path] => :only(try listing.parse_path(path))
    ["EXCEPT", path] => :except(try listing.parse_path(path))
    else => none
  }
}

test "a path covers itself and what's below it, by whole names" {
  expect covers("a/doc", each("a/doc", "a/doc/s", "a/doc/s/t"))
  expect not covers("a/doc", each("a", "a/do", "a/docs", "a/doc.txt", "a/dog/s", "b/a/doc"))
}
