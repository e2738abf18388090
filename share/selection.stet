// The part of a snapshot that a laptop asks for.
import ./listing { TreePath }

pub const max_paths = 1_000
pub type PathCount = Int where 0 <= it <= max_paths

// Whether `path` is `outer` or is below it, by whole names.
fn covers(outer: [u8], path: [u8]) -> Bool {
  claim result == is_within(path, outer)

  (path.size == outer.size or path.get(outer.size) == '/') and path.starts_with(outer)
}

// What a path in `only` covers, or everything if there's none, less what a path in `except` covers.
pub type Selection { only: List<TreePath>, except: List<TreePath> }
  claim every path in @only { not is_within_any(path, @except) }

pub fn Selection.everything() -> Selection {
  claim every path: List<u8> { result.is_chosen(path) }

  Selection { only: [], except: [] }
}

pub fn Selection.under(take path: TreePath) -> Selection { Selection { only: [path], except: [] } }

// Returns none if a path in `except` covers one in `only`.
pub fn Selection.of(take only: List<TreePath>, take except: List<TreePath>) -> Selection? {
  claim (result is none) == any path in old only { is_within_any(path, old except) }
  claim if result is some(made) { made.only == old only and made.except == old except }

  if only.any(path => except.any(outer => covers(outer, path))) { return none }
  Selection { only, except }
}

pub fn Selection.paths(self) -> List<TreePath> { @only + @except }

// Whether the entry at this path is one of those that were chosen.
pub fn Selection.chooses(self, path: [u8]) -> Bool {
  claim result == @is_chosen(path)

  (@only.is_empty() or @only.any(outer => covers(outer, path)))
    and not @except.any(outer => covers(outer, path))
}

// Whether a restore needs the entry at this path, because it's chosen or is above one that is.
pub fn Selection.restores(self, path: [u8]) -> Bool {
  // Nothing that's chosen is left out, or is left without a folder above it.
  claim every inner: List<u8> {
    if @is_chosen(inner) and is_within(inner, path) { result }
  }

  // Anything else is above a chosen path that the request names, so the snapshot has to have that.
  claim if result and not @is_chosen(path) {
    any inner in @only { @is_chosen(inner) and is_within(inner, path) }
  }

  claim if is_within_any(path, @except) { not result }

  @chooses(path) or @only.any(inner => covers(path, inner))
}

// ## Lines

// How a request ends: with the number of paths, and then a line for each.
pub fn Selection.text(self) -> Text {
  var text = "{@only.size + @except.size}\n"
  for path in @only { text.add("ONLY {listing.encode_path(path)}\n") }
  for path in @except { text.add("EXCEPT {listing.encode_path(path)}\n") }
  text
}

pub type Choice = only(TreePath) | except(TreePath)

pub fn parse_choice(line: Str) -> Choice? {
  match line.split(' ').list() {
    ["ONLY", path] => :only(try listing.parse_path(path))
    ["EXCEPT", path] => :except(try listing.parse_path(path))
    else => none
  }
}

// ## Terms for the claims

spec fn is_within(path: [u8], outer: [u8]) -> Bool {
  path == outer or (outer + ['/']).is_prefix_of(path)
}

spec fn is_within_any(path: [u8], outers: [TreePath]) -> Bool {
  any outer in outers { is_within(path, outer) }
}

spec fn Selection.is_chosen(self, path: [u8]) -> Bool {
  (@only.is_empty() or is_within_any(path, @only)) and not is_within_any(path, @except)
}

test "a path covers itself and what's below it, by whole names" {
  expect covers("a/doc", each("a/doc", "a/doc/s", "a/doc/s/t"))
  expect not covers("a/doc", each("a", "a/do", "a/docs", "a/doc.txt", "a/dog/s", "b/a/doc"))
}
