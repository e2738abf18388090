// A listing describes a tree, an entry to a line. Each file's entry is followed by its chunks.
import ./chunk { ChunkId }

pub const max_path_size = 4_096
pub const max_entry_line_size = 3 * max_path_size + 16  // Each byte may be percent-encoded.

// A path below the top of the tree, such as docs/a.txt. It needn't be UTF-8.
pub type TreePath = List<u8> where is_tree_path(it)

fn is_tree_path(path: [u8]) -> Bool {
  path.size <= max_path_size
    and not path.has(0)
    and path.split('/').all(name => not name.is_empty() and name != "." and name != "..")
}

// Most disks can't restore a longer name. That isn't part of TreePath, as an old snapshot may have
// one.
pub const max_name_size = 255

pub fn has_long_name(path: [u8]) -> Bool { path.split('/').any(name => name.size > max_name_size) }

pub type Mode = Int where 0 <= it <= 0o777

pub data Item { path: TreePath, mode: Mode }

pub type Entry = folder(Item) | file(Item) | chunk(ChunkId)

pub fn Entry.item(self) -> read Item? {
  match self {
    :folder(item) | :file(item) => item
    :chunk(_) => none
  }
}

pub fn chunks_in(entries: [Entry]) -> List<ChunkId> {
  claim every id: ChunkId { result.has(id) == entries.has(:chunk(id)) }

  entries.filter_map(entry => if entry is :chunk(id) { id } else { none })
}

// ## Lines

const unescaped = ascii_set_where(c => c is '!'..='~' and c != '%')

pub fn encode_path(path: [u8]) -> Text { path.percent_encode(keep: unescaped) }

pub fn parse_path(word: Str) -> TreePath? { TreePath.of(try word.bytes.percent_decode()) }

fn Item.text(self) -> Text { "{@mode.to_radix(8, 3)} {encode_path(@path)}" }

pub fn Entry.line(self) -> Text {
  match self {
    :folder(item) => "FOLDER {item.text()}\n"
    :file(item) => "FILE {item.text()}\n"
    :chunk(id) => "CHUNK {id.text()}\n"
  }
}

fn parse_item(mode: Str, path: Str) -> Item? {
  Item { path: try parse_path(path), mode: try Mode.of(try mode.parse_digits(8)) }
}

// `line` doesn't include its ending.
pub fn parse_entry(line: Str) -> Entry? {
  match line.split(' ').list() {
    ["FOLDER", mode, path] => :folder(try parse_item(mode, path))
    ["FILE", mode, path] => :file(try parse_item(mode, path))
    ["CHUNK", hash, size] => :chunk(try chunk.parse_id(hash, size))
    else => none
  }
}

// ## Order

// How far a listing has got. Entries go depth first, with each folder's names in the order of their
// bytes, so the latest path is enough to rule out a listing that couldn't be restored: one with a
// path that comes twice, a file inside a file, or a chunk that's in no file.
pub type Position = start | in_folder(TreePath) | in_file(TreePath)

pub fn comes_before(path: [u8], other: [u8]) -> Bool {
  path.split('/').list() < other.split('/').list()
}

// Returns the position after these entries, or none if one of them is out of place.
pub fn Position.after(self, entries: [Entry]) -> Position? {
  var position = copy self
  for entry in entries {
    match entry {
      :folder(item) if position.allows(item.path) => position = :in_folder(item.path)
      :file(item) if position.allows(item.path) => position = :in_file(item.path)
      :chunk(_) if position is :in_file(_) => {}
      :folder(_) | :file(_) | :chunk(_) => return none
    }
  }

  position
}

fn Position.allows(self, path: [u8]) -> Bool {
  names = path.split('/').list()
  parent = names[..names.size - 1]
  match self {
    :start => parent.is_empty()
    :in_folder(latest) => {
      latest_names = latest.split('/').list()
      names > latest_names and latest_names.first_items(parent.size) == parent
    }
    :in_file(latest) => {
      latest_names = latest.split('/').list()
      names > latest_names
        and parent.size < latest_names.size
        and latest_names.first_items(parent.size) == parent
    }
  }
}
