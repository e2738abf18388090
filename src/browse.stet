// Looks into snapshots' listings, and reads none of their chunks.
import sha256
import time
import server/listener { Connection }
import /share/listing { TreePath }
import /share/protocol { BackupId, Refusal }
import /share/selection { PathCount, Selection }
import ./pages { Pages }
import ./state { Backup, database }
import ./wire { read_text_line, send_if_full, take_turns }

// ## Choosing paths

// Reads the choices of a FILES or a PICK. If the snapshot lacks a path that they name, it sends the
// whole reply and returns none.
pub fn choose(
  edit connection: Connection,
  owner: Str,
  id: BackupId,
  count: PathCount,
) -> Selection? {
  chosen = read_selection(edit connection, count)
  path = absent_path(owner, id, chosen.paths()) else return chosen
  connection.send("ABSENT {listing.encode_path(path)}\n")
  none
}

fn read_selection(edit connection: Connection, count: PathCount) -> Selection {
  var only = List<TreePath>(), except = List<TreePath>()
  for _ in 0..count {
    line = read_text_line(edit connection, listing.max_entry_line_size)
    match selection.parse_choice(line) else fail Refusal.bad_request {
      :only(path) => only.push(path)
      :except(path) => except.push(path)
    }
  }

  Selection.of(only, except) else fail Refusal.bad_request
}

// Returns one of these paths that the snapshot doesn't have, if there is any.
fn absent_path(owner: Str, id: BackupId, paths: [TreePath]) -> TreePath? {
  var unseen = Set.of(paths), rest = Pages { owner, id }
  while not unseen.is_empty() and rest.next() is some(page) {
    for entry in page {
      if entry.item() is some(item) { unseen.swap_remove(item.path) }
    }
  }

  paths.first_where(path => unseen.has(path))
}

// ## Files

// A file's size follows it, once the next entry or the listing's end shows that it's complete.
pub fn list_files(edit connection: Connection, owner: Str, id: BackupId, chosen: Selection) {
  var rest = Pages { owner, id }, output = List<u8>()
  var size: Int? = none  // This is none unless the latest item is a chosen file.
  while rest.next() is some(page) {
    for entry in page {
      match entry {
        :chunk(name) => size = size.map(so_far => so_far + name.size)
        :folder(item) | :file(item) => {
          if size.take() is some(total) { output.extend("SIZE {total}\n") }
          if chosen.chooses(item.path) {
            output.extend(entry.line())
            if entry is :file(_) { size = 0 }
          }
        }
      }

      send_if_full(edit connection, edit output)
      take_turns()
    }
  }

  if size is some(total) { output.extend("SIZE {total}\n") }
  output.extend("OK\n")
  connection.send(output)
}

// ## Versions

data Version { id: BackupId, backup: Backup, size: Int, number: Int }

pub fn list_versions(edit connection: Connection, owner: Str) {
  line = read_text_line(edit connection, listing.max_entry_line_size)
  rows = versions(owner, listing.parse_path(line) else fail Refusal.bad_request)
  var text = "OK {rows.size}\n"
  for Version { id, backup, size, number } in rows {
    text.add("{id} {time.format(backup.started)} {size} {number} {backup.label}\n")
  }

  connection.send(text)
}

// Returns a row for each of the owner's snapshots that has a file at this path, oldest first.
fn versions(owner: Str, path: [u8]) -> List<Version> {
  var rows = List<Version>(), numbers = Map<[u8; 32], Int>()
  snapshots = database.state().snapshots(owner)
  for (id, backup) in snapshots {
    // A snapshot that's missing has been deleted meanwhile.
    found = find_file(owner, id, backup.page_count, path) catch Refusal.missing { none }
    if found is some(contents) {
      unused = numbers.size + 1
      number = numbers.get_or_insert(contents.digest, unused)
      rows.push(Version { id, backup, size: contents.size, number })
    }
  }

  rows
}

// The digest is of a file's chunks' names in order, which may be too many to keep in memory.
data Contents { size: Int, digest: [u8; 32] }

fn find_file(owner: Str, id: BackupId, page_count: Size, path: [u8]) -> Contents? {
  var rest = Pages { owner, id, number: try page_for(owner, id, page_count, path) }
  var is_found = false, size = 0, hash = sha256.Sha256()
  while rest.next() is some(page) {
    for entry in page {
      if not is_found {
        is_found = entry is :file(item) and item.path == path
      } else if entry is :chunk(name) {
        size += name.size
        hash.add(name.hash)
      } else {
        return Contents { size, digest: hash.digest() }
      }
    }

    if not is_found { return none }
  }

  Contents { size, digest: hash.digest() }
}

// Returns the only page that could have this path. A listing is sorted, so this is a binary search.
fn page_for(owner: Str, id: BackupId, page_count: Size, path: [u8]) -> Size? {
  var low: Size = 0, high = page_count
  while span_between(owner, id, low, high) is some(span) {
    if listing.comes_before(path, span.first) {
      high = span.number
    } else if listing.comes_before(span.last, path) {
      low = span.number + 1
    } else {
      return span.number
    }
  }

  none
}

// A page's first and last paths.
data Span { number: Size, first: TreePath, last: TreePath }

// Finds a page in `low..high` that has a path, in the middle if it can. A large file fills a long
// run of pages with just chunks, so this leaps toward both ends before it tries every page.
fn span_between(owner: Str, id: BackupId, low: Size, high: Size) -> Span? {
  var distance = (high - low) / 2
  while distance > 0 {
    for number in [low + distance - 1, high - distance] {
      if span_of(owner, id, number) is some(span) { return span }
    }

    distance /= 2
  }

  for number in low..high {
    if span_of(owner, id, number) is some(span) { return span }
  }

  none
}

fn span_of(owner: Str, id: BackupId, number: Size) -> Span? {
  entries = pages.get(owner, id, number) else panic("a snapshot's pages never change")
  first = try entries.first_where(entry => entry is not :chunk(_))?.item()
  last = try entries.last_where(entry => entry is not :chunk(_))?.item()
  Span { number, first: first.path, last: last.path }
}
