// Reads snapshots' listings, a page at a time, and none of their chunks.
import sha256
import /share/listing { TreePath }
import /share/protocol { BackupId, Refusal }
import ./pages { Pages }
import ./state { Backup, database }

// Returns one of these paths that the snapshot doesn't have, if there is any.
pub fn absent_path(owner: Str, id: BackupId, paths: [TreePath]) -> TreePath? {
  var unseen = Set.of(paths), rest = Pages { owner, id }
  while not unseen.is_empty() and rest.next() is some(page) {
    for entry in page {
      if entry.item() is some(item) { unseen.swap_remove(item.path) }
    }
  }

  paths.first_where(path => unseen.has(path))
}

// ## Versions

pub data Version { id: BackupId, backup: Backup, size: Int, number: Int }

// Returns a row for each of the owner's snapshots that has a file at this path, oldest first.
pub fn versions(owner: Str, path: [u8]) -> List<Version> {
  var rows = List<Version>(), numbers = Map<[u8; 32], Int>()
  snapshots = database.state().snapshots(owner)
  for (id, backup) in snapshots {
    // A snapshot that's missing has been deleted meanwhile.
    found = find_file(owner, id, backup.page_count, path) catch Refusal.missing { none }
    if found is some(contents) {
      unused = numbers.size + 1
      number = numbers.get_or_insert(contents.digest, unused)
      rows.push(Version { id, backup, size: contents.size, number })
    }
  }

  rows
}

// The digest is of a file's chunks' names in order, which may be too many to keep in memory.
data Contents { size: Int, digest: [u8; 32] }

fn find_file(owner: Str, id: BackupId, page_count: Size, path: [u8]) -> Contents? {
  var rest = Pages { owner, id, number: try page_for(owner, id, page_count, path) }
  var is_found = false, size = 0, hash = sha256.Sha256()
  while rest.next() is some(page) {
    for entry in page {
      if not is_found {
        is_found = entry is :file(item) and item.path == path
      } else if entry is :chunk(name) {
        size += name.size
        hash.add(name.hash)
      } else {
        return Contents { size, digest: hash.digest() }
      }
    }

    if not is_found { return none }
  }

  Contents { size, digest: hash.digest() }
}

// Returns the only page that could have this path. A listing is sorted, so this is a binary search.
fn page_for(owner: Str, id: BackupId, page_count: Size, path: [u8]) -> Size? {
  var low: Size = 0, high = page_count
  while span_between(owner, id, low, high) is some(span) {
    if listing.comes_before(path, span.first) {
      high = span.number
    } else if listing.comes_before(span.last, path) {
      low = span.number + 1
    } else {
      return span.number
    }
  }

  none
}

// A page's first and last paths.
data Span { number: Size, first: TreePath, last: TreePath }

// Finds a page in `low..high` that has a path, in the middle if it can. A large file fills a long
// run of pages with just chunks, so this leaps toward both ends before it tries every page.
fn span_between(owner: Str, id: BackupId, low: Size, high: Size) -> Span? {
  var distance = (high - low) / 2
  while distance > 0 {
    for number in [low + distance - 1, high - distance] {
      if span_of(owner, id, number) is some(span) { return span }
    }

    distance /= 2
  }

  for number in low..high {
    if span_of(owner, id, number) is some(span) { return span }
  }

  none
}

fn span_of(owner: Str, id: BackupId, number: Size) -> Span? {
  entries = pages.get(owner, id, number) else panic("a snapshot's pages never change")
  first = try entries.first_where(entry => entry is not :chunk(_))?.item()
  last = try entries.last_where(entry => entry is not :chunk(_))?.item()
  Span { number, first: first.path, last: last.path }
}
