// Makes a snapshot of a folder.
import error
import file_details
import io
import system
import unix
import /share/chunk { Chunk, ChunkId }
import /share/listing { Entry, Item, TreePath }
import /share/protocol { Label, max_page_entries }
import ./cutter
import ./session { bad_reply, Session }

// A page's chunks stay in memory until the server has said which it needs. So each file is read
// just once, and can't change between being listed and being sent.
const max_page_bytes = 32 << 20

// The server hangs up on a silent laptop, so a page that's slow to fill is sent as it is.
const max_page_time = 1m

pub data Summary {
  id: Int,
  files: Int = 0,
  size: Int = 0,
  sent_bytes: Int = 0,
  warnings: Int = 0,  // how many things were left out, cut short, or changed while they were read
}

unique type Upload {
  session: Session,
  summary: Summary,
  page: List<Entry> = [],
  page_chunks: Map<ChunkId, List<u8>> = Map(),
  page_bytes: Int = 0,
  page_started: MonotonicTime,
  folders: Deque<ListedFolder> = Deque(),  // those that are still to be checked for changes
  earlier_pages: ProofOnly<List<Entry>> = proof_only([]),
}

pub fn run(take session: Session, label: Label, top: io.Folder) -> Summary {
  version = Version.of(file_details.metadata_of(top))
  names = top.list_names()
  session.send("BEGIN {label}\n")
  id = session.read_number("OK")

  var upload = Upload { session, summary: Summary { id }, page_started: Clock.monotonic() }
  upload.folders.push_back(ListedFolder { path: "", version })
  upload.add_all(top, "", names)

  // A file may be moved into any folder that was passed, so none is checked until the walk is over.
  // If that's slow, the rest are checked once the server is no longer waiting.
  while not upload.is_page_late() and upload.folders.pop_front() is some(folder) {
    upload.check_folder(top, folder)
  }

  upload.send_page()
  upload.session.send("FINISH\n")
  upload.session.read_ok()
  while upload.folders.pop_front() is some(folder) { upload.check_folder(top, folder) }
  upload.summary
}

// ## Walking the tree

type Opened =
  | file(Item, io.File, Version)
  | folder(Item, Version, names: List<Text>)
  | link
  | long_name

fn open(top: io.Folder, path: Str) -> Opened {
  tree_path = TreePath.of(system.raw_name_bytes(path)) else fail top.error(path, :too_large)
  if listing.has_long_name(tree_path) { return :long_name }

  metadata = file_details.metadata_in(top, path) else fail top.error(path, :missing)
  item = Item { path: tree_path, mode: metadata.mode & 0o777 }
  match metadata.kind {
    :file => {
      file = top.open(path)
      version = Version.of(file_details.metadata_of(file))
      :file(item, file, version)
    }
    :folder => :folder(item, Version.of(metadata), top.list_names(path))
    :link => :link
    else => fail top.error(path, :not_file)
  }
}

// Something that can't be opened is left out, and a file that can't be read is cut short. This
// can't fail with an `io.Error`, so no fault of the disk costs the user the whole backup.
fn Upload.add_all(edit self, top: io.Folder, prefix: Str, names: [Text]) fails error.Error {
  for name in names.sorted_by(name => system.raw_name_bytes(name)) {
    path = prefix + name
    opened = open(top, path) catch e {
      @warn("left out {e}")
      continue
    }

    match opened {
      :file(item, file, version) => @add_file(item, file, version)
      :folder(item, version, inner_names) => {
        @folders.push_back(ListedFolder { path, version })
        @add(:folder(item))
        @add_all(top, "{path}/", inner_names)
      }
      :link => @leave_out(top.name_of(path), "it's a link")
      :long_name => @leave_out(top.name_of(path), "its name has over {listing.max_name_size} bytes")
    }
  }
}

fn Upload.leave_out(edit self, name: Str, reason: Str) {
  quoted: LogLine = "{name}"
  @warn("left out {quoted}: {reason}")
}

fn Upload.add_file(edit self, item: Item, file: io.File, opened_as: Version) {
  claim never uses files except [files.read]

  // Unless there's a warning, the listing gains the file, and then chunks that add up to its bytes.
  claim every contents: List<u8> {
    if succeeds and @summary.warnings == old @summary.warnings and io.holds(file.name, contents) {
      @has_listed(contents, after: (old self).entries() + [:file(item)])
    }
  }

  @add(:file(item))
  @summary.files += 1
  size_before = @summary.size
  var is_whole = true
  @add_contents(file) catch io.Error(_) { is_whole = false }

  // A read also fails if the file has become shorter, which is a change like any other.
  latest: Version? = some(Version.of(file_details.metadata_of(file))) catch _ { none }
  if latest is some(version) and version != opened_as {
    @warn("{file.name} changed while it was read")
  } else if not is_whole {
    kept = @summary.size - size_before
    @warn("{file.name} couldn't be read to its end, so only its first {kept} bytes are kept")
  } else if latest is none {
    @warn("{file.name} may have changed while it was read")
  }
}

// A program can put back the time that it modified a file, but not the time of the latest change.
data Version { size: Int, modified: system.FileTime, changed: system.FileTime }

fn Version.of(metadata: unix.Metadata) -> Version {
  Version { size: metadata.size, modified: metadata.modified, changed: metadata.changed }
}

// The version is from just before the folder's names were listed. The top folder's path is empty.
data ListedFolder { path: Text, version: Version }

fn Upload.check_folder(edit self, top: io.Folder, folder: ListedFolder) {
  name = top.name_of(folder.path)
  latest = file_details.metadata_in(top, folder.path) catch _ {
    @warn("{name} may have changed while it was read")
    return
  }

  if latest.map(it => Version.of(it)) != folder.version {
    @warn("{name} changed while it was read")
  }
}

fn Upload.add_contents(edit self, file: io.File) {
  claim every contents: List<u8> {
    if succeeds and io.holds(file.name, contents) {
      @has_listed(contents, after: (old self).entries())
    }
  }

  // If a read fails, what's listed is the file's beginning, and the summary has counted just that.
  claim every contents: List<u8> {
    if fails io.Error and io.holds(file.name, contents) {
      add_up_to(
        @entries()[(old self).entries().size..],
        contents,
        @summary.size - old @summary.size,
      )
    }
  }

  spec start = @entries()
  var reader = file.reader()
  while cutter.next_chunk(edit reader) is some(piece) {
    invariant reader.name == file.name and reader.end == system.no_limit
    invariant @summary.size == old @summary.size + reader.position()
    invariant start.is_prefix_of(@entries())
    invariant every contents: List<u8> {
      if io.holds(file.name, contents) {
        add_up_to(@entries()[start.size..], contents, reader.position())
      }
    }

    id = piece.id
    @page_chunks[id] = piece.bytes
    @page_bytes += id.size
    @summary.size += id.size
    @add(:chunk(id))
  }
}

fn Upload.warn(edit self, message: Str) {
  io.print_error("client: {message}")
  @summary.warnings += 1
}

// ## Sending

fn Upload.add(edit self, take entry: Entry) {
  claim if succeeds { @entries() == (old self).entries() + [old entry] }

  @page.push(entry)
  is_full = @page.size == max_page_entries or @page_bytes >= max_page_bytes
  if is_full or @is_page_late() { @send_page() }
}

fn Upload.is_page_late(self) -> Bool { Clock.monotonic() - @page_started >= max_page_time }

fn Upload.send_page(edit self) {
  claim if succeeds { @page.is_empty() and @earlier_pages == (old self).entries() }

  if @page.is_empty() { return }
  @session.send("ADD {@page.size}\n" + @page.map(entry => entry.line()).join(""))

  // The server doesn't read while it writes, so take its whole request before sending anything.
  var wanted = List<ChunkId>()
  for _ in 0..@session.read_number("NEED") {
    some(:chunk(id)) = listing.parse_entry(@session.read_line()) else fail bad_reply()
    wanted.push(id)
  }

  for id in wanted {
    @session.send(@page_chunks.get(id) else fail bad_reply())
    @summary.sent_bytes += id.size
  }

  @session.read_ok()
  @earlier_pages = proof_only(@entries())
  @page.clear()
  @page_chunks.clear()
  @page_bytes = 0
  @page_started = Clock.monotonic()
}

// ## Terms for the claims

spec fn Upload.entries(self) -> [Entry] { @earlier_pages + @page }

// Whether these entries name the first `size` bytes of a file, in order and with no gaps.
spec fn add_up_to(entries: [Entry], contents: List<u8>, size: Int) -> Bool {
  last = entries.last() else return size == 0
  last is :chunk(id)
    and id.size <= size <= contents.size
    and id.matches(contents[size - id.size..size])
    and add_up_to(entries[..entries.size - 1], contents, size - id.size)
}

// Whether the listing is those entries, followed by just the chunks of a file with these contents.
spec fn Upload.has_listed(self, contents: List<u8>, after: [Entry]) -> Bool {
  after.is_prefix_of(@entries()) and add_up_to(@entries()[after.size..], contents, contents.size)
}
