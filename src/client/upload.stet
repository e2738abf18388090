// Sends a listing a page at a time, along with the chunks that the server asks for.
import io
import system
import /share/chunk { ChunkId }
import /share/listing { Entry }
import /share/protocol { Label, max_page_entries }
import ./cutter
import ./session { bad_reply, Session }

// A page's chunks stay in memory until the server has said which it needs. So each file is read
// just once, and can't change between being listed and being sent.
const max_page_bytes = 32 << 20

// The server hangs up on a silent laptop, so a page that's slow to fill is sent as it is.
const max_page_time = 1m

pub unique type Upload {
  session: Session,
  pub readonly id: Int,
  pub readonly size: Int = 0,  // of all the chunks that are listed
  pub readonly sent_bytes: Int = 0,
  is_finished: Bool = false,
  page: List<Entry> = [],
  page_chunks: Map<ChunkId, List<u8>> = Map(),
  page_bytes: Int = 0,
  page_started: MonotonicTime,
  earlier_pages: ProofOnly<List<Entry>> = proof_only([]),
}

pub fn Upload.begin(take session: Session, label: Label) -> Upload {
  session.send("BEGIN {label}\n")
  id = session.read_number("OK")
  Upload { session, id, page_started: Clock.monotonic() }
}

pub fn Upload.add(edit self, take entry: Entry) {
  claim if succeeds { @entries() == (old self).entries() + [old entry] }

  @page.push(entry)
  is_full = @page.size == max_page_entries or @page_bytes >= max_page_bytes
  if is_full or @is_page_late() { @send_page() }
}

// Lists the chunks of the file that was just added.
pub fn Upload.add_contents(edit self, file: io.File) {
  claim every contents: List<u8> {
    if succeeds and io.holds(file.name, contents) {
      @has_listed(contents, after: (old self).entries())
    }
  }

  // If a read fails, what's listed is the file's beginning, and `size` has counted just that.
  claim every contents: List<u8> {
    if fails io.Error and io.holds(file.name, contents) {
      add_up_to(@entries()[(old self).entries().size..], contents, @size - old @size)
    }
  }

  spec start = @entries()
  var reader = file.reader()
  while cutter.next_chunk(edit reader) is some(piece) {
    invariant reader.name == file.name and reader.end == system.no_limit
    invariant @size == old @size + reader.position()
    invariant start.is_prefix_of(@entries())
    invariant every contents: List<u8> {
      if io.holds(file.name, contents) {
        add_up_to(@entries()[start.size..], contents, reader.position())
      }
    }

    id = piece.id
    @page_chunks[id] = piece.bytes
    @page_bytes += id.size
    @size += id.size
    @add(:chunk(id))
  }
}

// Makes the upload a snapshot, unless it's one already.
pub fn Upload.finish(edit self) {
  if @is_finished { return }

  @send_page()
  @session.send("FINISH\n")
  @session.read_ok()
  @is_finished = true
}

pub fn Upload.is_page_late(self) -> Bool { Clock.monotonic() - @page_started >= max_page_time }

fn Upload.send_page(edit self) {
  claim if succeeds { @page.is_empty() and @earlier_pages == (old self).entries() }

  if @page.is_empty() { return }
  @session.send("ADD {@page.size}\n" + @page.map(entry => entry.line()).join(""))

  // The server doesn't read while it writes, so take its whole request before sending anything.
  var wanted = List<ChunkId>()
  for _ in 0..@session.read_number("NEED") {
    some(:chunk(id)) = listing.parse_entry(@session.read_line()) else fail bad_reply()
    wanted.push(id)
  }

  for id in wanted {
    @session.send(@page_chunks.get(id) else fail bad_reply())
    @sent_bytes += id.size
  }

  @session.read_ok()
  @earlier_pages = proof_only(@entries())
  @page.clear()
  @page_chunks.clear()
  @page_bytes = 0
  @page_started = Clock.monotonic()
}

// ## Terms for the claims

pub spec fn Upload.entries(self) -> [Entry] { @earlier_pages + @page }

// Whether these entries name the first `size` bytes of a file, in order and with no gaps.
spec fn add_up_to(entries: [Entry], contents: List<u8>, size: Int) -> Bool {
  last = entries.last() else return size == 0
  last is :chunk(id)
    and id.size <= size <= contents.size
    and id.matches(contents[size - id.size..size])
    and add_up_to(entries[..entries.size - 1], contents, size - id.size)
}

// Whether the listing is those entries, followed by just the chunks of a file with these contents.
pub spec fn Upload.has_listed(self, contents: List<u8>, after: [Entry]) -> Bool {
  after.is_prefix_of(@entries()) and add_up_to(@entries()[after.size..], contents, contents.size)
}
