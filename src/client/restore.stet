// Restores a snapshot into a new folder, which appears only once all of it has been checked.
import error
import file_trees
import io
import system { EntryMetadata, UnpackStep }
import /share/listing
import /share/protocol { BackupId }
import ./session { bad_reply, Session }
import ./stand_ins { StandIns }

// Any tree that the server accepts has to fit.
fn tree_options() -> system.TreeOptions {
  system.TreeOptions {
    max_total_bytes: Size.largest(),
    max_entries: Size.largest(),
    max_name_bytes: Size.largest(),
    max_depth: listing.max_path_size,
    allow_control_chars: true,
    allow_git: true,
    // This makes the top folder private. A snapshot doesn't have its mode, which may be all that
    // kept others from its files.
    mode: 0o600,
  }
}

pub fn run(edit server: Session, id: BackupId, folder: Path) {
  server.send("RESTORE {id}\n")
  keep = file_trees.Preserve { times: false, modes: true }
  var paths = StandIns()
  _ = file_trees.save_tree_preserving(folder, tree_options(), keep, none, (_, bytes) => {
    read_step(edit server, edit paths, edit bytes)
  })

  paths.rename_all(io.Folder.open_to_edit(folder))
}

// Reads the next entry. If it's a chunk, its bytes are added to `file_bytes`.
fn read_step(edit server: Session, edit paths: StandIns, edit file_bytes: List<u8>) -> UnpackStep {
  line = server.read_line()
  if line == "OK" { return :done }  // The server confirms that it sent everything.

  match listing.parse_entry(line) else fail bad_reply() {
    :folder(item) => :folder(paths.add(item.path), metadata_of(item))
    :file(item) => :file(paths.add(item.path), metadata_of(item))
    :chunk(id) => {
      bytes = server.read_bytes(id.size)
      if not id.matches(bytes) { fail error.other("the server sent a damaged chunk") }
      file_bytes.append(bytes)
      :bytes
    }
  }
}

// Others don't get to write, since a snapshot has no groups or sticky bits to limit who could.
fn metadata_of(item: listing.Item) -> EntryMetadata { EntryMetadata { mode: item.mode & 0o755 } }
