// Restores all or part of a snapshot into a new folder, which appears only once it's all checked.
import error
import file_trees
import io
import sockets { Signals }
import system { EntryMetadata, UnpackStep }
import tasks
import unix
import /share/listing { TreePath }
import /share/protocol { BackupId }
import /share/selection { Selection }
import ./paths
import ./session { bad_reply, Session }
import ./stand_ins { StandIns }

// Any tree that the server accepts has to fit.
fn tree_options() -> system.TreeOptions {
  system.TreeOptions {
    max_total_bytes: Size.largest(),
    max_entries: Size.largest(),
    max_name_bytes: Size.largest(),
    max_depth: listing.max_path_size,
    allow_control_chars: true,
    allow_git: true,
    // This makes the top folder private. A snapshot doesn't have its mode, which may be all that
    // kept others from its files.
    mode: 0o600,
  }
}

type Reader { id: BackupId, stand_ins: StandIns, latest_file: TreePath? = none }

// A signal cancels the saving, which then removes what it wrote. Unlike `sockets.until_signal`,
// this doesn't let a second Ctrl-C or a time limit cut that short.
pub fn run(edit server: Session, id: BackupId, chosen: Selection, folder: Path) {
  sockets.receive_signals([:int, :term, :hup], signals => {
    var received: unix.SignalKind? = none
    stand_ins = tasks.cancel_when_with(
      edit received,
      () => save(edit server, id, chosen, folder),
      slot => slot = signals.next(),
    ) catch e {
      signal = received else fail e
      Signals.exit_with_signal(signal)  // as a shell expects
      fail error.other("the restore was stopped")
    }

    // The folder is there now, so a signal no longer stops anything.
    stand_ins.rename_all(io.Folder.open_to_edit(folder))
  })
}

fn save(edit server: Session, id: BackupId, chosen: Selection, folder: Path) -> StandIns {
  server.send("PICK {id} {chosen.text()}")
  keep = file_trees.Preserve { times: false, modes: true }
  var reader = Reader { id, stand_ins: StandIns() }
  _ = file_trees.save_tree_preserving(folder, tree_options(), keep, none, (_, bytes) => {
    reader.read_step(edit server, edit bytes)
  })

  reader.stand_ins
}

// Reads the next entry. If it's a chunk, its bytes are added to `file_bytes`.
fn Reader.read_step(edit self, edit server: Session, edit file_bytes: List<u8>) -> UnpackStep {
  line = server.read_listing_line(@id) else return :done
  if line == "DAMAGED" {
    @name_damaged_file()
    _ = server.read_line()  // This fails with the refusal that follows.
    fail bad_reply()
  }

  match listing.parse_entry(line) else fail bad_reply() {
    :folder(item) => :folder(@stand_ins.add(item.path), metadata_of(item))
    :file(item) => {
      @latest_file = item.path
      :file(@stand_ins.add(item.path), metadata_of(item))
    }
    :chunk(name) => {
      bytes = server.read_bytes(name.size)
      if not name.matches(bytes) {
        @name_damaged_file()
        fail error.other("the server sent a damaged chunk")
      }

      file_bytes.append(bytes)
      :bytes
    }
  }
}

fn Reader.name_damaged_file(self) {
  path = @latest_file else fail bad_reply()
  io.print_error("client: {paths.show(path)} is damaged on the server")
}

// Others don't get to write, since a snapshot has no groups or sticky bits to limit who could.
fn metadata_of(item: listing.Item) -> EntryMetadata { EntryMetadata { mode: item.mode & 0o755 } }
