// Restores a snapshot into a new folder, which appears only once all of it has been checked.
import error
import file_trees { TreeWriter }
import io
import system
import /share/listing { Entry }
import /share/protocol { BackupId }
import ./session { bad_reply, Session }
import ./stand_ins { StandIns }

// Any tree that the server accepts has to fit.
fn tree_options() -> system.TreeOptions {
  system.TreeOptions {
    max_total_bytes: Size.largest(),
    max_entries: Size.largest(),
    max_name_bytes: Size.largest(),
    max_depth: listing.max_path_size,
    allow_control_chars: true,
    allow_git: true,
    allow_executable: true,
    mode: 0o666,
  }
}

pub fn run(edit server: Session, id: BackupId, folder: Path) {
  server.send("RESTORE {id}\n")
  var paths = StandIns()
  file_trees.save_tree_with(folder, tree_options(), tree => {
    write_tree(edit server, edit tree, edit paths)
  })

  paths.rename_all(io.Folder.open_to_edit(folder))
}

fn write_tree(edit server: Session, edit tree: TreeWriter, edit paths: StandIns) {
  var next = read_entry(edit server)
  while next.take() is some(entry) {
    match entry {
      :folder(item) => {
        tree.add_folder(paths.add(item.path), item.mode)
        next = read_entry(edit server)
      }
      :file(item) => tree.add_file(paths.add(item.path), item.mode, add => {
        next = copy_chunks(edit server, add)
      })
      :chunk(_) => fail bad_reply()
    }
  }
}

// Passes on a file's chunks, and returns the entry that follows them.
fn copy_chunks(edit server: Session, add: fn([u8]) fails error.Error) -> Entry? {
  loop {
    entry = read_entry(edit server)
    some(:chunk(id)) = entry else return entry
    bytes = server.read_bytes(id.size)
    if not id.matches(bytes) { fail error.other("the server sent a damaged chunk") }
    add(bytes)
  }
}

// Returns none once the server has confirmed that it sent everything.
fn read_entry(edit server: Session) -> Entry? {
  line = server.read_line()
  if line == "OK" { return none }
  listing.parse_entry(line) else fail bad_reply()
}
