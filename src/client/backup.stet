// Makes a snapshot of a folder, by walking its tree, and warns of what it couldn't save as it was.
import error
import file_details
import io
import system
import /share/listing { Item, TreePath }
import /share/protocol { Label }
import ./changes { Change, Stamp }
import ./session { Session }
import ./upload { Upload }

pub data Summary {
  id: Int,
  files: Int,
  size: Int,
  sent_bytes: Int,
  warnings: Int,  // how many things were left out, cut short, or changed while they were read
}

unique type Walk {
  upload: Upload,
  files: Int = 0,
  warnings: Int = 0,
  folders: Deque<ListedFolder> = Deque(),  // those that are still to be checked for changes
}

// The stamp is from just before the folder's names were listed. The top folder's path is empty.
data ListedFolder { path: Text, stamp: Stamp }

pub fn run(take session: Session, label: Label, top: io.Folder) -> Summary {
  stamp = Stamp.of(file_details.metadata_of(top))
  names = top.list_names()
  var walk = Walk { upload: Upload.begin(session, label) }
  walk.folders.push_back(ListedFolder { path: "", stamp })
  walk.add_all(top, "", names)

  // A file may be moved into any folder that was passed, so none is checked until the walk is over.
  // If that's slow, the upload is finished early, so that the server isn't kept waiting.
  while walk.folders.pop_front() is some(folder) {
    if walk.upload.is_page_late() { walk.upload.finish() }
    if changes.in_folder(top, folder.path, since: folder.stamp) is some(change) {
      walk.warn_of(change, top.name_of(folder.path))
    }
  }

  walk.upload.finish()
  Summary {
    id: walk.upload.id,
    files: walk.files,
    size: walk.upload.size,
    sent_bytes: walk.upload.sent_bytes,
    warnings: walk.warnings,
  }
}

// ## Opening

type Opened = file(Item, io.File, Stamp) | folder(Item, Stamp, names: List<Text>)

// Something that a snapshot can't hold. It's shown as an `io.Error` is.
type Unfit { name: Text, reason: LogLine }

Unfit is Shown {
  fn text(self) -> LogLine { "{@name}: {@reason}" }
}

// Fails for anything that has to be left out.
fn open(top: io.Folder, path: Str) -> Opened {
  tree_path = TreePath.of(system.raw_name_bytes(path)) else fail top.error(path, :too_large)
  if listing.has_long_name(tree_path) {
    fail Unfit {
      name: top.name_of(path),
      reason: "its name has over {listing.max_name_size} bytes",
    }
  }

  metadata = file_details.metadata_in(top, path) else fail top.error(path, :missing)
  item = Item { path: tree_path, mode: metadata.mode & 0o777 }
  match metadata.kind {
    :file => {
      file = top.open(path)
      stamp = Stamp.of(file_details.metadata_of(file))
      :file(item, file, stamp)
    }
    :folder => :folder(item, Stamp.of(metadata), top.list_names(path))
    :link => fail Unfit { name: top.name_of(path), reason: "it's a link" }
    else => fail top.error(path, :not_file)
  }
}

// ## Walking the tree

// Something that can't be opened is left out, and a file that can't be read is cut short. This
// can't fail with an `io.Error`, so no fault of the disk costs the user the whole backup.
fn Walk.add_all(edit self, top: io.Folder, prefix: Str, names: [Text]) fails error.Error {
  for name in names.sorted_by(name => system.raw_name_bytes(name)) {
    path = prefix + name
    opened = open(top, path) catch e {
      @warn("left out {e}")
      continue
    }

    match opened {
      :file(item, file, stamp) => @add_file(item, file, stamp)
      :folder(item, stamp, inner_names) => {
        @folders.push_back(ListedFolder { path, stamp })
        @upload.add(:folder(item))
        @add_all(top, "{path}/", inner_names)
      }
    }
  }
}

fn Walk.add_file(edit self, item: Item, file: io.File, opened_as: Stamp) {
  claim never uses files except [files.read]

  // Unless there's a warning, the listing gains the file, and then chunks that add up to its bytes.
  claim every contents: List<u8> {
    if succeeds and @warnings == old @warnings and io.holds(file.name, contents) {
      @upload.has_listed(contents, after: (old @upload).entries() + [:file(item)])
    }
  }

  @upload.add(:file(item))
  @files += 1
  size_before = @upload.size
  var is_whole = true
  @upload.add_contents(file) catch io.Error(_) { is_whole = false }

  // A read also fails if the file has become shorter, which is a change like any other.
  change = changes.in_file(file, since: opened_as)
  if not is_whole and change is not some(:certain) {
    kept = @upload.size - size_before
    @warn("{file.name} couldn't be read to its end, so only its first {kept} bytes are kept")
  } else if change is some(found) {
    @warn_of(found, file.name)
  }
}

fn Walk.warn_of(edit self, change: Change, name: Str) {
  @warn("{name} {change.wording} while it was read")
}

fn Walk.warn(edit self, message: Str) {
  io.print_error("client: {message}")
  @warnings += 1
}
