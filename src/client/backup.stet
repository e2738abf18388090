// Makes a snapshot of a folder.
import error
import file_details
import io
import system
import unix
import /share/listing { Item, TreePath }
import /share/protocol { Label }
import ./session { Session }
import ./upload { Upload }

pub data Summary {
  id: Int,
  files: Int,
  size: Int,
  sent_bytes: Int,
  warnings: Int,  // how many things were left out, cut short, or changed while they were read
}

unique type Walk {
  upload: Upload,
  files: Int = 0,
  warnings: Int = 0,
  folders: Deque<ListedFolder> = Deque(),  // those that are still to be checked for changes
}

pub fn run(take session: Session, label: Label, top: io.Folder) -> Summary {
  version = Version.of(file_details.metadata_of(top))
  names = top.list_names()
  var walk = Walk { upload: Upload.begin(session, label) }
  walk.folders.push_back(ListedFolder { path: "", version })
  walk.add_all(top, "", names)

  // A file may be moved into any folder that was passed, so none is checked until the walk is over.
  while walk.folders.pop_front() is some(folder) {
    if walk.upload.is_page_late() { walk.upload.finish() }  // The server won't wait for the rest.
    walk.check_folder(top, folder)
  }

  walk.upload.finish()
  Summary {
    id: walk.upload.id,
    files: walk.files,
    size: walk.upload.size,
    sent_bytes: walk.upload.sent_bytes,
    warnings: walk.warnings,
  }
}

// ## Walking the tree

type Opened =
  | file(Item, io.File, Version)
  | folder(Item, Version, names: List<Text>)
  | link
  | long_name

fn open(top: io.Folder, path: Str) -> Opened {
  tree_path = TreePath.of(system.raw_name_bytes(path)) else fail top.error(path, :too_large)
  if listing.has_long_name(tree_path) { return :long_name }

  metadata = file_details.metadata_in(top, path) else fail top.error(path, :missing)
  item = Item { path: tree_path, mode: metadata.mode & 0o777 }
  match metadata.kind {
    :file => {
      file = top.open(path)
      version = Version.of(file_details.metadata_of(file))
      :file(item, file, version)
    }
    :folder => :folder(item, Version.of(metadata), top.list_names(path))
    :link => :link
    else => fail top.error(path, :not_file)
  }
}

// Something that can't be opened is left out, and a file that can't be read is cut short. This
// can't fail with an `io.Error`, so no fault of the disk costs the user the whole backup.
fn Walk.add_all(edit self, top: io.Folder, prefix: Str, names: [Text]) fails error.Error {
  for name in names.sorted_by(name => system.raw_name_bytes(name)) {
    path = prefix + name
    opened = open(top, path) catch e {
      @warn("left out {e}")
      continue
    }

    match opened {
      :file(item, file, version) => @add_file(item, file, version)
      :folder(item, version, inner_names) => {
        @folders.push_back(ListedFolder { path, version })
        @upload.add(:folder(item))
        @add_all(top, "{path}/", inner_names)
      }
      :link => @leave_out(top.name_of(path), "it's a link")
      :long_name => @leave_out(top.name_of(path), "its name has over {listing.max_name_size} bytes")
    }
  }
}

fn Walk.leave_out(edit self, name: Str, reason: Str) {
  quoted: LogLine = "{name}"
  @warn("left out {quoted}: {reason}")
}

fn Walk.add_file(edit self, item: Item, file: io.File, opened_as: Version) {
  claim never uses files except [files.read]

  // Unless there's a warning, the listing gains the file, and then chunks that add up to its bytes.
  claim every contents: List<u8> {
    if succeeds and @warnings == old @warnings and io.holds(file.name, contents) {
      @upload.has_listed(contents, after: (old @upload).entries() + [:file(item)])
    }
  }

  @upload.add(:file(item))
  @files += 1
  size_before = @upload.size
  var is_whole = true
  @upload.add_contents(file) catch io.Error(_) { is_whole = false }

  // A read also fails if the file has become shorter, which is a change like any other.
  latest: Version? = some(Version.of(file_details.metadata_of(file))) catch _ { none }
  if latest is some(version) and version != opened_as {
    @warn("{file.name} changed while it was read")
  } else if not is_whole {
    kept = @upload.size - size_before
    @warn("{file.name} couldn't be read to its end, so only its first {kept} bytes are kept")
  } else if latest is none {
    @warn("{file.name} may have changed while it was read")
  }
}

// A program can put back the time that it modified a file, but not the time of the latest change.
data Version { size: Int, modified: system.FileTime, changed: system.FileTime }

fn Version.of(metadata: unix.Metadata) -> Version {
  Version { size: metadata.size, modified: metadata.modified, changed: metadata.changed }
}

// The version is from just before the folder's names were listed. The top folder's path is empty.
data ListedFolder { path: Text, version: Version }

fn Walk.check_folder(edit self, top: io.Folder, folder: ListedFolder) {
  name = top.name_of(folder.path)
  latest = file_details.metadata_in(top, folder.path) catch _ {
    @warn("{name} may have changed while it was read")
    return
  }

  if latest.map(it => Version.of(it)) != folder.version {
    @warn("{name} changed while it was read")
  }
}

fn Walk.warn(edit self, message: Str) {
  io.print_error("client: {message}")
  @warnings += 1
}
