// Notices that a file or a folder has changed, by its size and times.
import file_details
import io
import system
import unix

// A program can put back the time that it modified a file, but not the time of the latest change.
pub data Stamp { size: Int, modified: system.FileTime, changed: system.FileTime }

pub fn Stamp.of(metadata: unix.Metadata) -> Stamp {
  Stamp { size: metadata.size, modified: metadata.modified, changed: metadata.changed }
}

// A change is only `possible` if the size and times can't be looked up again.
pub table Change | wording: Str {
  certain        | "changed"
  possible       | "may have changed"
}

pub fn in_file(file: io.File, since: Stamp) -> Change? {
  compare(since, () => some(file_details.metadata_of(file)))
}

pub fn in_folder(top: io.Folder, path: Str, since: Stamp) -> Change? {
  compare(since, () => file_details.metadata_in(top, path))
}

// `look_up` returns none for something that's gone, which is a change.
fn compare(earlier: Stamp, look_up: fn() -> unix.Metadata? fails io.Error) -> Change? {
  latest = look_up() catch _ { return :possible }
  if latest.map(it => Stamp.of(it)) == earlier { none } else { :certain }
}
