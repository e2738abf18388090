// A tree's writer refuses any name like that of its own unfinished folder, but a snapshot can hold
// one. So such an entry is written under a stand-in, and gets its name once the tree is saved.
import codec
import file_trees
import io
import sha256
import system

data Rename { from: Text, to: Text }

// The salt keeps a stand-in from having the name of anything in the snapshot.
pub type StandIns { salt: List<u8>, renames: List<Rename> = [] }

pub fn StandIns.new() -> StandIns { StandIns { salt: Random.bytes(16) } }

// Returns the path to write an entry at. A folder has to come before what's in it.
pub fn StandIns.add(edit self, path: [u8]) -> Text {
  names = path.split('/').list()
  name = names[names.size - 1]
  folder = names[..names.size - 1].map(outer => "{@name_for(outer)}/").join("")
  written = folder + @name_for(name)
  if file_trees.is_unfinished(name) {
    @renames.push(Rename { from: written, to: folder + system.decode_file_name(name) })
  }

  written
}

fn StandIns.name_for(self, name: [u8]) -> Text {
  if not file_trees.is_unfinished(name) { return system.decode_file_name(name) }
  "restoring-{codec.hex(sha256.sha256(concat([@salt, name])))}"
}

pub fn StandIns.rename_all(self, top: io.Folder) {
  // Going backward renames a folder's contents while it still has its stand-in.
  for Rename { from, to } in reverse @renames { top.rename_new(from, to) }
}
