// Sends all or part of a snapshot, with its chunks, for RESTORE and PICK.
import error
import server/listener { Connection }
import server/store
import /share/chunk { ChunkId }
import /share/protocol { BackupId }
import /share/selection { Selection }
import ./pages { Pages }
import ./state { database }
import ./wire { send_if_full, take_turns }

// If the snapshot is deleted meanwhile, the reply ends with a refusal in place of OK.
// With `marks_damage`, the reply goes right up to a damaged chunk, so that its file can be named.
pub fn restore(
  edit connection: Connection,
  owner: Str,
  id: BackupId,
  chosen: Selection,
  marks_damage: Bool,
) {
  // No chunk is read for a file that was passed over.
  claim before read_chunk(_, _, _) { last Selection.restores returned true }

  var rest = Pages { owner, id }, output = List<u8>()
  var is_wanted = false  // A chunk goes with its file, which may be on an earlier page.
  while rest.next() is some(page) {
    invariant if is_wanted { last Selection.restores returned true }

    for entry in page {
      take_turns()
      if entry.item() is some(item) { is_wanted = chosen.restores(item.path) }
      if not is_wanted { continue }

      if entry is :chunk(name) {
        bytes = read_chunk(owner, id, name) catch error.Error(failure) {
          if marks_damage and failure.cause is :damaged {
            output.extend("DAMAGED\n")
            connection.send(output)
          }

          fail failure
        }

        output.extend(entry.line())
        output.append(bytes)
      } else {
        output.extend(entry.line())
      }

      send_if_full(edit connection, edit output)
    }
  }

  output.extend("OK\n")
  connection.send(output)
}

fn read_chunk(owner: Str, id: BackupId, name: ChunkId) -> List<u8> {
  store.read_state(database.state(), state => state.chunk_bytes(owner, id, name))
}
