// Shows what snapshots hold.
import error
import /share/listing
import /share/protocol { BackupId }
import /share/selection { Selection }
import ./paths
import ./session { bad_reply, Session }
import ./tables { Column }

pub fn files(edit server: Session, id: BackupId, chosen: Selection) {
  server.send("FILES {id} {chosen.text()}")
  while server.read_listing_line(id) is some(line) {
    (kind, item, size) = match listing.parse_entry(line) else fail bad_reply() {
      :folder(folder) => ("folder", folder, Text("-"))
      :file(file) => ("file", file, "{server.read_number("SIZE")}")
      :chunk(_) => fail bad_reply()
    }

    Console.print("{kind} {item.mode.to_radix(8, 3)} {size} {paths.show(item.path)}")
  }
}

const version_columns: List<Column> = [
  ("ID", :right),
  ("STARTED", :left),
  ("BYTES", :right),
  ("VERSION", :right),
  ("LABEL", :left),
]

pub fn versions(edit server: Session, path: [u8]) {
  server.send("VERSIONS\n{listing.encode_path(path)}\n")
  count = server.read_number("OK")
  if count == 0 { fail error.other("no snapshot has that file") }
  tables.read_and_print(edit server, version_columns, count)
}
