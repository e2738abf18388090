// Shows what snapshots hold.
import /share/listing
import /share/protocol { BackupId }
import /share/selection { Selection }
import ./paths
import ./session { bad_reply, Session }

pub fn files(edit server: Session, id: BackupId, chosen: Selection) {
  server.send("FILES {id} {chosen.text()}")
  while server.read_listing_line(id) is some(line) {
    (kind, item, size) = match listing.parse_entry(line) else fail bad_reply() {
      :folder(folder) => ("folder", folder, Text("-"))
      :file(file) => ("file", file, "{server.read_number("SIZE")}")
      :chunk(_) => fail bad_reply()
    }

    Console.print("{kind} {item.mode.to_radix(8, 3)} {size} {paths.show(item.path)}")
  }
}
