// Shows the laptop's backups, and the space that deleting each would free.
import ./session { bad_reply, Session }
import ./tables { Column }

const columns: List<Column> = [
  ("ID", :right),
  ("KIND", :left),
  ("STARTED", :left),
  ("BYTES", :right),
  ("FREES", :right),
  ("LABEL", :left),
]

pub fn run(edit server: Session) {
  server.send("LIST\n")
  header = server.read_line()
  ["OK", count, stored_bytes] = header.split(' ').list() else fail bad_reply()
  tables.read_and_print(edit server, columns, session.parse_number(count))
  Console.print("the server stores {session.parse_number(stored_bytes)} bytes for all laptops")
}
