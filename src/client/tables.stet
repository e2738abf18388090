// Prints a reply that has a line for each row of a table.
import unicode
import ./session { Session }

pub type Column = (Text, unicode.Align)  // its heading, and the side that its cells line up on

// Prints nothing unless every row arrives.
pub fn read_and_print(edit server: Session, columns: [Column], row_count: Size) {
  var rows: List<List<Text>> = [columns.map(column => column.0)]
  for _ in 0..row_count {
    rows.push(server.read_line().split(' ').map(word => Text(word)))
  }

  Console.print(unicode.format_table(rows, columns.map(column => column.1)).trim_end())
}
