// Reads and damages the files of the server's store.
import sim
import server/scenarios { day, main_host, move_clock, send_sigterm, start, wait }

// Has the store rewrite its files, as it does each month, and then forget what it has in memory.
pub fn move_rows_to_files() {
  move_clock(day * 31)
  wait(2m)
  start([])
}

pub fn table_files() -> List<(Text, List<u8>)> {
  main_host().edit_disk(disk => {
    disk.files.filter_map((path, bytes) => if path.ends_with(".table") {
      (path, bytes)
    } else {
      none
    })
  })
}

pub fn flip_bit(path: Str, at: Size) {
  sim.allow_panics(100)  // The store stops each read of a damaged row with one.
  main_host().edit_disk(disk => {
    edit bytes = disk.files.get(path) else panic("there's no such file")
    bytes[at] ^= 1
  })
}

// Flips a bit of this stored text, and returns its file as it was.
pub fn flip_bit_of(piece: Str) -> (Text, List<u8>) {
  for (path, bytes) in table_files() {
    at = bytes.find_bytes(piece) else continue
    flip_bit(path, at + piece.size / 2)
    return (path, bytes)
  }

  panic("the piece is in none of the store's tables")
}

// The same, while the server is stopped.
pub fn damage(piece: Str) -> (Text, List<u8>) {
  move_rows_to_files()
  send_sigterm()
  original = flip_bit_of(piece)
  start([])
  original
}
