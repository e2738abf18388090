// Runs the real server on a simulated network, disk and clock, and talks to it in its protocol.
import random
import server/scenarios { write_bytes }
import /share/chunk { ChunkId }
import /src/client/main as client
import /src/main

// ## Data

pub fn as_strs(pieces: [Text]) -> List<Str> { pieces.map(piece => piece[..]) }

// Text that doesn't compress, so that it can be found in the store's files.
pub fn noise(seed: Int, size: Size) -> Text {
  var rng = random.new(seed)
  List.filled_by(size, _ => u8(48 + rng.below(75))).utf8_lossy()
}

// ## The server

pub fn token_of(owner: Str) -> Text { "0123456789abcdef-{owner}" }

pub fn server_settings() -> List<Text> {
  tokens = "TOKENS=ann:{token_of("ann")},bo:{token_of("bo")}"
  ["--listen", "0.0.0.0:8090", "--data", "data", tokens]
}

pub fn with_server(scenario: fn()) {
  settings = server_settings()
  scenarios.run(
    main.main,
    settings: as_strs(settings),
    other_programs: _ => client.main(),
    scenario,
  )
}

// ## Connections

// Sends text on the named connection, which stays open, and returns the reply.
pub fn send(connection: Str, text: Str) -> Text {
  write_bytes(connection, text, 30s).bytes().utf8_lossy()
}

// Opens a new connection that has this name, and signs in.
pub fn sign_in(connection: Str, owner: Str) {
  expect send(connection, "LOGIN {token_of(owner)}\n") == "OK\n"
}

// Expects the text to get this refusal and nothing else, and the connection to be closed.
pub fn expect_refusal(connection: Str, text: Str, refusal: Str) {
  reply = write_bytes(connection, text, 30s)
  expect reply.bytes().utf8_lossy() == "ERR {refusal}\n"
  expect reply.is_closed()
}

// ## Uploading

pub fn chunk_line(piece: Str) -> Text { "CHUNK {ChunkId.of(piece).text()}\n" }

// The request that lists one file, made of these pieces.
pub fn add_file(path: Str, pieces: [Str]) -> Text {
  "ADD {1 + pieces.size}\nFILE 644 {path}\n" + pieces.map(piece => chunk_line(piece)).join("")
}

// The server's request for these pieces. If it needs none, the page is done at once.
pub fn need(pieces: [Str]) -> Text {
  if pieces.is_empty() { return "NEED 0\nOK\n" }
  "NEED {pieces.size}\n" + pieces.map(piece => chunk_line(piece)).join("")
}

// Signs in on a new connection, opens an upload, and returns its id.
pub fn begin(connection: Str, owner: Str) -> Int {
  sign_in(connection, owner)
  send(connection, "BEGIN home\n").trim_prefix("OK ").trim_end().to_int() else panic("no id")
}

// Makes a snapshot of one file, and expects to be asked for just the pieces in `unknown`.
pub fn back_up(connection: Str, owner: Str, pieces: [Str], unknown: [Str]) -> Int {
  id = begin(connection, owner)
  expect send(connection, add_file("a", pieces)) == need(unknown)
  if not unknown.is_empty() { expect send(connection, unknown.join("")) == "OK\n" }
  expect send(connection, "FINISH\n") == "OK\n"
  id
}

// Makes a snapshot from these pages of entries, whose chunks the server has to have already.
pub fn back_up_pages(connection: Str, pages: [Text]) {
  expect send(connection, "BEGIN home\n").starts_with("OK ")
  for page in pages {
    expect send(connection, "ADD {page.lines().size}\n{page}") == need([])
  }

  expect send(connection, "FINISH\n") == "OK\n"
}

// ## Restoring and listing

// How a restore sends one file, made of these pieces.
pub fn restored_file(path: Str, pieces: [Str]) -> Text {
  "FILE 644 {path}\n" + pieces.map(piece => chunk_line(piece) + piece).join("")
}

// Expects a snapshot that `back_up` made to come back as these pieces.
pub fn expect_restore(connection: Str, id: Int, pieces: [Str]) {
  expect send(connection, "RESTORE {id}\n") == restored_file("a", pieces) + "OK\n"
}

// Returns the bytes that the server stores, and "ID KIND SIZE FREES" for each of the owner's
// backups.
pub fn list(connection: Str) -> (Int, List<Text>) {
  reply = send(connection, "LIST\n")
  rows = reply.lines().map(line => line.split(' ').list())
  ["OK", count, stored] = rows[0] else panic("LIST was refused")
  expect count.to_int() == rows.size - 1
  backups = rows[1..].map(words => "{words[0]} {words[1]} {words[3]} {words[4]}")
  (stored.to_int() else panic("no total"), backups)
}

// A request such as CLEAR, followed by these ids.
pub fn with_ids(word: Str, ids: [Int]) -> Text {
  "{word} {ids.size}\n" + ids.map(id => "{id}\n").join("")
}

// Sends a request about these backups, and returns the reply without its WAIT lines.
pub fn ask_about(connection: Str, word: Str, ids: [Int]) -> Text {
  var reply = send(connection, with_ids(word, ids))
  while reply.ends_with("WAIT\n") { reply = send(connection, "") }
  reply.replace("WAIT\n", "")
}
