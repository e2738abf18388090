// The requests that a laptop can send, and the reasons that the server can refuse one.
import ./selection { PathCount }

pub type BackupId = Int where 1 <= it

const label_bytes = ascii_set_where(c => c is 'a'..='z' | 'A'..='Z' | '0'..='9' | '.' | '_' | '-')

pub type Label = Text
  where 1 <= it.size <= 100 and it.bytes.all(byte => label_bytes.has(byte)),
    "must be 1 to 100 letters, digits, dots, underscores or hyphens"

pub const max_page_entries = 1_000
pub type EntryCount = Int where 1 <= it <= max_page_entries

pub const max_ids = 1_000
pub type IdCount = Int where 1 <= it <= max_ids

// After `begin`, a connection takes only `add` and `finish`, until it has finished. A request's
// paths or ids are on the lines that follow it.
pub type Request =
  | begin(Label)
  | add(EntryCount)
  | finish
  | restore(BackupId)
  | pick(BackupId, PathCount)
  | files(BackupId, PathCount)
  | versions
  | list
  | delete(BackupId)
  | clear(IdCount)
  | frees(IdCount)

// The server sends one as `ERR name`.
pub table Refusal | meaning: LogLine {
  bad_request     | "the server didn't understand the request"
  denied          | "the token is wrong"
  bad_listing     | "an entry of the listing is malformed or out of order"
  bad_chunk       | "a chunk's bytes don't match its name"
  missing         | "there's no such backup"
  unfinished      | "that backup wasn't finished"
  too_many        | "this laptop has too many backups"
  full            | "the server is out of space"
  busy            | "the server is busy, so try again later"
  damaged         | "the server's stored data is damaged"
  failed          | "the server failed, and the request may or may not have taken effect"
}

// Returns the token in a connection's first line.
pub fn parse_login(line: Str) -> Str? { line.strip_prefix("LOGIN ") }

pub fn parse_backup_id(word: Str) -> BackupId? { BackupId.of(try Int.of(try word.to_u64())) }

pub fn parse_request(line: Str) -> Request? {
  match line.split(' ').list() {
    ["BEGIN", label] => :begin(try Label.of(label))
    ["ADD", count] => :add(try EntryCount.of(try count.to_u64()))
    ["FINISH"] => :finish
    ["RESTORE", id] => :restore(try parse_backup_id(id))
    ["PICK", id, count] => :pick(try parse_backup_id(id), try PathCount.of(try count.to_u64()))
    ["FILES", id, count] => :files(try parse_backup_id(id), try PathCount.of(try count.to_u64()))
    ["VERSIONS"] => :versions
    ["LIST"] => :list
    ["DELETE", id] => :delete(try parse_backup_id(id))
    ["CLEAR", count] => :clear(try IdCount.of(try count.to_u64()))
    ["FREES", count] => :frees(try IdCount.of(try count.to_u64()))
    else => none
  }
}

expect parse_request("BEGIN home-2027.01") == :begin("home-2027.01")
expect parse_request("ADD 1000") == :add(1000)

test "a malformed request isn't parsed" {
  expect parse_request(each("", "BEGIN", "BEGIN ", "BEGIN a b", "BEGIN a/b", "begin a")) is none
  expect parse_request(each("ADD", "ADD 0", "ADD 1001", "ADD -1", "FINISH 1")) is none
  expect parse_request(each("RESTORE 0", "RESTORE x", "RESTORE 9223372036854775808")) is none
  expect parse_request("{each("FILES", "PICK")} {each("1", "0 0", "1 1001", "1 -1")}") is none
  expect parse_request("{each("CLEAR", "FREES")}{each("", " 0", " 1001", " 1 2")}") is none
}
