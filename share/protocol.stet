// The requests that a laptop can send, and the reasons that the server can refuse one.

pub type BackupId = Int where 1 <= it

const label_bytes = ascii_set_where(c => c is 'a'..='z' | 'A'..='Z' | '0'..='9' | '.' | '_' | '-')

pub type Label = Text
  where 1 <= it.size <= 100 and it.bytes.all(byte => label_bytes.has(byte)),
    "must be 1 to 100 letters, digits, dots, underscores or hyphens"

pub type Request = begin(Label)

// The server sends one as `ERR name`.
pub table Refusal | meaning: Str {
  bad_request     | "the server didn't understand the request"
  denied          | "the token is wrong"
  too_many        | "this laptop has too many backups"
  full            | "the server is out of space"
  busy            | "the server is busy, so try again later"
  failed          | "the server failed, and the request may or may not have taken effect"
}

// Returns the token in a connection's first line.
pub fn parse_login(line: Str) -> Str? { line.strip_prefix("LOGIN ") }

pub fn parse_request(line: Str) -> Request? {
  match line.split(' ').list() {
    ["BEGIN", label] => :begin(try Label.of(label))
    else => none
  }
}

expect parse_request("BEGIN home-2027.01") == :begin("home-2027.01")

test "a malformed request isn't parsed" {
  expect parse_request(each("", "BEGIN", "BEGIN ", "BEGIN a b", "BEGIN a/b", "begin a")) is none
}
