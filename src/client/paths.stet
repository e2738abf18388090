// Paths as people see and type them.
import codec
import system
import /share/listing { TreePath }

pub fn show(path: [u8]) -> Text {
  var text = "", at = 0
  while at < path.size {
    if path.decode_char(at) is some((char, size)) and not needs_escape(char) {
      text.push_char(char)
      at += size
    } else {
      // A control character's second byte isn't valid by itself, so it's escaped in its turn.
      text.add("\\x{codec.hex([path[at]])}")
      at += 1
    }
  }

  text
}

fn needs_escape(char: Char) -> Bool { char == '\\' or Int(char) is 0..=0x1f | 0x7f..=0x9f }

fn unescape(typed: [u8]) -> List<u8>? {
  parts = typed.split('\\').list()
  var bytes = copy parts[0]
  for part in parts[1..] {
    if not part.starts_with("x") { return none }
    bytes.append(try codec.from_hex(try part.slice(1, 3)))
    bytes.extend(part[3..])
  }

  bytes
}

fn parse(typed: [u8]) -> TreePath? {
  bytes = try unescape(typed)
  rest = bytes.strip_prefix("./") else bytes[..]
  TreePath.of(copy (rest.strip_suffix("/") else rest))
}

// A PATH on the command line.
pub data PathArgument { path: TreePath }

pub PathArgument is Shown {
  fn text(self) -> Text { show(@path) }
}

pub PathArgument is FromText {
  misfit = `must be a path inside the backed-up folder, with a backslash only in \xNN`

  fn read(text: Str) -> PathArgument? {
    PathArgument { path: try parse(system.raw_name_bytes(text)) }
  }
}
