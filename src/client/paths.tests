expect show("docs/q3 café 100%.txt") == "docs/q3 café 100%.txt"
expect show(concat(["a\n\\", [0xff], "z"])) == `a\x0a\x5c\xffz`

test "each byte of a control character or of invalid UTF-8 is escaped, and no other" {
  expect show("\u{1f} ~\u{7f}\u{80}\u{9f}\u{a0}") == `\x1f ~\x7f\xc2\x80\xc2\x9f` + "\u{a0}"
  expect show([0xe2, 0x82, 'a', 0xc0, 0xaf, 0xed, 0xa0, 0x80]) == `\xe2\x82a\xc0\xaf\xed\xa0\x80`
}

test "a path can be pasted back as it's shown" (path: TreePath) { expect parse(show(path)) == path }

test "so can any two bytes in a name" {
  for first in 1..256 {
    for second in 1..256 {
      path = TreePath.of(['a', u8(first), u8(second), 'x', '4', '1']) else continue
      expect PathArgument.read(system.decode_file_name(show(path)))?.path == path
    }
  }
}

test "a leading ./ and a trailing / are ignored" {
  expect parse(each("a/j", "./a/j", "a/j/", "./a/j/", `a\x2f\x6A`))?.utf8_lossy() == "a/j"
}

test "a bad escape, or a path that no snapshot could have, isn't read" {
  expect parse(each(`a\b`, `a\`, `a\\`, `a\x`, `a\x4`, `a\x4g`, `a\x+4`, `a\X41`, `a\x4é`)) is none
  expect parse(each("", ".", "./", "/", "/a", ".//a", "a//", "a/../b", `a\x00`, `\x2e\x2e`)) is none
  expect parse(`\xff`.repeat(4_096)) is not none
  expect parse("a".repeat(4_097)) is none
}
