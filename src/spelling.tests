import system

test "each kind of escape is read" {
  expect unescaped(`a = b\\c.wav`) == `a = b\c.wav`
  expect unescaped(`caf\x{e9}/\u{200f}\u{a}{é}`) == "caf\u{10fee9}/\u{200f}\n\{é}"
  expect unescaped(`\\x{e9}`) == `\x{e9}`
}

test "a spelling that the report wouldn't use is refused" {
  expect unescaped(each(`a\b`, `a\`, `\n`, `\x{e9`, `\x{}`, `\xe9`, `\y{e9}`)) is none
  expect unescaped(each(`\x{E9}`, `\x{0e9}`, `\x{100}`, `\u{41}`, `\u{0a}`, `\u{10fee9}`)) is none
  expect unescaped(each(`\u{d800}`, `\u{110000}`, `\u{ffffffffffffffffff}`, `\u{-1}`)) is none
  expect unescaped(each("a\tb", "a\r", "\u{200f}", "\u{10fee9}")) is none
}

test "any name is read back from its spelling" (text: Text, bytes: List<u8>) {
  name = text + system.decode_file_name(bytes)
  expect unescaped(printable(name)) == name
}

test "a folder's path ends in a slash, and a file's doesn't" {
  (is_folder, shown) = each((true, `a/b\\c/`), (false, `a/b\\c`))
  expect of_path(`a/b\c`, is_folder) == shown and read_path(shown) == (`a/b\c`, is_folder)
}
