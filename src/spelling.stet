// How a path is spelled in the report, in a listing and in the names file.

// A folder's path ends in a slash.
pub fn of_path(path: Str, is_folder: Bool) -> Text {
  printable(path) + if is_folder { "/" } else { "" }
}

// Undoes `of_path`, and returns the path and whether it's a folder's.
pub fn read_path(shown: Str) -> (Text, Bool)? {
  (try unescaped(shown.trim_suffix("/")), shown.ends_with("/"))
}

// Escapes what a terminal can't show, in a way that keeps different names different.
pub fn printable(text: Str) -> Text {
  var shown = ""
  for c in text.chars {
    match c {
      '\\' => shown.add(`\\`)
      // These stand for the bytes of a source name that aren't UTF-8.
      '\u{10fe00}'..='\u{10feff}' => shown.add("\\x\{{(Int(c) - 0x10fe00).hex(2)}}")
      _ if c.is_unsafe_to_print() => shown.add("\\u\{{Int(c).hex(1)}}")
      else => shown.push_char(c)
    }
  }

  shown
}

// Undoes `printable`. It's none for any other spelling, so that no path can be written in two ways.
fn unescaped(shown: Str) -> Text? {
  claim if result is some(text) { printable(text) == shown }

  var text = "", rest = shown
  while rest.cut('\\') is (plain, some(escape)) {
    (c, after) = try read_escape(escape)
    text.add(plain)
    text.push_char(c)
    rest = after
  }

  text.add(rest)
  if printable(text) == shown { text } else { none }
}

// Reads what follows a backslash, and returns its character and the rest of the text.
fn read_escape(escape: Str) -> (Char, Str)? {
  if escape.strip_prefix(`\`) is some(rest) { return ('\\', rest) }
  (code, some(rest)) = escape.cut('}') else return none
  (kind, some(digits)) = code.cut('{') else return none
  number = try digits.parse_digits(16)
  match kind {
    "x" => (try Char.of(0x10fe00 + u32(try u8.of(number))), rest)
    "u" => (try Char.of(try u32.of(number)), rest)
    else => none
  }
}
