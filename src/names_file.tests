fn file(source: Str) -> Wish { Wish { source, is_folder: false } }
fn folder(source: Str) -> Wish { Wish { source, is_folder: true } }

fn refusal(text: [u8]) -> (Size, Problem)? {
  _ = parse(text) catch bad { return (bad.number, bad.problem) }
  none
}

test "a line gives a name to a file or a folder" {
  (mark, ending, last_ending) = (each("", "\u{feff}"), each("\n", "\r\n"), each("", "\n", "\r\n"))
  lines = ["# Owls", "TAWNY = Europe/Owls/Tawny/", "", `A.WAV = a = b\\c.wav`, `B =  #caf\x{e9} `]
  expect parse("{mark}{lines.join(ending)}{last_ending}").names == Map.of_pairs([
    (folder("Europe/Owls/Tawny"), "TAWNY"),
    (file(`a = b\c.wav`), "A.WAV"),
    (file(" #caf\u{10fee9} "), "B"),
  ])
}

test "only a comment may be in another encoding" {
  expect refusal(concat(["# caf", [u8(0xe9)], "\nA = caf", [u8(0xe9)]])) == (2, :malformed)
}

test "a line of another form is refused" {
  line = each("A", "A=a", "A =a", "A= a", "A =", "A\t=\ta", " ", " # comment", "\r\r")
  expect refusal("# One\n\n{line}\nalso bad") == (3, :malformed)
}

test "a name has to be legal for the player" {
  name = each("", "a", "Wren.WAV", "GARDENWAR.WAV", "A.FLAC", "A.", " A", "A ", "A/", "A/B", "É")
  expect refusal("{name} = a") == (1, :illegal_name)
}

test "a path has to be one that a tree could have" {
  path = each("", "/", "/a", "a//", "a//b", ".", "./a", "a/./", "..", "a/../b", `a\u{0}`)
  expect refusal("A = {path}") == (1, :impossible_path)

  // A listing gives these as é and U+FFFD.
  expect refusal("A = a" + each(`\x{c3}\x{a9}`, `\x{ef}\x{bf}\x{bd}`)) == (1, :impossible_path)
  expect refusal("A = " + each(`a\b`, `\u{61}`, "a\tb", "a\r")) == (1, :misspelled_path)
  expect refusal("A = " + each("...", ".a/", "a../b", " ")) is none

  // This isn't a slash, but the report's spelling of a name that has U+10FE2F.
  expect parse(`A = a\x{2f}b`).names.has(file(system.decode_file_name("a\u{10fe2f}b")))
}

test "a path has one line, and a file isn't the folder of that name" {
  expect refusal("A = a\n\nB = b\n{each("A", "B", "C")} = a") == (4, :repeated_path(1))
  expect refusal("A = a\nB = a/") is none
}

test "a name is given once in each of the player's folders, after lifting" {
  (first, second) = each(
    ("a", "b"),
    ("a", "a/"),
    ("eu/owls/tawny/a", "eu/owls/tawny/b"),
    ("eu/owls/tawny/", "eu/pipits/tawny/"),
    ("eu/a", "eu/owls/tawny/young/"),
  )
  expect refusal("# One\nA = {first}\nB = c\nA = {second}") == (4, :repeated_name(2))
  expect refusal("A = eu/\nA = eu/a\nA = eu/owls/a\nA = eu/owls/tawny/a\nA = us/owls/tawny/")
    is none
}

fn for_both(paths: [Str]) -> List<SourceFile> {
  paths.map(path => SourceFile { path, audience: :both, content: 0 })
}

test "new lines are in the byte order of their paths as spelled" {
  lines = parse("").lines_to_add(for_both(["a0", "a/z", "a.b", "a\n", "a]", "B"])).lines()
  expect lines.map(line => line.cut_text(" = ").1 else "")
    == ["B", "a.b", "a/", "a/z", "a0", `a\u{a}`, "a]"]
}

test "the line that's added for any name is read back" (start: Text, bytes: List<u8>) {
  name = system.decode_file_name(concat([start, bytes, "z"]).filter(byte => byte is not 0 | '/'))
  files = for_both(["{name}/{name}"])
  read_back = parse(parse("").lines_to_add(files))
  expect read_back.names.keys() == [folder(name), file("{name}/{name}")]
  expect read_back.lines_to_add(files) == ""
}
