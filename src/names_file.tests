import ./card
import ./contents { Scanned }
import ./new_lines { DrawnPath, Part, after_names, change_tree }

pub fn file(source: Str) -> TreePath { TreePath { text: source, is_folder: false } }
pub fn folder(source: Str) -> TreePath { TreePath { text: source, is_folder: true } }

pub fn refusal(text: [u8]) -> (Size, Problem)? {
  _ = parse(text) catch bad { return (bad.number, bad.problem) }
  none
}

test "a line gives a name to a file or a folder" {
  (mark, ending, last_ending) = (each("", "\u{feff}"), each("\n", "\r\n"), each("", "\n", "\r\n"))
  lines = ["# Owls", "TAWNY = Europe/Owls/Tawny/", "", `A.WAV = a = b\\c.wav`, `B =  #caf\x{e9} `]
  expect parse("{mark}{lines.join(ending)}{last_ending}").chosen == Map.of_pairs([
    (folder("Europe/Owls/Tawny"), "TAWNY"),
    (file(`a = b\c.wav`), "A.WAV"),
    (file(" #caf\u{10fee9} "), "B"),
  ])
}

test "only a comment may be in another encoding" {
  expect refusal(concat(["# caf", [u8(0xe9)], "\nA = caf", [u8(0xe9)]])) == (2, :malformed)
}

test "a line of another form is refused" {
  line = each("A", "A=a", "A =a", "A= a", "A =", "A\t=\ta", " ", " # comment", "\r\r")
  expect refusal("# One\n\n{line}\nalso bad") == (3, :malformed)
}

test "a name has to be legal for the player" {
  name = each("", "a", "Wren.WAV", "GARDENWAR.WAV", "A.FLAC", "A.", " A", "A ", "A/", "A/B", "É")
  expect refusal("{name} = a") == (1, :illegal_name)
}

test "a path has to be one that a tree could have" {
  path = each("", "/", "/a", "a//", "a//b", ".", "./a", "a/./", "..", "a/../b", `a\u{0}`)
  expect refusal("A = {path}") == (1, :impossible_path)

  // A listing gives these as é and U+FFFD.
  expect refusal("A = a" + each(`\x{c3}\x{a9}`, `\x{ef}\x{bf}\x{bd}`)) == (1, :impossible_path)
  expect refusal("A = " + each(`a\b`, `\u{61}`, "a\tb", "a\r")) == (1, :misspelled_path)
  expect refusal("A = " + each("...", ".a/", "a../b", " ")) is none

  // This isn't a slash, but the report's spelling of a name that has U+10FE2F.
  expect parse(`A = a\x{2f}b`).chosen.has(file(system.decode_file_name("a\u{10fe2f}b")))
}

test "a path has one line, and a file isn't the folder of that name" {
  expect refusal("A = a\n\nB = b\n{each("A", "B", "C")} = a") == (4, :repeated_path(1))
  expect refusal("A = a\nB = a/") is none
}

test "a name is given once in each of the player's folders, after lifting" {
  (first, second) = each(
    ("a", "b"),
    ("a", "a/"),
    ("eu/owls/tawny/a", "eu/owls/tawny/b"),
    ("eu/owls/tawny/", "eu/pipits/tawny/"),
    ("eu/a", "eu/owls/tawny/young/"),
  )
  expect refusal("# One\nA = {first}\nB = c\nA = {second}") == (4, :repeated_name(2))
  expect refusal("A = eu/\nA = eu/a\nA = eu/owls/a\nA = eu/owls/tawny/a\nA = us/owls/tawny/")
    is none
}

data DrawnLine { is_named_a: Bool, path: DrawnPath, is_folder: Bool }

// The player has two levels of folders, so any folder below the top is in the top one of its path.
fn DrawnLine.folder_on_player(self) -> List<Part> {
  copy @path.folders.first_items(if @is_folder { 1 } else { 3 })
}

fn DrawnLine.spelled(self) -> Text {
  @path.text() + if @is_folder { "/" } else { "" }
}

// Finds the first line that repeats a path, or a name in its folder, by comparing every pair.
fn first_repeat(lines: [DrawnLine]) -> (Size, Problem)? {
  for at, line in lines {
    if lines[..at].find_where(other => other.spelled() == line.spelled()) is some(earlier) {
      return (at + 1, :repeated_path(earlier + 1))
    }

    same_name = lines[..at].find_where(
      other => other.is_named_a == line.is_named_a
        and other.folder_on_player() == line.folder_on_player()
    )
    if same_name is some(earlier) { return (at + 1, :repeated_name(earlier + 1)) }
  }

  none
}

test "just the first repeat is refused, and names can add to any other file" (
  lines: List<DrawnLine>,
  changes: List<DrawnPath>,
) {
  text =
    lines.map(line => "{if line.is_named_a { "A" } else { "B" }} = {line.spelled()}").join("\n")
  expect refusal(text) == first_repeat(lines)
  if first_repeat(lines) is not none { return }

  var tree = List<Scanned>()
  for path in changes { change_tree(edit tree, path.text(), :both) }
  longer = parse(after_names(text, tree, reuse: each(false, true)))
  expect parse(text).chosen.all((path, name) => longer.chosen.get(path) == name)
  _ = card.plan(tree, none, longer)
}
