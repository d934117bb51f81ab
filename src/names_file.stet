// Reads the text file in which the guide keeps the player's names, with a line for each entry.
import system
import ./directory
import ./names
import ./spelling
import ./tree_path { TreePath }

// Some editors begin a file with this, and don't show it.
const byte_order_mark = "\u{feff}"

// The name that each line gives, whether or not its path is still in the tree.
pub type NamesFile {
  pub readonly chosen: Map<TreePath, Text>,
  line_numbers: List<Size>,  // in the order of `chosen`
}
  claim every _, name in @chosen { names.is_legal(:player, name) }
  claim has_no_clash(@chosen)

// Whether no name is given twice in one of the player's folders.
pub spec fn has_no_clash(chosen: Map<TreePath, Text>) -> Bool {
  every first, name in chosen {
    every second, other_name in chosen {
      first == second
        or name != other_name
        or directory.folder_on_card(:player, first) != directory.folder_on_card(:player, second)
    }
  }
}

pub type Problem =
  | malformed
  | illegal_name
  | misspelled_path
  | impossible_path
  | repeated_path(earlier: Size)
  | repeated_name(earlier: Size)

Problem is Shown {
  fn text(self) -> Text {
    match self {
      :malformed => "expected a name, then \" = \", and then a path"
      :illegal_name => "the player's names are 8.3, and can only have A-Z 0-9 _ - ~"
      :misspelled_path => "the path isn't spelled as in the report"
      :impossible_path => "no tree can have this path"
      :repeated_path(earlier) => "this path is already on line {earlier}"
      :repeated_name(earlier) => "line {earlier} gives this name in the same folder on the player"
    }
  }
}

pub data BadLine { number: Size, problem: Problem }

BadLine is Shown {
  fn text(self) -> Text { "line {@number} of the names file: {@problem}" }
}

pub fn parse(text: [u8]) -> NamesFile fails BadLine uses nothing {
  var chosen = Map<TreePath, Text>(), line_numbers = List<Size>()
  var line_of_name = Map<(Text, Text), Size>()
  for at, line in (text.strip_prefix(byte_order_mark) else text).lines() {
    invariant every path, name in chosen {
      names.is_legal(:player, name)
        and line_of_name.has((directory.folder_on_card(:player, path), name))
    }

    invariant has_no_clash(chosen)

    if line.is_empty() or line.starts_with("#") { continue }

    number = at + 1
    (name, path) = parse_line(line) catch problem { fail BadLine { number, problem } }
    if chosen.position(path) is some(earlier) {
      fail BadLine { number, problem: :repeated_path(line_numbers[earlier]) }
    }

    place = (directory.folder_on_card(:player, path), name)
    if line_of_name.get(place) is some(earlier) {
      fail BadLine { number, problem: :repeated_name(earlier) }
    }

    line_numbers.push(number)
    line_of_name[place] = number
    chosen[path] = name
  }

  NamesFile { chosen, line_numbers }
}

fn parse_line(line: [u8]) -> (Text, TreePath) fails Problem {
  text = line.utf8() else fail :malformed
  (name, some(shown)) = text.cut_text(" = ") else fail :malformed
  if not names.is_legal(:player, name) { fail :illegal_name }

  (source, is_folder) = spelling.read_path(shown) else fail :misspelled_path
  if not source.split('/').all(part => could_be_in_a_tree(part)) { fail :impossible_path }
  (name, TreePath { text: source, is_folder })
}

fn could_be_in_a_tree(name: Str) -> Bool {
  // A listing has escapes only for bytes that aren't UTF-8.
  bytes = system.encode_file_name(name) else return false
  system.decode_file_name(bytes) == name and name is not "" | "." | ".." and not bytes.has(0)
}

pub fn NamesFile.line_number(self, path: TreePath) -> Size {
  @line_numbers[@chosen.position(path) else panic("this is only asked of a path that has a line")]
}

// Returns the entries that have no line.
pub fn NamesFile.unnamed<T: Copy>(self, entries: [T], path_of: fn(T) -> TreePath) -> List<T> {
  entries.filter(entry => not @chosen.has(path_of(entry)))
}
