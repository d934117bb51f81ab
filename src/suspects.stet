// Finds the lines of a names file that may have a slip in them. Spaces and `#` are legal in a path,
// so a stray space or a comment makes a line for a path that's gone.
import ./directory
import ./names_file { NamesFile }

// A line whose path the player doesn't have, and the path of an entry that has no line. They're
// spelled alike, but for the line's extra spaces or comment.
pub data Suspect { number: Size, meant: Text }

Suspect is Shown {
  fn text(self) -> Text { "line {@number} of the names file may be meant for {@meant}" }
}

// Returns them in the file's order. `files` has the paths of the player's files.
pub fn find(file: NamesFile, files: [Str]) -> List<Suspect> uses nothing {
  if not file.chosen.any((path, _) => could_have_a_slip(path.text)) { return [] }

  entries = directory.tree_paths(:player, files)
  var unnamed = Map<Text, List<Text>>(), longest = 0
  for path in file.unnamed(entries, path => path) {
    spelled = path.spelled()
    longest = max(longest, spelled.size)
    unnamed.get_or_insert(spelled.trim_chars(" "), []).push(spelled)
  }

  present = Set.of(entries)
  file.chosen.filter_map((path, _) => {
    if not could_have_a_slip(path.text) or present.has(path) { return none }
    Suspect {
      number: file.line_number(path),
      meant: try first_meant(path.spelled(), unnamed, longest),
    }
  })
}

fn could_have_a_slip(path: Str) -> Bool {
  path.starts_with(" ") or path.ends_with(" ") or path.contains(" #")
}

// `paths` is keyed by each path without its outer spaces, and none has more than `longest` bytes.
fn first_meant(written: Str, paths: Map<Text, List<Text>>, longest: Int) -> Text? {
  var fitting = List<Text>()

  // A path may have " #" in it, so the comment could start at any of them, or there may be none.
  for end in written.find_all_bytes(" #") + [written.size] {
    uncommented = written[..end]
    bare = uncommented.trim_chars(" ")
    if bare.size > longest { break }

    // The line has to have at least the path's own spaces.
    if paths.get(bare) is some(alike) {
      fitting += alike.filter(path => uncommented.contains(path))
    }
  }

  copy fitting.min()
}
