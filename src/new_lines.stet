// Works out what the `names` command adds to a names file.
import ./directory { Entry }
import ./names_file { NamesFile }
import ./namesakes
import ./tree_path { TreePath }

// Returns a line for each of the player's entries that has none. It's named by the rules, unless
// `reuse` gives it the name of a namesake. `files` has the paths of the player's files.
pub fn to_add(file: NamesFile, files: [Str], reuse: Bool = false) -> Text uses nothing {
  var lines =
    new_entries(file, files, reuse).map(entry => (entry.tree_path().spelled(), entry.name))
  lines.sort()
  lines.map(((path, name)) => "{name} = {path}\n").join("")
}

fn new_entries(file: NamesFile, files: [Str], reuse: Bool) -> List<Entry> {
  // No new entry gets a name that the file gives in its folder, so no old name plays another bird.
  claim every entry in result {
    not file.chosen.has(entry.tree_path()) and directory.respects(:player, file.chosen, entry)
  }

  claim if not reuse {
    planned = directory.plan_unread(:player, files, file.chosen)
    result == planned[1..].filter(entry => not file.chosen.has(entry.tree_path()))
  }

  if not reuse { return named_around(file, files, file.chosen) }

  new = file.unnamed(directory.tree_paths(:player, files), path => path)
  named_around(file, files, namesakes.with_reused(file, new))
}

// Returns the entries that have no line. The rules name those that `chosen` has no name for.
fn named_around(file: NamesFile, files: [Str], chosen: Map<TreePath, Text>) -> List<Entry> {
  // The first entry is the root, which needs no line.
  file.unnamed(directory.plan_unread(:player, files, chosen)[1..], entry => entry.tree_path())
}

// Adds lines to a file's text, whose last line may have no ending.
pub fn appended(text: [u8], lines: Str) -> List<u8> {
  claim result.starts_with(text) and result.ends_with(lines)

  needs_ending = not lines.is_empty() and not text.is_empty() and not text.ends_with("\n")
  concat([text, if needs_ending { "\n" } else { "" }, lines])
}
