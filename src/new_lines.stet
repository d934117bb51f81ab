// Works out what the `names` command adds to a names file.
import ./directory { Entry, SourceFile }
import ./names_file { NamesFile }
import ./namesakes

// Returns a line for each of the player's entries that has none. It's named by the rules, unless
// `reuse` gives it the name of a namesake.
pub fn to_add(file: NamesFile, files: [SourceFile], reuse: Bool = false) -> Text uses nothing {
  var lines =
    new_entries(file, files, reuse).map(entry => (entry.tree_path().spelled(), entry.name))
  lines.sort()
  lines.map(((path, name)) => "{name} = {path}\n").join("")
}

fn new_entries(file: NamesFile, files: [SourceFile], reuse: Bool) -> List<Entry> {
  // No new entry gets a name that the file gives in its folder, so no old name plays another bird.
  claim every entry in result {
    not file.chosen.has(entry.tree_path()) and directory.respects(:player, file.chosen, entry)
  }

  claim if not reuse {
    result == file.unnamed(directory.plan(:player, files, file.chosen))
  }

  by_rules = file.unnamed(directory.plan(:player, files, file.chosen))
  if not reuse { return by_rules }

  // The others are named again, around the names that are reused.
  longer = namesakes.with_reused(file, by_rules.map(entry => entry.tree_path()))
  file.unnamed(directory.plan(:player, files, longer))
}

// Adds lines to a file's text, whose last line may have no ending.
pub fn appended(text: [u8], lines: Str) -> List<u8> {
  claim result.starts_with(text) and result.ends_with(lines)

  needs_ending = not lines.is_empty() and not text.is_empty() and not text.ends_with("\n")
  concat([text, if needs_ending { "\n" } else { "" }, lines])
}
