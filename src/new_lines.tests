import system
import ./card { Card }
import ./contents { Scanned }
import ./device { Audience }
import ./names_file { file, folder, parse }
import ./samples { path_on, scanned }
import ./volume

test "new lines are in the byte order of their paths as spelled" {
  lines = to_add(parse(""), ["a0", "a/z", "a.b", "a\n", "a]", "B"]).lines()
  expect lines.map(line => path_on(line)) == ["B", "a.b", "a/", "a/z", "a0", `a\u{a}`, "a]"]
}

test "the line that's added for any name is read back" (start: Text, bytes: List<u8>) {
  name = system.decode_file_name(concat([start, bytes, "z"]).filter(byte => byte is not 0 | '/'))
  path = "{name}/{name}"
  files: List<Str> = [path]
  read_back = parse(to_add(parse(""), files))
  expect read_back.chosen.keys() == [folder(name), file(path)]
  expect to_add(read_back, files) == ""
}

// These are few, so that entries often want one name. The songs' tags collide at the tree's top.
pub table Part | text: Str {
  upper        | "A"
  lower        | "a"
  song_220     | "Song 220 Thrush.wav"
  song_350     | "Song 350 Thrush.wav"
  song_600     | "Song 600 Thrush.wav"
}

pub data DrawnPath { folders: List<Part>, last: Part }

pub fn DrawnPath.text(self) -> Text {
  (@folders.first_items(3).map(part => part.text) + [@last.text]).join("/")
}

// Each change replaces whatever is in its way, so a file can become a folder, and the reverse.
pub fn change_tree(edit tree: List<Scanned>, path: Str, audience: Audience?) {
  tree.retain(
    other => not "{other.path}/".starts_with("{path}/") and not path.starts_with("{other.path}/")
  )
  if audience is some(devices) { tree.push(scanned(path, devices, 1000 * path.size)) }
}

// What the `names` command makes of a file's text.
pub fn after_names(text: [u8], tree: [Scanned], reuse: Bool = false) -> List<u8> {
  appended(text, to_add(parse(text), contents.meant_for(:player, tree), reuse))
}

// Returns each path on the player, and the path in the tree that it leads to.
fn leads(planned: Card) -> List<(Text, Text)> {
  paths = planned.player.volume.paths()
  List.filled_by(paths.size, i => (paths[i], planned.player.entries[i].tree_path().spelled()))
}

test "however the tree changes, a path on the player never leads to another path in the tree" (
  changes: List<(DrawnPath, Audience?, Bool)>,
) {
  reuse = each(false, true)
  var tree = List<Scanned>(), text = List<u8>(), ever = Map<Text, Text>()
  for (path, audience, runs_names) in changes {
    change_tree(edit tree, path.text(), audience)
    if runs_names { text = after_names(text, tree, reuse) }

    planned = card.plan(tree, none, parse(text)) catch :unnamed(_, _) {
      expect not runs_names
      continue
    }

    for (on_player, in_tree) in leads(planned) {
      expect ever.get_or_insert(on_player, in_tree) == in_tree
    }

    // Nor does a recording that comes back get another name.
    expect Set.of(ever.values()).size == ever.size
  }
}

test "a new file gives the same card as none, and an edited one changes only the player's names" (
  changes: List<(DrawnPath, Audience)>,
) {
  var tree = List<Scanned>()
  for (path, audience) in changes { change_tree(edit tree, path.text(), audience) }
  text = after_names("", tree, reuse: each(false, true)).into_text()
    else panic("names wrote something else than UTF-8")
  (plain, unedited) = (card.plan(tree, none), card.plan(tree, none, parse(text)))
  expect unedited.player.volume == plain.player.volume

  // The edit numbers the entries from the last one, and turns the lines around.
  paths = text.lines().reversed().map(line => path_on(line))
  edited_text = List.filled_by(paths.size, i => "{i} = {paths[i]}\n").join("")
  edited = card.plan(tree, none, parse(edited_text))
  for entry in edited.player.entries[1..] {
    expect entry.name.to_int() == paths.find(entry.tree_path().spelled())
  }

  for planned in [unedited, edited] {
    expect planned.layout == plain.layout and planned.tablet == plain.tablet
    expect places(planned) == places(plain)
  }
}

// Returns the folder and the bytes on the card of each of the player's entries, by its path.
fn places(planned: Card) -> Map<Text, (Text, volume.File?)> {
  entries = planned.player.entries
  Map.of_pairs(
    List.filled_by(
      entries.size,
      i => (
        entries[i].source,
        (entries[entries[i].parent].source, planned.player.volume.records[i].file),
      ),
    )
  )
}
