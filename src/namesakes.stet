// `names --reuse`: gives a new entry the name of its namesake, which is a line whose path has the
// same last part.
import ./directory
import ./names { Change }
import ./names_file { NamesFile, has_no_clash }
import ./tree_path { TreePath }

// Returns the file's names, and one more for each new entry that has a namesake, unless that name
// is taken in its folder.
pub fn with_reused(file: NamesFile, new: [TreePath]) -> Map<TreePath, Text> {
  proved require every path in new { not file.chosen.has(path) }

  // A names file could hold the result, and it has all of this one's lines.
  claim every _, name in result { names.is_legal(:player, name) }
  claim has_no_clash(result)
  claim every path, name in file.chosen { result.get(path) == name }

  // A line that's added is for a new entry, and has the name of its first namesake.
  claim every path, name in result {
    file.chosen.has(path) or (new.has(path) and is_offered(file.chosen, path, name))
  }

  // That name is always given in the entry's folder, so the entry only loses it to another.
  claim every path in new {
    if has_namesake(file.chosen, path) {
      any holder, name in result {
        is_offered(file.chosen, path, name)
          and directory.folder_on_card(:player, holder) == directory.folder_on_card(:player, path)
      }
    }
  }

  offers = offers_for(file.chosen, new)
  var chosen = copy file.chosen
  var taken =
    Set.of(file.chosen.map((path, name) => (directory.folder_on_card(:player, path), name)))
  for at, offer in offers {
    invariant every path, name in chosen {
      names.is_legal(:player, name) and taken.has((directory.folder_on_card(:player, path), name))
    }

    invariant has_no_clash(chosen)
    invariant every path, name in file.chosen { chosen.get(path) == name }
    invariant every path, name in chosen {
      file.chosen.has(path) or offers.has(Offer { path, name })
    }

    invariant every place in taken {
      any path, name in chosen { place == (directory.folder_on_card(:player, path), name) }
    }

    invariant every done in offers[..at] {
      taken.has((directory.folder_on_card(:player, done.path), done.name))
    }

    if taken.add((directory.folder_on_card(:player, offer.path), offer.name)) {
      chosen[offer.path] = offer.name
    }
  }

  chosen
}

// Whether this is the name of the entry's namesake whose path is first.
spec fn is_offered(chosen: Map<TreePath, Text>, path: TreePath, name: Str) -> Bool {
  any line, given in chosen {
    given == name and is_namesake(line, given, path) and every other, other_name in chosen {
      if is_namesake(other, other_name, path) { line.spelled() <= other.spelled() }
    }
  }
}

spec fn has_namesake(chosen: Map<TreePath, Text>, path: TreePath) -> Bool {
  any line, name in chosen { is_namesake(line, name, path) }
}

spec fn is_namesake(line: TreePath, name: Str, path: TreePath) -> Bool {
  line.own_name() == path.own_name() and line.is_folder == path.is_folder and not name.has('~')
}

// A new entry, and its namesake's name.
data Offer { path: TreePath, name: Text }

// Returns an offer for each new entry that has a namesake, in the order in which they choose.
fn offers_for(chosen: Map<TreePath, Text>, new: [TreePath]) -> List<Offer> {
  claim every offer in result {
    new.has(offer.path) and is_offered(chosen, offer.path, offer.name)
  }

  claim every path in new {
    if has_namesake(chosen, path) {
      any offer in result { offer.path == path }
    }
  }

  namesakes = first_namesakes(chosen)
  var offers = new.filter_map(path => {
    namesake = try namesakes.get(last_part(path))
    Offer { path, name: namesake.name }
  })

  offers.sort_by(offer => names.precedence(offer.path, offer.change()))
  offers
}

// How far the name that's offered is from the entry's own.
fn Offer.change(self) -> Change {
  own_name = @path.own_name()
  if own_name == @name { return :kept }
  if own_name.upper_ascii() == @name { :upper_cased } else { :chosen }
}

data Namesake { name: Text, spelled: Text }

// What namesakes have in common.
data LastPart { name: Text, is_folder: Bool }

// Returns the line that's first by its path, of those with each last part and no `~` in their name.
fn first_namesakes(chosen: Map<TreePath, Text>) -> Map<LastPart, Namesake> {
  claim every path, name in chosen {
    name.has('~') or (result.get(last_part(path)) is some(line) and line.spelled <= path.spelled())
  }

  claim every part, line in result {
    any path, name in chosen {
      last_part(path) == part
        and not name.has('~')
        and line.name == name
        and line.spelled == path.spelled()
    }
  }

  var first = Map<LastPart, Namesake>()
  for path, name in chosen {
    if name.has('~') { continue }

    (part, spelled) = (last_part(path), path.spelled())
    if first.get(part) is some(other) and other.spelled <= spelled { continue }
    first[part] = Namesake { name, spelled }
  }

  first
}

fn last_part(path: TreePath) -> LastPart {
  LastPart { name: path.own_name(), is_folder: path.is_folder }
}
