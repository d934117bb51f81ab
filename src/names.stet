// Chooses the names that the entries of one folder have on a device.
import text_search
import xxh
import ./device { Device }
import ./tree_path { TreePath }

pub const player_stem_size = 8
pub const player_extension_size = 3
pub const tablet_name_size = 128

// A longer ending isn't worth keeping as an extension when a name is cut for the tablet.
const tablet_extension_size = 16

const player_characters = ascii_set("ABCDEFGHIJKLMNOPQRSTUVWXYZ0123456789_-~")
const word_breaks = ascii_set(" _-.")

// How a name came to differ from the entry's own. `precedence` goes by the order of these rows.
pub table Change | reason: Str {
  kept           | ""
  upper_cased    | "upper case"
  unfit          | "name doesn't fit"
  taken          | "name is taken"
  chosen         | "names file"
}

pub data Named { path: TreePath, name: Text, change: Change }

// Names the entries of one folder, each by the name that was chosen for it if there's one. The
// others can't have a name that's reserved.
pub fn assign_around(
  device: Device,
  take paths: List<TreePath>,
  chosen: Map<TreePath, Text>,
  reserved: Set<Text>,
) -> List<Named> uses nothing {
  claim is_permutation(result.map(entry => entry.path), old paths)
  claim every entry in result {
    match chosen.get(entry.path) {
      some(name) => entry.name == name
      none => not reserved.has(entry.name)
    }
  }

  // With nothing chosen, all that's claimed of the rules holds here too.
  claim if chosen.is_empty() { result == assign(device, old paths, reserved) }

  var named = List<Named>(), others = List<TreePath>()
  for at, path in take paths {
    invariant every each: TreePath {
      named.map(entry => entry.path).count_of(each) + others.count_of(each)
        == (old paths)[..at].count_of(each)
    }

    invariant every entry in named { chosen.get(entry.path) == entry.name }
    invariant every other in others { not chosen.has(other) }
    invariant if chosen.is_empty() { named.is_empty() and others == (old paths)[..at] }

    if chosen.get(path) is some(name) {
      change: Change = if name == path.own_name() { :kept } else { :chosen }
      named.push(Named { path, name, change })
    } else {
      others.push(path)
    }
  }

  named + assign(device, others, reserved)
}

// Names entries of one folder by the rules. The order of the paths makes no difference.
pub fn assign(
  device: Device,
  take paths: List<TreePath>,
  reserved: Set<Text> = Set(),
) -> List<Named> uses nothing {
  // Each entry is named once, and no two get the same name.
  claim is_permutation(result.map(entry => entry.path), old paths)
  claim every i in 0..result.size {
    every j in 0..i { result[j].name != result[i].name }
  }

  // An entry that isn't marked as changed has its own name.
  claim every entry in result {
    if entry.change is :kept { entry.name == entry.path.own_name() }
  }

  // A legal name that isn't reserved is only lost to another entry whose own name it is.
  claim every path in old paths {
    if is_legal(device, path.own_name()) and not reserved.has(path.own_name()) {
      any entry in result { entry.change is :kept and entry.name == path.own_name() }
    }
  }

  claim every entry in result {
    is_legal(device, entry.name) and not reserved.has(entry.name)
  }

  paths.sort_by(path => precedence(path, least_change(device, path.own_name())))

  // So all the legal names come first.
  prove every j in 0..paths.size {
    every i in 0..j {
      if is_legal(device, paths[j].own_name()) { is_legal(device, paths[i].own_name()) }
    }
  }

  // Tags come last, so that one can't take a name that another entry has by itself.
  var named = List<Named>(), taken = copy reserved, left = List<TreePath>()
  for at, path in paths {
    invariant every entry in named { taken.has(entry.name) }
    invariant named.size + left.size == at
    invariant every entry in named {
      is_legal(device, entry.name) and not reserved.has(entry.name)
    }

    invariant every name in reserved { taken.has(name) }
    invariant every each: TreePath {
      named.map(entry => entry.path).count_of(each) + left.count_of(each)
        == paths[..at].count_of(each)
    }

    invariant every name in taken {
      reserved.has(name) or any entry in named { entry.name == name }
    }

    invariant every entry in named {
      if entry.change is :kept { entry.name == entry.path.own_name() }
    }

    invariant every entry in named {
      entry.change is :kept
        or every i in at..paths.size { not is_legal(device, paths[i].own_name()) }
    }

    invariant every done in paths[..at] {
      if is_legal(device, done.own_name()) and not reserved.has(done.own_name()) {
        any entry in named { entry.change is :kept and entry.name == done.own_name() }
      }
    }

    if plain_name(device, path) is some(entry) and taken.add(entry.name) {
      named.push(entry)
    } else {
      left.push(path)
    }
  }

  spec plain = named
  for at, path in left {
    invariant plain.is_prefix_of(named)
    invariant every entry in named {
      is_legal(device, entry.name) and not reserved.has(entry.name)
    }

    invariant every name in reserved { taken.has(name) }
    invariant named.map(entry => entry.path) == plain.map(entry => entry.path) + left[..at]
    invariant every entry in named { taken.has(entry.name) }
    invariant named.size + left.size == paths.size + at

    entry = first_free_name(device, path, taken)
    taken.add(entry.name)
    named.push(entry)
  }

  named
}

// The order in which the entries of a folder choose their names. Whoever has to change least is
// first, then the one from the shallower folder, and then the first by path.
pub fn precedence(path: TreePath, change: Change) -> (Int, Int, Str) {
  (Int(change), path.text.count("/"), path.text)
}

pub fn is_legal(device: Device, name: Str) -> Bool {
  match device {
    :player => {
      (stem, extension) = name.cut('.')
      is_player_word(stem, player_stem_size)
        and (extension is not some(word) or is_player_word(word, player_extension_size))
    }
    :tablet => {
      1 <= name.size <= tablet_name_size
        and name != "."
        and name != ".."
        and name.chars.all(c => is_tablet_character(c))
    }
  }
}

fn is_player_word(word: Str, max_size: Int) -> Bool {
  1 <= word.size <= max_size and word.bytes.all(byte => player_characters.has(byte))
}

// The code points from U+10FE00 on stand for the bytes of a source name that aren't UTF-8.
fn is_tablet_character(c: Char) -> Bool {
  c is not '\u{0}'..='\u{1f}' | '/' | '\u{7f}' | '\u{10fe00}'..='\u{10ffff}'
}

fn least_change(device: Device, name: Str) -> Change {
  if is_legal(device, name) { return :kept }
  if device is :player and is_legal(device, name.upper_ascii()) { :upper_cased } else { :unfit }
}

// The entry's own name, in upper case if it has to be. It's none if that doesn't fit.
fn plain_name(device: Device, path: TreePath) -> Named? {
  change = least_change(device, path.own_name())
  if change is :unfit { return none }
  name: Text = if change is :upper_cased { path.own_name().upper_ascii() } else { path.own_name() }
  Named { path, name, change }
}

// Tries one tag after another.
fn first_free_name(device: Device, path: TreePath, taken: Set<Text>) -> Named {
  claim not taken.has(result.name) and result.path == path and result.change is not :kept
  claim is_legal(device, result.name)

  change: Change = if least_change(device, path.own_name()) is :unfit { :unfit } else { :taken }
  var attempt: Size = 0
  loop {
    name = match device {
      :player => player_name(path, tag(path, attempt))
      :tablet => tablet_name(path, tag(path, attempt))
    }

    if not taken.has(name) { return Named { path, name, change } }
    attempt += 1
  }
}

// A tag is a hash of the entry's path, and not a counter, so that a new recording doesn't renumber
// its neighbors. It grows from three characters to seven, so that a crowded folder can't run out.
fn tag(path: TreePath, attempt: Size) -> Text {
  claim is_tag(result)

  digits = min(3 + attempt / 2, player_stem_size - 1)
  hash = xxh.xxh64(path.text, u64(attempt))
  var text = "~"
  for place in reverse 0..digits {
    invariant is_tag(text) and text.size == 1 + digits - place

    digit = u8(hash / u64(36.pow(place)) % 36)
    text.push(if digit < 10 { '0' + digit } else { 'A' + (digit - 10) })
  }

  text
}

spec fn is_tag(text: [u8]) -> Bool {
  1 <= text.size <= player_stem_size and text[0] == '~' and has_player_characters(text)
}

spec fn has_player_characters(text: [u8]) -> Bool {
  every byte in text { player_characters.has(byte) }
}

// Splits off a file's extension, without its dot. It's empty if there's none.
fn stem_and_extension(path: TreePath) -> (Str, Str) {
  name = path.own_name()
  if not path.is_folder and name.cut_last('.') is (stem, some(extension)) and not stem.is_empty() {
    return (stem, extension)
  }

  (name, "")
}

fn player_name(path: TreePath, tag: Str) -> Text {
  proved require is_tag(tag)
  claim is_legal(:player, result)

  (stem, extension) = stem_and_extension(path)
  with_extension(
    "{abbreviation(stem).first_bytes(player_stem_size - tag.size)}{tag}",
    player_letters(extension).first_bytes(player_extension_size),
  )
}

// Many birds share a first word, so this takes two letters from the first word and two from the
// last, much as a ringer's code does: Common Blackbird is COBL, and Common Cuckoo is COCU.
fn abbreviation(stem: Str) -> Text {
  claim has_player_characters(result)

  words = stem.split_in(word_breaks).map(word => player_letters(word)).filter(word => word != "")
  if words.size < 2 { return words.join("").first_bytes(4) }
  "{words[0].first_bytes(2)}{words[words.size - 1].first_bytes(2)}"
}

// Keeps the letters and digits, in upper case and without their accents.
fn player_letters(text: Str) -> Text {
  claim has_player_characters(result)

  var letters = ""
  for c in text_search.fold(text).upper_ascii().chars {
    if c is 'A'..='Z' | '0'..='9' { letters.push_char(c) }
  }

  letters
}

fn tablet_name(path: TreePath, tag: Str) -> Text {
  proved require is_tag(tag)
  claim is_legal(:tablet, result)

  var (stem, extension) = stem_and_extension(path)
  if extension.size > tablet_extension_size { (stem, extension) = (path.own_name(), "") }
  ending = with_extension(tag, tablet_letters(extension))
  "{tablet_letters(stem).first_bytes(tablet_name_size - ending.size)}{ending}"
}

fn tablet_letters(text: Str) -> Text {
  claim result.size <= text.size and result.chars.all(c => is_tablet_character(c))

  var letters = ""
  for c in text.chars {
    letters.push_char(if is_tablet_character(c) { c } else { '_' })
  }

  letters
}

fn with_extension(stem: Str, extension: Str) -> Text {
  if extension.is_empty() { stem } else { "{stem}.{extension}" }
}
