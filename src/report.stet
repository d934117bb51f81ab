// The text that the commands print.
import unicode
import ./account { Piece, Use }
import ./card { Card }
import ./device { Device }
import ./directory { Entry }
import ./spelling { printable }
import ./volume { File, Volume }

pub fn of_build(card: Card, with_map: Bool) -> Text {
  pieces = account.pieces(card.layout)
  var sections: List<Text> = [
    summary(card),
    renames(card, :player),
    renames(card, :tablet),
    space(pieces),
  ]
  if with_map { sections.push(map(card, pieces)) }
  sections.join("\n")
}

fn summary(card: Card) -> Text {
  var text = "", seen_bytes = 0
  for device in Device.all {
    files = card.view(device).volume.records.filter_map(record => record.file)
    bytes = files.sum(file => file.size)
    seen_bytes += bytes
    text.add(
      "The {device} sees {files.size.with_noun("file", "files")} ({bytes.with_commas()} bytes).\n"
    )
  }

  saved = seen_bytes - card.merged.contents.sum(content => content.fingerprint.size)
  text + "Storing each content once saved {saved.with_commas()} bytes.\n"
}

// A file isn't listed just because its folder was renamed.
fn renames(card: Card, device: Device) -> Text {
  view = card.view(device)
  paths = view.volume.paths()
  var lines = List<Text>()
  for at, entry in view.entries {
    reasons = reasons_for(entry)
    if reasons.is_empty() { continue }
    in_tree = spelling.of_path(entry.source, is_folder: entry.content is none)
    on_card = spelling.of_path(paths[at], is_folder: entry.content is none)
    lines.push("  {in_tree} -> {on_card} ({reasons.join(", ")})\n")
  }

  lines.sort()
  "Renamed for the {device} ({device.format_name}): {lines.size.with_commas()}\n{lines.join("")}"
}

fn reasons_for(entry: Entry) -> List<Text> {
  var reasons = List<Text>()
  if entry.is_lifted { reasons.push("too deep") }
  if entry.change is not :kept { reasons.push(entry.change.reason) }
  reasons
}

fn space(pieces: [Piece]) -> Text {
  card_size = pieces.sum(piece => piece.size)
  padding = pieces.sum(piece => if piece.use.is_padding { piece.size } else { 0 })
  var rows: List<List<Text>> = [["Space", "bytes", "share"]]
  for use in Use.all {
    rows.push(space_row("  {use.label}", account.total(pieces, use), card_size))
  }

  rows.push(space_row("The whole card", card_size, card_size))
  rows.push(space_row("  of which padding", padding, card_size))
  unicode.format_table(rows, [:left, :right, :right])
}

fn space_row(label: Str, bytes: Int, card_size: Int) -> List<Text> {
  [label, bytes.with_commas(), "{(100.0 * F64(bytes) / F64(card_size)).to_fixed(1)}%"]
}

fn map(card: Card, pieces: [Piece]) -> Text {
  var rows: List<List<Text>> = [["Offset", "Bytes", "Use"]]
  for piece in pieces {
    var use: Text = piece.use.label
    if piece.holds is some(:content(at)) { use.add(": {printable(card.merged.contents[at].path)}") }
    rows.push([piece.start.with_commas(), piece.size.with_commas(), use])
  }

  unicode.format_table(rows, [:right, :right])
}

// Lists each file's offset on the card, size and path, in the order of the paths as they're
// printed. That can be a gigabyte of text, so it's passed to `print` in pieces, and never held
// whole.
pub fn listing<E>(volume: Volume, print: fn(Str) fails E) fails E {
  files = volume.records.filter_map(record => record.file)
  start_width = "{files.map(file => file.start).max() else 0}".size
  size_width = "{files.map(file => file.size).max() else 0}".size

  var text = ""
  each_file(sorted_folders(volume), 0, "", (file, path) => {
    (start, size) = ("{file.start}", "{file.size}")
    text.add("{start.pad_start(start_width)}  {size.pad_start(size_width)}  {path}\n")
    if text.size >= piece_size {
      print(text)
      text.clear()
    }
  })

  print(text)
}

const piece_size = 1 << 16

// `name` is as it's printed, with a slash after a folder's, and `at` is the position of its record.
data Listed { name: Text, at: Size, file: File? }

// Returns what each record holds. With their slashes, the names sort as the whole paths would.
fn sorted_folders(volume: Volume) -> List<List<Listed>> {
  var folders = List.filled(volume.records.size, List<Listed>())
  for at in 1..volume.records.size {
    record = volume.records[at]
    folders[record.parent].push(Listed {
      name: spelling.of_path(record.name, is_folder: record.file is none),
      at,
      file: record.file,
    })
  }

  for edit entries in folders { entries.sort_by(entry => entry.name[..]) }
  folders
}

// Visits each file below the folder that's at this position and path.
fn each_file<E>(folders: [List<Listed>], at: Size, path: Str, visit: fn(File, Str) fails E)
    fails E {
  for entry in folders[at] {
    match entry.file {
      some(file) => visit(file, "{path}{entry.name}")
      none => each_file(folders, entry.at, "{path}{entry.name}", visit)
    }
  }
}

// What `check` says of a card that passes. The paths are spelled and ordered as in a listing.
pub fn of_check(unchecked: [Text]) -> Text {
  if unchecked.is_empty() { return "The card is sound.\n" }
  lines = unchecked.map(path => printable(path)).sorted().map(path => "Not checked: {path}\n")
  lines.join("") + "The rest of the card is sound.\n"
}
