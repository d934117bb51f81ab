// The text that the commands print.
import unicode
import ./account { Piece, Use }
import ./card { Card }
import ./device { Device }
import ./directory { Entry }
import ./volume { Volume }

pub fn of_build(card: Card, with_map: Bool) -> Text {
  pieces = account.pieces(card.layout)
  var sections: List<Text> = [
    summary(card),
    renames(card, :player),
    renames(card, :tablet),
    space(pieces),
  ]
  if with_map { sections.push(map(card, pieces)) }
  sections.join("\n")
}

fn summary(card: Card) -> Text {
  var text = "", seen_bytes = 0
  for device in Device.all {
    files = card.view(device).volume.records.filter_map(record => record.file)
    bytes = files.sum(file => file.size)
    seen_bytes += bytes
    text.add(
      "The {device} sees {files.size.with_noun("file", "files")} ({bytes.with_commas()} bytes).\n"
    )
  }

  saved = seen_bytes - card.merged.contents.sum(content => content.fingerprint.size)
  text + "Storing each content once saved {saved.with_commas()} bytes.\n"
}

// A file isn't listed just because its folder was renamed.
fn renames(card: Card, device: Device) -> Text {
  view = card.view(device)
  paths = view.volume.paths()
  var lines = List<Text>()
  for at, entry in view.entries {
    reasons = reasons_for(entry)
    if reasons.is_empty() { continue }
    slash = if entry.content is none { "/" } else { "" }
    line = "  {entry.source}{slash} -> {paths[at]}{slash} ({reasons.join(", ")})"
    lines.push("{printable(line)}\n")
  }

  lines.sort()
  "Renamed for the {device} ({device.format_name}): {lines.size.with_commas()}\n{lines.join("")}"
}

fn reasons_for(entry: Entry) -> List<Text> {
  var reasons = List<Text>()
  if entry.is_lifted { reasons.push("too deep") }
  if entry.change is not :kept { reasons.push(entry.change.reason) }
  reasons
}

fn space(pieces: [Piece]) -> Text {
  card_size = pieces.sum(piece => piece.size)
  padding = pieces.sum(piece => if piece.use.is_padding { piece.size } else { 0 })
  var rows: List<List<Text>> = [["Space", "bytes", "share"]]
  for use in Use.all {
    rows.push(space_row("  {use.label}", account.total(pieces, use), card_size))
  }

  rows.push(space_row("The whole card", card_size, card_size))
  rows.push(space_row("  of which padding", padding, card_size))
  unicode.format_table(rows, [:left, :right, :right])
}

fn space_row(label: Str, bytes: Int, card_size: Int) -> List<Text> {
  [label, bytes.with_commas(), "{(100.0 * F64(bytes) / F64(card_size)).to_fixed(1)}%"]
}

fn map(card: Card, pieces: [Piece]) -> Text {
  var rows: List<List<Text>> = [["Offset", "Bytes", "Use"]]
  for piece in pieces {
    var use: Text = piece.use.label
    if piece.holds is some(:content(at)) { use.add(": {printable(card.merged.contents[at].path)}") }
    rows.push([piece.start.with_commas(), piece.size.with_commas(), use])
  }

  unicode.format_table(rows, [:right, :right])
}

// Lists each file's offset on the card, size and path.
pub fn listing(volume: Volume) -> Text {
  paths = volume.paths()
  var rows = List<List<Text>>()
  for at, record in volume.records {
    if record.file is some(file) {
      rows.push(["{file.start}", "{file.size}", printable(paths[at])])
    }
  }

  rows.sort_by(row => row[2][..])
  unicode.format_table(rows, [:right, :right])
}

// Escapes what a terminal can't show, in a way that keeps different names different.
fn printable(text: Str) -> Text {
  var shown = ""
  for c in text.chars {
    match c {
      '\\' => shown.add(`\\`)
      // These stand for the bytes of a source name that aren't UTF-8.
      '\u{10fe00}'..='\u{10feff}' => shown.add("\\x\{{(Int(c) - 0x10fe00).hex(2)}}")
      _ if c.is_unsafe_to_print() => shown.add("\\u\{{Int(c).hex(1)}}")
      else => shown.push_char(c)
    }
  }

  shown
}
