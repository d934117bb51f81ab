import system
import ./samples { scanned }

fn card_of(paths: [Text]) -> Card { card.plan(paths.map(path => scanned(path, :both, 1)), none) }

fn listed(volume: Volume) -> Text {
  var whole = ""
  listing(volume, text => whole.add(text))
  whole
}

test "the list of renames tells apart names that aren't UTF-8" {
  // These are Сова and Грач, as an old Russian Windows spells them.
  owl = system.decode_file_name([0xd1, 0xee, 0xe2, 0xe0])
  rook = system.decode_file_name([0xc3, 0xf0, 0xe0, 0xf7])
  expect renames(card_of(["{owl}.wav", "{rook}.wav"]), :player).lines()[1..] == [
    `  \x{c3}\x{f0}\x{e0}\x{f7}.wav -> ~36J.WAV (name doesn't fit)`,
    `  \x{d1}\x{ee}\x{e2}\x{e0}.wav -> ~5LR.WAV (name doesn't fit)`,
  ]
}

test "a listing doesn't drop a name's invisible marks" {
  expect listed(card_of(["a.wav", "a\u{200f}.wav"]).tablet.volume).lines()
    == ["12288  1  a.wav", `12288  1  a\u{200f}.wav`]
}

table Spelling | text: Str {
  letter       | "é"
  stray_byte   | "\u{10fee9}"
  other_byte   | "\u{10fee8}"
  replacement  | "\u{fffd}"
  line_break   | "\n"
  mark         | "\u{200f}"
  like_escape  | `\x{e9}`
  backslash    | `\`
}

type Output = renames | map | listing

test "different names are never printed alike, or with anything that could upset a terminal" (
  spellings: List<List<Spelling>>,
  output: Output,
) {
  paths = Set.of(spellings.map(parts => "a b{parts.map(part => part.text).join("")}.wav")).keys()
  cards = paths.map(path => card_of([path]))
  printed: List<Text> = cards.map(planned => match output {
    :renames => renames(planned, :player).cut_text(" -> ").0
    :map => map(planned, account.pieces(planned.layout))
    :listing => listed(planned.tablet.volume)
  })

  expect Set.of(printed).size == paths.size
  expect printed.all(text => text.chars.all(c => c == '\n' or not c.is_unsafe_to_print()))
}

// The plain way, which holds every path.
fn listed_as_one_table(volume: Volume) -> Text {
  var rows = List<List<Text>>()
  for at, path in volume.paths() {
    file = volume.records[at].file else continue
    rows.push(["{file.start}", "{file.size}", printable(path)])
  }

  unicode.format_table(rows.sorted_by(row => row[2][..]), [:right, :right])
}

// These sort on either side of a slash, and of an escape's backslash.
table Part | text: Str {
  folder   | "a/a"
  space    | " "
  dot      | "."
  digit    | "0"
  letter   | "a"
  accent   | "é"
  mark     | "\u{200f}"
}

test "a listing is one table, in the order of the printed paths" (
  wanted: List<(List<Part>, u16)>,
  device: Device,
) {
  sizes = Map.of(wanted, ((parts, size)) => ("a{parts.map(part => part.text).join("")}", size))
  files = sizes
    .filter((path, _) => not sizes.any((other, _) => other.starts_with("{path}/")))
    .map((path, size) => scanned(path, :both, size))

  planned = card.plan(files, none)
  expect listed(planned.view(device).volume) == listed_as_one_table(planned.view(device).volume)
}

test "a long listing comes in pieces, which add up to the whole" {
  volume = card_of(List.filled_by(3000, i => "Region {i % 7}/dawn song {i}.wav")).tablet.volume
  var pieces = List<Text>()
  listing(volume, text => pieces.push(text))
  expect pieces.size == 2 and pieces.join("") == listed_as_one_table(volume)
}
