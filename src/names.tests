fn files(sources: [Str]) -> List<TreePath> {
  sources.map(source => TreePath { text: source, is_folder: false })
}

// Returns the names in the order of their sources.
fn names_of(device: Device, sources: [Str]) -> List<Text> {
  named = Map.of(assign(device, files(sources)), entry => (entry.path.text, entry.name))
  sources.map(source => named.get(source) else panic("{source} has no name"))
}

test "which names are legal" {
  expect is_legal(:player, each("A", "SONG.WAV", "12345678.123", "A-B_C~1"))
  expect not is_legal(
    :player,
    each("", "a", "123456789", "A.FLAC", "A.", ".A", "A.B.C", "A B", "É"),
  )
  expect is_legal(:tablet, each("a", ".hidden", "Mésange bleue.flac", "ウグイス"))
  expect not is_legal(:tablet, each("", ".", "..", "a/b", "a\nb", "\u{10feff}"))
  expect is_legal(:tablet, "é".repeat(64)) and not is_legal(:tablet, "é".repeat(64) + "x")
}

// Cards that are already in use have these names, so a change here is a change of behavior.
test "names are the same on every build" {
  expect names_of(:player, ["song.wav", "Common Cuckoo.wav", "Mésange.flac", "ウグイス.mp3", ".rc"])
    == ["SONG.WAV", "COCU~6RX.WAV", "MESA~5UK.FLA", "~KDS.MP3", "RC~8R4"]
  expect assign(:player, [TreePath { text: "St. Kilda Wren", is_folder: true }])[0].name
    == "STWR~YKA"
  expect names_of(:tablet, ["a\tb.wav", "é".repeat(70) + ".flac"])
    == ["a_b~4H5.wav", "é".repeat(59) + "~XKT.flac"]
}

test "a tag is the hash's last digits in base 36" (source: Text, attempt: u8) {
  digits = min(3 + Int(attempt) / 2, 7)
  number = Int(xxh.xxh64(source, u64(attempt)) % u64(36.pow(digits)))
  expect tag(TreePath { text: source, is_folder: false }, attempt)
    == "~{number.to_radix(36, digits).upper_ascii()}"
}

test "an entry that already has a name keeps it" {
  named = assign(:player, files(["song.wav", "Song.wav", "SONG.WAV"]))
  expect named[0].path.text == "SONG.WAV" and named[0].name == "SONG.WAV"
  expect named.map(entry => entry.change) == [:kept, :taken, :taken]

  short = names_of(:player, ["Common Cuckoo.wav"])[0]
  names = names_of(:player, ["Common Cuckoo.wav", short])
  expect names[0] != short and names[1] == short
}

test "a tag doesn't take the name of an entry that needs no change" {
  tagged = names_of(:player, ["EU/CALLS", "EU/A/CALLS"])[1]
  names = names_of(:player, ["EU/CALLS", "EU/A/CALLS", "EU/B/{tagged}"])
  expect names[0] == "CALLS" and names[1] != tagged and names[2] == tagged
}

test "of two entries that want one name, the shallower wins, and then the first by path" {
  expect names_of(:player, ["EU/A/calls", "EU/calls"])[1] == "CALLS"
  expect names_of(:player, ["EU/B/calls", "EU/A/calls"])[1] == "CALLS"
  expect names_of(:player, ["EU/calls", "EU/A/CALLS"])[1] == "CALLS"
}

test "a tag passes over a name that's reserved" {
  first = names_of(:player, ["Common Cuckoo.wav"])[0]
  second = names_of(:player, ["Common Cuckoo.wav", first])[0]
  expect assign(:player, files(["Common Cuckoo.wav"]), Set.of([first]))[0].name == second
}

test "a new recording doesn't rename its neighbors" {
  before = names_of(:player, ["Reed Warbler.wav", "Red Wattlebird.wav"])
  after = names_of(:player, ["Reed Warbler.wav", "Red Wattlebird.wav", "Red Warbler.wav"])
  expect after[..2] == before
}

test "a folder can hold more look-alikes than there are short tags" {
  set_time_limit(120s)
  var taken = Set<Text>()
  for number in 0..50_000 {
    path = TreePath { text: "take {number} song.wav", is_folder: false }
    name = first_free_name(:player, path, taken).name
    expect is_legal(:player, name) and taken.add(name)
  }
}

table Piece | text: Str {
  lower     | "song"
  upper     | "SONG"
  dot       | "."
  space     | " "
  extension | ".wav"
  accent    | "é"
  control   | "\n"
  long      | "a very long description of where and when this bird was heard, and by whom"
}

test "names are legal, unique, and the same in any order" (
  device: Device,
  spellings: List<List<Piece>>,
  others: List<Text>,
) {
  sources =
    Set.of(spellings.map(pieces => pieces.map(piece => piece.text).join("")) + others).keys()
  paths = sources.map(source => TreePath { text: source, is_folder: source.size % 3 == 0 })
  named = assign(device, paths)
  expect named.all(entry => is_legal(device, entry.name))
  expect Set.of(named.map(entry => entry.name)).size == sources.size
  expect named.map(entry => entry.path.text).sorted() == sources.sorted()
  expect assign(device, paths.reversed()) == named
}
