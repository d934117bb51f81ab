// Inputs that the tests of several modules share.
import ./contents { Fingerprint, Scanned }
import ./device { Audience, Device }
import ./layout { Item, Layout }
import ./unit_map
import ./volume { File, Record, Volume }

// A size that's at a boundary of one of the formats, or a byte to either side of it.
pub data NearBoundary { kibibytes: Kibibytes, offset: Nudge }
pub type Kibibytes = Int where 1 <= it <= 30
pub type Nudge = Int where -1 <= it <= 1

pub fn NearBoundary.size(self) -> Size { @kibibytes * 1024 + @offset }

pub fn items(wanted: [(Audience, NearBoundary)]) -> List<Item> {
  List.filled_by(wanted.size, i => Item {
    purpose: :content(i),
    audience: wanted[i].0,
    size: wanted[i].1.size(),
  })
}

// The tables grow far faster with the card than real ones do, so that planning takes more rounds.
pub fn layout_of(wanted: [(Audience, NearBoundary)], min_blocks: u8) -> Layout {
  layout.plan(items(wanted), Int(min_blocks) * 4096, (_, size) => 100 + size / 20)
}

pub const card_size = 10 * 4096

// The root holds the folder OWLS and the empty file Z, and OWLS holds HOOT.WAV.
pub fn records(checksum: u32? = none) -> List<Record> {
  [
    Record { parent: 0, name: "", file: none },
    Record { parent: 0, name: "OWLS", file: none },
    Record { parent: 0, name: "Z", file: File { start: 0, size: 0, checksum } },
    Record { parent: 1, name: "HOOT.WAV", file: File { start: 12_288, size: 5000, checksum } },
  ]
}

pub fn volume_of(device: Device, records: [Record]) -> Volume {
  Volume(device, card_size, unit_map.decode([1, 2, 3, 4]), records)
}

// A file with a made-up fingerprint. Those of one size and flavor count as having the same bytes.
pub fn scanned(path: Str, audience: Audience, size: Size, flavor: u8 = 0) -> Scanned {
  Scanned { path, audience, fingerprint: Fingerprint { size, digest: [flavor; 32], checksum: 7 } }
}

// Files whose paths are 0, 1, 2 and so on.
pub fn numbered_files(wanted: [(Audience, Size)]) -> List<Scanned> {
  List.filled_by(wanted.size, i => scanned("{i}", wanted[i].0, wanted[i].1))
}

// The two sides of a names file's line.
pub fn name_on(line: Str) -> Str { line.cut_text(" = ").0 }
pub fn path_on(line: Str) -> Str { line.cut_text(" = ").1 else panic("can't read {line}") }
