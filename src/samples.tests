// Inputs that the tests of several modules share.
import ./device { Audience, Device }
import ./layout { Item, Layout }
import ./unit_map
import ./volume { File, Record, Volume }

// A size that's at a boundary of one of the formats, or a byte to either side of it.
pub data NearBoundary { kibibytes: Kibibytes, offset: Nudge }
pub type Kibibytes = Int where 1 <= it <= 30
pub type Nudge = Int where -1 <= it <= 1

pub fn NearBoundary.size(self) -> Size { @kibibytes * 1024 + @offset }

pub fn items(wanted: [(Audience, NearBoundary)]) -> List<Item> {
  List.filled_by(wanted.size, i => Item {
    purpose: :content(i),
    audience: wanted[i].0,
    size: wanted[i].1.size(),
  })
}

// The tables grow far faster with the card than real ones do, so that planning takes more rounds.
pub fn layout_of(wanted: [(Audience, NearBoundary)], min_blocks: u8) -> Layout {
  layout.plan(items(wanted), Int(min_blocks) * 4096, (_, size) => 100 + size / 20)
}

pub const card_size = 10 * 4096

// The root holds the folder OWLS and the empty file Z, and OWLS holds HOOT.WAV.
pub fn records(checksum: u32? = none) -> List<Record> {
  [
    Record { parent: 0, name: "", file: none },
    Record { parent: 0, name: "OWLS", file: none },
    Record { parent: 0, name: "Z", file: File { start: 0, size: 0, checksum } },
    Record { parent: 1, name: "HOOT.WAV", file: File { start: 12_288, size: 5000, checksum } },
  ]
}

pub fn volume_of(device: Device, records: [Record]) -> Volume {
  Volume(device, card_size, unit_map.decode([1, 2, 3, 4]), records)
}
