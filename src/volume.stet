// What one format's tables say, whichever bytes they're written in.
import ./device { Device }
import ./layout { CardSize, Offset }
import ./names
import ./unit_map { UnitMap }

// An empty file starts at 0. Only the tablet's format has checksums, which are CRC-32C.
pub data File { start: Offset, size: Offset, checksum: u32? = none }

// `parent` is the position of its folder's record, and `file` is none for a folder.
pub data Record { parent: Size, name: Text, file: File? }

pub table Damage | message: LogLine {
  not_found      | "its tables weren't found"
  wrong_size     | "its tables are for a card of another size"
  bad_checksum   | "its tables don't match their checksum"
  bad_tables     | "its tables are malformed"
  bad_tree       | "its folders don't form a sorted tree of a legal depth"
  bad_name       | "an entry has an illegal name"
  bad_file       | "a file is misaligned, or isn't on the card"
}

// The first record is the root. The rest are sorted by parent and then by name.
pub type Volume {
  pub readonly card_size: CardSize,
  pub readonly map: UnitMap,
  pub readonly records: List<Record>,
}

// Both what's written and what's read come through here.
pub fn Volume.new(
  device: Device,
  card_size: CardSize,
  take map: UnitMap,
  take records: List<Record>,
) -> Volume fails Damage {
  claim never panics

  if records.first() != Record { parent: 0, name: "", file: none } { fail :bad_tree }

  var depths = List.filled(records.size, 0)
  for at in 1..records.size {
    record = records[at]
    if not names.is_legal(device, record.name) { fail :bad_name }
    if record.parent >= at or records[record.parent].file is not none { fail :bad_tree }
    if not comes_before(records[at - 1], record) { fail :bad_tree }

    if record.file is some(file) {
      if not is_on_card(file, device, card_size) { fail :bad_file }
    } else {
      if depths[record.parent] >= device.max_depth { fail :bad_tree }
      depths[at] = depths[record.parent] + 1
    }
  }

  Volume { card_size, map, records }
}

// The order is strict, so no folder can have two entries with one name.
fn comes_before(first: Record, second: Record) -> Bool {
  first.parent < second.parent or (first.parent == second.parent and first.name < second.name)
}

fn is_on_card(file: File, device: Device, card_size: CardSize) -> Bool {
  if file.size == 0 { return file.start == 0 }
  file.start % device.unit_size == 0 and file.start + file.size <= card_size
}

// Returns each record's path from the root, in the records' order.
pub fn Volume.paths(self) -> List<Text> {
  var paths = List<Text>()
  for record in @records {
    paths.push(
      if record.parent == 0 { record.name } else { "{paths[record.parent]}/{record.name}" }
    )
  }

  paths
}
