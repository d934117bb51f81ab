// What one format's tables say, whichever bytes they're written in.
import ./device { Device, max_entries }
import ./layout { CardSize, Offset }
import ./names
import ./unit_map { UnitMap }

pub const max_player_file_size = (1 << 32) - 1

// An empty file starts at 0, and no other does. Only the tablet's format has checksums, which are
// CRC-32C.
pub data File { start: Offset, size: Offset, checksum: u32? = none }

// `parent` is the position of its folder's record, and `file` is none for a folder.
pub data Record { parent: Size, name: Text, file: File? }

pub table Damage | message: LogLine {
  not_found      | "its tables weren't found"
  wrong_size     | "its tables are for a card of another size"
  bad_checksum   | "its tables don't match their checksum"
  bad_tables     | "its tables are malformed"
  too_large      | "its tables are over the limit of 250,000 entries"
  bad_tree       | "its folders don't form a sorted tree of a legal depth"
  bad_name       | "an entry has an illegal name"
  bad_file       | "a file is misaligned, or isn't on the card"
}

// The first record is the root. The rest are sorted by parent and then by name.
pub type Volume {
  pub readonly device: Device,
  pub readonly card_size: CardSize,
  pub readonly map: UnitMap,
  pub readonly records: List<Record>,
}
  claim is_sound(@device, @card_size, @map, @records)

  // No two entries of a folder have the same name.
  claim every j in 0..@records.size {
    every i in 0..j {
      @records[i].parent != @records[j].parent or @records[i].name != @records[j].name
    }
  }

// Whether these are tables that the device's format allows.
pub spec fn is_sound(device: Device, card_size: CardSize, map: UnitMap, records: [Record]) -> Bool {
  map.fits(device, card_size)
    and records.size - 1 <= max_entries
    and records.first() == Record { parent: 0, name: "", file: none }
    and every at in 1..records.size { is_sound_at(device, card_size, records, at) }
}

pub spec fn is_sound_at(device: Device, card_size: CardSize, records: [Record], at: Int) -> Bool {
  require 1 <= at < records.size

  (previous, record) = (records[at - 1], records[at])
  names.is_legal(device, record.name)
    and (record.parent < at and records[record.parent].file is none)
    and (previous.parent, previous.name) < (record.parent, record.name)
    and match record.file {
      none => depth_of(records, at) <= device.max_depth
      some(file) => (file.start == 0) == (file.size == 0)
        and (file.start % device.unit_size == 0 and file.start + file.size <= card_size)
        and match device {
          :player => file.checksum is none and file.size < 1 << 32
          :tablet => file.checksum is not none
        }
    }
}

// How many levels below the root a record is.
spec fn depth_of(records: [Record], at: Int) -> Int {
  claim result >= 0
  decreases max(at, 0)

  if 0 < at < records.size and records[at].parent < at {
    depth_of(records, records[at].parent) + 1
  } else {
    0
  }
}

// Both what's written and what's read come through here.
pub fn Volume.new(
  device: Device,
  card_size: CardSize,
  take map: UnitMap,
  take records: List<Record>,
) -> Volume fails Damage {
  claim never panics
  claim succeeds == is_sound(device, card_size, old map, old records)
  claim if succeeds {
    result.device == device
      and result.card_size == card_size
      and result.map == old map
      and result.records == old records
  }

  if not map.fits(device, card_size) { fail :bad_tables }
  if records.size - 1 > max_entries { fail :too_large }
  if records.first() != Record { parent: 0, name: "", file: none } { fail :bad_tree }

  var depths = List.filled(records.size, 0)
  for at in 1..records.size {
    invariant every i in 1..at { is_sound_at(device, card_size, records, i) }
    invariant every i in 0..at {
      if records[i].file is none { depths[i] == depth_of(records, i) }
    }

    // Each record follows the one before it, and so all the earlier ones. That makes names unique.
    invariant every j in 0..at {
      every i in 0..j { comes_before(records[i], records[j]) }
    }

    record = records[at]
    if not names.is_legal(device, record.name) { fail :bad_name }
    if record.parent >= at or records[record.parent].file is not none { fail :bad_tree }
    if not comes_before(records[at - 1], record) { fail :bad_tree }

    if record.file is some(file) {
      if not is_on_card(file, device, card_size) { fail :bad_file }
      if not suits(file, device) { fail :bad_tables }
    } else {
      if depths[record.parent] >= device.max_depth { fail :bad_tree }
      depths[at] = depths[record.parent] + 1
    }
  }

  Volume { device, card_size, map, records }
}

// The order is strict, so no folder can have two entries with one name.
fn comes_before(first: Record, second: Record) -> Bool {
  first.parent < second.parent or (first.parent == second.parent and first.name < second.name)
}

// The first unit always holds the player's tables.
fn is_on_card(file: File, device: Device, card_size: CardSize) -> Bool {
  if file.size == 0 { return file.start == 0 }
  file.start > 0 and file.start % device.unit_size == 0 and file.start + file.size <= card_size
}

// Whether the device's record has a field for all that's known of the file, and no more.
fn suits(file: File, device: Device) -> Bool {
  match device {
    :player => file.checksum is none and file.size <= max_player_file_size
    :tablet => file.checksum is not none
  }
}

// Returns each record's path from the root, in the records' order.
pub fn Volume.paths(self) -> List<Text> {
  claim result.size == @records.size

  var paths = List<Text>()
  for record in @records {
    paths.push(
      if record.parent == 0 { record.name } else { "{paths[record.parent]}/{record.name}" }
    )
  }

  paths
}
