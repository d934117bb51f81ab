// HERON, the tablet's format. Its tables are at the end of the card. See FORMATS.md.
part proofs/heron

import crc
import cursor { Cursor }
import ./device { Device, max_entries }
import ./layout { CardSize, Offset, label_size }
import ./names
import ./unit_map
import ./volume { Damage, File, Record, Volume }

const magic = "HERONFS1"
const block_size = Device.tablet.unit_size
const folder_kind = 0
const file_kind = 1

// The root's record, and as many files as there can be, each with the longest name.
const max_records_size =
  record_size("", false) + max_entries * (record_size("", true) + names.tablet_name_size)

pub fn record_size(name: Str, is_file: Bool) -> Int {
  6 + name.size + if is_file { 16 } else { 0 }
}

pub fn tables_size(card_size: CardSize, records_size: Size) -> Int {
  unit_map.encoded_size(:tablet, card_size) + records_size
}

// How many bytes this volume's tables take.
pub spec fn size_of(volume: Volume) -> Int {
  unit_map.encoded_size(:tablet, volume.card_size)
    + volume.records.sum(record => record_size(record.name, record.file is not none))
}

pub fn encode(volume: Volume) -> List<u8> {
  require volume.device is :tablet
  claim result == tables_bytes(volume) and result.size == size_of(volume)
  claim every record in volume.records { is_writable(record) }

  // The reader accepts the size of any tables that are written.
  claim result.size <= tables_size(volume.card_size, max_records_size)

  proof records_fit(volume)
  var tables = volume.map.encode()
  for record in volume.records { put_record(edit tables, record) }

  tables
}

fn put_record(edit tables: List<u8>, record: Record) {
  claim tables == old tables + record_bytes(record) and is_writable(record)
  claim tables.size == old tables.size + record_size(record.name, record.file is not none)

  tables.put_be32(u32(record.parent))
  tables.push(if record.file is none { folder_kind } else { file_kind })
  tables.push(u8(record.name.size))
  tables.extend(record.name)
  if record.file is some(file) {
    tables.put_be32(u32(file.start / block_size))
    tables.put_be64(u64(file.size))
    tables.put_be32(file.checksum else panic("each of the tablet's files has a checksum"))
  }
}

pub fn encode_label(card_size: CardSize, tables: [u8]) -> List<u8> {
  claim is_label(result, card_size, tables.size, crc.crc32c(0, tables))

  var label = copy magic.bytes
  label.put_be32(u32(card_size / block_size))
  label.put_be32(u32(tables_start(card_size, tables.size) / block_size))
  label.put_be64(u64(tables.size))
  label.put_be32(crc.crc32c(0, tables))
  label.put_be32(crc.crc32c(0, label))
  label
}

pub fn label_start(card_size: CardSize) -> Int { card_size - block_size }

pub fn tables_start(card_size: CardSize, size: Size) -> Int {
  label_start(card_size) - size.round_up(block_size)
}

// `read_at` is given an offset and a size, which are always on the card.
pub fn read<E>(card_size: CardSize, read_at: fn(Size, Size) -> List<u8> fails E) -> Volume
    fails Damage | E {
  claim never panics

  if card_size < block_size { fail Damage.not_found }
  label = decode_label(read_at(label_start(card_size), label_size), card_size)
  decode_tables(label, read_at(label.tables_start, label.tables_size), card_size)
}

data Label { tables_start: Offset, tables_size: Offset, tables_checksum: u32 }

fn decode_label(bytes: [u8], card_size: CardSize) -> Label fails Damage {
  claim every written: Label {
    if is_label(bytes, card_size, written.tables_size, written.tables_checksum)
        and written.tables_size <= tables_size(card_size, max_records_size)
        and written.tables_start == tables_start(card_size, written.tables_size) {
      succeeds and result == written
    }
  }

  claim if succeeds {
    result.tables_start + result.tables_size <= label_start(card_size)
  }

  if bytes.size != label_size or not bytes.starts_with(magic) { fail :not_found }
  if bytes.load_be32(28) != crc.crc32c(0, bytes[..28]) { fail :bad_checksum }
  if bytes.load_be32(8) != card_size / block_size { fail :wrong_size }
  start = Int(bytes.load_be32(12)) * block_size
  size = Offset.of(bytes.load_be64(16)) else fail :bad_tables
  if start != tables_start(card_size, size) { fail :bad_tables }
  if size > tables_size(card_size, max_records_size) { fail :too_large }
  Label { tables_start: start, tables_size: size, tables_checksum: bytes.load_be32(24) }
}

fn decode_tables(label: Label, bytes: [u8], card_size: CardSize) -> Volume fails Damage {
  claim every volume: Volume {
    if is_written(volume, card_size, bytes) and label.tables_checksum == crc.crc32c(0, bytes) {
      succeeds and result == volume
    }
  }

  if crc.crc32c(0, bytes) != label.tables_checksum { fail :bad_checksum }
  var input = cursor.new(bytes)
  {
    map = unit_map.decode(input.bytes(unit_map.encoded_size(:tablet, card_size)))
    Volume(:tablet, card_size, map, decode_records(edit input))
  } catch cursor.Error(_) {
    fail Damage.bad_tables
  }
}

fn decode_records(edit input: Cursor) -> List<Record> {
  claim every written: List<Record> {
    if are_next(written, old input.rest) { succeeds and result == written }
  }

  var records = List<Record>()
  while not input.is_at_end() {
    invariant every written: List<Record> {
      if are_next(written, old input.rest) {
        records.is_prefix_of(written)
          and input.rest == written[records.size..].flat_map(record_bytes)
      }
    }

    // Tables of a legal size can still hold millions of short records.
    if records.size > max_entries { fail Damage.too_large }
    records.push(decode_record(edit input))
  }

  records
}

fn decode_record(edit input: Cursor) -> Record {
  claim every record: Record {
    if is_readable(record) and (old input.rest).starts_with(record_bytes(record)) {
      succeeds and result == record and old input.rest == record_bytes(record) + input.rest
    }
  }

  (parent, kind, name_size) = (Int(input.be32()), input.u8(), input.u8())
  name: Text = input.bytes(name_size).utf8() else fail Damage.bad_name
  if kind == folder_kind { return Record { parent, name, file: none } }
  if kind != file_kind { fail Damage.bad_tables }

  start = Offset.of(Int(input.be32()) * block_size) else fail Damage.bad_file
  size = Offset.of(input.be64()) else fail Damage.bad_file
  Record { parent, name, file: File { start, size, checksum: input.be32() } }
}
