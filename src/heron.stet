// HERON, the tablet's format. Its tables are at the end of the card. See FORMATS.md.
import crc
import cursor { Cursor }
import ./device { Device }
import ./layout { CardSize, Offset, label_size }
import ./unit_map
import ./volume { Damage, File, Record, Volume }

const magic = "HERONFS1"
const block_size = Device.tablet.unit_size
const folder_kind = 0
const file_kind = 1

pub fn record_size(name: Str, is_file: Bool) -> Int {
  6 + name.size + if is_file { 16 } else { 0 }
}

pub fn tables_size(card_size: CardSize, records_size: Size) -> Int {
  unit_map.encoded_size(:tablet, card_size) + records_size
}

// How many bytes this volume's tables take.
pub spec fn size_of(volume: Volume) -> Int {
  unit_map.encoded_size(:tablet, volume.card_size)
    + volume.records.sum(record => record_size(record.name, record.file is not none))
}

pub fn encode(volume: Volume) -> List<u8> {
  var tables = volume.map.encode()
  for record in volume.records {
    tables.put_be32(u32(record.parent))
    tables.push(if record.file is none { folder_kind } else { file_kind })
    tables.push(u8(record.name.size))
    tables.extend(record.name)
    if record.file is some(file) {
      tables.put_be32(u32(file.start / block_size))
      tables.put_be64(u64(file.size))
      tables.put_be32(file.checksum else panic("each of the tablet's files has a checksum"))
    }
  }

  tables
}

pub fn encode_label(card_size: CardSize, tables: [u8]) -> List<u8> {
  var label = copy magic.bytes
  label.put_be32(u32(card_size / block_size))
  label.put_be32(u32(tables_start(card_size, tables.size) / block_size))
  label.put_be64(u64(tables.size))
  label.put_be32(crc.crc32c(0, tables))
  label.put_be32(crc.crc32c(0, label))
  label
}

pub fn label_start(card_size: CardSize) -> Int { card_size - block_size }

pub fn tables_start(card_size: CardSize, size: Size) -> Int {
  label_start(card_size) - size.round_up(block_size)
}

// `read_at` is given an offset and a size, which are always on the card.
pub fn read<E>(card_size: CardSize, read_at: fn(Size, Size) -> List<u8> fails E) -> Volume
    fails Damage | E {
  claim never panics

  if card_size < block_size { fail Damage.not_found }
  label = decode_label(read_at(label_start(card_size), label_size), card_size)
  decode_tables(label, read_at(label.tables_start, label.tables_size), card_size)
}

data Label { tables_start: Offset, tables_size: Offset, tables_checksum: u32 }

fn decode_label(bytes: [u8], card_size: CardSize) -> Label fails Damage {
  claim if succeeds {
    result.tables_start + result.tables_size <= label_start(card_size)
  }

  if bytes.size != label_size or not bytes.starts_with(magic) { fail :not_found }
  if bytes.load_be32(28) != crc.crc32c(0, bytes[..28]) { fail :bad_checksum }
  if bytes.load_be32(8) != card_size / block_size { fail :wrong_size }
  start = Int(bytes.load_be32(12)) * block_size
  size = Offset.of(bytes.load_be64(16)) else fail :bad_tables
  if start != tables_start(card_size, size) { fail :bad_tables }
  Label { tables_start: start, tables_size: size, tables_checksum: bytes.load_be32(24) }
}

fn decode_tables(label: Label, bytes: [u8], card_size: CardSize) -> Volume fails Damage {
  if crc.crc32c(0, bytes) != label.tables_checksum { fail :bad_checksum }
  var input = cursor.new(bytes), records = List<Record>()
  {
    map = unit_map.decode(input.bytes(unit_map.encoded_size(:tablet, card_size)))
    while not input.is_at_end() { records.push(decode_record(edit input)) }
    Volume(:tablet, card_size, map, records)
  } catch cursor.Error(_) {
    fail Damage.bad_tables
  }
}

fn decode_record(edit input: Cursor) -> Record {
  (parent, kind, name_size) = (Int(input.be32()), input.u8(), input.u8())
  name: Text = input.bytes(name_size).utf8() else fail Damage.bad_name
  if kind == folder_kind { return Record { parent, name, file: none } }
  if kind != file_kind { fail Damage.bad_tables }

  start = Offset.of(Int(input.be32()) * block_size) else fail Damage.bad_file
  size = Offset.of(input.be64()) else fail Damage.bad_file
  Record { parent, name, file: File { start, size, checksum: input.be32() } }
}
