// WREN, the field player's format. Its tables are at the start of the card. See FORMATS.md.
import crc
import cursor { Cursor }
import ./device { Device }
import ./layout { CardSize, Offset }
import ./names
import ./unit_map
import ./volume { Damage, File, Record, Volume }

const magic = "WRENFS01"
const cluster_size = Device.player.unit_size
const header_size = 24
const record_size = 20
const folder_kind = 'D'
const file_kind = 'F'

pub fn tables_size(card_size: CardSize, record_count: Size) -> Int {
  header_size + unit_map.encoded_size(:player, card_size) + record_count * record_size
}

// How many bytes this volume's tables take.
pub spec fn size_of(volume: Volume) -> Int {
  header_size + unit_map.encoded_size(:player, volume.card_size) + volume.records.size * record_size
}

pub fn encode(volume: Volume) -> List<u8> {
  var entry_counts = List.filled(volume.records.size, 0)
  for record in volume.records[1..] { entry_counts[record.parent] += 1 }

  var body = volume.map.encode(), next_entry = 1
  for at, record in volume.records {
    (stem, extension) = record.name.cut('.')
    body.extend(stem.pad_end(names.player_stem_size))
    body.extend((extension else "").pad_end(names.player_extension_size))
    if record.file is some(file) {
      body.push(file_kind)
      body.put_le32(u32(file.start / cluster_size))
      body.put_le32(u32(file.size))
    } else {
      body.push(folder_kind)
      body.put_le32(u32(next_entry))
      body.put_le32(u32(entry_counts[at]))
      next_entry += entry_counts[at]
    }
  }

  var header = copy magic.bytes
  header.put_le32(u32(unit_map.unit_count(:player, volume.card_size)))
  header.put_le32(u32(volume.records.size))
  header.put_le32(crc.crc32(0, body))
  header.put_le32(crc.crc32(0, header))
  header + body
}

// `read_at` is given an offset and a size, which are always on the card.
pub fn read<E>(card_size: CardSize, read_at: fn(Size, Size) -> List<u8> fails E) -> Volume
    fails Damage | E {
  claim never panics

  if card_size < header_size { fail Damage.not_found }
  header = decode_header(read_at(0, header_size), card_size)
  decode_body(header, read_at(header_size, header.body_size), card_size)
}

data Header { body_size: Size, body_checksum: u32 }

fn decode_header(bytes: [u8], card_size: CardSize) -> Header fails Damage {
  claim if succeeds { header_size + result.body_size <= card_size }

  if bytes.size != header_size or not bytes.starts_with(magic) { fail :not_found }
  if bytes.load_le32(20) != crc.crc32(0, bytes[..20]) { fail :bad_checksum }
  if bytes.load_le32(8) != unit_map.unit_count(:player, card_size) { fail :wrong_size }
  size = tables_size(card_size, bytes.load_le32(12))
  if size > card_size { fail :bad_tables }
  Header { body_size: size - header_size, body_checksum: bytes.load_le32(16) }
}

fn decode_body(header: Header, bytes: [u8], card_size: CardSize) -> Volume fails Damage {
  if crc.crc32(0, bytes) != header.body_checksum { fail :bad_checksum }
  var input = cursor.new(bytes)
  (map, records) = (
    unit_map.decode(input.bytes(unit_map.encoded_size(:player, card_size))),
    decode_records(edit input),
  ) catch cursor.Error(_) {
    fail Damage.bad_tables
  }

  Volume(:player, card_size, map, records)
}

fn decode_records(edit input: Cursor) -> List<Record> {
  count = input.remaining() / record_size

  // A folder says where its entries are, so each record's parent is known before it's reached.
  var records = List<Record>(), parents: List<Size> = [0]
  for at in 0..count {
    parent = parents.get(at) else fail Damage.bad_tree
    name = decode_name(edit input)
    (kind, first, size) = (input.u8(), Int(input.le32()), Int(input.le32()))
    if kind == file_kind {
      start = Offset.of(first * cluster_size) else fail Damage.bad_file
      records.push(Record { parent, name, file: File { start, size } })
    } else if kind == folder_kind {
      if first != parents.size or first + size > count { fail Damage.bad_tree }
      parents.grow_by(size, at)
      records.push(Record { parent, name, file: none })
    } else {
      fail Damage.bad_tables
    }
  }

  records
}

fn decode_name(edit input: Cursor) -> Text {
  stem = input.bytes(names.player_stem_size).trim_end_chars(" ").utf8() else fail Damage.bad_name
  extension =
    input.bytes(names.player_extension_size).trim_end_chars(" ").utf8() else fail Damage.bad_name
  if stem.has('.') { fail Damage.bad_name }
  if extension.is_empty() { stem } else { "{stem}.{extension}" }
}
