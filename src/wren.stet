// WREN, the field player's format. Its tables are at the start of the card. See FORMATS.md.
part proofs/wren

import crc
import cursor { Cursor }
import ./device { Device, max_entries }
import ./layout { CardSize, Offset }
import ./names
import ./unit_map
import ./volume { Damage, File, Record, Volume }

pub const magic = "WRENFS01"
const cluster_size = Device.player.unit_size
const header_size = 24
const record_size = 20
const folder_kind = 'D'
const file_kind = 'F'

pub fn tables_size(card_size: CardSize, record_count: Size) -> Int {
  header_size + unit_map.encoded_size(:player, card_size) + record_count * record_size
}

// How many bytes this volume's tables take.
pub spec fn size_of(volume: Volume) -> Int {
  header_size + unit_map.encoded_size(:player, volume.card_size) + volume.records.size * record_size
}

pub fn encode(volume: Volume) -> List<u8> {
  require volume.device is :player
  claim result.size == size_of(volume) and is_written(volume, result[header_size..])
  claim is_header(
    result[..header_size],
    volume.card_size,
    volume.records.size,
    crc.crc32(0, result[header_size..]),
  )

  body = encode_body(volume)
  encode_header(volume, body) + body
}

fn encode_header(volume: Volume, body: [u8]) -> List<u8> {
  claim is_header(result, volume.card_size, volume.records.size, crc.crc32(0, body))

  var header = copy magic.bytes
  header.put_le32(u32(unit_map.unit_count(:player, volume.card_size)))
  header.put_le32(u32(volume.records.size))
  header.put_le32(crc.crc32(0, body))
  header.put_le32(crc.crc32(0, header))
  header
}

fn encode_body(volume: Volume) -> List<u8> {
  require volume.device is :player
  claim is_written(volume, result)

  records = volume.records
  proof is_a_tree(volume)
  var entry_counts = List.filled(records.size, 0)
  for at in 1..records.size {
    invariant every folder in 0..records.size {
      entry_counts[folder] == records[1..at].count(record => record.parent == folder)
    }

    entry_counts[records[at].parent] += 1
  }

  var body = volume.map.encode(), next_entry = 1
  for at, record in records {
    invariant next_entry == first_entry(records, at)
    invariant body
      == volume.map.own.bytes + volume.map.reserved.bytes + records_bytes(records, 0, at)

    proof one_more_record(records, 0, at)
    put_name(edit body, record.name)
    if record.file is some(file) {
      put_fields(edit body, file_kind, u32(file.start / cluster_size), u32(file.size))
    } else {
      put_fields(edit body, folder_kind, u32(next_entry), u32(entry_counts[at]))
      next_entry += entry_counts[at]
    }
  }

  body
}

fn put_name(edit body: List<u8>, name: Str) {
  proved require is_short(name)
  claim body == old body + name_bytes(name)

  (stem, extension) = name.cut('.')
  proof pads_ascii(stem, names.player_stem_size)
  body.extend(stem.pad_end(names.player_stem_size))
  body.extend((extension else "").pad_end(names.player_extension_size))
}

fn put_fields(edit body: List<u8>, kind: u8, first: u32, size: u32) {
  claim body == old body + fields_bytes(kind, first, size)

  body.push(kind)
  body.put_le32(first)
  body.put_le32(size)
}

// `read_at` is given an offset and a size, which are always on the card.
pub fn read<E>(card_size: CardSize, read_at: fn(Size, Size) -> List<u8> fails E) -> Volume
    fails Damage | E {
  claim never panics

  if card_size < header_size { fail Damage.not_found }
  header = decode_header(read_at(0, header_size), card_size)
  decode_body(header, read_at(header_size, header.body_size), card_size)
}

data Header { body_size: Size, body_checksum: u32 }

fn decode_header(bytes: [u8], card_size: CardSize) -> Header fails Damage {
  claim every count: u32 {
    every checksum: u32 {
      if is_header(bytes, card_size, count, checksum)
          and count <= max_entries + 1
          and tables_size(card_size, count) <= card_size {
        succeeds
          and result.body_size == tables_size(card_size, count) - header_size
          and result.body_checksum == checksum
      }
    }
  }

  claim if succeeds { header_size + result.body_size <= card_size }

  if bytes.size != header_size or not bytes.starts_with(magic) { fail :not_found }
  if bytes.load_le32(20) != crc.crc32(0, bytes[..20]) { fail :bad_checksum }
  if bytes.load_le32(8) != unit_map.unit_count(:player, card_size) { fail :wrong_size }
  record_count = Int(bytes.load_le32(12))
  size = tables_size(card_size, record_count)
  if size > card_size { fail :bad_tables }
  if record_count - 1 > max_entries { fail :too_large }
  Header { body_size: size - header_size, body_checksum: bytes.load_le32(16) }
}

fn decode_body(header: Header, bytes: [u8], card_size: CardSize) -> Volume fails Damage {
  claim every volume: Volume {
    if volume.card_size == card_size
        and is_written(volume, bytes)
        and volume.records.size < 1 << 32
        and header.body_checksum == crc.crc32(0, bytes) {
      succeeds and result == volume
    }
  }

  prove every volume: Volume {
    if volume.device is :player { is_tree(volume.records) }
  } by {
    is_a_tree(volume)
  }

  if crc.crc32(0, bytes) != header.body_checksum { fail :bad_checksum }
  var input = cursor.new(bytes)
  (map, records) = (
    unit_map.decode(input.bytes(unit_map.encoded_size(:player, card_size))),
    decode_records(edit input),
  ) catch cursor.Error(_) {
    fail Damage.bad_tables
  }

  Volume(:player, card_size, map, records)
}

fn decode_records(edit input: Cursor) -> List<Record> {
  claim every written: List<Record> {
    if are_next(written, old input.rest) { succeeds and result == written }
  }

  count = input.remaining() / record_size

  // A folder says where its entries are, so each record's parent is known before it's reached.
  var records = List<Record>(), parents: List<Size> = [0]
  for at in 0..count {
    invariant every written: List<Record> {
      if are_next(written, old input.rest) {
        count == written.size
          and records == written[..at]
          and input.rest == records_bytes(written, at, count)
          and parents.size == first_entry(written, at)
          and every i in 0..parents.size { parents[i] == written[i].parent }
      }
    }

    prove every written: List<Record> {
      if are_next(written, old input.rest) {
        follows(written, at)
          and input.rest == record_bytes(written, at) + records_bytes(written, at + 1, count)
      }
    } by {
      entries_follow(written, at)
    }

    parent = parents.get(at) else fail Damage.bad_tree
    name = decode_name(edit input)
    (kind, first, size) = decode_fields(edit input)
    if kind == file_kind {
      start = Offset.of(Int(first) * cluster_size) else fail Damage.bad_file
      records.push(Record { parent, name, file: File { start, size } })
    } else if kind == folder_kind {
      if first != parents.size or Int(first) + size > count { fail Damage.bad_tree }
      parents.grow_by(size, at)
      records.push(Record { parent, name, file: none })
    } else {
      fail Damage.bad_tables
    }
  }

  records
}

fn decode_fields(edit input: Cursor) -> (u8, u32, u32) {
  claim every fields: (u8, u32, u32) {
    bytes = fields_bytes(fields.0, fields.1, fields.2)
    if (old input.rest).starts_with(bytes) {
      succeeds and result == fields and old input.rest == bytes + input.rest
    }
  }

  (input.u8(), input.le32(), input.le32())
}

fn decode_name(edit input: Cursor) -> Text {
  claim every name: Text {
    if is_short(name) and (old input.rest).starts_with(name_bytes(name)) {
      succeeds and result == name and old input.rest == name_bytes(name) + input.rest
    }
  }

  stem = input.bytes(names.player_stem_size).trim_end_chars(" ").utf8() else fail Damage.bad_name
  extension =
    input.bytes(names.player_extension_size).trim_end_chars(" ").utf8() else fail Damage.bad_name
  if stem.has('.') { fail Damage.bad_name }
  if extension.is_empty() { stem } else { "{stem}.{extension}" }
}
