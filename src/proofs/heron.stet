// HERON's bytes, as FORMATS.md gives them, and the proof that they read back.
part of heron

// The tablet reads back the volume from any card that has its tables and label in their places.
pub fn read_from(card: [u8]) -> Volume fails Damage {
  claim every volume: Volume {
    if volume.device is :tablet
        and volume.card_size == card.size
        and encode(volume) returns tables
        and encode_label(volume.card_size, tables) returns label
        and appears_at(card, tables, tables_start(volume.card_size, tables.size))
        and appears_at(card, label, label_start(volume.card_size)) {
      succeeds and result == volume
    }
  }

  read(card.size, (at, size) => copy card.slice(at, at + size) else fail Damage.not_found)
}

spec fn is_label(
  bytes: [u8],
  card_size: CardSize,
  tables_size: Size,
  tables_checksum: u32,
) -> Bool {
  bytes.size == 32
    and bytes.starts_with("HERONFS1")
    and bytes.load_be32(8) * 4096 == card_size
    and bytes.load_be32(12) * 4096 == tables_start(card_size, tables_size)
    and bytes.load_be64(16) == tables_size
    and bytes.load_be32(24) == tables_checksum
    and bytes.load_be32(28) == crc.crc32c(0, bytes[..28])
}

spec fn tables_bytes(volume: Volume) -> List<u8> {
  volume.map.own.bytes + volume.map.reserved.bytes + volume.records.flat_map(record_bytes)
}

spec fn record_bytes(record: Record) -> List<u8> {
  big_endian_bytes(record.parent, 4)
    + [if record.file is none { u8(0) } else { u8(1) }, u8.wrap(record.name.size)]
    + record.name.bytes
    + match record.file {
      none => []
      some(file) => big_endian_bytes(file.start / 4096, 4)
        + big_endian_bytes(file.size, 8)
        + big_endian_bytes(Int(file.checksum else 0), 4)
    }
}

// Whether the record's numbers fit their fields.
spec fn is_writable(record: Record) -> Bool {
  record.parent < 1 << 32
    and record.name.size < 256
    and (record.file is not some(file) or file.checksum is not none)
}

spec fn is_readable(record: Record) -> Bool {
  is_writable(record) and (record.file is not some(file) or file.start % block_size == 0)
}

spec fn are_next(records: [Record], rest: [u8]) -> Bool {
  records.size - 1 <= max_entries
    and records.all(is_readable)
    and rest == records.flat_map(record_bytes)
}

spec fn is_written(volume: Volume, card_size: CardSize, bytes: [u8]) -> Bool {
  volume.device is :tablet
    and volume.card_size == card_size
    and bytes == tables_bytes(volume)
    and volume.records.all(is_writable)
}

// The root has no name, and no other record is larger than a file's with the longest name.
proof fn records_fit(volume: Volume) {
  require volume.device is :tablet
  claim size_of(volume) <= tables_size(volume.card_size, max_records_size)
}
