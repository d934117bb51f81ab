// WREN's bytes, as FORMATS.md gives them, and the proof that they read back.
part of wren

// The player reads back the volume from any card that starts with its tables.
pub fn read_from(card: [u8]) -> Volume fails Damage {
  claim every volume: Volume {
    if volume.device is :player
        and volume.card_size == card.size
        and encode(volume) returns tables
        and card.starts_with(tables) {
      succeeds and result == volume
    }
  }

  read(card.size, (at, size) => copy card.slice(at, at + size) else fail Damage.not_found)
}

spec fn is_header(bytes: [u8], card_size: CardSize, record_count: Int, body_checksum: u32) -> Bool {
  bytes.size == 24
    and bytes.starts_with("WRENFS01")
    and bytes.load_le32(8) == card_size.ceil_div(3072)
    and bytes.load_le32(12) == record_count
    and bytes.load_le32(16) == body_checksum
    and bytes.load_le32(20) == crc.crc32(0, bytes[..20])
}

spec fn is_written(volume: Volume, body: [u8]) -> Bool {
  volume.device is :player
    and body
      == volume.map.own.bytes
        + volume.map.reserved.bytes
        + records_bytes(volume.records, 0, volume.records.size)
}

spec fn records_bytes(records: [Record], from: Int, to: Int) -> List<u8> {
  claim if 0 <= from <= to <= records.size { result.size == (to - from) * record_size }
  decreases max(to - from, 0)

  if 0 <= from < to <= records.size {
    record_bytes(records, from) + records_bytes(records, from + 1, to)
  } else {
    []
  }
}

spec fn record_bytes(records: [Record], at: Int) -> List<u8> {
  require 0 <= at < records.size
  claim result.size == record_size

  name_bytes(records[at].name) + match records[at].file {
    some(file) => fields_bytes('F', u32.wrap(file.start / 3072), u32.wrap(file.size))
    none =>
      fields_bytes('D', u32.wrap(first_entry(records, at)), u32.wrap(entry_count(records, at)))
  }
}

spec fn name_bytes(name: [u8]) -> List<u8> {
  claim result.size == 11

  (stem, extension) = name.cut('.')
  padded(stem, 8) + padded(extension else [], 3)
}

spec fn padded(word: [u8], size: Size) -> List<u8> {
  claim result.size == size

  if word.size <= size { word + repeated_byte(' ', size - word.size) } else { word[..size] }
}

spec fn fields_bytes(kind: u8, first: u32, size: u32) -> List<u8> {
  claim result.size == 9

  [kind] + number_bytes(first) + number_bytes(size)
}

spec fn number_bytes(n: u32) -> List<u8> {
  [u8.wrap(n), u8.wrap(n >> 8), u8.wrap(n >> 16), u8.wrap(n >> 24)]
}

spec fn entry_count(records: [Record], folder: Int) -> Int {
  require records.size > 0

  records[1..].count(record => record.parent == folder)
}

// Where a folder's entries start, which is after those of all the folders before it.
spec fn first_entry(records: [Record], folder: Int) -> Int {
  require records.size > 0

  1 + records[1..].count(record => record.parent < folder)
}

spec fn is_short(name: Str) -> Bool { name.is_empty() or names.is_legal(:player, name) }

// What the format needs of a volume's records.
spec fn is_tree(records: [Record]) -> Bool {
  records.size > 0
    and records[0].parent == 0
    and (every i in 1..records.size {
      records[i].parent < i and records[records[i].parent].file is none
    })
    and (every j in 0..records.size {
      every i in 0..j { records[i].parent <= records[j].parent }
    })
    and every record in records {
      is_short(record.name)
        and (record.file is not some(file)
          or (file.start % cluster_size == 0 and file.size < 1 << 32 and file.checksum is none))
    }
}

spec fn are_next(records: [Record], rest: [u8]) -> Bool {
  is_tree(records) and records.size < 1 << 32 and rest == records_bytes(records, 0, records.size)
}

// Whether this record has been announced by its folder, and its own entries are the next to be.
spec fn follows(records: [Record], at: Int) -> Bool {
  require 0 <= at < records.size

  (first, next) = (first_entry(records, at), first_entry(records, at + 1))
  at < first <= next <= records.size
    and next == first + entry_count(records, at)
    and (records[at].file is none or first == next)
    and every i in first..next { records[i].parent == at }
}

proof fn is_a_tree(volume: Volume) {
  require volume.device is :player
  claim is_tree(volume.records)
}

proof fn entries_follow(records: [Record], at: Int) {
  require is_tree(records), 0 <= at < records.size
  claim follows(records, at)

  sorted_count(records[1..], at)
  sorted_count(records[1..], at + 1)
}

proof fn sorted_count(records: [Record], folder: Int) {
  require every j in 0..records.size {
    every i in 0..j { records[i].parent <= records[j].parent }
  }

  claim every i in 0..records.size {
    (records[i].parent < folder) == (i < records.count(record => record.parent < folder))
  }

  decreases records.size

  if records.size > 0 { sorted_count(records[..records.size - 1], folder) }
}

proof fn one_more_record(records: [Record], from: Int, at: Int) {
  require 0 <= from <= at < records.size
  claim records_bytes(records, from, at + 1)
    == records_bytes(records, from, at) + record_bytes(records, at)
  decreases at - from

  if from < at { one_more_record(records, from + 1, at) }
}

// `pad_end` counts characters, and in a short name each of those is one byte.
proof fn pads_ascii(word: [u8], size: Size) {
  require word.size <= size, every byte in word { byte < 128 }
  claim word.pad_end(size, ' ') == padded(word, size)
}
