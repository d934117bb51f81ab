import ./samples { card_size }

fn sample() -> Volume {
  samples.volume_of(:tablet, samples.records(checksum: 0x0a0b_0c0d))
}

// Returns a card that's blank apart from these tables and their label.
fn card_with(tables: [u8]) -> List<u8> {
  var card = List.filled(tables_start(card_size, tables.size), u8(0))
  card.extend(tables)
  card.grow_to(label_start(card_size), 0)
  card.extend(encode_label(card_size, tables))
  card.grow_to(card_size, 0)
  card
}

fn read_card(card: [u8]) -> Volume { read(card.size, (at, size) => card[at..at + size]) }

test "the format, worked by hand" {
  tables = encode(sample())
  expect tables[..4] == [1, 2, 3, 4]
  expect tables[4..20] == concat([[0, 0, 0, 0, 0, 0], [0, 0, 0, 0, 0, 4], "OWLS"])
  expect tables[20..43] == concat([[0, 0, 0, 0, 1, 1], "Z", [u8(0); 12], [10, 11, 12, 13]])
  expect tables[43..61] == concat([[0, 0, 0, 1, 1, 8], "HOOT.WAV", [0, 0, 0, 3]])
  expect tables[61..] == [0, 0, 0, 0, 0, 0, 0x13, 0x88, 10, 11, 12, 13]
  expect encode_label(card_size, tables)[..24]
    == concat(["HERONFS1", [0, 0, 0, 10], [0, 0, 0, 8], [0, 0, 0, 0, 0, 0, 0, 73]])

  records_size = sample().records.sum(record => record_size(record.name, record.file is not none))
  expect tables.size == tables_size(card_size, records_size)
  expect read_card(card_with(tables)) == sample() and read_from(card_with(tables)) == sample()
}

test "a blank card, and one of another size, are refused" {
  expect read_card(List.filled(each(0, 4096), u8(0))) fails Damage.not_found
  expect read_card(card_with(encode(sample()))[4096..]) fails Damage.wrong_size
}

test "a change to any byte is noticed" {
  var card = card_with(encode(sample()))
  at = each(0..73 + label_size)
  card[if at < 73 { 8 * 4096 + at } else { 9 * 4096 + at - 73 }] ^= 0x10
  expect read_card(card) fails Damage.not_found | Damage.bad_checksum
}

test "forged tables are refused, unless they're what the writer would write" (at: u8, byte: u8?) {
  var tables = encode(sample())
  index = Int(at) % tables.size
  if byte is some(value) { tables[index] = value } else { tables.truncate(index) }
  volume = read_card(card_with(tables)) catch _ { return }
  expect encode(volume) == tables
}

test "a forged label that puts the tables elsewhere is refused" {
  var card = card_with(encode(sample()))
  label = label_start(card_size)
  card[label + each(12, 15, 16, 21)] ^= 1
  card.store_be32(label + 28, crc.crc32c(0, card[label..label + 28]))
  expect read_card(card) fails Damage.bad_tables
}

// Returns a label for tables of this size, on a card of 8 GiB.
fn label_for(size: Size) -> List<u8> {
  var label = encode_label(8 << 30, [])
  label.store_be32(12, u32(tables_start(8 << 30, size) / block_size))
  label.store_be64(16, u64(size))
  label.store_be32(28, crc.crc32c(0, label[..28]))
  label
}

test "a label is refused if its tables are larger than 250,000 entries could make them" {
  // That's the map, the root's record, and files with names of 128 bytes.
  largest = 524_288 + 6 + 250_000 * 150
  expect decode_label(label_for(largest), 8 << 30).tables_size == largest
  expect decode_label(label_for(each(largest + 1, 8_589_926_400)), 8 << 30) fails Damage.too_large
}

test "decoding stops at the entry that's one too many" {
  // Six zeros are a folder's record, and the first is the root's.
  zeros = List.filled(6 * 300_000, u8(0))
  var within = cursor.new(zeros[..6 * 250_001]), over = cursor.new(zeros)
  expect decode_records(edit within).size == 250_001
  expect decode_records(edit over) fails Damage.too_large
  expect over.remaining() == 6 * 49_999
}
