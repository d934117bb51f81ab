import ./samples

fn sample() -> Volume { samples.volume_of(:player, samples.records()) }

fn read_tables(tables: [u8], card_size: CardSize = samples.card_size) -> Volume {
  var card = copy tables
  card.grow_to(card_size, 0)
  read(card_size, (at, size) => card[at..at + size])
}

// Mends the checksums after an edit, so that the reader gets past them.
fn sealed(take tables: List<u8>) -> List<u8> {
  tables.store_le32(16, crc.crc32(0, tables[header_size..]))
  tables.store_le32(20, crc.crc32(0, tables[..20]))
  tables
}

test "the format, worked by hand" {
  tables = encode(sample())
  expect tables.size == tables_size(samples.card_size, 4) and sealed(tables) == tables
  expect tables[..16] == concat(["WRENFS01", [14, 0, 0, 0], [4, 0, 0, 0]])
  expect tables[24..28] == [1, 2, 3, 4]
  expect tables[28..48] == concat(["           D", [1, 0, 0, 0], [2, 0, 0, 0]])
  expect tables[48..68] == concat(["OWLS       D", [3, 0, 0, 0], [1, 0, 0, 0]])
  expect tables[68..88] == concat(["Z          F", [0, 0, 0, 0], [0, 0, 0, 0]])
  expect tables[88..] == concat(["HOOT    WAVF", [4, 0, 0, 0], [0x88, 0x13, 0, 0]])
  expect read_tables(tables) == sample()

  var card = tables
  card.grow_to(samples.card_size, 0)
  expect read_from(card) == sample()
}

test "a blank card, and one of another size, are refused" {
  expect read_tables([], each(0, 4096)) fails Damage.not_found
  expect read_tables(encode(sample()), 2 * samples.card_size) fails Damage.wrong_size
}

test "a change to any byte is noticed" {
  var tables = encode(sample())
  tables[each(0..108)] ^= 0x10
  expect read_tables(tables) fails Damage.not_found | Damage.bad_checksum
}

test "forged tables are refused, unless they're what the writer would write" (at: u8, byte: u8) {
  var tables = encode(sample())
  tables[Int(at) % tables.size] = byte
  forged = sealed(tables)
  volume = read_tables(forged) catch _ { return }
  expect encode(volume) == forged
}

test "forged records are refused if a dot is in a stem, or no folder lists them" {
  var dotted = encode(sample()), orphaned = encode(sample())
  dotted[48 + 1] = '.'
  expect read_tables(sealed(dotted)) fails Damage.bad_name
  orphaned[48 + 16] = 0
  expect read_tables(sealed(orphaned)) fails Damage.bad_tree
}

// The root has a record too.
test "a header is refused if it counts more than 250,000 entries" {
  card_size = 8 << 30
  var header = copy encode(sample())[..header_size]
  header.store_le32(8, u32(unit_map.unit_count(:player, card_size)))
  count: u32 = each(250_001, 250_002, 409_044_504)
  header.store_le32(12, count)
  header.store_le32(20, crc.crc32(0, header[..20]))

  if count == 250_001 {
    expect decode_header(header, card_size).body_size == 699_052 + 5_000_020
  } else {
    expect decode_header(header, card_size) fails Damage.too_large
  }
}
