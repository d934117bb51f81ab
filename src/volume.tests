import ./samples

// Makes the sample volume with one more record at its end.
fn with_record(parent: Size, name: Str, file: File? = none) -> Volume {
  samples.volume_of(:player, samples.records() + [Record { parent, name, file }])
}

test "a name has to be legal, and new to its folder" {
  expect with_record(1, "SCREECH").records.size == 5
  expect with_record(1, each("..", "X/Y", "x", "")) fails Damage.bad_name
  expect with_record(1, each("HOOT.WAV", "A")) fails Damage.bad_tree
}

test "a parent has to be an earlier folder" {
  expect with_record(each(0, 2, 3, 4, 5), "X") fails Damage.bad_tree
  expect samples.volume_of(:player, samples.records()[each(1, 4)..]) fails Damage.bad_tree
}

test "folders can't be deeper than the format allows" (device: Device) {
  chain = List.filled_by(device.max_depth + 2, i => Record {
    parent: max(i - 1, 0),
    name: if i == 0 { "" } else { "A" },
    file: none,
  })

  expect samples.volume_of(device, chain[..chain.size - 1]).records.size == device.max_depth + 1
  expect samples.volume_of(device, chain) fails Damage.bad_tree
}

test "a file has to be aligned, and on the card" {
  expect with_record(1, "X", File { start: 3072, size: samples.card_size - 3072 }).records.size == 5
  expect with_record(1, "X", File {
    start: 3072,
    size: samples.card_size - 3071,
  }) fails Damage.bad_file

  expect with_record(1, "X", File { start: 4096, size: 1 }) fails Damage.bad_file
  expect with_record(1, "X", File { start: 3072, size: 0 }) fails Damage.bad_file
}

test "a file with bytes can't start on the player's tables" {
  device = each(Device.all)
  var records = samples.records(checksum: if device is :tablet { 7 } else { none })
  expect samples.volume_of(device, records).records == records
  records[2].file = records[2].file.map(file => File { ..file, size: 1 })
  expect samples.volume_of(device, records) fails Damage.bad_file
}

test "a volume holds only what its format can write" {
  expect samples.volume_of(:player, samples.records(checksum: 7)) fails Damage.bad_tables
  expect samples.volume_of(:tablet, samples.records()) fails Damage.bad_tables
  wrong_map = unit_map.decode(List.filled(each(2, 3, 5, 6), u8(0)))
  expect Volume(:player, samples.card_size, wrong_map, samples.records()) fails Damage.bad_tables
}

test "there can be 250,000 entries besides the root, and no more" {
  set_time_limit(120s)
  device = each(Device.all)
  records = List.filled_by(250_002, i => Record {
    parent: 0,
    name: if i == 0 { "" } else { i.zero_pad(6) },
    file: none,
  })

  expect samples.volume_of(device, records[..250_001]).records.size == 250_001
  expect samples.volume_of(device, records) fails Damage.too_large
}
