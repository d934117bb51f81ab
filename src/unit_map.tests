import ./device { Audience }
import ./layout { Item }
import ./samples { NearBoundary }

test "a small card, worked by hand" {
  // The song has clusters 4 and 5, and blocks 3 and 4, which reach into cluster 6.
  song = Item { purpose: :content(0), audience: :both, size: 5000 }
  card = layout.plan([song], 10 * 4096, (_, _) => 100)
  expect of(:player, card).encode() == [0b0011_0001, 0, 0b0111_0000, 0b0011_1100]
  expect of(:tablet, card).encode() == [0b0001_1000, 0b11, 0b0001_1001, 0]
}

// The model paints the card a kibibyte at a time, since every unit is a whole number of those.
test "the maps mark what's in use, and nothing more" (
  wanted: List<(Audience, NearBoundary)>,
  min_blocks: u8,
  device: Device,
) {
  card = samples.layout_of(wanted, min_blocks)
  var own = Set<Int>(), reserved = Set<Int>()
  for region in card.regions {
    for user in Device.all.filter(user => region.item.audience.includes(user)) {
      for unit_start in region.start..region.start + region.item.size by user.unit_size {
        for at in unit_start..unit_start + user.unit_size by 1024 {
          unit = at / device.unit_size
          if user == device { own.add(unit) } else { reserved.add(unit) }
        }
      }
    }
  }

  bytes = of(device, card).encode()
  expect bytes.size == encoded_size(device, card.size)
  map = decode(bytes)
  for unit in 0..bytes.size * 4 {
    expect map.own.has(unit) == own.has(unit) and map.reserved.has(unit) == reserved.has(unit)
  }
}
