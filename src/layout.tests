import ./samples { NearBoundary }

fn starts_of(wanted: [(Audience, Size)], min_size: CardSize = 0) -> List<(Purpose, Int)> {
  items = List.filled_by(wanted.size, i => Item {
    purpose: :content(i),
    audience: wanted[i].0,
    size: wanted[i].1,
  })

  plan(items, min_size, (_, _) => 100).regions
    .map(region => (region.item.purpose, region.start / 1024))
}

test "small files go in the gaps between shared ones" {
  expect starts_of([(:both, 4000), (:both, 1), (:tablet, 1), (:player, 9000), (:player, 9217)]) == [
    (:player_tables, 0),
    (:content(3), 3),
    (:content(0), 12),
    (:content(2), 20),
    (:content(1), 24),
    (:content(4), 30),
    (:tablet_tables, 44),
    (:tablet_label, 48),
  ]
}

test "the tablet's tables are at the end of the card, however large it is" {
  expect starts_of([]) == [(:player_tables, 0), (:tablet_tables, 4), (:tablet_label, 8)]
  expect starts_of([], 1 << 20)
    == [(:player_tables, 0), (:tablet_tables, 1016), (:tablet_label, 1020)]
}

test "the largest card can be filled, but not overfilled" {
  room = max_card_size - 4096 - 2 * 4096
  expect starts_of([(:tablet, room)]).last() == (:tablet_label, (max_card_size - 4096) / 1024)
  expect starts_of([(:tablet, room + 1)]) fails TooLarge {}
}

test "each content is placed once, between tables of the right size" (
  wanted: List<(Audience, NearBoundary)>,
  min_blocks: u8,
) {
  layout = samples.layout_of(wanted, min_blocks)
  regions = layout.regions
  last = regions.size - 1
  expect regions.size == wanted.size + 3
  expect samples.items(wanted).all(item => regions.count(region => region.item == item) == 1)

  tables_size = 100 + layout.size / 20
  expect regions[0].start == 0
  expect regions[0].item == Item { purpose: :player_tables, audience: :player, size: tables_size }
  expect regions[last - 1].item
    == Item { purpose: :tablet_tables, audience: :tablet, size: tables_size }
  expect regions[last - 1].end() == regions[last].start
  expect regions[last].item.purpose is :tablet_label and regions[last].start == layout.size - 4096
}
