import ./device { Audience }
import ./samples { NearBoundary }

test "a small card, worked by hand" {
  song = Item { purpose: :content(0), audience: :both, size: 5000 }
  card = layout.plan([song], 10 * 4096, (_, _) => 100)
  expect pieces(card).map(piece => (piece.use, piece.size)) == [
    (:player_tables, 100),
    (:table_slack, 3072 - 100),
    (:gap, 12_288 - 3072),
    (:shared_files, 5000),
    (:file_slack, 8192 - 5000),
    (:free, 3 * 4096),
    (:tablet_tables, 100),
    (:table_slack, 4096 - 100),
    (:tablet_tables, 32),
    (:table_slack, 4096 - 32),
  ]
}

test "the totals add up to the card, and count each file once" (
  wanted: List<(Audience, NearBoundary)>,
  min_blocks: u8,
) {
  card = samples.layout_of(wanted, min_blocks)
  all = pieces(card)
  expect Use.all.sum(use => total(all, use)) == card.size
  for (use, audience) in [
    (Use.shared_files, Audience.both),
    (:player_files, :player),
    (:tablet_files, :tablet),
  ] {
    expect total(all, use) == wanted.filter(file => file.0 == audience).sum(file => file.1.size())
  }

  expect all.filter_map(
    piece => piece.holds.map(purpose => (purpose, Int(piece.start), piece.size))
  ) == card.regions.map(region => (region.item.purpose, Int(region.start), region.item.size))
}
