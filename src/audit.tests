import ./card
import ./samples { NearBoundary, numbered_files }
import ./volume { File }

test "every card that's planned passes" (wanted: List<(Audience, NearBoundary)>) {
  planned =
    card.plan(numbered_files(wanted.map(((audience, near)) => (audience, near.size()))), none)
  check(planned.player.volume, planned.tablet.volume)
}

test "a map with any bit wrong is noticed" {
  planned = card.plan(numbered_files([(:both, 5000), (:player, 1), (:tablet, 2)]), none)
  device = each(Device.all)
  good = planned.view(device).volume
  var bytes = good.map.encode()
  bit = each(0..8 * bytes.size)
  bytes[bit / 8] ^= u8(1) << (bit % 8)

  bad = Volume(device, good.card_size, unit_map.decode(bytes), good.records)
  (player, tablet) = if device is :player {
    (bad, planned.tablet.volume)
  } else {
    (planned.player.volume, bad)
  }

  expect check(player, tablet) fails :wrong_map(_)
}

test "a file that overlaps a table, or another file's last unit, is noticed" {
  // The shared file starts at 12 KiB, and the tablet's block for it ends at 16 KiB.
  planned = card.plan(numbered_files([(:both, 10), (:player, 1)]), none)
  good = planned.player.volume
  var records = good.records
  records[2].file = File { start: each(12_288, 15_360, 18_432), size: 1 }
  bad = Volume(:player, good.card_size, good.map, records)
  expect check(bad, planned.tablet.volume) fails :overlap
}

test "a file in the second cluster of the player's tables is noticed" {
  planned = card.plan(numbered_files(List.filled(200, (Audience.player, Size(0)))), none)
  good = planned.player.volume
  var records = good.records
  records[1].file = File { start: 3072, size: 1 }
  bad = Volume(:player, good.card_size, good.map, records)
  check(good, planned.tablet.volume)
  expect check(bad, planned.tablet.volume) fails :overlap
}
