import ./card { Card }
import ./contents { Fingerprint, Scanned }
import ./samples { NearBoundary }
import ./volume { File }

fn card_of(wanted: [(Audience, Size)]) -> Card {
  card.plan(
    List.filled_by(wanted.size, i => Scanned {
      path: "{i}",
      audience: wanted[i].0,
      fingerprint: Fingerprint { size: wanted[i].1, digest: [0; 32], checksum: 0 },
    }),
    none,
  )
}

test "every card that's planned passes" (wanted: List<(Audience, NearBoundary)>) {
  planned = card_of(wanted.map(((audience, near)) => (audience, near.size())))
  check(planned.player.volume, planned.tablet.volume)
}

test "a map with any bit wrong is noticed" {
  planned = card_of([(:both, 5000), (:player, 1), (:tablet, 2)])
  device = each(Device.all)
  good = planned.view(device).volume
  var bytes = good.map.encode()
  bit = each(0..8 * bytes.size)
  bytes[bit / 8] ^= u8(1) << (bit % 8)

  bad = Volume(device, good.card_size, unit_map.decode(bytes), good.records)
  (player, tablet) = if device is :player {
    (bad, planned.tablet.volume)
  } else {
    (planned.player.volume, bad)
  }

  expect check(player, tablet) fails :wrong_map(_)
}

test "a file that overlaps a table, or another file's last unit, is noticed" {
  // The shared file starts at 12 KiB, and the tablet's block for it ends at 16 KiB.
  planned = card_of([(:both, 10), (:player, 1)])
  good = planned.player.volume
  var records = good.records
  records[2].file = File { start: each(12_288, 15_360, 18_432), size: 1 }
  bad = Volume(:player, good.card_size, good.map, records)
  expect check(bad, planned.tablet.volume) fails :overlap
}

test "a file in the second cluster of the player's tables is noticed" {
  planned = card_of(List.filled(200, (Audience.player, Size(0))))
  good = planned.player.volume
  var records = good.records
  records[1].file = File { start: 3072, size: 1 }
  bad = Volume(:player, good.card_size, good.map, records)
  check(good, planned.tablet.volume)
  expect check(bad, planned.tablet.volume) fails :overlap
}
