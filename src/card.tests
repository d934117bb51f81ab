import ./device { Audience }
import ./samples { numbered_files, scanned }

fn starts(card: Card, device: Device) -> List<Int> {
  card.view(device).volume.records.filter_map(record => record.file.map(found => Int(found.start)))
}

test "the same bytes are stored once, even if each device knows them by another name" {
  card =
    plan([scanned("a", :player, 10), scanned("b", :tablet, 10), scanned("c", :both, 10, 1)], none)
  expect card.merged.contents.map(content => content.audience) == [:both, :both]
  expect starts(card, :player) == [12_288, 24_576] and starts(card, :tablet) == [12_288, 24_576]
}

test "an empty file takes no room" {
  card = plan([scanned("a", :both, 0)], none)
  expect card.layout.regions.size == 3 and starts(card, each(Device.all)) == [0]
}

test "only the tablet can have a file of 4 GiB" {
  set_time_limit(120s)
  expect plan([scanned("a", :both, (1 << 32) - 1)], none).layout.size > 1 << 32
  expect plan([scanned("a", each(:both, :player), 1 << 32)], none) fails :file_too_large("a")
  expect starts(plan([scanned("a", :tablet, 1 << 32)], none), :tablet).size == 1
  expect plan([scanned("a", :tablet, 1 << 41)], none) fails :tree_too_large
}

test "a card has the size that was asked for, or the refusal names one that works" (
  wanted: List<(Audience, u16)>,
  blocks: u8,
) {
  files = numbered_files(wanted.map(((audience, size)) => (audience, Size(size))))
  size = Int(blocks) * 4096
  card = plan(files, size) catch :card_too_small(needed) {
    expect needed > size and plan(files, needed).layout.size == needed
    return
  }

  expect card.layout.size == size and plan(files.reversed(), size) == card
}

test "the player's names don't depend on the files' bytes, or on the tablet's own files" (
  takes: List<(u16, u8)>,
  photos: List<u8>,
) {
  recorded = List.filled_by(
    takes.size,
    i => scanned("Owls/dawn song {i}.wav", :both, takes[i].0, takes[i].1),
  )
  silent = recorded.map(each => scanned(each.path, :both, 0))
  others = List.filled_by(photos.size, i => scanned("Owls/Dawn Song {i}.wav", :tablet, photos[i]))
  expect plan(recorded + others, none).player.volume.paths()
    == plan(silent, none).player.volume.paths()
}
