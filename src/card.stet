// Plans a whole card from a list of files, without reading or writing anything.
import ./contents { Merged, Scanned }
import ./device { Device }
import ./directory { Entry }
import ./heron
import ./layout { CardSize, Item, Layout, Offset }
import ./unit_map
import ./volume { File, Record, Volume }
import ./wren

// What one device sees. Each entry became the record at the same position.
pub data View { entries: List<Entry>, volume: Volume }

pub data Card { merged: Merged, layout: Layout, player: View, tablet: View }

pub type Refusal = file_too_large(Text) | tree_too_large | card_too_small(Offset)

Refusal is Shown {
  fn text(self) -> Text {
    match self {
      :file_too_large(path) =>
        "{path}: the player's files have to be under 4 GiB (use --tablet-only)"
      :tree_too_large => "the files don't fit on the largest card, which is 2 TiB"
      :card_too_small(size) => "the files don't fit on a card of that size (--size {size} would do)"
    }
  }
}

// With no `size`, the card is just large enough for its layout.
pub fn plan(take files: List<Scanned>, size: CardSize?) -> Card fails Refusal uses nothing {
  for file in files {
    if file.audience.includes(:player) and file.fingerprint.size > volume.max_player_file_size {
      fail :file_too_large(file.path)
    }
  }

  files.sort_by(file => file.path[..])
  merged = contents.merge(files)
  player = directory.plan(:player, merged.files)
  tablet = directory.plan(:tablet, merged.files)

  tablet_records = tablet.sum(entry => heron.record_size(entry.name, entry.content is not none))
  placed = layout.plan(items_of(merged.contents), size else 0, (device, card_size) => match device {
    :player => wren.tables_size(card_size, player.size)
    :tablet => heron.tables_size(card_size, tablet_records)
  }) catch layout.TooLarge(_) {
    fail Refusal.tree_too_large
  }

  if size is some(wanted) and placed.size > wanted { fail :card_too_small(placed.size) }
  Card {
    player: view_of(:player, player, merged.contents, placed),
    tablet: view_of(:tablet, tablet, merged.contents, placed),
    merged,
    layout: placed,
  }
}

pub fn Card.view(self, device: Device) -> read View {
  if device is :player { @player } else { @tablet }
}

// An empty file needs no place.
fn items_of(stored: [Scanned]) -> List<Item> {
  var items = List<Item>()
  for at, content in stored {
    size = content.fingerprint.size
    if size > 0 {
      items.push(Item { purpose: :content(at), audience: content.audience, size })
    }
  }

  items
}

fn view_of(device: Device, take entries: List<Entry>, stored: [Scanned], placed: Layout) -> View {
  var starts = List<Offset>.filled(stored.size, 0)
  for region in placed.regions {
    if region.item.purpose is :content(at) { starts[at] = region.start }
  }

  records = entries.map(entry => Record {
    parent: entry.parent,
    name: entry.name,
    file: entry.content.map(at => File {
      start: starts[at],
      size: stored[at].fingerprint.size,
      checksum: if device is :tablet { stored[at].fingerprint.checksum } else { none },
    }),
  })

  seen = Volume(device, placed.size, unit_map.of(device, placed), records) catch damage {
    panic("planned a volume in which {damage.message}")
  }

  View { entries, volume: seen }
}
