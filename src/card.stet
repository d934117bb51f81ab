// Plans a whole card from a list of files, without reading or writing anything.
part proofs/card

import ./contents { Fingerprint, Merged, Scanned }
import ./device { Device, max_entries }
import ./directory { Entry, SourceFile }
import ./heron
import ./layout { CardSize, Item, Layout, Offset }
import ./names_file { NamesFile }
import ./unit_map
import ./volume { File, Record, Volume }
import ./wren

// What one device sees. Each entry became the record at the same position.
pub data View { entries: List<Entry>, volume: Volume }

pub type Card {
  pub readonly merged: Merged,
  pub readonly layout: Layout,
  pub readonly player: View,
  pub readonly tablet: View,
}
  claim stores_once(@layout, @merged.contents)
  claim shows(@player, :player, @merged.contents, @layout)
  claim shows(@tablet, :tablet, @merged.contents, @layout)
  claim has_tables(@layout, @player.volume, @tablet.volume)

// Whether the layout has room for each device's tables, just where that device reads them.
pub spec fn has_tables(placed: Layout, player: Volume, tablet: Volume) -> Bool {
  (regions, last) = (placed.regions, placed.regions.size - 1)
  last >= 2
    and (regions[0].item.purpose is :player_tables and regions[0].start == 0)
    and regions[0].item.size == wren.size_of(player)
    and regions[last - 1].item.purpose is :tablet_tables
    and regions[last - 1].item.size == heron.size_of(tablet)
    and regions[last - 1].start == heron.tables_start(tablet.card_size, regions[last - 1].item.size)
    and (regions[last].item.purpose is :tablet_label
      and regions[last].item.size == layout.label_size)
    and regions[last].start == heron.label_start(tablet.card_size)
}

// Whether each content has one region of its size, or none if it's empty, and no two are the same.
pub spec fn stores_once(placed: Layout, stored: [Scanned]) -> Bool {
  (every j in 0..stored.size {
    every i in 0..j { stored[i].fingerprint != stored[j].fingerprint }
  })
    and (every region in placed.regions {
      if region.item.purpose is :content(at) {
        at < stored.size and region.item == item_of(at, stored[at])
      }
    })
    and every at, content in stored {
      placed.places_of(item_of(at, content)) == if content.fingerprint.size > 0 { 1 } else { 0 }
    }
}

// Whether the device's tables have this layout's map, and a record for each entry.
pub spec fn shows(view: View, device: Device, stored: [Scanned], placed: Layout) -> Bool {
  seen = view.volume
  seen.device == device
    and seen.card_size == placed.size
    and seen.map == unit_map.of(device, placed)
    and seen.records.size == view.entries.size
    and every i, entry in view.entries {
      record = seen.records[i]
      record.parent == entry.parent and record.name == entry.name and match entry.content {
        none => record.file is none
        some(at) => record.file is some(file)
          and at < stored.size
          and points_to(file, device, at, stored[at].fingerprint, placed)
      }
    }
}

// Whether the file is this content's region, in units that the device owns.
pub spec fn points_to(
  file: File,
  device: Device,
  content: Size,
  bytes: Fingerprint,
  placed: Layout,
) -> Bool {
  file.size == bytes.size
    and (device is :player or file.checksum == bytes.checksum)
    and (file.size == 0 or any region in placed.regions {
      region.item.purpose == :content(content)
        and region.start == file.start
        and region.item.size == file.size
        and region.item.audience.includes(device)
    })
}

// Whether each of the player's entries is in its own folder, under the name that the file gives it.
pub spec fn follows(entries: [Entry], file: NamesFile) -> Bool {
  entries.size >= 1 and entries[0].source == "" and every i in 1..entries.size {
    directory.is_in_its_folder(:player, entries, i)
      and file.chosen.get(entries[i].tree_path()) == entries[i].name
  }
}

pub type Refusal =
  | file_too_large(Text)
  | too_many_entries(Device, count: Size)
  | unnamed(count: Size, first: Text)
  | tree_too_large
  | card_too_small(Offset)

Refusal is Shown {
  fn text(self) -> Text {
    match self {
      :file_too_large(path) =>
        "{path}: the player's files have to be under 4 GiB (use --tablet-only)"
      :too_many_entries(device, count) =>
        "the {device} would have {count.with_commas()} entries (files and folders), "
          + "and the limit is {max_entries.with_commas()}"
      :unnamed(count, first) =>
        "the names file has no line for {count.with_commas()} of the player's entries, "
          + "starting with {first} (run `twocard names`)"
      :tree_too_large => "the files don't fit on the largest card, which is 2 TiB"
      :card_too_small(size) => "the files don't fit on a card of that size (--size {size} would do)"
    }
  }
}

// With no `size`, the card is just large enough for its layout. With no `names_file`, the
// player's names come from the rules, as the tablet's always do.
pub fn plan(take files: List<Scanned>, size: CardSize?, names_file: NamesFile? = none) -> Card
    fails Refusal uses nothing {
  // Each device has one entry for each file that's meant for it, and none for any other.
  claim if succeeds {
    every device: Device {
      every path: Text {
        directory.files_at(result.view(device).entries, path)
          == (old files).count(file => file.audience.includes(device) and file.path == path)
      }
    }
  }

  // The entry's content has that file's bytes. Card's claims lead from there to its region.
  claim if succeeds {
    every device: Device {
      every entry in result.view(device).entries {
        if entry.content is some(at) {
          any file in old files {
            file.path == entry.source
              and result.merged.contents.get(at)?.fingerprint == file.fingerprint
          }
        }
      }
    }
  }

  // The names depend on nothing but the files, taken in the order of their paths, and for the
  // player the names file.
  claim if succeeds {
    every device: Device {
      result.view(device).entries
        == entries_for(device, contents.merge(by_path(old files)).files, names_file)
    }
  }

  // With a names file, each of the player's entries has the name on its line.
  claim if succeeds and names_file is some(file) { follows(result.player.entries, file) }

  claim if succeeds and size is some(wanted) { result.layout.size == wanted }

  // A refusal has its reason.
  claim fails :file_too_large(_)
    == (old files).any(file => file.audience.includes(:player) and file.fingerprint.size >= 1 << 32)
  claim if fails :card_too_small(needed) { size is some(wanted) and needed > wanted }
  claim if fails :too_many_entries(device, count) {
    count == entries_for(device, contents.merge(by_path(old files)).files, names_file).size - 1
      and count > 250_000
  }

  claim if fails :unnamed(count, _) {
    player_entries = entries_for(:player, contents.merge(by_path(old files)).files, names_file)
    names_file is some(file)
      and count == player_entries[1..].count(entry => not file.chosen.has(entry.tree_path()))
      and count > 0
  }

  for file in files {
    if file.audience.includes(:player) and file.fingerprint.size > volume.max_player_file_size {
      fail :file_too_large(file.path)
    }
  }

  in_order = by_path(files)
  merged = contents.merge(in_order)

  // Each listed file is one of those given, and points to its bytes. This shortens a long search.
  prove every listed in merged.files {
    any file in old files {
      file.path == listed.path
        and merged.contents.get(listed.content)?.fingerprint == file.fingerprint
    }
  }

  player = entries_for(:player, merged.files, names_file)
  tablet = entries_for(:tablet, merged.files, names_file)

  // The root doesn't count.
  if player.size - 1 > max_entries { fail :too_many_entries(:player, player.size - 1) }
  if tablet.size - 1 > max_entries { fail :too_many_entries(:tablet, tablet.size - 1) }

  if names_file is some(file) {
    // The root needs no line.
    unnamed = file
      .unnamed(player[1..], entry => entry.tree_path())
      .map(entry => entry.tree_path().spelled())
    if unnamed.min() is some(first) { fail :unnamed(unnamed.size, first) }
  }

  tablet_records = tablet.sum(entry => heron.record_size(entry.name, entry.content is not none))
  items = items_of(merged.contents)
  placed = layout.plan(items, size else 0, (device, card_size) => match device {
    :player => wren.tables_size(card_size, player.size)
    :tablet => heron.tables_size(card_size, tablet_records)
  }) catch layout.TooLarge(_) {
    fail Refusal.tree_too_large
  }

  // Each content that has bytes is one item, and the layout gives each item one place.
  proof items_are_stored_once(
    merged.contents,
    items,
    placed,
    wren.tables_size(placed.size, player.size),
    heron.tables_size(placed.size, tablet_records),
  )
  prove every device: Device {
    every path: Text {
      directory.meant_at(merged.files, device, path)
        == in_order.count(file => file.audience.includes(device) and file.path == path)
    }
  }

  if size is some(wanted) and placed.size > wanted { fail :card_too_small(placed.size) }

  (player_view, tablet_view) = (
    view_of(:player, player, merged.contents, placed),
    view_of(:tablet, tablet, merged.contents, placed),
  )
  prove tablet_view.volume.records.sum(
    record => heron.record_size(record.name, record.file is not none)
  ) == tablet_records
  Card { merged, layout: placed, player: player_view, tablet: tablet_view }
}

pub fn Card.view(self, device: Device) -> read View {
  if device is :player { @player } else { @tablet }
}

fn entries_for(device: Device, files: [SourceFile], names_file: NamesFile?) -> List<Entry> {
  // A names file only changes what the player sees.
  claim if device is :tablet or names_file is none { result == directory.plan(device, files) }

  if device is :player and names_file is some(file) {
    directory.plan(device, files, file.chosen)
  } else {
    directory.plan(device, files)
  }
}

fn by_path(take files: List<Scanned>) -> List<Scanned> {
  claim is_permutation(result, old files)
  claim every i in 1..result.size { result[i - 1].path <= result[i].path }

  files.sort_by(file => file.path[..])
  files
}

// An empty file needs no place.
fn items_of(stored: [Scanned]) -> List<Item> {
  claim every item: Item {
    result.count_of(item) == if is_item_of(item, stored) { 1 } else { 0 }
  }

  var items = List<Item>()
  for at, content in stored {
    if content.fingerprint.size > 0 { items.push(item_of(at, content)) }
  }

  items
}

fn item_of(at: Size, content: Scanned) -> Item {
  Item { purpose: :content(at), audience: content.audience, size: content.fingerprint.size }
}

fn view_of(device: Device, take entries: List<Entry>, stored: [Scanned], placed: Layout) -> View {
  proved require stores_once(placed, stored)
  proved require every entry in entries {
    if entry.content is some(at) { at < stored.size and stored[at].audience.includes(device) }
  }

  claim result.entries == old entries and shows(result, device, stored, placed)

  var starts = List<Offset>.filled(stored.size, 0)
  for done, region in placed.regions {
    invariant every earlier in placed.regions[..done] {
      if earlier.item.purpose is :content(at) {
        any found in placed.regions {
          found.item.purpose == :content(at) and found.start == starts[at]
        }
      }
    }

    if region.item.purpose is :content(at) { starts[at] = region.start }
  }

  prove every at, content in stored {
    content.fingerprint.size == 0
      or any region in placed.regions { region.item == item_of(at, content) }
  }

  records = entries.map(entry => Record {
    parent: entry.parent,
    name: entry.name,
    file: entry.content.map(at => File {
      start: starts[at],
      size: stored[at].fingerprint.size,
      checksum: if device is :tablet { stored[at].fingerprint.checksum } else { none },
    }),
  })

  seen = Volume(device, placed.size, unit_map.of(device, placed), records) catch damage {
    panic("planned a volume in which {damage.message}")
  }

  View { entries, volume: seen }
}
