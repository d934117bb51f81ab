// What follows from a Card's claims, in terms of the two devices' tables alone.
part of card

// A tree gets the same names in whatever order it's listed, and on a card of any size.
pub proof fn names_are_repeatable(
  files: List<Scanned>,
  relisted: List<Scanned>,
  size: CardSize?,
  other_size: CardSize?,
  names_file: NamesFile?,
  device: Device,
) {
  require is_permutation(files, relisted), files.all_distinct(file => file.path)
  claim if plan(files, size, names_file) returns card
      and plan(relisted, other_size, names_file) returns again {
    card.view(device).entries == again.view(device).entries
  }

  have_one_order(files, relisted)
}

proof fn have_one_order(files: List<Scanned>, relisted: List<Scanned>) {
  require is_permutation(files, relisted), files.all_distinct(file => file.path)
  claim if by_path(files) returns a and by_path(relisted) returns b { a == b }

  if by_path(files) returns a and by_path(relisted) returns b {
    // No two paths are the same, so there's only one sorted order.
    permutation_distinct(b, files, file => file.path)
    permutation_sorted(a, b, (x, y) => x.path < y.path)
  }
}

// So long as a names file keeps its lines, a path on the player leads to the same path in the tree
// on every card that's built with it, whatever the trees are.
pub proof fn paths_keep_their_meaning(
  files: List<Scanned>,
  size: CardSize?,
  names_file: NamesFile,
  later_files: List<Scanned>,
  later_size: CardSize?,
  later_names_file: NamesFile,
  i: Size,
  j: Size,
) {
  require every path, name in names_file.chosen { later_names_file.chosen.get(path) == name }
  claim if plan(files, size, names_file) returns card
      and plan(later_files, later_size, later_names_file) returns later
      and have_one_path(card.player.volume.records, i, later.player.volume.records, j) {
    card.player.entries[i].tree_path() == later.player.entries[j].tree_path()
  }

  if plan(files, size, names_file) returns card
      and plan(later_files, later_size, later_names_file) returns later
      and have_one_path(card.player.volume.records, i, later.player.volume.records, j) {
    have_one_source(card, i, later, j, later_names_file)
  }
}

// Whether two records are reached from their roots by the same names.
spec fn have_one_path(first: [Record], i: Int, second: [Record], j: Int) -> Bool {
  claim if result { 0 <= i < first.size and 0 <= j < second.size }
  decreases max(i, 0)

  if not (0 <= i < first.size and 0 <= j < second.size) { return false }
  if i == 0 or j == 0 { return i == j }
  first[i].name == second[j].name
    and first[i].parent < i
    and have_one_path(first, first[i].parent, second, second[j].parent)
}

// The two folders are the same one of the tree's, and the file gives a name only once in that.
proof fn have_one_source(card: Card, i: Size, later: Card, j: Size, file: NamesFile) {
  require follows(card.player.entries, file), follows(later.player.entries, file)
  require have_one_path(card.player.volume.records, i, later.player.volume.records, j)
  claim card.player.entries[i].tree_path() == later.player.entries[j].tree_path()
  decreases i

  if i > 0 {
    have_one_source(
      card,
      card.player.entries[i].parent,
      later,
      later.player.entries[j].parent,
      file,
    )
  }
}

// A file is in units that its device owns and that the other one reserves, so neither writes over
// it.
pub proof fn files_are_protected(card: Card, device: Device, file: File) {
  require has_file(card.view(device), file)
  claim every byte in file.start..file.start + file.size {
    card.view(device).volume.map.own.has(byte / device.unit_size)
      and card.view(device.other()).volume.map.reserved.has(byte / device.other().unit_size)
  }
}

// No file shares a byte with the tables that either device reads.
pub proof fn files_avoid_tables(card: Card, device: Device, file: File) {
  require has_file(card.view(device), file), file.size > 0
  claim file.start >= wren.size_of(card.player.volume)
  claim file.start + file.size
    <= heron.tables_start(card.layout.size, heron.size_of(card.tablet.volume))
}

// Two files with the same bytes are in the same place, and two with different bytes don't overlap,
// whichever devices they're for.
pub proof fn files_share_or_are_apart(card: Card, device: Device, i: Size, other: Device, j: Size) {
  spec (mine, theirs) = (card.view(device), card.view(other))
  claim if mine.entries.get(i)?.content is some(a)
      and theirs.entries.get(j)?.content is some(b)
      and mine.volume.records[i].file is some(first)
      and theirs.volume.records[j].file is some(second) {
    if card.merged.contents[a].fingerprint == card.merged.contents[b].fingerprint {
      first.start == second.start and first.size == second.size
    } else {
      first.start + first.size <= second.start or second.start + second.size <= first.start
    }
  }

  prove every y in 0..card.layout.regions.size {
    every x in 0..y {
      card.layout.regions[x].item.purpose is not :content(_)
        or card.layout.regions[x].item.purpose != card.layout.regions[y].item.purpose
    }
  } by {
    has_one_region(card.layout, card.merged.contents, x, y)
  }

  if mine.entries.get(i)?.content is some(a)
      and theirs.entries.get(j)?.content is some(b)
      and mine.volume.records[i].file is some(first)
      and theirs.volume.records[j].file is some(second) {
    prove i > 0 and j > 0
    prove volume.is_sound_at(device, card.layout.size, mine.volume.records, i)
    prove volume.is_sound_at(other, card.layout.size, theirs.volume.records, j)
    prove (first.size == 0) == (first.start == 0) and (second.size == 0) == (second.start == 0)
    prove points_to(first, device, a, card.merged.contents[a].fingerprint, card.layout)
    prove points_to(second, other, b, card.merged.contents[b].fingerprint, card.layout)
    prove (card.merged.contents[a].fingerprint == card.merged.contents[b].fingerprint) == (a == b)
  }
}

proof fn has_one_region(placed: Layout, stored: [Scanned], i: Int, j: Int) {
  require stores_once(placed, stored), 0 <= i < j < placed.regions.size
  claim placed.regions[i].item.purpose is not :content(_)
    or placed.regions[i].item.purpose != placed.regions[j].item.purpose
}

spec fn has_file(view: View, file: File) -> Bool {
  any record in view.volume.records { record.file == file }
}

spec fn is_item_of(item: Item, stored: [Scanned]) -> Bool {
  item.purpose is :content(at)
    and at < stored.size
    and item.size > 0
    and item == item_of(at, stored[at])
}

proof fn items_are_stored_once(
  stored: [Scanned],
  items: [Item],
  placed: Layout,
  player_tables: Size,
  tablet_tables: Size,
) {
  require every j in 0..stored.size {
    every i in 0..j { stored[i].fingerprint != stored[j].fingerprint }
  }

  require every item: Item {
    items.count_of(item) == if is_item_of(item, stored) { 1 } else { 0 }
  }

  require placed.is_card_of(items, player_tables, tablet_tables)
  claim stores_once(placed, stored)
}
