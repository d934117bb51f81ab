// Decides where everything goes on the card.
//
//   | player's tables | shared files | player's files | tablet's files | free | tablet's tables | label |
//
// A shared file can only start every 12 KiB, so the gaps between those are filled with small files
// that only one device needs.
import ./device { Audience, Device }

pub const max_card_size = 1 << 41  // 2 TiB, as for an SDXC card

pub type Offset = Int where 0 <= it <= max_card_size
pub type CardSize = Offset where it % Device.tablet.unit_size == 0

pub type Purpose = player_tables | tablet_tables | tablet_label | content(Size)

// Something that needs a place.
pub data Item { purpose: Purpose, audience: Audience, size: Size }

pub data Region { item: Item, start: Offset }

// Everything together is larger than any card.
pub type TooLarge {}

// The bytes that one of the item's devices gives it, which are a whole number of its units.
pub fn Item.size_on(self, device: Device) -> Int {
  claim result % device.unit_size == 0 and @size <= result < @size + device.unit_size

  @size.round_up(device.unit_size)
}

// The bytes that nothing else may use. A device owns the whole of a file's last unit.
pub fn Item.footprint(self) -> Int {
  claim result >= @size
  claim every device: Device {
    if @audience.includes(device) { result >= @size_on(device) }
  }

  match @audience {
    :player => @size_on(:player)
    :tablet => @size_on(:tablet)
    :both => max(@size_on(:player), @size_on(:tablet))
  }
}

pub fn Region.end(self) -> Int { @start + @item.footprint() }

pub type Layout { pub readonly regions: List<Region> = [], pub readonly size: Offset = 0 }
  // Everything is on the card, and starts where each of its devices can address it.
  claim every region in @regions { region.end() <= @size }
  claim every region in @regions {
    every device: Device {
      if region.item.audience.includes(device) { region.start % device.unit_size == 0 }
    }
  }

  // Nothing overlaps.
  claim every i in 0..@regions.size {
    every j in 0..i { @regions[j].end() <= @regions[i].start }
  }

// How many regions this item has.
pub spec fn Layout.places_of(self, item: Item) -> Int {
  @regions.count(region => region.item == item)
}

// Whether each of the contents has one region, and the only others are the tables of these sizes
// and the label, each where its device looks for it.
pub spec fn Layout.is_card_of(
  self,
  contents: [Item],
  player_tables: Size,
  tablet_tables: Size,
) -> Bool {
  front = Item { purpose: :player_tables, audience: :player, size: player_tables }
  back = Item { purpose: :tablet_tables, audience: :tablet, size: tablet_tables }
  label = Item { purpose: :tablet_label, audience: :tablet, size: label_size }
  last = @regions.size - 1
  block_size = Device.tablet.unit_size

  last >= 2
    and @size % block_size == 0
    and (@regions[0].item == front and @regions[0].start == 0)
    and (@regions[last].item == label and @regions[last].start == @size - block_size)
    and (@regions[last - 1].item == back and @regions[last - 1].end() == @regions[last].start)
    and every item: Item {
      @places_of(item) == contents.count_of(item) + [front, back, label].count_of(item)
    }
}

// Returns none if any of the regions overlap, or are misaligned.
pub fn Layout.of(take regions: List<Region>) -> Layout? {
  claim if result is some(made) { is_permutation(made.regions, old regions) }

  regions.sort_by_int(region => region.start)
  var layout = Layout {}
  for at, region in regions {
    invariant layout.regions == regions[..at]

    if region.start < layout.size or region.start % region.item.audience.alignment != 0 {
      return none
    }

    layout.place(region.item, not_before: region.start) catch TooLarge(_) { return none }
  }

  layout
}

// Lays out a card of at least `min_size` bytes, and makes it larger if it has to. `tables_size`
// gives the bytes that a device's tables take on a card of some size.
pub fn plan(
  contents: [Item],
  min_size: CardSize,
  tables_size: fn(Device, CardSize) -> Size,
) -> Layout {
  claim if succeeds { result.size >= min_size }
  claim if succeeds {
    result.is_card_of(
      contents,
      tables_size(:player, result.size),
      tables_size(:tablet, result.size),
    )
  }

  // A larger card needs larger maps, which may need a larger card. That settles in a few rounds.
  var card_size = min_size
  loop {
    layout =
      arrange(contents, card_size, tables_size(:player, card_size), tables_size(:tablet, card_size))
    if layout.size == card_size { return layout }
    card_size = layout.size
  }
}

// The result is larger than `card_size` if that's too small.
fn arrange(
  contents: [Item],
  card_size: CardSize,
  player_tables: Size,
  tablet_tables: Size,
) -> Layout {
  claim if succeeds { result.size >= card_size }
  claim if succeeds { result.is_card_of(contents, player_tables, tablet_tables) }

  var layout = Layout {}, fillers = Fillers {}, large = List<Item>()
  for at, item in contents {
    invariant every each: Item {
      fillers.count_of(each) + large.count_of(each)
        == if each.audience is :both { 0 } else { contents[..at].count_of(each) }
    }

    if item.audience is :both { continue }
    if item.footprint() < Audience.both.alignment { fillers.add(item) } else { large.push(item) }
  }

  front = Item { purpose: :player_tables, audience: :player, size: player_tables }
  layout.place(front)
  for at, item in contents {
    invariant layout.regions.first() == Region { item: front, start: 0 }
    invariant every each: Item {
      if each.audience is :both { fillers.count_of(each) == 0 }
    }

    invariant every each: Item {
      layout.places_of(each) + fillers.count_of(each) + large.count_of(each)
        == [front].count_of(each)
          + if each.audience is :both {
            contents[..at].count_of(each)
          } else {
            contents.count_of(each)
          }
    }

    if item.audience is not :both { continue }
    layout.fill_gap(edit fillers)
    layout.place(item)
  }

  rest = large + fillers.remaining()
  layout.place_all(rest, :player)
  layout.place_all(rest, :tablet)

  tables = Item { purpose: :tablet_tables, audience: :tablet, size: tablet_tables }
  label = Item { purpose: :tablet_label, audience: :tablet, size: label_size }
  layout.place(tables, not_before: card_size - label.footprint() - tables.footprint())

  // The tables end on a block, so the label follows them with no gap, and its block ends the card.
  spec before = layout
  prove layout.size % 4096 == 0
  prove layout.regions[layout.regions.size - 1].item == tables
    and layout.regions[layout.regions.size - 1].end() == layout.size
  layout.place(label)
  prove layout.regions == before.regions + [Region { item: label, start: before.size }]
  prove layout.size == before.size + 4096
  layout
}

pub const label_size = 32  // The tablet's label is at the start of the card's last block.

// Puts the item at the first place that suits it, after everything that's already placed.
fn Layout.place(edit self, item: Item, not_before: Int = 0) {
  claim if succeeds { @size >= max(old @size, not_before) + item.footprint() }
  claim (old @regions).is_prefix_of(@regions)
  claim if succeeds {
    every each: Item {
      @places_of(each) == (old self).places_of(each) + [item].count_of(each)
    }
  }

  start = max(@size, not_before).round_up(item.audience.alignment)
  end = Offset.of(start + item.footprint()) else fail TooLarge {}
  @regions.push(Region { item, start })
  @size = end
}

// Places as many of the fillers as fit before the next place for a shared file.
fn Layout.fill_gap(edit self, edit fillers: Fillers) {
  claim (old @regions).is_prefix_of(@regions)
  claim every each: Item { fillers.count_of(each) <= (old fillers).count_of(each) }
  claim if succeeds {
    every each: Item {
      @places_of(each) + fillers.count_of(each)
        == (old self).places_of(each) + (old fillers).count_of(each)
    }
  }

  while fillers.take_best(@size) is some(filler) { @place(filler) }
}

// Places those of the items that have this audience.
fn Layout.place_all(edit self, items: [Item], audience: Audience) {
  claim (old @regions).is_prefix_of(@regions)
  claim if succeeds {
    every each: Item {
      @places_of(each)
        == (old self).places_of(each)
          + if each.audience == audience { items.count_of(each) } else { 0 }
    }
  }

  for item in items {
    if item.audience == audience { @place(item) }
  }
}

// Items that are small enough for a gap, in a pile for each footprint. There are only five of
// those (one to three clusters, and one or two blocks), so finding the best takes constant time.
type Fillers { by_footprint: Map<Int, Deque<Item>> = Map() }

spec fn Fillers.count_of(self, item: Item) -> Int {
  claim result >= 0

  @by_footprint.values().sum(pile => pile.items().count_of(item))
}

fn Fillers.add(edit self, item: Item) {
  claim every each: Item {
    @count_of(each) == (old self).count_of(each) + [item].count_of(each)
  }

  @by_footprint.get_or_insert(item.footprint(), Deque()).push_back(item)
}

// Removes the largest item that fits between `at` and the next place for a shared file.
fn Fillers.take_best(edit self, at: Offset) -> Item? {
  claim every each: Item {
    @count_of(each) == (old self).count_of(each) - if result == each { 1 } else { 0 }
  }

  gap_end = at.round_up(Audience.both.alignment)
  var best = 0
  for footprint, pile in @by_footprint {
    item = pile.first() else continue
    if at.round_up(item.audience.alignment) + footprint <= gap_end { best = max(best, footprint) }
  }

  edit pile = @by_footprint.get(best) else return none
  pile.pop_front()
}

fn Fillers.remaining(self) -> List<Item> {
  claim every each: Item { result.count_of(each) == @count_of(each) }

  piles = @by_footprint.values()
  var items = List<Item>()
  for at, pile in piles {
    invariant every each: Item {
      items.count_of(each) == piles[..at].sum(done => done.items().count_of(each))
    }

    items.append(pile.into_list())
  }

  items
}
