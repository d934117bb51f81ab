// Decides where everything goes on the card.
//
//   | player's tables | shared files | player's files | tablet's files | free | tablet's tables | label |
//
// A shared file can only start every 12 KiB, so the gaps between those are filled with small files
// that only one device needs.
import ./device { Audience, Device }

pub const max_card_size = 1 << 41  // 2 TiB, as for an SDXC card

pub type Offset = Int where 0 <= it <= max_card_size
pub type CardSize = Offset where it % Device.tablet.unit_size == 0

pub type Purpose = player_tables | tablet_tables | tablet_label | content(Size)

// Something that needs a place.
pub data Item { purpose: Purpose, audience: Audience, size: Size }

pub data Region { item: Item, start: Offset }

// Everything together is larger than any card.
pub type TooLarge {}

// The bytes that one of the item's devices gives it, which are a whole number of its units.
pub fn Item.size_on(self, device: Device) -> Int {
  claim result % device.unit_size == 0 and @size <= result < @size + device.unit_size

  @size.round_up(device.unit_size)
}

// The bytes that nothing else may use. A device owns the whole of a file's last unit.
pub fn Item.footprint(self) -> Int {
  claim result >= @size
  claim every device: Device {
    if @audience.includes(device) { result >= @size_on(device) }
  }

  match @audience {
    :player => @size_on(:player)
    :tablet => @size_on(:tablet)
    :both => max(@size_on(:player), @size_on(:tablet))
  }
}

pub fn Region.end(self) -> Int { @start + @item.footprint() }

pub type Layout { pub readonly regions: List<Region> = [], pub readonly size: Offset = 0 }
  // Everything is on the card, and starts where each of its devices can address it.
  claim every region in @regions { region.end() <= @size }
  claim every region in @regions {
    every device: Device {
      if region.item.audience.includes(device) { region.start % device.unit_size == 0 }
    }
  }

  // Nothing overlaps.
  claim every i in 0..@regions.size {
    every j in 0..i { @regions[j].end() <= @regions[i].start }
  }

// Returns none if any of the regions overlap, or are misaligned.
pub fn Layout.of(take regions: List<Region>) -> Layout? {
  regions.sort_by_int(region => region.start)
  var layout = Layout {}
  for region in regions {
    if region.start < layout.size or region.start % region.item.audience.alignment != 0 {
      return none
    }

    layout.place(region.item, not_before: region.start) catch TooLarge(_) { return none }
  }

  layout
}

// Lays out a card of at least `min_size` bytes, and makes it larger if it has to. `tables_size`
// gives the bytes that a device's tables take on a card of some size.
pub fn plan(
  contents: [Item],
  min_size: CardSize,
  tables_size: fn(Device, CardSize) -> Size,
) -> Layout {
  claim if succeeds { result.size >= min_size }

  // A larger card needs larger maps, which may need a larger card. That settles in a few rounds.
  var card_size = min_size
  loop {
    layout =
      arrange(contents, card_size, tables_size(:player, card_size), tables_size(:tablet, card_size))
    if layout.size == card_size { return layout }
    card_size = layout.size
  }
}

// The result is larger than `card_size` if that's too small.
fn arrange(
  contents: [Item],
  card_size: CardSize,
  player_tables: Size,
  tablet_tables: Size,
) -> Layout {
  claim if succeeds { result.size >= card_size }

  var layout = Layout {}, fillers = Fillers {}, large = List<Item>()
  for item in contents {
    if item.audience is :both { continue }
    if item.footprint() < Audience.both.alignment { fillers.add(item) } else { large.push(item) }
  }

  layout.place(Item { purpose: :player_tables, audience: :player, size: player_tables })
  for item in contents {
    if item.audience is not :both { continue }
    while fillers.take_best(layout.size) is some(filler) { layout.place(filler) }
    layout.place(item)
  }

  rest = large + fillers.remaining()
  for audience in [Audience.player, Audience.tablet] {
    for item in rest {
      if item.audience == audience { layout.place(item) }
    }
  }

  tables = Item { purpose: :tablet_tables, audience: :tablet, size: tablet_tables }
  label = Item { purpose: :tablet_label, audience: :tablet, size: label_size }
  layout.place(tables, not_before: card_size - label.footprint() - tables.footprint())
  layout.place(label)
  layout
}

pub const label_size = 32  // The tablet's label is at the start of the card's last block.

// Puts the item at the first place that suits it, after everything that's already placed.
fn Layout.place(edit self, item: Item, not_before: Int = 0) {
  claim if succeeds { @size >= max(old @size, not_before) + item.footprint() }

  start = max(@size, not_before).round_up(item.audience.alignment)
  end = Offset.of(start + item.footprint()) else fail TooLarge {}
  @regions.push(Region { item, start })
  @size = end
}

// Items that are small enough for a gap, in a pile for each footprint. There are only five of
// those (one to three clusters, and one or two blocks), so finding the best takes constant time.
type Fillers { by_footprint: Map<Int, Deque<Item>> = Map() }

fn Fillers.add(edit self, item: Item) {
  @by_footprint.get_or_insert(item.footprint(), Deque()).push_back(item)
}

// Removes the largest item that fits between `at` and the next place for a shared file.
fn Fillers.take_best(edit self, at: Offset) -> Item? {
  gap_end = at.round_up(Audience.both.alignment)
  var best = 0
  for footprint, pile in @by_footprint {
    item = pile.first() else continue
    if at.round_up(item.audience.alignment) + footprint <= gap_end { best = max(best, footprint) }
  }

  edit pile = @by_footprint.get(best) else return none
  pile.pop_front()
}

fn Fillers.remaining(self) -> List<Item> {
  var items = List<Item>()
  for _, pile in @by_footprint {
    for item in pile { items.push(item) }
  }

  items
}
