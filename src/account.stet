// Says what each byte of the card is for. The card is written from these pieces, and the report is
// added up from them, so the two can't disagree.
import ./layout { Item, Layout, Purpose }

pub table Use   | label: Str              | is_padding: Bool = false {
  shared_files  | "files for both"
  player_files  | "files for the player only"
  tablet_files  | "files for the tablet only"
  player_tables | "player's tables"
  tablet_tables | "tablet's tables and label"
  file_slack    | "padding after files"   | true
  table_slack   | "padding after tables"  | true
  gap           | "padding for alignment" | true
  free          | "free"
}

// `holds` is none for padding and free space, which are zeros.
pub data Piece { start: Size, size: Size, use: Use, holds: Purpose? = none }

// Divides the card into pieces, in order.
pub fn pieces(layout: Layout) -> List<Piece> {
  // Each byte is in exactly one piece.
  claim covers(result, layout.size)
  claim result.sum(piece => piece.size) == layout.size

  var account = Account {}
  for region in layout.regions {
    item = region.item
    account.add_until(account.end.round_up(item.audience.alignment), :gap)
    account.add_until(region.start, :free)
    account.add_until(region.start + item.size, use_of(item), holds: item.purpose)
    account.add_until(
      region.end(),
      if item.purpose is :content(_) { :file_slack } else { :table_slack },
    )
  }

  account.add_until(layout.size, :free)
  account.pieces
}

pub fn total(pieces: [Piece], use: Use) -> Int {
  pieces.sum(piece => if piece.use == use { piece.size } else { 0 })
}

// Whether the pieces run from 0 to `end`, each starting where the one before it stops.
spec fn covers(pieces: [Piece], end: Int) -> Bool {
  end == end_of_first(pieces, pieces.size)
    and every i in 0..pieces.size { pieces[i].start == end_of_first(pieces, i) }
}

spec fn end_of_first(pieces: [Piece], count: Int) -> Int {
  if 0 < count <= pieces.size { pieces[count - 1].start + pieces[count - 1].size } else { 0 }
}

type Account { pieces: List<Piece> = [], end: Size = 0 }
  claim covers(@pieces, @end)
  claim @pieces.sum(piece => piece.size) == @end

fn Account.add_until(edit self, end: Size, use: Use, holds: Purpose? = none) {
  require end >= @end
  claim @end == end

  if end > @end {
    @pieces.push(Piece { start: @end, size: end - @end, use, holds })
  }

  @end = end
}

fn use_of(item: Item) -> Use {
  match item.purpose {
    :player_tables => :player_tables
    :tablet_tables | :tablet_label => :tablet_tables
    :content(_) => match item.audience {
      :both => :shared_files
      :player => :player_files
      :tablet => :tablet_files
    }
  }
}
