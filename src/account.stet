// Says what each byte of the card is for. The card is written from these pieces, and the report is
// added up from them, so the two can't disagree.
import ./layout { Item, Layout, Purpose, Region }

pub table Use   | label: Str              | is_padding: Bool = false {
  shared_files  | "files for both"
  player_files  | "files for the player only"
  tablet_files  | "files for the tablet only"
  player_tables | "player's tables"
  tablet_tables | "tablet's tables and label"
  file_slack    | "padding after files"   | true
  table_slack   | "padding after tables"  | true
  gap           | "padding for alignment" | true
  free          | "free"
}

// `holds` is none for padding and free space, which are zeros.
pub data Piece { start: Size, size: Size, use: Use, holds: Purpose? = none }

// Divides the card into pieces, in order.
pub fn pieces(layout: Layout) -> List<Piece> {
  // Each byte is in exactly one piece.
  claim covers(result, layout.size)
  claim result.sum(piece => piece.size) == layout.size

  // Each region's bytes are one piece, which starts where the region does.
  claim every region in layout.regions {
    region.item.size == 0 or any piece in result { stores(piece, region) }
  }

  // No other piece holds anything, and each is under the right heading.
  claim every piece in result { is_explained(piece, layout.regions) }

  // Nothing that's reported as free, or as a gap, is in a cluster or a block that's in use.
  claim every piece in result {
    if piece.use is :free | :gap {
      every region in layout.regions { are_apart(piece, region) }
    }
  }

  var account = Account {}
  for at, region in layout.regions {
    invariant account.end == if at == 0 { 0 } else { layout.regions[at - 1].end() }
    invariant every done in layout.regions[..at] {
      done.item.size == 0 or any piece in account.pieces { stores(piece, done) }
    }

    invariant every piece in account.pieces { is_explained(piece, layout.regions) }
    invariant every piece in account.pieces {
      if piece.use is :free | :gap {
        every other in layout.regions { are_apart(piece, other) }
      }
    }

    account.add_region(region)
  }

  account.add_until(layout.size, :free)
  account.pieces
}

pub fn total(pieces: [Piece], use: Use) -> Int {
  pieces.sum(piece => if piece.use == use { piece.size } else { 0 })
}

spec fn stores(piece: Piece, region: Region) -> Bool {
  item = region.item
  piece.start == region.start
    and piece.size == item.size
    and piece.holds == item.purpose
    and match piece.use {
      :shared_files => item.purpose is :content(_) and item.audience is :both
      :player_files => item.purpose is :content(_) and item.audience is :player
      :tablet_files => item.purpose is :content(_) and item.audience is :tablet
      :player_tables => item.purpose is :player_tables
      :tablet_tables => item.purpose is :tablet_tables | :tablet_label
      :file_slack | :table_slack | :gap | :free => false
    }
}

// Whether the piece is the rest of the region's last unit, or leads up to a boundary for it.
spec fn pads(piece: Piece, region: Region) -> Bool {
  end = piece.start + piece.size
  alignment = region.item.audience.alignment
  is_slack = piece.start == region.start + region.item.size and end == region.end()
  piece.holds is none and match piece.use {
    :file_slack => is_slack and region.item.purpose is :content(_)
    :table_slack => is_slack and region.item.purpose is not :content(_)
    :gap => piece.size < alignment and end % alignment == 0 and end <= region.start
    else => false
  }
}

spec fn are_apart(piece: Piece, region: Region) -> Bool {
  piece.start + piece.size <= region.start or region.end() <= piece.start
}

spec fn is_explained(piece: Piece, regions: [Region]) -> Bool {
  if piece.use is :free {
    piece.holds is none
  } else {
    any region in regions { stores(piece, region) or pads(piece, region) }
  }
}

// Whether the pieces run from 0 to `end`, each starting where the one before it stops.
spec fn covers(pieces: [Piece], end: Int) -> Bool {
  end == end_of_first(pieces, pieces.size)
    and every i in 0..pieces.size { pieces[i].start == end_of_first(pieces, i) }
}

spec fn end_of_first(pieces: [Piece], count: Int) -> Int {
  if 0 < count <= pieces.size { pieces[count - 1].start + pieces[count - 1].size } else { 0 }
}

type Account { pieces: List<Piece> = [], end: Size = 0 }
  claim covers(@pieces, @end)
  claim @pieces.sum(piece => piece.size) == @end

// Adds the pieces that lead up to the region, and then its own.
fn Account.add_region(edit self, region: Region) {
  claim @end == region.end() and (old @pieces).is_prefix_of(@pieces)
  claim region.item.size == 0 or any piece in @pieces { stores(piece, region) }
  claim every i in old @pieces.size..@pieces.size {
    piece = @pieces[i]
    is_before = old @end <= piece.start and piece.start + piece.size <= region.start
    match piece.use {
      :free => is_before and piece.holds is none
      :gap => is_before and pads(piece, region)
      else => stores(piece, region) or pads(piece, region)
    }
  }

  item = region.item
  @add_until(@end.round_up(item.audience.alignment), :gap)
  @add_until(region.start, :free)
  @add_until(region.start + item.size, use_of(item), holds: item.purpose)
  @add_until(region.end(), if item.purpose is :content(_) { :file_slack } else { :table_slack })
}

fn Account.add_until(edit self, end: Size, use: Use, holds: Purpose? = none) {
  require end >= @end
  claim @end == end

  if end > @end {
    @pieces.push(Piece { start: @end, size: end - @end, use, holds })
  }

  @end = end
}

fn use_of(item: Item) -> Use {
  match item.purpose {
    :player_tables => :player_tables
    :tablet_tables | :tablet_label => :tablet_tables
    :content(_) => match item.audience {
      :both => :shared_files
      :player => :player_files
      :tablet => :tablet_files
    }
  }
}
