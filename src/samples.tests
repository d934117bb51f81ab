// Inputs that the tests of several modules share.
import ./device { Audience }
import ./layout { Item, Layout }

// A size that's at a boundary of one of the formats, or a byte to either side of it.
pub data NearBoundary { kibibytes: Kibibytes, offset: Nudge }
pub type Kibibytes = Int where 1 <= it <= 30
pub type Nudge = Int where -1 <= it <= 1

pub fn NearBoundary.size(self) -> Size { @kibibytes * 1024 + @offset }

pub fn items(wanted: [(Audience, NearBoundary)]) -> List<Item> {
  List.filled_by(wanted.size, i => Item {
    purpose: :content(i),
    audience: wanted[i].0,
    size: wanted[i].1.size(),
  })
}

// The tables grow far faster with the card than real ones do, so that planning takes more rounds.
pub fn layout_of(wanted: [(Audience, NearBoundary)], min_blocks: u8) -> Layout {
  layout.plan(items(wanted), Int(min_blocks) * 4096, (_, card_size) => 100 + card_size / 20)
}
