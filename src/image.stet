// Writes the file that stands for the card.
import io
import tasks
import ./account
import ./card { Card }
import ./heron
import ./source
import ./wren

const zeros = [u8(0); 1 << 16]

// Writes the card from its first byte to its last. The old file stays until the new one is whole.
pub fn write(planned: Card, tree: io.Folder, path: Path) {
  tablet_tables = heron.encode(planned.tablet.volume)
  io.save_with(path, add => {
    for piece in account.pieces(planned.layout) {
      match piece.holds {
        some(:player_tables) => add(filling(piece, wren.encode(planned.player.volume)))
        some(:tablet_tables) => add(filling(piece, tablet_tables))
        some(:tablet_label) =>
          add(filling(piece, heron.encode_label(planned.layout.size, tablet_tables)))
        some(:content(at)) => source.copy_to(tree, planned.merged.contents[at], add)
        none => for done in 0..piece.size by zeros.size {
          // Reads notice Ctrl-C but writes don't, and there may be gigabytes of these.
          if not tasks.yield_now() { fail io.error(path, :canceled) }
          add(zeros[..min(zeros.size, piece.size - done)])
        }
      }
    }
  })
}

// Tables of any other size than was planned would shift everything after them.
fn filling(piece: account.Piece, bytes: [u8]) -> [u8] {
  require bytes.size == piece.size

  bytes
}
