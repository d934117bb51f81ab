// Writes the card file. reader.stet reads it back.
import error
import file_changes
import io
import tasks
import ./account
import ./card { Card }
import ./heron
import ./source
import ./wren

const zeros = [u8(0); 1 << 16]

// Fails if a save would destroy a file that isn't a card. Anything but a plain file is left for the
// save to refuse.
pub fn check_replaceable(path: Path) {
  found = io.stat(path) else return
  if found.kind is not :file or found.size == 0 { return }

  file = io.open(path)
  if file.read_exact(0, wren.magic.size) != wren.magic.bytes {
    fail error.other("{file.name}: this file isn't a card, so it won't be replaced")
  }
}

// The old file stays until the new one is whole.
pub fn write(planned: Card, tree: io.Folder, path: Path) {
  // Its only change to the disk is one all-or-nothing save, and it doesn't succeed without that.
  claim never uses files except [
    files.read,
    io.save_with,
    file_changes.save_by_writer,
    file_changes.Writer.add,
    file_changes.Writer.sync,
  ]
  claim io.save_with.calls.size + file_changes.save_by_writer.calls.size <= 1
  claim if succeeds {
    io.save_with returned _ or file_changes.save_by_writer returned _
  }

  // A guide gives /dev/null as CARD to get the report without a card. Only `save_with` takes that,
  // and it refuses any other device. It won't do for a real card, since it can't sync and then look
  // at the path again before it replaces what's there.
  if io.stat(path)?.kind == :char_device {
    io.save_with(path, add => fill(planned, tree, path, add))
    return
  }

  file_changes.save_by_writer(path, out => {
    // Writing and syncing may take minutes, in which another file may have come.
    claim if succeeds {
      file_changes.Writer.sync returned _
        and after file_changes.Writer.sync returned _ { check_replaceable returned _ }
    }

    fill(planned, tree, path, bytes => out.add(bytes))
    out.sync()
    check_replaceable(path)
  })
}

// Passes the card to `add`, from its first byte to its last.
fn fill(planned: Card, tree: io.Folder, path: Path, add: fn([u8]) fails io.Error) {
  tablet_tables = heron.encode(planned.tablet.volume)
  for piece in account.pieces(planned.layout) {
    match piece.holds {
      some(:player_tables) => add(filling(piece, wren.encode(planned.player.volume)))
      some(:tablet_tables) => add(filling(piece, tablet_tables))
      some(:tablet_label) =>
        add(filling(piece, heron.encode_label(planned.layout.size, tablet_tables)))
      some(:content(at)) => source.copy_to(tree, planned.merged.contents[at], add)
      none => for done in 0..piece.size by zeros.size {
        // Reads notice Ctrl-C but writes don't, and there may be gigabytes of these.
        if not tasks.yield_now() { fail io.error(path, :canceled) }
        add(zeros[..min(zeros.size, piece.size - done)])
      }
    }
  }
}

// Tables of any other size than was planned would shift everything after them.
fn filling(piece: account.Piece, bytes: [u8]) -> [u8] {
  require bytes.size == piece.size

  bytes
}
