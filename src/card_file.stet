// A card file that's open for reading. Each read fails if the file has changed since it was opened,
// so all those that succeed are of one card.
import file_details
import io
import unix { Metadata }

pub type CardFile { file: io.File, opened: Metadata, pub readonly size: Size }

pub fn CardFile.open(path: Path) -> CardFile {
  file = io.open(path)
  opened = file_details.metadata_of(file)
  size = file.size()
  CardFile { file, opened, size }
}

pub fn CardFile.name(self) -> Str { @file.name }

pub fn CardFile.read_exactly(self, at: Size, count: Size) -> List<u8> {
  claim if succeeds {
    after io.File.read_exact returned _ { CardFile.check_unchanged returned _ }
  }

  bytes = @file.read_exact(at, count) else fail @file.error(:changed)
  @check_unchanged()
  bytes
}

// Passes the bytes to `add` in pieces. They can't be trusted until this has returned.
pub fn CardFile.read_with(self, at: Size, count: Size, add: fn([u8]) fails io.Error) {
  claim if succeeds {
    after io.File.read_with returned _ { CardFile.check_unchanged returned _ }
  }

  var size = 0
  @file.read_with(at, max_bytes: count, chunk => {
    size += chunk.size
    add(chunk)
  })

  if size != count { fail @file.error(:changed) }
  @check_unchanged()
}

fn CardFile.check_unchanged(self) {
  now = file_details.metadata_of(@file)

  // A writer can put `modified` back, but not `changed`. That also moves when the file loses its
  // name to a new card, which leaves its bytes alone.
  if now.size != @opened.size
      or now.modified != @opened.modified
      or (now.changed != @opened.changed and now.links == @opened.links) {
    fail @file.error(:changed)
  }
}
