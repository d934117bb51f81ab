// Reads the folder tree that a card is built from. Files are streamed, and never held whole.
import cores
import crc
import error
import io
import sha256 { Sha256 }
import ./contents { Fingerprint, Scanned }
import ./selection { Selection }

// Returns the path of every file in the tree. Anything else but a folder is refused, since leaving
// it out could lose a recording.
pub fn list(tree: io.Folder) -> List<Text> {
  var paths = List<Text>()
  for entry in tree.walk(enter: _ => true) {
    match entry.stat.kind {
      :file => paths.push(entry.name)
      :folder => {}
      else => fail error.other(
        "{tree.name_of(entry.name)}: only plain files and folders can go on a card"
      )
    }
  }

  paths
}

pub fn scan(tree: io.Folder, paths: [Text], selection: Selection) -> List<Scanned> {
  cores.map(paths, path => Scanned {
    path,
    audience: selection.audience_of(path),
    fingerprint: fingerprint_of(tree.open(path)),
  })
}

fn fingerprint_of(file: io.File) -> Fingerprint {
  // A file that changes while it's hashed could be matched with a copy that isn't one.
  claim if succeeds { io.File.fail_if_changed returned _ }

  var digest = Sha256.new(), checksum = u32(0)
  file.fail_if_changed(() => file.read_with(chunk => {
    digest.add(chunk)
    checksum = crc.crc32c(checksum, chunk)
  }))

  Fingerprint { size: digest.size(), digest: digest.digest(), checksum }
}

// Passes a file's bytes to `add`. It fails if they aren't the ones that were scanned, because the
// card's tables, and any other file that shares them, rely on those.
pub fn copy_to(tree: io.Folder, scanned: Scanned, add: fn([u8]) fails io.Error) {
  file = tree.open(scanned.path)
  var size = 0, checksum = u32(0)
  file.read_with(chunk => {
    size += chunk.size
    checksum = crc.crc32c(checksum, chunk)
    add(chunk)
  })

  if size != scanned.fingerprint.size or checksum != scanned.fingerprint.checksum {
    fail file.error(:changed)
  }
}
