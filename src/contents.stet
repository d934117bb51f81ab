// Finds the files that have the same bytes, so that those are stored once.
import ./device { Audience, Device }
import ./directory { SourceFile }

// Two files are taken to be the same if these are. `digest` is SHA-256, and `checksum` is CRC-32C.
pub data Fingerprint { size: Size, digest: [u8; 32], checksum: u32 }

// A file of the source tree. As a content, it stands for all the files that have its bytes, and
// its audience is all of theirs.
pub data Scanned { path: Text, audience: Audience, fingerprint: Fingerprint }

// Returns the paths of the files that are meant for the device.
pub fn meant_for(device: Device, scanned: [Scanned]) -> List<Str> {
  scanned.filter_map(file => if file.audience.includes(device) { file.path[..] } else { none })
}

pub data Merged { contents: List<Scanned>, files: List<SourceFile> }

pub fn merge(scanned: [Scanned]) -> Merged {
  // Nothing is stored twice.
  claim every i in 0..result.contents.size {
    every j in 0..i {
      result.contents[j].fingerprint != result.contents[i].fingerprint
    }
  }

  // Each file points to its own bytes, which are kept for each of its devices.
  claim result.files.size == scanned.size
  claim every i in 0..scanned.size { is_kept(scanned[i], result.files[i], result.contents) }

  var contents = List<Scanned>(), files = List<SourceFile>(), positions = Map<Fingerprint, Size>()
  for at, file in scanned {
    invariant every i in 0..contents.size { positions.get(contents[i].fingerprint) == some(i) }
    invariant every key, i in positions { i < contents.size and contents[i].fingerprint == key }
    invariant files.size == at

    content = positions.get_or_insert(file.fingerprint, contents.size)
    if content == contents.size {
      contents.push(file)
    } else {
      contents[content].audience = contents[content].audience.joined(file.audience)
    }

    files.push(SourceFile { path: file.path, audience: file.audience, content })
  }

  Merged { contents, files }
}

spec fn is_kept(file: Scanned, listed: SourceFile, contents: [Scanned]) -> Bool {
  listed.path == file.path
    and listed.audience == file.audience
    and listed.content < contents.size
    and contents[listed.content].fingerprint == file.fingerprint
    and every device: Device {
      if file.audience.includes(device) { contents[listed.content].audience.includes(device) }
    }
}
