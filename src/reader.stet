// Reads a card as one of the devices would, from that format's tables alone.
import crc
import error
import io
import ./audit
import ./card_file { CardFile }
import ./device { Device }
import ./heron
import ./layout { CardSize, Offset }
import ./volume { Damage, File, Volume }
import ./wren

pub fn read_volume(card: CardFile, device: Device) -> Volume {
  claim never uses files except [files.read]
  claim if succeeds { result.device == device }

  size = CardSize.of(card.size) else fail error.other("{card.name()}: no card has this size")
  match device {
    :player => wren.read(size, (at, count) => card.read_exactly(at, count))
    :tablet => heron.read(size, (at, count) => card.read_exactly(at, count))
  } catch Damage(damage) {
    fail error.other("{card.name()}: the {device} can't read this card: {damage.message}")
  }
}

// Passes a file's bytes to `add`, and fails at the end if they don't match its checksum.
fn read_file(card: CardFile, path: Str, file: File, add: fn([u8]) fails io.Error) {
  var checksum = u32(0)
  card.read_with(file.start, file.size, chunk => {
    checksum = crc.crc32c(checksum, chunk)
    add(chunk)
  })

  if file.checksum is some(expected) and checksum != expected {
    fail error.other("{card.name()}: {path} doesn't match its checksum")
  }
}

// Copies everything that the device sees into a folder that's new or empty.
pub fn extract(card: CardFile, device: Device, to: Path) {
  // It makes no call that can replace a file, and it removes nothing but its own draft.
  claim never uses files except [
    files.read,
    io.Folder.open_or_create,
    io.Folder.make_folders,
    io.Folder.stage_with,
    io.Folder.rename_new,
    io.Folder.remove,
    io.Folder.sync_tree,
  ]
  claim before io.Folder.remove(_, removed, _) { last io.Folder.stage_with(at: removed) returned _ }
  claim if succeeds { io.Folder.sync_tree returned _ }

  seen = read_volume(card, device)
  folder = io.Folder.open_or_create(to)
  if not folder.list_names().is_empty() { fail folder.error("", :not_empty) }

  // One sync at the end is much quicker than one for each file.
  paths = seen.paths()
  draft = draft_name(paths)
  for at in 1..paths.size {
    // The tablet tells apart names that some disks don't, such as hoot.wav and HOOT.wav.
    if folder.exists(paths[at]) {
      fail error.other("{folder.name_of(paths[at])}: this disk takes its name for another entry's")
    }

    if seen.records[at].file is some(file) {
      folder.stage_with(
        paths[at],
        at: draft,
        durable: false,
        add => read_file(card, paths[at], file, add),
      )
      folder.rename_new(draft, paths[at], durable: false) catch e {
        folder.remove(draft, durable: false)
        fail e
      }
    } else {
      folder.make_folders(paths[at], durable: false)
    }
  }

  folder.sync_tree()
}

// A file is written under this name, and only gets its own when it's whole.
fn draft_name(paths: [Text]) -> Text {
  var name = ".unfinished"
  while paths.any(path => path.equals_no_case_ascii(name)) { name.push('~') }
  name
}

// Fails unless both formats are readable and agree, and the tablet's files match their checksums.
// The player's format has none, so this returns the paths of its files that couldn't be checked.
pub fn check(card: CardFile) -> List<Text> {
  claim never uses files except [files.read]
  claim if succeeds { audit.check returned _ }

  // Each of the tablet's files was read against its checksum. Each of the player's is empty, is one
  // of those, or is in the result.
  claim if succeeds {
    any read_volume(_, first) returned tablet {
      any read_volume(_, second) returned player {
        first is :tablet
          and second is :player
          and check_files(tablet: tablet) returned _
          and every at, record in player.records {
            if record.file is some(file) {
              file.size == 0 or is_shared(file, tablet) or result.has(player.paths()[at])
            }
          }
      }
    }
  }

  tablet = read_volume(card, :tablet)
  player = read_volume(card, :player)
  audit.check(player, tablet) catch fault { fail error.other("{card.name()}: {fault}") }

  check_files(card, tablet)
  unshared_paths(player, tablet)
}

// Reads each copy once, however many names it has.
fn check_files(card: CardFile, tablet: Volume) {
  proved require tablet.device is :tablet
  claim if succeeds {
    every record in tablet.records {
      if record.file is some(wanted) {
        wanted.checksum is not none and read_file(file: wanted) returned _
      }
    }
  }

  var checked = Set<File>()
  for at, path in tablet.paths() {
    invariant every done in checked { read_file(file: done) returned _ }

    file = tablet.records[at].file else continue
    if checked.add(file) {
      read_file(card, path, file, _ => {})
    }
  }
}

// Returns the paths of the player's files that have bytes, and that aren't the tablet's too.
fn unshared_paths(player: Volume, tablet: Volume) -> List<Text> {
  claim every at, record in player.records {
    if record.file is some(file) {
      file.size == 0 or is_shared(file, tablet) or result.has(player.paths()[at])
    }
  }

  var shared_places = Set<(Offset, Offset)>()
  for record in tablet.records {
    invariant every place in shared_places {
      is_shared(File { start: place.0, size: place.1 }, tablet)
    }

    if record.file is some(file) { shared_places.add((file.start, file.size)) }
  }

  paths = player.paths()
  var unshared = List<Text>()
  for at, path in paths {
    invariant every i in 0..at {
      if player.records[i].file is some(done) {
        done.size == 0 or is_shared(done, tablet) or unshared.has(paths[i])
      }
    }

    file = player.records[at].file else continue
    if file.size > 0 and not shared_places.has((file.start, file.size)) { unshared.push(path) }
  }

  unshared
}

spec fn is_shared(file: File, tablet: Volume) -> Bool {
  any record in tablet.records {
    record.file is some(other) and other.start == file.start and other.size == file.size
  }
}
