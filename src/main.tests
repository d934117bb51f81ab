// What the tests in commands/ share. Those run the real main on a simulated machine.
import crc
import server/scenarios { CommandResult, main_host, read_file_bytes, run_command, write_file }
import ./wren

// Running a command

// The machine starts with two trees, `in` and `other`.
pub fn with_tool(scene: fn()) {
  scenarios.run(
    main,
    autostart: false,
    files: [
      ("in/Owls/Tawny Owl.wav", "twit twoo"),
      ("in/Owls/Barn/Young/hiss.wav", "hisss"),
      ("in/Owls/photo.jpg", "a picture"),
      ("in/BEST.WAV", "twit twoo"),
      ("other/a.wav", "cuckoo"),
    ],
    scene,
  )
}

pub fn failure(message: Str) -> CommandResult {
  CommandResult { exit_code: 1, stderr: "twocard: {message}\n" }
}

// How `build` refuses a names file that lacks lines.
pub fn without_lines(count: Int, first: Str) -> CommandResult {
  failure(
    "the names file has no line for {count} of the player's entries, "
      + "starting with {first} (run `twocard names`)"
  )
}

// Looking at what it did

pub fn bytes_of(path: Str) -> List<u8> { read_file_bytes(path) else panic("there's no {path}") }

pub fn files_below(folder: Str) -> List<Text> {
  main_host().edit_disk(disk => disk.files.keys()).filter(path => path.starts_with("{folder}/"))
}

// Returns the offset, size and path of each file that `list` prints.
pub fn listed_files(device: Device) -> List<(Int, Int, Text)> {
  run_command("list card --as {device}").stdout.lines().map(line => {
    [start, size, path] = line.words().list() else panic("can't read {line}")
    (start.to_int() else panic("no offset"), size.to_int() else panic("no size"), copy path)
  })
}

// What `io.save` leaves beside a file named "card" if it's killed, and removes at the next save.
pub const unfinished_save = ".card.b5614e90e87b455f.saving~"

// The bytes that `--size` takes this text for.
pub fn read_size(text: Str) -> Int? { SizeOption.read(text)?.bytes }

// Inputs

// The recordings are few, so that files often share one. The first is empty.
pub type Recording = Int where 0 <= it <= 3

pub const last_springs_names = "# Kept since last spring\r\nSOTH~Y1C.WAV = Song 350 Thrush.wav\r\n"
  + "SOTH~QDL.WAV = Song 600 Thrush.wav\r\nHOOT.WAV = Old hoot.wav\r\n\r\nEUROPE = Europe/\r\n"
  + "TAWNY = Europe/Owls/Tawny/\r\nTAWNIGHT.WAV = Europe/Owls/Tawny/Night call.wav"

pub fn write_this_years_guide() {
  write_file("g/Song 220 Thrush.wav", "two twenty\n")
  write_file("g/Song 350 Thrush.wav", "three fifty\n")
  write_file("g/Song 600 Thrush.wav", "six hundred\n")
  write_file("g/HOOT.WAV", "a new hoot\n")
  write_file("g/Europe/Owls/Tawny/Night call.wav", "twit twoo\n")
  write_file("g/Europe/Owls/Tawny/HOOT.WAV", "hoo\n")
  write_file("names.txt", last_springs_names)
}

// Sets a byte of one device's tables, and mends their checksums so that its reader gets past them.
pub fn forge(edit card: List<u8>, device: Device, at: Size, byte: u8) {
  match device {
    :player => {
      size = wren.tables_size(card.size, card.load_le32(12))
      card[24 + at % (size - 24)] = byte
      card.store_le32(16, crc.crc32(0, card[24..size]))
      card.store_le32(20, crc.crc32(0, card[..20]))
    }
    :tablet => {
      label = card.size - 4096
      (start, size) = (Int(card.load_be32(label + 12)) * 4096, Int(card.load_be64(label + 16)))
      card[start + at % size] = byte
      card.store_be32(label + 24, crc.crc32c(0, card[start..start + size]))
      card.store_be32(label + 28, crc.crc32c(0, card[label..label + 28]))
    }
  }
}
