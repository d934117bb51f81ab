// These tests run the real main on a simulated machine.
import crc
import random
import tasks
import server/scenarios {
  CommandResult, main_host, read_file, read_file_bytes, run_command, start_command, write_file,
}
import ./spelling
import ./wren

pub fn with_tool(scene: fn()) {
  scenarios.run(
    main,
    autostart: false,
    files: [
      ("in/Owls/Tawny Owl.wav", "twit twoo"),
      ("in/Owls/Barn/Young/hiss.wav", "hisss"),
      ("in/Owls/photo.jpg", "a picture"),
      ("in/BEST.WAV", "twit twoo"),
      ("other/a.wav", "cuckoo"),
    ],
    scene,
  )
}

pub fn bytes_of(path: Str) -> List<u8> { read_file_bytes(path) else panic("there's no {path}") }

pub fn failure(message: Str) -> CommandResult {
  CommandResult { exit_code: 1, stderr: "twocard: {message}\n" }
}

pub fn files_below(folder: Str) -> List<Text> {
  main_host().edit_disk(disk => disk.files.keys()).filter(path => path.starts_with("{folder}/"))
}

test "whenever Ctrl-C comes, it leaves no part of a file" with scenarios {
  set_time_limit(120s)
  (command, output, original) = each(
    ("build other out/card", "out/card", "whole"),
    ("extract whole out --as tablet", "out/a.wav", "other/a.wav"),
    ("names other out/names", "out/names", "all_names"),
  )
  delay = each(0..40)
  with_tool(() => {
    expect run_command("build other whole").exit_code == 0
    write_file("all_names", "A.WAV = a.wav\n")
    whole = bytes_of(original)
    main_host().edit_disk(disk => { disk.folders["out"] = true })

    process = start_command(command)
    _ = tasks.sleep(1ms * delay)
    process.signal(:int)
    expect process.wait_for_exit(1s) is not none
    for path in files_below("out") { expect path == output and bytes_of(path) == whole }
  })
}

// What `io.save` leaves beside a file named "card" if it's killed, and removes at the next save.
pub const unfinished_save = ".card.b5614e90e87b455f.saving~"

// Returns the offset, size and path of each file that `list` prints.
pub fn listed_files(device: Device) -> List<(Int, Int, Text)> {
  run_command("list card --as {device}").stdout.lines().map(line => {
    [start, size, path] = line.words().list() else panic("can't read {line}")
    (start.to_int() else panic("no offset"), size.to_int() else panic("no size"), copy path)
  })
}

// The recordings are few, so that files often share one. The first is empty.
pub type Recording = Int where 0 <= it <= 3

// Sets a byte of one device's tables, and mends their checksums so that its reader gets past them.
pub fn forge(edit card: List<u8>, device: Device, at: Size, byte: u8) {
  match device {
    :player => {
      size = wren.tables_size(card.size, card.load_le32(12))
      card[24 + at % (size - 24)] = byte
      card.store_le32(16, crc.crc32(0, card[24..size]))
      card.store_le32(20, crc.crc32(0, card[..20]))
    }
    :tablet => {
      label = card.size - 4096
      (start, size) = (Int(card.load_be32(label + 12)) * 4096, Int(card.load_be64(label + 16)))
      card[start + at % size] = byte
      card.store_be32(label + 24, crc.crc32c(0, card[start..start + size]))
      card.store_be32(label + 28, crc.crc32c(0, card[label..label + 28]))
    }
  }
}

pub const last_springs_names = "# Kept since last spring\r\nSOTH~Y1C.WAV = Song 350 Thrush.wav\r\n"
  + "SOTH~QDL.WAV = Song 600 Thrush.wav\r\nHOOT.WAV = Old hoot.wav\r\n\r\nEUROPE = Europe/\r\n"
  + "TAWNY = Europe/Owls/Tawny/\r\nTAWNIGHT.WAV = Europe/Owls/Tawny/Night call.wav"

pub fn write_this_years_guide() {
  write_file("g/Song 220 Thrush.wav", "two twenty\n")
  write_file("g/Song 350 Thrush.wav", "three fifty\n")
  write_file("g/Song 600 Thrush.wav", "six hundred\n")
  write_file("g/HOOT.WAV", "a new hoot\n")
  write_file("g/Europe/Owls/Tawny/Night call.wav", "twit twoo\n")
  write_file("g/Europe/Owls/Tawny/HOOT.WAV", "hoo\n")
  write_file("names.txt", last_springs_names)
}

test "build gives each of the player's entries the name on its line" with scenarios {
  with_tool(() => {
    write_this_years_guide()
    expect run_command("names g names.txt").exit_code == 0
    text = read_file("names.txt")
    expect run_command("build g card --names names.txt") == CommandResult {
      stdout: """
        The player sees 6 files (60 bytes).
        The tablet sees 6 files (60 bytes).
        Storing each content once saved 60 bytes.

        Renamed for the player (WREN): 7
          Europe/ -> EUROPE/ (names file)
          Europe/Owls/Tawny/ -> EUROPE/TAWNY/ (too deep, names file)
          Europe/Owls/Tawny/Night call.wav -> EUROPE/TAWNY/TAWNIGHT.WAV (names file)
          HOOT.WAV -> HOOT~UOP.WAV (names file)
          Song 220 Thrush.wav -> SOTH~UDY.WAV (names file)
          Song 350 Thrush.wav -> SOTH~Y1C.WAV (names file)
          Song 600 Thrush.wav -> SOTH~QDL.WAV (names file)

        Renamed for the tablet (HERON): 0

        Space                         bytes   share
          files for both                 60    0.1%
          files for the player only       0    0.0%
          files for the tablet only       0    0.0%
          player's tables               212    0.2%
          tablet's tables and label     296    0.3%
          padding after files        24,516   28.5%
          padding after tables       10,756   12.5%
          padding for alignment      50,176   58.3%
          free                            0    0.0%
        The whole card               86,016  100.0%
          of which padding           85,448   99.3%

        """,
    }

    expect run_command("list card --as player").stdout == """
      12288   4  EUROPE/TAWNY/HOOT.WAV
      24576  10  EUROPE/TAWNY/TAWNIGHT.WAV
      36864  11  HOOT~UOP.WAV
      73728  12  SOTH~QDL.WAV
      49152  11  SOTH~UDY.WAV
      61440  12  SOTH~Y1C.WAV

      """
    expect read_file("names.txt") == text
  })
}

test "a new, unedited names file gives the very same card as none" with scenarios {
  with_tool(() => {
    patterns = each("--tablet-only *.jpg", "--player-only Barn")
    expect run_command("names in names.txt {patterns}").exit_code == 0
    expect run_command("build in named --names names.txt {patterns}").exit_code == 0
    expect run_command("build in card {patterns}").exit_code == 0
    expect bytes_of("named") == bytes_of("card")
  })
}

test "a lifted folder whose line gives its own name is only too deep" with scenarios {
  with_tool(() => {
    write_file("g/A/B/C/D", "hoot")
    write_file("names.txt", "A = A/\nC = A/B/C/\nD = A/B/C/D\n")
    expect run_command("build g card --names names.txt").stdout
      .contains("(WREN): 1\n  A/B/C/ -> A/C/ (too deep)\n")
  })
}

test "build refuses a bad line, even if its path is gone" with scenarios {
  with_tool(() => {
    write_file("g/Europe/Owls/Tawny/HOOT.WAV", "hoo\n")
    write_file(
      "names.txt",
      """
        EUROPE = Europe/
        TAWNY = Europe/Owls/Tawny/
        HOOT.WAV = Europe/Owls/Tawny/HOOT.WAV

        # Gone
        TAWNY = Europe/Pipits/Tawny/

        """,
    )
    expect run_command("build g card --names names.txt") == failure(
      "line 6 of the names file: line 2 gives this name in the same folder on the player"
    )
    expect read_file_bytes("card") is none
  })
}

pub fn without_lines(count: Int, first: Str) -> CommandResult {
  failure(
    "the names file has no line for {count} of the player's entries, "
      + "starting with {first} (run `twocard names`)"
  )
}

test "build needs a line for each of the player's entries, and for no other" with scenarios {
  with_tool(() => {
    write_file("g/Dunnock.wav", "squeak\n")
    write_file("g/Robin.wav", "tick\n")
    write_file("g/WREN.WAV", "trill\n")
    write_file("names.txt", "ROBIN.WAV = Robin.wav\n")
    expect run_command("build g card --names names.txt") == without_lines(2, "Dunnock.wav")

    // Folders count, and the first is by path, and not by depth or by its name on the player.
    write_file(`g/A\z/hoot.wav`, "hoot\n")
    expect run_command("build g card --names names.txt") == without_lines(4, `A\\z/`)
    write_file("names.txt", "ROBIN.WAV = Robin.wav\n" + `Z = A\\z/`)
    expect run_command("build g card --names names.txt") == without_lines(3, `A\\z/hoot.wav`)
    expect read_file_bytes("card") is none

    expect run_command("build g card --names names.txt --tablet-only [ADW]*").exit_code == 0
    expect listed_files(:player).map(file => file.2) == ["ROBIN.WAV"]
  })
}

test "the names file has to exist, outside the folder, and can't be the card" with scenarios {
  with_tool(() => {
    expect run_command("build other card --names names.txt")
      == failure(`"names.txt": no such file or folder`)

    write_file("names.txt", "CUCKOO = a.wav\n")
    expect run_command("build other {each("names.txt", "./names.txt")} --names names.txt")
      == failure("the names file can't be the card")
    expect read_file("names.txt") == "CUCKOO = a.wav\n"

    write_file("other/names.txt", "CUCKOO = a.wav\nNAMES = names.txt\n")
    expect run_command("build other card --names other/names.txt")
      == failure("the names file can't be inside the folder that it names")
    expect read_file_bytes("card") is none
  })
}

fn warning(line: Int, path: Str) -> Text {
  "twocard: warning: line {line} of the names file may be meant for {path}\n"
}

test "names points out a line with a stray space, and adds what it did before" with scenarios {
  with_tool(() => {
    text = "OWLS = Owls/\nHOOT.WAV = Owls/Night call.wav \n"
    added = "NICA~6M5.WAV = Owls/Night call.wav\n"
    write_file("g/Owls/Night call.wav", "twit twoo\n")
    write_file("names.txt", text)
    expect run_command("names g names.txt")
      == CommandResult { stdout: added, stderr: warning(2, "Owls/Night call.wav") }
    expect read_file("names.txt") == text + added
  })
}

test "build points out a line with spaces and a comment, but not one whose path is gone"
    with scenarios {
  with_tool(() => {
    write_file("g/Owls/Song #2.wav", "kewick\n")
    write_file(
      "names.txt",
      "# Owls\nOWLS = Owls/\nOLD.WAV = Owls/Gone.wav \nKEWICK.WAV =  Owls/Song #2.wav  # the female\n",
    )
    expect run_command("build g card --names names.txt") == CommandResult {
      exit_code: 1,
      stderr: warning(4, "Owls/Song #2.wav") + without_lines(1, "Owls/Song #2.wav").stderr,
    }
  })
}

// Whether a line's path is this one with extra spaces or a comment, by trying each number of spaces
// on each side.
fn is_slip_for(written: Str, path: Str) -> Bool {
  for before in 0..=written.size {
    for behind in 0..=written.size {
      padded = " ".repeat(before) + path + " ".repeat(behind)
      if written == padded or written.starts_with("{padded} #") { return true }
    }
  }

  false
}

fn one_of(edit rng: random.Rng, choices: [Str]) -> Text { copy choices[rng.below(choices.size)] }

// Writes a tree whose own names have spaces and `#`, and returns the paths for a names file's
// lines, which are mostly slips for the tree's. A tab is before a space only until it's escaped.
fn write_slippery_guide(seed: u64) -> List<Text> {
  var rng = random.new(seed), files: List<Text> = ["Z"], written = List<Text>()
  for _ in 0..rng.below(12) {
    parts = List.filled_by(
      if rng.below(2) == 0 { 1 } else { 1 + rng.below(4) },
      _ => one_of(edit rng, ["a", " a", "a ", "a #", "a #\t", " ", "#", "tablet"]),
    )
    path = parts.join("/")
    if files.all(file => not "{file}/".starts_with("{path}/") and not path.starts_with("{file}/")) {
      files.push(path)
    }

    for _ in 0..rng.below(4) {
      depth = 1 + rng.below(parts.size)
      written.push_unique(
        one_of(edit rng, ["", "", " ", "  "])
          + spelling.printable(parts[..depth].join("/"))
          + (if depth < parts.size { "/" } else { "" })
          + one_of(edit rng, ["", "", " ", "  ", `\u{9}`])
          + one_of(edit rng, ["", "", "", " #", " # a #", " # a/", "# a"])
      )
    }
  }

  for file in files { write_file("g/{file}", "") }
  written
}

test "names and build warn of just the lines that may be meant for an entry that has none" (
  seed: u64,
) with scenarios {
  set_time_limit(120s)
  with_tool(() => {
    written = write_slippery_guide(seed)
    write_file("g/Y/tablet", "")
    options = "--tablet-only tablet"
    entries = run_command("names g all.txt {options}").stdout
      .lines()
      .map(line => copy line.cut_text(" = ").1 else panic("can't read {line}"))

    var text = "", warnings = ""
    for i, path in written {
      text.add("L{i} = {path}\n\n")
      fitting = entries.filter(entry => not written.has(entry) and is_slip_for(path, entry))
      if not entries.has(path) and fitting.min() is some(first) {
        warnings.add(warning(2 * i + 1, first))
      }
    }

    write_file("names.txt", text)
    unnamed = entries.filter(entry => not written.has(entry))
    refusal = if unnamed.min() is some(first) {
      without_lines(unnamed.size, first).stderr
    } else {
      ""
    }

    expect run_command("build g card --names names.txt {options}").stderr == warnings + refusal

    result = run_command("names g names.txt {options} {each("", "--reuse")}")
    expect result.exit_code == 0 and result.stderr == warnings
    expect result.stdout.lines().size == unnamed.size
  })
}

// The bytes that `--size` takes this text for.
pub fn read_size(text: Str) -> Int? { SizeOption.read(text)?.bytes }
