// Tests of `build`. Those with `--names` are in build_with_names.tests.
import crc
import file_details
import io
import sim
import ../device { Audience, Device }
import ../main { Recording, bytes_of, failure, listed_files, read_size, unfinished_save, with_tool }
import server/scenarios {
  CommandResult, check_all_or_nothing, check_concurrent, main_host, read_file, read_file_bytes,
  run_command, write_file,
}

// The card and its report

test "a card has both formats, and one copy of each recording" with scenarios {
  with_tool(() => {
    expect run_command("build in card").exit_code == 0
    bytes = bytes_of("card")
    expect bytes.starts_with("WRENFS01") and bytes[bytes.size - 4096..].starts_with("HERONFS1")
    expect bytes.find_all_bytes("twit twoo") == [12_288]
    expect run_command("build in again").exit_code == 0 and bytes_of("again") == bytes
  })
}

test "the report lists renamed entries, and accounts for every byte" with scenarios {
  with_tool(() => {
    expect run_command("build in card --tablet-only *.jpg --size 64K --map").stdout == """
      The player sees 3 files (23 bytes).
      The tablet sees 4 files (32 bytes).
      Storing each content once saved 32 bytes.

      Renamed for the player (WREN): 4
        Owls/ -> OWLS/ (upper case)
        Owls/Barn/Young/ -> OWLS/YOUNG/ (too deep, upper case)
        Owls/Barn/Young/hiss.wav -> OWLS/YOUNG/HISS.WAV (upper case)
        Owls/Tawny Owl.wav -> OWLS/TAOW~3OW.WAV (name doesn't fit)

      Renamed for the tablet (HERON): 0

      Space                         bytes   share
        files for both                 14    0.0%
        files for the player only       0    0.0%
        files for the tablet only       9    0.0%
        player's tables               150    0.2%
        tablet's tables and label     199    0.3%
        padding after files        12,265   18.7%
        padding after tables       10,915   16.7%
        padding for alignment      13,312   20.3%
        free                       28,672   43.8%
      The whole card               65,536  100.0%
        of which padding           36,492   55.7%

      Offset   Bytes  Use
           0     150  player's tables
         150   2,922  padding after tables
       3,072   1,024  padding for alignment
       4,096       9  files for the tablet only: Owls/photo.jpg
       4,105   4,087  padding after files
       8,192   4,096  padding for alignment
      12,288       9  files for both: BEST.WAV
      12,297   4,087  padding after files
      16,384   8,192  padding for alignment
      24,576       5  files for both: Owls/Barn/Young/hiss.wav
      24,581   4,091  padding after files
      28,672  28,672  free
      57,344     167  tablet's tables and label
      57,511   3,929  padding after tables
      61,440      32  tablet's tables and label
      61,472   4,064  padding after tables

      """
  })
}

test "the tablet's folders are lifted too, and the player may see nothing" with scenarios {
  with_tool(() => {
    write_file("g/1/2/3/4/5/6/7/8/9/hoot.wav", "hoo\n")
    expect run_command("build g card --tablet-only *.wav") == CommandResult {
      stdout: """
        The player sees 0 files (0 bytes).
        The tablet sees 1 file (4 bytes).
        Storing each content once saved 0 bytes.

        Renamed for the player (WREN): 0

        Renamed for the tablet (HERON): 1
          1/2/3/4/5/6/7/8/9/ -> 1/2/3/4/5/6/7/9/ (too deep)

        Space                         bytes   share
          files for both                  0    0.0%
          files for the player only       0    0.0%
          files for the tablet only       4    0.0%
          player's tables                46    0.3%
          tablet's tables and label     126    0.8%
          padding after files         4,092   25.0%
          padding after tables       11,092   67.7%
          padding for alignment       1,024    6.3%
          free                            0    0.0%
        The whole card               16,384  100.0%
          of which padding           16,208   98.9%

        """,
    }
  })
}

test "hidden files and folders go on the card" with scenarios {
  with_tool(() => {
    write_file("tree/.calls/.rare/.hoot", "hoot")
    expect run_command("build tree card").exit_code == 0
    expect run_command("list card --as tablet").stdout == "12288  4  .calls/.rare/.hoot\n"
  })
}

// Any bytes that are followed by their own CRC-32C have the same CRC-32C.
fn with_own_checksum(text: Str) -> List<u8> {
  var bytes = copy text.bytes
  bytes.put_le32(crc.crc32c(0, text))
  bytes
}

test "recordings of one size and checksum aren't taken for copies" with scenarios {
  (hoot, toot) = (with_own_checksum("hoot"), with_own_checksum("toot"))
  expect crc.crc32c(0, hoot) == crc.crc32c(0, toot)
  with_tool(() => {
    write_file("tree/A", hoot)
    write_file("tree/B", toot)
    expect run_command("build tree card").exit_code == 0
    for device in Device.all {
      expect run_command("extract card {device} --as {device}") == CommandResult {}
      expect bytes_of("{device}/A") == hoot and bytes_of("{device}/B") == toot
    }
  })
}

// Patterns

fn write_mixed_guide() {
  write_file("g/A.WAV", "twit twoo\n")
  write_file("g/B.MP3", "beep\n")
  write_file("g/Owls/hoot.wav", "twit twoo\n")
  write_file("g/map.jpg", "a picture\n")
}

test "each device can have files of its own, and the map shows where they are" with scenarios {
  with_tool(() => {
    write_mixed_guide()
    patterns = "--player-only *.MP3 --tablet-only *.jpg --tablet-only *.png"
    expect run_command("build g card {patterns} --size 64K --map") == CommandResult {
      stdout: """
        The player sees 3 files (25 bytes).
        The tablet sees 3 files (30 bytes).
        Storing each content once saved 30 bytes.

        Renamed for the player (WREN): 2
          Owls/ -> OWLS/ (upper case)
          Owls/hoot.wav -> OWLS/HOOT.WAV (upper case)

        Renamed for the tablet (HERON): 0

        Space                         bytes   share
          files for both                 10    0.0%
          files for the player only       5    0.0%
          files for the tablet only      10    0.0%
          player's tables               130    0.2%
          tablet's tables and label     138    0.2%
          padding after files        11,239   17.1%
          padding after tables       10,996   16.8%
          padding for alignment       2,048    3.1%
          free                       40,960   62.5%
        The whole card               65,536  100.0%
          of which padding           24,283   37.1%

        Offset   Bytes  Use
             0     130  player's tables
           130   2,942  padding after tables
         3,072   1,024  padding for alignment
         4,096      10  files for the tablet only: map.jpg
         4,106   4,086  padding after files
         8,192   1,024  padding for alignment
         9,216       5  files for the player only: B.MP3
         9,221   3,067  padding after files
        12,288      10  files for both: A.WAV
        12,298   4,086  padding after files
        16,384  40,960  free
        57,344     106  tablet's tables and label
        57,450   3,990  padding after tables
        61,440      32  tablet's tables and label
        61,472   4,064  padding after tables

        """,
      stderr: "twocard: warning: no file matches *.png\n",
    }
  })
}

test "patterns that contradict each other are refused, and an idle one gets a warning"
    with scenarios {
  with_tool(() => {
    expect run_command("build in card --player-only Owls --tablet-only *.jpg")
      == failure("Owls/photo.jpg: matches both --player-only and --tablet-only")
    expect run_command("build in card --tablet-only [").exit_code == 2

    result = run_command("build in card --tablet-only *.jpg --tablet-only *.png")
    expect result.exit_code == 0 and result.stderr == "twocard: warning: no file matches *.png\n"
  })
}

test "a folder for one device can't hold a file for the other" with scenarios {
  with_tool(() => {
    write_mixed_guide()
    expect run_command("build g card --player-only Owls --tablet-only *.wav")
      == failure("Owls/hoot.wav: matches both --player-only and --tablet-only")
  })
}

test "build and names warn of an idle pattern before they refuse a file that two patterns match"
    with scenarios {
  with_tool(() => {
    command = each("build in card", "names in names.txt")
    expect run_command(
      "{command} --player-only Owls --tablet-only *.jpg --tablet-only *.png"
    ).stderr
      == "twocard: warning: no file matches *.png\n"
        + "twocard: Owls/photo.jpg: matches both --player-only and --tablet-only\n"
  })
}

// --size

test "--size sets the card's size" with scenarios {
  with_tool(() => {
    expect run_command("build in card --size 100K").exit_code == 0
      and bytes_of("card").size == 102_400
    expect run_command("build in card --size 12K")
      == failure("the files don't fit on a card of that size (--size 49152 would do)")
    expect bytes_of("card").size == 102_400
    for size in ["1000", "3T", "big", "-4096"] {
      expect run_command("build in card --size {size}").exit_code == 2
    }
  })
}

const bad_size = CommandResult {
  exit_code: 2,
  stderr: "twocard: --size must be a multiple of 4K, up to 2T, and not in KB, MB, GB or TB, "
    + "since K, M, G and T are powers of 1,024 (see --help)\n",
}

test "a size as it's printed on a card is refused, and the help says why" with scenarios {
  with_tool(() => {
    expect run_command("build in card --size 64KB") == bad_size
    expect read_file_bytes("card") is none
    expect run_command("build --help").stdout.contains("K, M, G and T are powers of 1,024")
  })
}

test "a size is read just if its unit can't be taken for a power of 1,000" {
  (number, letter, power) = each(("64", "K", 16), ("8", "M", 23), ("32", "G", 35), ("0.5", "T", 39))
  prefix = number + each("", " ") + each(letter, letter.lower_ascii())
  expect read_size(prefix + each("", "i", "iB", "ib", "IB")) == 1 << power
  expect read_size(prefix + each("B", "b")) is none
  expect read_size("{1 << power}" + each("", "B", "b")) == 1 << power
}

test "the size that a refusal names allows for the patterns" with scenarios {
  with_tool(() => {
    write_mixed_guide()
    expect run_command("build g card --player-only *.MP3 --tablet-only *.jpg --size 20K")
      == failure("the files don't fit on a card of that size (--size 24576 would do)")
  })
}

// Trees that are refused

test "a tree that can't be built is refused" with scenarios {
  with_tool(() => {
    expect run_command("build nowhere card") == failure(`"nowhere": no such file or folder`)
    expect run_command("build in in/BEST.WAV")
      == failure("the card can't be inside the folder that it's built from")
    expect read_file_bytes("card") is none and bytes_of("in/BEST.WAV") == "twit twoo".bytes
  })
}

test "an empty folder doesn't wipe a good card" with scenarios {
  with_tool(() => {
    write_file("g/HOOT.WAV", "twit twoo\n")
    write_file("card", "WRENFS01 and then damage\n")
    expect run_command("build g card --tablet-only *.WAV --size 64KiB").stdout
      .starts_with("The player sees 0 files (0 bytes).\nThe tablet sees 1 file (10 bytes).\n")
    expect run_command("extract card empty --as player") == CommandResult {}

    expect run_command("build empty card") == failure(`"empty": there are no files in this folder`)
    expect run_command("list card --as tablet").stdout == "4096  10  HOOT.WAV\n"

    expect run_command("names empty names.txt") == CommandResult {} and read_file("names.txt") == ""
  })
}

type Depth = Int where 0 <= it <= 10

// Each leaf is a file, or else an empty folder.
test "build saves a card just if the tree has a file, however deep, empty or one-sided" (
  leaves: List<(Depth, Audience, Recording?)>,
  has_old_card: Bool,
) with scenarios {
  set_time_limit(120s)
  with_tool(() => {
    if has_old_card { expect run_command("build in card").exit_code == 0 }
    main_host().run_function(() => io.make_folders("tree"))
    for i, (depth, audience, recording) in leaves {
      path = "tree/{"deep/".repeat(depth)}{i}.{audience}"
      match recording {
        some(size) => write_file(path, "hoot".repeat(size))
        none => main_host().edit_disk(disk => { disk.folders[path] = true })
      }
    }

    before = main_host().edit_disk(disk => copy disk.files)
    result = run_command("build tree card --player-only *.player --tablet-only *.tablet")
    if leaves.any(leaf => leaf.2 is not none) {
      expect result.exit_code == 0 and listed_files(:player) + listed_files(:tablet) != []
    } else {
      expect result == failure(`"tree": there are no files in this folder`)
      expect main_host().edit_disk(disk => disk.files == before)
    }
  })
}

// Files that are refused as CARD

fn not_a_card(path: Str) -> CommandResult {
  failure("\"{path}\": this file isn't a card, so it won't be replaced")
}

test "a recording in the tree is refused for where it is, and not for what it holds"
    with scenarios {
  with_tool(() => {
    write_mixed_guide()
    expect run_command("build g g/A.WAV")
      == failure("the card can't be inside the folder that it's built from")
  })
}

test "build typed for names leaves the names file alone" with scenarios {
  with_tool(() => {
    text = "OWLS = Owls/\nHOOT.WAV = Owls/Night call.wav \n"
    write_file("g/Owls/Night call.wav", "twit twoo\n")
    write_file("names.txt", text)
    expect run_command("build g names.txt") == not_a_card("names.txt")
    expect read_file("names.txt") == text
  })
}

// How many of a card's first eight bytes a file starts with.
type MagicSize = Int where 0 <= it <= 8

test "build replaces a file just if it's empty or starts as a card does" (
  size: MagicSize,
  rest: List<u8>,
  is_linked: Bool,
) with scenarios {
  set_time_limit(120s)
  before = concat(["WRENFS01"[..size], rest])
  with_tool(() => {
    expect run_command("build other wanted").exit_code == 0
    write_file("old", before)
    main_host().run_function(() => file_details.make_symlink("old", "link"))
    path = if is_linked { "link" } else { "old" }

    result = run_command("build other {path}")
    if before.is_empty() or before.starts_with("WRENFS01") {
      expect result.exit_code == 0 and bytes_of("old") == bytes_of("wanted")
    } else {
      expect result == not_a_card(path) and bytes_of("old") == before
    }
  })
}

test "build keeps a file that's saved in the card's place while the card is being made"
    with scenarios {
  set_time_limit(120s)
  (has_old_card, operation) = (each(false, true), each(1..=60))
  with_tool(() => {
    expect run_command("build other wanted").exit_code == 0
    if has_old_card { expect run_command("build in card").exit_code == 0 }

    (result, was_written) = sim.pause_at_file_operation(
      operation,
      1m,
      () => run_command("build other card"),
      _ => {
        is_written =
          [unfinished_save, "card"].any(path => read_file_bytes(path) == bytes_of("wanted"))
        write_file("card", "CUCKOO = a.wav\n")
        is_written
      },
    )

    if operation == 60 { expect was_written is none }  // So no operation was left out.
    if was_written == false {
      expect result == not_a_card("card") and read_file("card") == "CUCKOO = a.wav\n"
      expect read_file_bytes(unfinished_save) is none
    }
  })
}

// Saving

test "whatever fails, the card is the old one or the new one" with scenarios {
  with_tool(() => {
    expect run_command("build in card").exit_code == 0
    check_all_or_nothing("build other card")
  })
}

test "two builds at once leave one whole card" with scenarios {
  with_tool(() => check_concurrent("build in card", "build other card"))
}
