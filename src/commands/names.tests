// Tests of `names`. Those of its warnings are in warnings.tests.
import server/scenarios {
  CommandResult, check_all_or_nothing, check_concurrent, read_file, run_command, write_file,
}
import ../main { failure, last_springs_names, with_tool, write_this_years_guide }

// Adding lines

test "names creates the file, and then has nothing to add" with scenarios {
  with_tool(() => {
    write_file("g/BEST.WAV", "twit twoo\n")
    write_file("g/Europe/Owls/Tawny/Night call.wav", "twit twoo\n")
    write_file(`g/Europe/Owls/Tawny/a = b\c.wav`, "kewick\n")
    write_file("g/Europe/intro.mp3", "welcome\n")
    write_file("g/Europe/map.jpg", "a picture\n")
    write_file("g/Maps/coast.jpg", "a coast\n")
    lines = """
      BEST.WAV = BEST.WAV
      EUROPE = Europe/
      TAWNY = Europe/Owls/Tawny/
      NICA~DLA.WAV = Europe/Owls/Tawny/Night call.wav
      ABC~3TO.WAV = Europe/Owls/Tawny/a = b\\\\c.wav
      INTRO.MP3 = Europe/intro.mp3

      """
    for stdout in [lines, ""] {
      expect run_command("names g names.txt --tablet-only *.jpg") == CommandResult { stdout }
      expect read_file("names.txt") == lines
    }
  })
}

test "names keeps what was there, and gives no old name to a new recording" with scenarios {
  with_tool(() => {
    write_this_years_guide()
    added = """
      HOOT.WAV = Europe/Owls/Tawny/HOOT.WAV
      HOOT~UOP.WAV = HOOT.WAV
      SOTH~UDY.WAV = Song 220 Thrush.wav

      """
    expect run_command("names g names.txt") == CommandResult { stdout: added }
    expect read_file("names.txt") == "{last_springs_names}\n{added}"
  })
}

test "with nothing to add, names creates an empty file, and leaves an old one alone"
    with scenarios {
  with_tool(() => {
    expect run_command("names other new.txt --tablet-only *.wav") == CommandResult {}
    expect read_file("new.txt") == ""

    write_file("old.txt", "CUCKOO = a.wav")
    expect run_command("names other old.txt --player-only *.png")
      == CommandResult { stderr: "twocard: warning: no file matches *.png\n" }
    expect read_file("old.txt") == "CUCKOO = a.wav"
  })
}

test "names writes nothing if it refuses" with scenarios {
  with_tool(() => {
    write_file("g/Garden Warbler.wav", "babble\n")
    write_file("g/Wren.wav", "trill\n")
    text = "WREN.WAV = Wren.wav\nGARDENWAR.WAV = Garden Warbler.wav\n"
    write_file("names.txt", text)
    expect run_command("names g names.txt") == failure(
      "line 2 of the names file: the player's names are 8.3, and can only have A-Z 0-9 _ - ~"
    )
    expect read_file("names.txt") == text

    expect run_command("names nowhere new.txt") == failure(`"nowhere": no such file or folder`)
    expect run_command("names in new.txt --player-only Owls --tablet-only *.jpg")
      == failure("Owls/photo.jpg: matches both --player-only and --tablet-only")
    expect run_command("names in in/Owls/new.txt")
      == failure("the names file can't be inside the folder that it names")
    expect read_file(each("new.txt", "in/Owls/new.txt")) is none
  })
}

// --reuse

fn expect_to_add(options: Str, text: Str, added: Str) {
  write_file("names.txt", text)
  expect run_command("names g names.txt {options}") == CommandResult { stdout: added }
  expect read_file("names.txt") == text + added
}

const marsh_names = "MARSH = Marsh/\nGROPPER.WAV = Marsh/Grasshopper Warbler.wav\n"

fn write_two_trips() {
  write_file("g/Marsh/Grasshopper Warbler.wav", "reeling\n")
  write_file("g/Coast/Grasshopper Warbler.wav", "reeling\n")
  write_file("g/Coast/Great Reed Warbler.wav", "karra kiet\n")
}

test "with --reuse, a copied recording gets the name of its namesake" with scenarios {
  with_tool(() => {
    write_two_trips()
    added = """
      COAST = Coast/
      GROPPER.WAV = Coast/Grasshopper Warbler.wav
      GRWA~999.WAV = Coast/Great Reed Warbler.wav

      """
    expect_to_add("--reuse", marsh_names, added)

    expect run_command("build g card --names names.txt") == CommandResult {
      stdout: """
        The player sees 3 files (27 bytes).
        The tablet sees 3 files (27 bytes).
        Storing each content once saved 35 bytes.

        Renamed for the player (WREN): 5
          Coast/ -> COAST/ (names file)
          Coast/Grasshopper Warbler.wav -> COAST/GROPPER.WAV (names file)
          Coast/Great Reed Warbler.wav -> COAST/GRWA~999.WAV (names file)
          Marsh/ -> MARSH/ (names file)
          Marsh/Grasshopper Warbler.wav -> MARSH/GROPPER.WAV (names file)

        Renamed for the tablet (HERON): 0

        Space                         bytes   share
          files for both                 19    0.1%
          files for the player only       0    0.0%
          files for the tablet only       0    0.0%
          player's tables               148    0.4%
          tablet's tables and label     198    0.5%
          padding after files         8,173   22.2%
          padding after tables       10,918   29.6%
          padding for alignment      17,408   47.2%
          free                            0    0.0%
        The whole card               36,864  100.0%
          of which padding           36,499   99.0%

        """,
    }

    expect run_command("list card --as player").stdout == """
      12288   8  COAST/GROPPER.WAV
      24576  11  COAST/GRWA~999.WAV
      12288   8  MARSH/GROPPER.WAV

      """
    expect run_command("build g card --names names.txt --reuse").exit_code == 2
  })
}

test "without --reuse, a copied recording is named by the rules" with scenarios {
  with_tool(() => {
    write_two_trips()
    added = """
      COAST = Coast/
      GRWA~JU8.WAV = Coast/Grasshopper Warbler.wav
      GRWA~999.WAV = Coast/Great Reed Warbler.wav

      """
    expect_to_add("", marsh_names, added)
  })
}

test "a moved folder and its recordings reuse the names of lines whose paths are gone"
    with scenarios {
  with_tool(() => {
    write_file("g/Autumn/Reed beds/Grasshopper Warbler.wav", "reeling\n")
    write_file("g/Autumn/Reed beds/Site map.jpg", "a picture\n")
    text = """
      SPRING = Spring/
      REEDS = Spring/Reed beds/
      GROPPER.WAV = Spring/Reed beds/Grasshopper Warbler.wav
      MAP.JPG = Spring/Reed beds/Site map.jpg

      """
    added = """
      AUTUMN = Autumn/
      REEDS = Autumn/Reed beds/
      GROPPER.WAV = Autumn/Reed beds/Grasshopper Warbler.wav

      """
    expect_to_add("--reuse --tablet-only *.jpg", text, added)
  })
}

test "the namesake that's first by path is reused, unless its name has a tag" with scenarios {
  with_tool(() => {
    write_file("g/Moor/Grasshopper Warbler.wav", "reeling\n")
    text = """
      REELER.WAV = Marsh/Grasshopper Warbler.wav
      GRASSHOP.WAV = Fen/Grasshopper Warbler.wav
      GROPPER.WAV = Fen edge/Grasshopper Warbler.wav
      GRWA~AAA.WAV = Coast/Grasshopper Warbler.wav
      LOCNAE.WAV = Heath/Grasshopper Warbler.wav

      """
    added = """
      MOOR = Moor/
      GROPPER.WAV = Moor/Grasshopper Warbler.wav

      """
    expect_to_add("--reuse", text, added)
  })
}

test "a namesake has the same case, extension and kind, but needn't have the same bytes"
    with scenarios {
  with_tool(() => {
    write_file("g/Coast/grasshopper warbler.wav", "one\n")
    write_file("g/Coast/Grasshopper Warbler.mp3", "two\n")
    write_file("g/Coast/Reed beds", "three\n")
    write_file("g/Coast/robin.wav", "tick\n")
    write_file("g/Coast/Night call.wav", "shriek\n")
    write_file("g/Marsh/Night call.wav", "boom\n")
    text = """
      MARSH = Marsh/
      GROPPER.WAV = Marsh/Grasshopper Warbler.wav
      REEDS = Marsh/Reed beds/
      ROBI~AAA.WAV = Marsh/robin.wav
      NIGHT.WAV = Marsh/Night call.wav

      """
    added = """
      COAST = Coast/
      GRWA~CGR.MP3 = Coast/Grasshopper Warbler.mp3
      NIGHT.WAV = Coast/Night call.wav
      REBE~1YA = Coast/Reed beds
      GRWA~MCX.WAV = Coast/grasshopper warbler.wav
      ROBIN.WAV = Coast/robin.wav

      """
    expect_to_add("--reuse", text, added)
  })
}

test "a namesake's name isn't reused if it's taken, or if another new entry changes less for it"
    with scenarios {
  with_tool(() => {
    for name in ["Barn Owl.wav", "Night call.wav", "call.wav"] {
      write_file("g/Coast/{name}", "Coast/{name}\n")
    }

    text = """
      COAST = Coast/
      OWL.WAV = Coast/Gone.wav
      OWL.WAV = Marsh/Barn Owl.wav
      CALL.WAV = Fen/Night call.wav
      CALL.WAV = Moor/call.wav

      """
    added = """
      BAOW~2C3.WAV = Coast/Barn Owl.wav
      NICA~CE3.WAV = Coast/Night call.wav
      CALL.WAV = Coast/call.wav

      """
    expect_to_add("--reuse", text, added)
  })
}

// Saving

test "whatever fails, the names file is as it was or has all the new lines" with scenarios {
  with_tool(() => {
    if each(false, true) { write_file("names.txt", last_springs_names) }
    check_all_or_nothing("names in names.txt")
  })
}

test "two runs of names at once take turns" with scenarios {
  with_tool(() => {
    write_file("other/BEST.wav", "wants the same name")
    check_concurrent("names in names.txt", "names other names.txt")
  })
}

test "two runs that would reuse one name in one folder take turns" with scenarios {
  with_tool(() => {
    write_file("names.txt", "CALL.WAV = Marsh/BEST.WAV\nCALL.WAV = Fen/a.wav\n")
    check_concurrent("names in names.txt --reuse", "names other names.txt --reuse")
  })
}
