// Tests of `build --names`. Those of its warnings are in warnings.tests.
import io
import server/scenarios {
  CommandResult, main_host, read_file, read_file_bytes, run_command, write_file,
}
import ../main { bytes_of, failure, listed_files, with_tool, without_lines, write_this_years_guide }

test "build gives each of the player's entries the name on its line" with scenarios {
  with_tool(() => {
    write_this_years_guide()
    expect run_command("names g names.txt").exit_code == 0
    text = read_file("names.txt")
    expect run_command("build g card --names names.txt") == CommandResult {
      stdout: """
        The player sees 6 files (60 bytes).
        The tablet sees 6 files (60 bytes).
        Storing each content once saved 60 bytes.

        Renamed for the player (WREN): 7
          Europe/ -> EUROPE/ (names file)
          Europe/Owls/Tawny/ -> EUROPE/TAWNY/ (too deep, names file)
          Europe/Owls/Tawny/Night call.wav -> EUROPE/TAWNY/TAWNIGHT.WAV (names file)
          HOOT.WAV -> HOOT~UOP.WAV (names file)
          Song 220 Thrush.wav -> SOTH~UDY.WAV (names file)
          Song 350 Thrush.wav -> SOTH~Y1C.WAV (names file)
          Song 600 Thrush.wav -> SOTH~QDL.WAV (names file)

        Renamed for the tablet (HERON): 0

        Space                         bytes   share
          files for both                 60    0.1%
          files for the player only       0    0.0%
          files for the tablet only       0    0.0%
          player's tables               212    0.2%
          tablet's tables and label     296    0.3%
          padding after files        24,516   28.5%
          padding after tables       10,756   12.5%
          padding for alignment      50,176   58.3%
          free                            0    0.0%
        The whole card               86,016  100.0%
          of which padding           85,448   99.3%

        """,
    }

    expect run_command("list card --as player").stdout == """
      12288   4  EUROPE/TAWNY/HOOT.WAV
      24576  10  EUROPE/TAWNY/TAWNIGHT.WAV
      36864  11  HOOT~UOP.WAV
      73728  12  SOTH~QDL.WAV
      49152  11  SOTH~UDY.WAV
      61440  12  SOTH~Y1C.WAV

      """
    expect read_file("names.txt") == text
  })
}

test "a new, unedited names file gives the very same card as none" with scenarios {
  with_tool(() => {
    patterns = each("--tablet-only *.jpg", "--player-only Barn")
    expect run_command("names in names.txt {patterns}").exit_code == 0
    expect run_command("build in named --names names.txt {patterns}").exit_code == 0
    expect run_command("build in card {patterns}").exit_code == 0
    expect bytes_of("named") == bytes_of("card")
  })
}

test "a lifted folder whose line gives its own name is only too deep" with scenarios {
  with_tool(() => {
    write_file("g/A/B/C/D", "hoot")
    write_file("names.txt", "A = A/\nC = A/B/C/\nD = A/B/C/D\n")
    expect run_command("build g card --names names.txt").stdout
      .contains("(WREN): 1\n  A/B/C/ -> A/C/ (too deep)\n")
  })
}

// Refusals

test "the names file has to exist, outside the folder, and can't be the card" with scenarios {
  with_tool(() => {
    expect run_command("build other card --names names.txt")
      == failure(`"names.txt": no such file or folder`)

    write_file("names.txt", "CUCKOO = a.wav\n")
    expect run_command("build other {each("names.txt", "./names.txt")} --names names.txt")
      == failure("the names file can't be the card")
    expect read_file("names.txt") == "CUCKOO = a.wav\n"

    write_file("other/names.txt", "CUCKOO = a.wav\nNAMES = names.txt\n")
    expect run_command("build other card --names other/names.txt")
      == failure("the names file can't be inside the folder that it names")
    expect read_file_bytes("card") is none
  })
}

test "build refuses a bad line, even if its path is gone" with scenarios {
  with_tool(() => {
    write_file("g/Europe/Owls/Tawny/HOOT.WAV", "hoo\n")
    write_file(
      "names.txt",
      """
        EUROPE = Europe/
        TAWNY = Europe/Owls/Tawny/
        HOOT.WAV = Europe/Owls/Tawny/HOOT.WAV

        # Gone
        TAWNY = Europe/Pipits/Tawny/

        """,
    )
    expect run_command("build g card --names names.txt") == failure(
      "line 6 of the names file: line 2 gives this name in the same folder on the player"
    )
    expect read_file_bytes("card") is none
  })
}

test "build needs a line for each of the player's entries, and for no other" with scenarios {
  with_tool(() => {
    write_file("g/Dunnock.wav", "squeak\n")
    write_file("g/Robin.wav", "tick\n")
    write_file("g/WREN.WAV", "trill\n")
    write_file("names.txt", "ROBIN.WAV = Robin.wav\n")
    expect run_command("build g card --names names.txt") == without_lines(2, "Dunnock.wav")

    // Folders count, and the first is by path, and not by depth or by its name on the player.
    write_file(`g/A\z/hoot.wav`, "hoot\n")
    expect run_command("build g card --names names.txt") == without_lines(4, `A\\z/`)
    write_file("names.txt", "ROBIN.WAV = Robin.wav\n" + `Z = A\\z/`)
    expect run_command("build g card --names names.txt") == without_lines(3, `A\\z/hoot.wav`)
    expect read_file_bytes("card") is none

    expect run_command("build g card --names names.txt --tablet-only [ADW]*").exit_code == 0
    expect listed_files(:player).map(file => file.2) == ["ROBIN.WAV"]
  })
}

// Each run mends the fault that the one before it reported, and has as many of the later ones as it
// can.
test "of several faults, build reports the one that's first in a fixed order" with scenarios {
  with_tool(() => {
    main_host().run_function(() => io.make_folders("empty"))
    for path in ["in/bad.txt", "bad.txt", "notes.txt"] { write_file(path, "not a line\n") }
    write_file("good.txt", "")

    for (arguments, message) in [
      ("nowhere in/bad.txt --names in/bad.txt", `"nowhere": no such file or folder`),
      (
        "in in/bad.txt --names in/bad.txt",
        "the card can't be inside the folder that it's built from",
      ),
      (
        "in notes.txt --names in/bad.txt",
        "the names file can't be inside the folder that it names",
      ),
      ("empty bad.txt --names bad.txt", "the names file can't be the card"),
      (
        "empty notes.txt --names bad.txt",
        `line 1 of the names file: expected a name, then " = ", and then a path`,
      ),
      (
        "empty notes.txt --names good.txt",
        `"notes.txt": this file isn't a card, so it won't be replaced`,
      ),
      ("empty card --names good.txt", `"empty": there are no files in this folder`),
    ] {
      // A refusal also comes before the warning of an idle pattern.
      expect run_command("build {arguments} --tablet-only *.png") == failure(message)
    }
  })
}
