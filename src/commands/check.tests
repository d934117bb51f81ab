// Tests of `check`.
import server/scenarios { CommandResult, run_command, write_file }
import ../device { Audience, Device }
import ../main { Recording, bytes_of, failure, forge, listed_files, with_tool }

// Faults that it notices

test "check notices a damaged recording" with scenarios {
  with_tool(() => {
    expect run_command("build in card --tablet-only *.jpg").exit_code == 0
    expect run_command("check card") == CommandResult { stdout: "The card is sound.\n" }

    var bytes = bytes_of("card")
    bytes[4096] ^= 1
    write_file("card", bytes)
    expect run_command("check card") == failure(`"card": Owls/photo.jpg doesn't match its checksum`)
  })
}

test "check notices tables that come from two different builds" with scenarios {
  with_tool(() => {
    expect run_command("build in a --size 64K").exit_code == 0
    expect run_command("build other b --size 64K").exit_code == 0
    write_file("card", bytes_of("a")[..3072] + bytes_of("b")[3072..])
    expect run_command("check card") == failure(`"card": two files or tables overlap`)
  })
}

test "check notices a map that frees the other device's tables" with scenarios {
  with_tool(() => {
    expect run_command("build in card --size 64K").exit_code == 0

    // The player's last byte of map reserves the label, and the tablet's third reserves block 0.
    (device, at) = each((Device.player, 5), (Device.tablet, 2))
    var bytes = bytes_of("card")
    forge(edit bytes, device, at, 0)
    write_file("card", bytes)
    expect run_command("check card")
      == failure(`"card": the ` + "{device}'s map doesn't match what the two formats use")
  })
}

test "a check that fails prints nothing but its error" with scenarios {
  with_tool(() => {
    write_file("blank", "x".repeat(4096))
    expect run_command("check blank")
      == failure(`"blank": the tablet can't read this card: its tables weren't found`)

    expect run_command("build in card --player-only *.jpg").exit_code == 0
    var bytes = bytes_of("card")
    bytes[12_288] ^= 1
    write_file("card", bytes)
    expect run_command("check card") == failure(`"card": BEST.WAV doesn't match its checksum`)
  })
}

// Files that it can't check

test "check doesn't call a card sound when it couldn't check a file" with scenarios {
  with_tool(() => {
    write_file("g/INTRO.MP3", "welcome\n")
    write_file("g/Owls/hoot.wav", "twit twoo\n")
    expect run_command("build g card --player-only *.MP3").exit_code == 0
    var bytes = bytes_of("card")
    bytes[3072] = each('w', 'W')
    write_file("card", bytes)
    expect run_command("check card")
      == CommandResult { stdout: "Not checked: INTRO.MP3\nThe rest of the card is sound.\n" }

    // This gives what the player would play.
    expect run_command("extract card out --as player") == CommandResult {}
    expect bytes_of("out/INTRO.MP3") == bytes[3072..3080]
  })
}

test "a player's file counts as checked if it's empty, or shares a copy with the tablet"
    with scenarios {
  with_tool(() => {
    write_file("g/BEST.MP3", "twit twoo\n")
    write_file("g/EMPTY.MP3", "")
    write_file("g/MAP.JPG", "a picture\n")
    write_file("g/OWLS/HOOT.WAV", "twit twoo\n")
    expect run_command("build g card --player-only *.MP3 --tablet-only *.JPG").exit_code == 0
    expect run_command("check card") == CommandResult { stdout: "The card is sound.\n" }
  })
}

test "check gives each name of an unchecked copy a line, in the order of a listing" with scenarios {
  with_tool(() => {
    write_file("g/ZED.MP3", "same\n")
    write_file("g/A.MP3", "same\n")
    write_file("g/Europe/Owls/Tawny/Night call.wav", "kewick\n")
    write_file("g/Europe/map.jpg", "a picture\n")
    expect run_command("build g card --player-only *.MP3 --player-only Owls").exit_code == 0
    expect run_command("check card") == CommandResult {
      stdout: """
        Not checked: A.MP3
        Not checked: EUROPE/TAWNY/NICA~DLA.WAV
        Not checked: ZED.MP3
        The rest of the card is sound.

        """,
    }
  })
}

test "whichever file is damaged, check fails or names it, and it names no other" (
  wanted: List<(Audience, Recording)>,
) with scenarios {
  set_time_limit(120s)
  with_tool(() => {
    write_file("tree/EMPTY", "")
    for i, (audience, recording) in wanted {
      write_file("tree/{i % 3}/{audience}/{i}.wav", "hoot".repeat(recording))
    }

    expect run_command("build tree card --player-only player --tablet-only tablet").exit_code == 0
    (built, intact) = (bytes_of("card"), run_command("check card"))

    var unnoticed = List<Text>()
    for (start, size, path) in listed_files(:player) + listed_files(:tablet) {
      if size == 0 { continue }
      var bytes = copy built
      bytes[start + size - 1] ^= 1
      write_file("card", bytes)
      damaged = run_command("check card")
      if damaged == intact {
        unnoticed.push("Not checked: {path}\n")
      } else {
        expect damaged.exit_code == 1 and damaged.stdout.is_empty()
      }
    }

    verdict = if unnoticed.is_empty() { "The card" } else { "The rest of the card" }
    expect intact == CommandResult { stdout: "{unnoticed.join("")}{verdict} is sound.\n" }
  })
}
