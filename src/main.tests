// These tests run the real main on a simulated machine.
import server/scenarios {
  CommandResult, check_all_or_nothing, check_concurrent, read_file_bytes, run_command, write_file,
}

fn with_tool(scene: fn()) {
  scenarios.run(
    main,
    autostart: false,
    files: [
      ("in/Owls/Tawny Owl.wav", "twit twoo"),
      ("in/Owls/Barn/Young/hiss.wav", "hisss"),
      ("in/Owls/photo.jpg", "a picture"),
      ("in/BEST.WAV", "twit twoo"),
      ("other/a.wav", "cuckoo"),
    ],
    scene,
  )
}

fn card_bytes(path: Str = "card") -> List<u8> {
  read_file_bytes(path) else panic("there's no {path}")
}

fn failure(message: Str) -> CommandResult {
  CommandResult { exit_code: 1, stderr: "twocard: {message}\n" }
}

test "a card has both formats, and one copy of each recording" with scenarios {
  with_tool(() => {
    expect run_command("build in card").exit_code == 0
    bytes = card_bytes()
    expect bytes.starts_with("WRENFS01") and bytes[bytes.size - 4096..].starts_with("HERONFS1")
    expect bytes.find_all_bytes("twit twoo") == [12_288]
    expect run_command("build in again").exit_code == 0 and card_bytes("again") == bytes
  })
}

test "--size sets the card's size" with scenarios {
  with_tool(() => {
    expect run_command("build in card --size 100K").exit_code == 0 and card_bytes().size == 102_400
    expect run_command("build in card --size 12K")
      == failure("the files don't fit on a card of that size (--size 49152 would do)")
    expect card_bytes().size == 102_400
    for size in ["1000", "3T", "big", "-4096"] {
      expect run_command("build in card --size {size}").exit_code == 2
    }
  })
}

test "a tree that can't be built is refused" with scenarios {
  with_tool(() => {
    expect run_command("build nowhere card") == failure(`"nowhere": no such file or folder`)
    expect run_command("build in in/BEST.WAV")
      == failure("the card can't be inside the folder that it's built from")
    expect read_file_bytes("card") is none and card_bytes("in/BEST.WAV") == "twit twoo".bytes
  })
}

test "patterns that contradict each other are refused, and an idle one gets a warning"
    with scenarios {
  with_tool(() => {
    expect run_command("build in card --player-only Owls --tablet-only *.jpg")
      == failure("Owls/photo.jpg: matches both --player-only and --tablet-only")
    expect run_command("build in card --tablet-only [").exit_code == 2

    result = run_command("build in card --tablet-only *.jpg --tablet-only *.png")
    expect result.exit_code == 0 and result.stderr == "twocard: warning: no file matches *.png\n"
  })
}

test "whatever fails, the card is the old one or the new one" with scenarios {
  with_tool(() => {
    expect run_command("build in card").exit_code == 0
    check_all_or_nothing("build other card")
  })
}

test "two builds at once leave one whole card" with scenarios {
  with_tool(() => check_concurrent("build in card", "build other card"))
}
