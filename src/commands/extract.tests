// Tests of `extract`.
import server/scenarios { CommandResult, main_host, read_file_bytes, run_command, write_file }
import ../device { Audience, Device }
import ../main { bytes_of, failure, unfinished_save, with_tool }
import ../samples { NearBoundary }

test "each device gets back exactly the files that were meant for it" (
  wanted: List<(Audience, NearBoundary, Bool)>,
  device: Device,
) with scenarios {
  set_time_limit(120s)
  paths = List.filled_by(wanted.size, i => "{wanted[i].0.name.upper_ascii()}/{i}.WAV")
  recordings = wanted.map(
    ((_, near, is_loud)) => List.filled_by(
      near.size(),
      i => u8(i % 127 + 1) + if is_loud { 128 } else { 0 },
    )
  )

  with_tool(() => {
    write_file("tree/EMPTY", "")
    for i, path in paths { write_file("tree/{path}", recordings[i]) }
    expect run_command("build tree card --player-only PLAYER --tablet-only TABLET").exit_code == 0
    expect run_command("extract card out --as {device}") == CommandResult {}

    expect bytes_of("out/EMPTY").is_empty()
    for i, path in paths {
      is_meant = wanted[i].0 is :both or wanted[i].0.name == device.name
      expect read_file_bytes("out/{path}") == if is_meant { some(recordings[i]) } else { none }
    }
  })
}

test "extract overwrites nothing, and writes no damaged recording" with scenarios {
  with_tool(() => {
    expect run_command("build in card").exit_code == 0
    expect run_command("extract card other --as tablet")
      == failure(`"other": the folder isn't empty`)

    var bytes = bytes_of("card")
    bytes[12_288] ^= 1
    write_file("card", bytes)
    expect run_command("extract card out --as tablet")
      == failure(`"card": BEST.WAV doesn't match its checksum`)
    expect read_file_bytes(each("out/BEST.WAV", "out/.unfinished")) is none
  })
}

test "extract won't write into the tree that the card was built from" with scenarios {
  with_tool(() => {
    expect run_command("build in card").exit_code == 0
    expect run_command("extract card in --as player") == failure(`"in": the folder isn't empty`)
  })
}

test "whichever write fails, extract leaves only whole files" with scenarios {
  with_tool(() => {
    expect run_command("build other card").exit_code == 0
    step = each(0..10)
    main_host().edit_disk(disk => { disk.failing_changes = [step] })
    result = run_command("extract card out --as tablet")

    expect read_file_bytes("out/.unfinished") is none
    if read_file_bytes("out/a.wav") is some(bytes) {
      expect bytes == "cuckoo".bytes
    } else {
      expect result.exit_code == 1
    }
  })
}

// Names that a disk, or a save, could take for one another

test "extract doesn't put one file over another on a disk that ignores case" with scenarios {
  with_tool(() => {
    write_file("tree/HOOT.wav", "barn owl")
    write_file("tree/hoot.wav", "tawny owl")
    expect run_command("build tree card").exit_code == 0

    main_host().edit_disk(disk => { disk.ignores_case = true })
    expect run_command("extract card out --as tablet")
      == failure(`"out/hoot.wav": this disk takes its name for another entry's`)
    expect bytes_of("out/HOOT.wav") == "barn owl".bytes
  })
}

test "extract doesn't merge two folders on a disk that ignores case" with scenarios {
  with_tool(() => {
    write_file("tree/Owls/barn.wav", "barn owl")
    write_file("tree/owls/tawny.wav", "tawny owl")
    expect run_command("build tree card").exit_code == 0

    main_host().edit_disk(disk => { disk.ignores_case = true })
    expect run_command("extract card out --as tablet")
      == failure(`"out/owls": this disk takes its name for another entry's`)
  })
}

test "extract keeps a file that's named like an unfinished save of another" with scenarios {
  with_tool(() => {
    write_file("tree/card", "whole")
    write_file("tree/{unfinished_save}", "part")
    expect run_command("build tree card").exit_code == 0
    expect run_command("extract card out --as tablet") == CommandResult {}
    expect read_file_bytes("out/{unfinished_save}") == "part".bytes
  })
}

table Place | folder: Str {
  top       | ""
  lower     | "owls/"
  mixed     | "Owls/"
}

table Lookalike | text: Str {
  lower         | "card"
  upper         | "CARD"
  folder        | "OWLS"
  leftover      | unfinished_save
  draft         | ".unfinished"
  upper_draft   | ".UNFINISHED~"
}

test "extract gives every file, and only fails if the disk can't tell two names apart" (
  wanted: List<(Place, Lookalike)>,
  ignores_case: Bool,
) with scenarios {
  set_time_limit(120s)
  paths = Set.of(wanted.map(((place, name)) => "{place.folder}{name.text}") + ["Z"]).keys()
  entries = Set.of(paths + paths.map(path => path.cut('/').0)).keys()
  has_clash = ignores_case and Set.of(entries.map(entry => entry.lower_ascii())).size < entries.size

  with_tool(() => {
    for path in paths { write_file("tree/{path}", path) }
    expect run_command("build tree card").exit_code == 0

    main_host().edit_disk(disk => { disk.ignores_case = ignores_case })
    expect run_command("extract card out --as tablet").exit_code == if has_clash { 1 } else { 0 }
    if not has_clash {
      for path in paths { expect read_file_bytes("out/{path}") == path.bytes }
    }
  })
}
