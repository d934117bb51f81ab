// Tests of how `names` and `build --names` warn of a line that may have a slip in it.
import random
import server/scenarios { CommandResult, read_file, run_command, write_file }
import ../main { with_tool, without_lines }
import ../samples { path_on }
import ../spelling

fn warning(line: Int, path: Str) -> Text {
  "twocard: warning: line {line} of the names file may be meant for {path}\n"
}

test "names points out a line with a stray space, and adds what it did before" with scenarios {
  with_tool(() => {
    text = "OWLS = Owls/\nHOOT.WAV = Owls/Night call.wav \n"
    added = "NICA~6M5.WAV = Owls/Night call.wav\n"
    write_file("g/Owls/Night call.wav", "twit twoo\n")
    write_file("names.txt", text)
    expect run_command("names g names.txt")
      == CommandResult { stdout: added, stderr: warning(2, "Owls/Night call.wav") }
    expect read_file("names.txt") == text + added
  })
}

test "build points out a line with spaces and a comment, but not one whose path is gone"
    with scenarios {
  with_tool(() => {
    write_file("g/Owls/Song #2.wav", "kewick\n")
    write_file(
      "names.txt",
      "# Owls\nOWLS = Owls/\nOLD.WAV = Owls/Gone.wav \nKEWICK.WAV =  Owls/Song #2.wav  # the female\n",
    )
    expect run_command("build g card --names names.txt") == CommandResult {
      exit_code: 1,
      stderr: warning(4, "Owls/Song #2.wav") + without_lines(1, "Owls/Song #2.wav").stderr,
    }
  })
}

test "a line that fits two entries names the first, even after a byte-order mark and before CRLF"
    with scenarios {
  with_tool(() => {
    write_file("g/Song", "Song\n")
    write_file("g/Song #2", "Song #2\n")
    write_file("names.txt", "\u{feff}HOOT.WAV = Song #2 # best\r\n")
    expect run_command("names g names.txt")
      == CommandResult { stdout: "SONG = Song\nSO2~GHE = Song #2\n", stderr: warning(1, "Song") }
  })
}

// Whether a line's path is this one with extra spaces or a comment, by trying each number of spaces
// on each side.
fn is_slip_for(written: Str, path: Str) -> Bool {
  for before in 0..=written.size {
    for behind in 0..=written.size {
      padded = " ".repeat(before) + path + " ".repeat(behind)
      if written == padded or written.starts_with("{padded} #") { return true }
    }
  }

  false
}

fn one_of(edit rng: random.Rng, choices: [Str]) -> Text { copy choices[rng.below(choices.size)] }

// Writes a tree whose own names have spaces and `#`, and returns the paths for a names file's
// lines, which are mostly slips for the tree's. A tab is before a space only until it's escaped.
fn write_slippery_guide(seed: u64) -> List<Text> {
  var rng = random.new(seed), files: List<Text> = ["Z"], written = List<Text>()
  for _ in 0..rng.below(12) {
    parts = List.filled_by(
      if rng.below(2) == 0 { 1 } else { 1 + rng.below(4) },
      _ => one_of(edit rng, ["a", " a", "a ", "a #", "a #\t", " ", "#", "tablet"]),
    )
    path = parts.join("/")
    if files.all(file => not "{file}/".starts_with("{path}/") and not path.starts_with("{file}/")) {
      files.push(path)
    }

    for _ in 0..rng.below(4) {
      depth = 1 + rng.below(parts.size)
      written.push_unique(
        one_of(edit rng, ["", "", " ", "  "])
          + spelling.printable(parts[..depth].join("/"))
          + (if depth < parts.size { "/" } else { "" })
          + one_of(edit rng, ["", "", " ", "  ", `\u{9}`])
          + one_of(edit rng, ["", "", "", " #", " # a #", " # a/", "# a"])
      )
    }
  }

  for file in files { write_file("g/{file}", "") }
  written
}

test "names and build warn of just the lines that may be meant for an entry that has none" (
  seed: u64,
) with scenarios {
  set_time_limit(120s)
  with_tool(() => {
    written = write_slippery_guide(seed)
    write_file("g/Y/tablet", "")
    options = "--tablet-only tablet"
    entries =
      run_command("names g all.txt {options}").stdout.lines().map(line => copy path_on(line))

    var text = "", warnings = ""
    for i, path in written {
      text.add("L{i} = {path}\n\n")
      fitting = entries.filter(entry => not written.has(entry) and is_slip_for(path, entry))
      if not entries.has(path) and fitting.min() is some(first) {
        warnings.add(warning(2 * i + 1, first))
      }
    }

    write_file("names.txt", text)
    unnamed = entries.filter(entry => not written.has(entry))
    refusal = if unnamed.min() is some(first) {
      without_lines(unnamed.size, first).stderr
    } else {
      ""
    }

    expect run_command("build g card --names names.txt {options}").stderr == warnings + refusal

    result = run_command("names g names.txt {options} {each("", "--reuse")}")
    expect result.exit_code == 0 and result.stderr == warnings
    expect result.stdout.lines().size == unnamed.size
  })
}
