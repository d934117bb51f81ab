// What `list`, `extract` and `check` all have to stand up to.
import file_details
import io
import sim
import tasks
import server/scenarios { CommandResult, check_concurrent, main_host, run_command, write_file }
import ../device { Device }
import ../main { bytes_of, files_below, forge, with_tool }

// Forged cards

test "forged tables crash no command, and a card that check passes can be extracted" (
  device: Device,
  edits: List<(u8, u8)>,
) with scenarios {
  set_time_limit(120s)
  with_tool(() => {
    expect run_command("build in card --tablet-only *.jpg").exit_code == 0
    var bytes = bytes_of("card")
    for (at, byte) in edits.first_items(3) { forge(edit bytes, device, at, byte) }
    write_file("card", bytes)

    listed = run_command("list card --as {device}")
    extracted = run_command("extract card out --as {device}")
    checked = run_command("check card")
    for outcome in [listed, extracted, checked] {
      expect outcome.exit_code == if outcome.stderr.is_empty() { 0 } else { 1 }
    }

    expect listed.exit_code <= extracted.exit_code <= checked.exit_code
  })
}

// A card that changes while it's read

const reading_commands: List<Text> = [
  "list card --as player",
  "list card --as tablet",
  "extract card OUT --as player",
  "extract card OUT --as tablet",
  "check card",
]

// What a command printed, and the files that it left.
data Answer { result: CommandResult, files: Map<Text, List<u8>> }

// `out` is a new folder, and takes the place of OUT in the command.
fn answer_of(command: Str, out: Str) -> Answer {
  result = run_command(command.replace("OUT", out))
  Answer { result, files: Map.of(files_below(out), path => (path[out.size..], bytes_of(path))) }
}

type Difference = places | shared_bytes | players_bytes | damage | size

// Returns two cards that differ in this way.
fn cards_with(difference: Difference) -> (List<u8>, List<u8>) {
  birds = [("1.WAV", "bird 1"), ("2.WAV", "bird 2"), ("A.MP3", "talk A"), ("B.MP3", "talk B")]
  card = build_card("old", birds)
  match difference {
    :places => (card, build_card("new", [("0.WAV", "bird 0")] + birds))
    :shared_bytes =>
      (card, build_card("new", [("1.WAV", "bird 3"), ("2.WAV", "bird 4")] + birds[2..]))
    :players_bytes => (card, card.replace("talk", "song"))
    :damage => (card.replace("bird 2", "bird ?"), card.replace("bird 1", "bird ?"))
    :size => (card, copy card[..16_384])
  }
}

fn build_card(folder: Str, files: [(Str, Str)]) -> List<u8> {
  for (name, text) in files { write_file("{folder}/{name}", text) }
  expect run_command("build {folder} {folder}.img --size 64K --player-only *.MP3").exit_code == 0
  bytes_of("{folder}.img")
}

// With `keeps_time`, this puts the file's time back, as `cp -p` may.
fn write_over_card(bytes: [u8], keeps_time: Bool) {
  main_host().run_function(() => {
    card = io.open_to_write("card")
    modified = card.stat().modified
    card.write_at(0, bytes)
    card.resize(bytes.size)
    if keeps_time { file_details.set_times("card", modified, modified) }
  })
}

test "whenever the card is written over, a command answers from one card or fails" with scenarios {
  set_time_limit(120s)
  (command, difference, keeps_time) =
    (each(reading_commands), each(Difference.all), each(false, true))
  with_tool(() => {
    (old_card, new_card) = cards_with(difference)
    write_file("card", new_card)
    from_new = answer_of(command, "from_new")
    write_file("card", old_card)
    from_old = answer_of(command, "from_old")

    for operation in 1..1000 {
      write_file("card", old_card)
      _ = tasks.sleep(1s)
      (answer, had_written) = sim.pause_at_file_operation(
        operation,
        1m,
        () => answer_of(command, "out{operation}"),
        _ => {
          write_over_card(new_card, keeps_time)
          not files_below("out{operation}").is_empty()
        },
      )

      if had_written is none {
        expect answer == from_old
        return
      }

      if answer == from_old or (answer == from_new and had_written == false) { continue }

      result = answer.result
      expect result.exit_code == 1 and result.stdout == "" and result.stderr.lines().size == 1
      expect answer.files.all((path, bytes) => from_old.files.get(path) == bytes)
    }

    panic("the command never ended")
  })
}

test "a build onto the card does no harm to a command that's reading it" with scenarios {
  set_time_limit(120s)
  command = each(reading_commands)
  with_tool(() => {
    expect run_command("build in card").exit_code == 0
    check_concurrent(command.replace("OUT", "out"), "build other card")
  })
}
