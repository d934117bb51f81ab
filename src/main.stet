// The command line.
import cli
import error
import file_details
import io
import settings
import sockets
import system
import tasks
import ./card
import ./card_file { CardFile }
import ./contents
import ./device { Device }
import ./layout { CardSize }
import ./names_file { NamesFile }
import ./new_lines
import ./reader
import ./report
import ./selection { Pattern, Selection }
import ./source
import ./suspects { Suspect }
import ./writer

// No card can make a command ask for more than this at once. The largest tables that a card can
// need are the player's on 2 TiB, which are 184 MB.
claim before io.File.read_exact(_, _, size) { size <= 185_000_000 }

// Builds a card that an old field player and a modern tablet can both read.
type Command =
  // put a folder tree on a new card
  | build(folder: cli.File, card: cli.File, BuildOptions)
  // add a line to a names file for each of the player's files and folders that has none
  | names(folder: cli.File, file: cli.File, NamesOptions)
  // list the offset, size and path of each file that a device sees
  | list(card: cli.File, ReadOptions)
  // copy what a device sees into a new folder
  | extract(card: cli.File, folder: cli.File, ReadOptions)
  // check both formats' tables and the tablet's checksums, and name the files that have none
  | check(card: cli.File)

data BuildOptions {
  // the card's size, such as 64M, where K, M, G and T are powers of 1,024; by default, just what's
  // needed
  size: SizeOption?,
  player_only: List<Pattern>,  // keep these files or folders from the tablet
  tablet_only: List<Pattern>,  // keep these files or folders from the player
  names: cli.File?,            // give the player's files and folders the names in this file
  map: Bool,                   // also list what's at each offset of the card
}

data NamesOptions {
  player_only: List<Pattern>,  // keep these files or folders from the tablet
  tablet_only: List<Pattern>,  // keep these files or folders from the player
  reuse: Bool,                 // give a new file or folder the name that FILE has for a namesake
}

data ReadOptions {
  device: Device,  // whose format to read
}

Command is cli.Cli
ReadOptions is cli.Cli { device as "--as" }

BuildOptions is cli.Cli {
  size as "--size SIZE",
  names as "--names FILE",
  player_only as "--player-only PATTERN",
  tablet_only as "--tablet-only PATTERN"
}

NamesOptions is cli.Cli {
  player_only as "--player-only PATTERN", tablet_only as "--tablet-only PATTERN"
}

type SizeOption { bytes: CardSize }

SizeOption is Shown {
  fn text(self) -> Text { "{@bytes}" }
}

SizeOption is FromText {
  misfit = "must be a multiple of 4K, up to 2T, and not in KB, MB, GB or TB, "
    + "since K, M, G and T are powers of 1,024"

  fn read(text: Str) -> SizeOption? {
    // On a card's label, these are powers of 1,000.
    if ["KB", "MB", "GB", "TB"].any(unit => text.upper_ascii().ends_with(unit)) { return none }

    SizeOption { bytes: try CardSize.of(try settings.SizeBase.binary.parse_size(text)) }
  }
}

fn build(folder: Path, card_path: Path, options: BuildOptions) {
  // Its only change to the disk is one all-or-nothing save, and no report is printed without that.
  claim never uses files except [files.read, writer.write]
  claim writer.write.calls.size <= 1
  claim before io.write_stdout(_) { writer.write returned _ }

  // No recording is read for a card that mustn't be saved.
  claim before source.scan(_, _, _) { writer.check_replaceable returned _ }

  tree = io.Folder.open_to_read(folder)
  names_file = check_card_and_read_names(folder, card_path, options.names?.path())

  paths = source.list(tree)
  if paths.is_empty() {
    fail error.other("{tree.name_of("")}: there are no files in this folder")
  }

  selection = select_and_warn(paths, options.player_only, options.tablet_only)
  scanned = source.scan(tree, paths, selection)
  if names_file is some(file) {
    warn_of_suspects(suspects.find(file, contents.meant_for(:player, scanned)))
  }

  planned = card.plan(scanned, options.size?.bytes, names_file)
  writer.write(planned, tree, card_path)
  io.write_stdout(report.of_build(planned, options.map))
}

// These are all of build's own reasons to refuse CARD. Their order is a rule, which NOTES.md gives,
// and the names file is read here because its faults have a place in that order.
fn check_card_and_read_names(folder: Path, card_path: Path, names_path: Path?) -> NamesFile? {
  if would_save_within(card_path, folder) {
    fail error.other("the card can't be inside the folder that it's built from")
  }

  parsed = names_path.map(path => {
    if io.is_within(path, folder) { fail error.other(names_inside_folder) }
    if io.is_same_file(path, card_path) { fail error.other("the names file can't be the card") }
    names_file.parse(io.read(path))
  })

  writer.check_replaceable(card_path)
  parsed
}

fn add_names(folder: Path, names_path: Path, options: NamesOptions) {
  // Its only change to the disk is one all-or-nothing update, and no line is printed without that.
  claim never uses files except [files.read, io.update]
  claim io.update.calls.size <= 1
  claim before io.write_stdout(_) { io.update returned _ }

  tree = io.Folder.open_to_read(folder)
  if would_save_within(names_path, folder) { fail error.other(names_inside_folder) }

  // Names don't depend on the files' bytes, so those aren't read.
  paths = source.list(tree)
  selection = select_and_warn(paths, options.player_only, options.tablet_only)
  files = selection.meant_for(:player, paths)

  var added = "", suspect_lines = List<Suspect>()
  io.update(names_path, saved => {
    text = saved else []
    parsed = names_file.parse(text)
    suspect_lines = suspects.find(parsed, files)
    added = new_lines.to_add(parsed, files, options.reuse)
    new_lines.appended(text, added)
  })

  warn_of_suspects(suspect_lines)
  io.write_stdout(added)
}

const names_inside_folder: LogLine = "the names file can't be inside the folder that it names"

// A save follows a link even if it leads to nothing yet, but `is_within` doesn't.
fn would_save_within(path: Path, folder: Path) -> Bool {
  io.is_within(file_details.resolve_link(path), folder)
}

// The warnings are for patterns that match none of the files.
fn select_and_warn(paths: [Text], player_only: [Pattern], tablet_only: [Pattern]) -> Selection {
  selection = Selection { player_only, tablet_only }
  for pattern in selection.unused(paths) {
    io.print_error("twocard: warning: no file matches {pattern}")
  }

  selection
}

fn warn_of_suspects(lines: [Suspect]) {
  for suspect in lines { io.print_error("twocard: warning: {suspect}") }
}

fn run(command: Command) {
  match command {
    :build(folder, card_file, options) => build(folder.path(), card_file.path(), options)
    :names(folder, file, options) => add_names(folder.path(), file.path(), options)
    :list(card_file, options) => {
      seen = reader.read_volume(CardFile.open(card_file.path()), options.device)
      report.listing(seen, text => io.write_stdout(text))
    }
    :extract(card_file, folder, options) =>
      reader.extract(CardFile.open(card_file.path()), options.device, folder.path())
    :check(card_file) =>
      io.write_stdout(report.of_check(reader.check(CardFile.open(card_file.path()))))
  }
}

fn main() -> u8 {
  command = cli.read<Command>("twocard") catch e { return cli.report(e) }

  // A signal cancels the command, so that it can remove the file that it was writing. That may have
  // to wait for a slow card, so there's no time limit, but a second Ctrl-C ends it at once.
  (exit_code, received) = sockets.until_signal([:int, :term, :hup], forever, () => {
    run(command) catch e {
      if tasks.is_canceled() { return 1 }
      return io.report(1, "twocard: {system.unquoted_line("{e}")}")
    }

    u8(0)
  })

  if received is some(signal) { Signals.exit_with_signal(signal) }
  exit_code
}
