// Decides which devices each file is meant for.
import glob { GitPattern }
import ./device { Audience, Device }

// A pattern as in a .gitignore file.
pub type Pattern { written: Text, parsed: GitPattern }

Pattern is Shown {
  fn text(self) -> Text { @written }
}

pub Pattern is FromText {
  misfit = "must be a pattern, such as *.jpg or Photos/"

  fn read(text: Str) -> Pattern? {
    Pattern { written: text, parsed: try GitPattern.parse(text) }
  }
}

// A pattern that matches a folder covers everything below it.
pub fn Pattern.covers(self, path: Str) -> Bool {
  @parsed.matches(path, false)
    or path.find_all_bytes("/").any(at => @parsed.matches(path[..at], true))
}

pub data Selection { player_only: List<Pattern>, tablet_only: List<Pattern> }

pub type Conflict { path: Text }

Conflict is Shown {
  fn text(self) -> Text { "{@path}: matches both --player-only and --tablet-only" }
}

pub fn Selection.audience_of(self, path: Str) -> Audience fails Conflict {
  is_players = @player_only.any(pattern => pattern.covers(path))
  is_tablets = @tablet_only.any(pattern => pattern.covers(path))
  if is_players and is_tablets { fail Conflict { path } }
  if is_players { :player } else if is_tablets { :tablet } else { :both }
}

// Returns the patterns that cover no file, which may have been mistyped.
pub fn Selection.unused(self, paths: [Text]) -> List<Pattern> {
  (@player_only + @tablet_only).filter(pattern => not paths.any(path => pattern.covers(path)))
}

// Returns the paths of the files that are meant for the device.
pub fn Selection.meant_for(self, device: Device, paths: [Text]) -> List<Str> fails Conflict {
  paths.filter_map(path => if @audience_of(path).includes(device) { path[..] } else { none })
}
