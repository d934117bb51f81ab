import random
import ./contents { Scanned }
import ./names_file { parse, refusal }
import ./new_lines { appended, change_tree }
import ./samples { name_on, path_on }
import ./spelling

// Returns the lines that `names --reuse` adds, which the file has to be able to take.
fn reusing(lines: [Str], paths: [Str]) -> List<Text> {
  text = lines.join("\n")
  added = new_lines.to_add(parse(text), paths, reuse: true)
  expect refusal(appended(text, added)) is none
  added.lines().map(line => copy line)
}

test "namesakes are in the order of their paths as spelled, with escapes and a folder's slash" {
  expect reusing([`TAB = \u{9}/x`, "UPPER = A/x"], ["x"]) == ["UPPER = x"]
  expect reusing(["TOP = Reed/", "BEDS = Reed beds/Reed/"], ["N/Reed/X"])
    == ["N = N/", "BEDS = N/Reed/", "X = N/Reed/X"]
}

test "an entry that has a line keeps it, whatever its namesakes are called" {
  expect reusing(["FIRST = a/x", "MINE = x"], ["x"]) == []
}

test "a name isn't reused in a folder where a line gives it, even one whose path is gone" {
  lines = ["C = C/", "OWL = C/Barn", "OWL = A/Tawny", "STRIX = B/Tawny"]
  expect reusing(lines, ["C/Tawny", "C/Barn"]) == ["TAWNY = C/Tawny"]
  expect reusing(lines, ["C/Tawny"]) == ["TAWNY = C/Tawny"]
}

test "a lifted folder doesn't reuse a name beside its namesake, but its files do" {
  lines = ["EU = EU/", "STRIX = EU/Owls/Tawny/", "NIGHT = EU/Owls/Tawny/Call"]
  expect reusing(lines, ["EU/Woods/Tawny/Call"])
    == ["TAWNY = EU/Woods/Tawny/", "NIGHT = EU/Woods/Tawny/Call"]
}

test "of new entries that would reuse one name, the one that changes least gets it" {
  lines = ["OWL = a/Barn", "OWL = b/Tawny", "OWL = c/owl", "OWL = d/OWL"]
  expect reusing(lines, ["Tawny", "Barn"]) == ["OWL = Barn", "TAWNY = Tawny"]
  expect reusing(lines, ["Barn", "owl"]) == ["BARN = Barn", "OWL = owl"]
  expect reusing(["OWL = a/OWl", "OWL = b/OWL"], ["OWl", "OWL"]).has("OWL = OWL")
}

test "of lifted folders that would reuse one name, the shallowest gets it" {
  expect reusing(["EU = EU/", "SONGS = Calls/"], ["EU/A/Calls/X", "EU/Calls/X"])
    == ["CALLS = EU/A/Calls/", "X = EU/A/Calls/X", "SONGS = EU/Calls/", "X = EU/Calls/X"]
}

test "a reused name is taken before the rules name the others, and frees the entry's own" {
  expect reusing(["HOOT.WAV = a/Tawny"], ["HOOT.WAV", "Tawny", "tawny"])
    == ["HOOT~UOP.WAV = HOOT.WAV", "HOOT.WAV = Tawny", "TAWNY = tawny"]
}

// Returns a file's lines and a tree, from so few parts and names that they're full of namesakes and
// of clashes. `a b/` is before `a/`, and a line break is before `A` only until it's escaped.
fn crowded_guide(seed: u64) -> (List<Text>, List<Text>) {
  var rng = random.new(seed), lines = List<Text>(), tree = List<Scanned>()
  (parts, given): (List<Text>, List<Text>) = (["A", "a", "a b", "\n"], ["A", "B", "C", "A~1"])
  for _ in 0..rng.below(60) {
    path = List.filled_by(1 + rng.below(4), _ => parts[rng.below(4)]).join("/")
    if rng.below(2) == 0 {
      change_tree(edit tree, path, :both)
    } else {
      lines.push("{given[rng.below(4)]} = {spelling.printable(path)}{"/".repeat(rng.below(2))}")
      if refusal(lines.join("\n")) is not none { _ = lines.pop() }
    }
  }

  (lines, tree.map(file => file.path))
}

// The last part as it's spelled, with its slash if it's a folder's.
fn ending_of(path: Str) -> Str { path[(path.trim_suffix("/").find_last('/') else -1) + 1..] }

// Finds the first namesake by path whose name has no `~`, from the lines' text alone.
fn name_of_namesake(lines: [Text], path: Str) -> Text? {
  namesakes =
    lines.filter(line => ending_of(path_on(line)) == ending_of(path) and not name_on(line).has('~'))
  copy name_on(try namesakes.min_by(line => path_on(line)))
}

test "a new entry gets its namesake's name unless it's taken, and the rules name the rest" (
  seed: u64,
) {
  (lines, files) = crowded_guide(seed)
  before = parse(lines.join("\n"))
  added = new_lines.to_add(before, files, reuse: true).lines().map(line => copy line)
  expect added.map(line => path_on(line))
    == new_lines.to_add(before, files).lines().map(line => path_on(line))
  expect refusal((lines + added).join("\n")) is none

  reused = added.filter(line => name_of_namesake(lines, path_on(line)) == name_on(line))
  others = added.filter(line => not reused.has(line))
  with_reused = (lines + reused).join("\n")
  expect new_lines.to_add(parse(with_reused), files) == others.map(line => "{line}\n").join("")

  for line in others {
    if name_of_namesake(lines, path_on(line)) is some(name) {
      expect refusal("{with_reused}\n{name} = {path_on(line)}") is some((_, :repeated_name(_)))
    }
  }
}

test "the order of the file's lines, or of the tree's, never changes what names adds" (seed: u64) {
  reuse = each(false, true)
  var (lines, files) = crowded_guide(seed)
  added = new_lines.to_add(parse(lines.join("\n")), files, reuse)

  var rng = random.new(seed)
  rng.shuffle(edit lines)
  rng.shuffle(edit files)
  expect new_lines.to_add(parse(lines.join("\n")), files, reuse) == added
}
