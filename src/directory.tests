fn for_both(paths: [Str]) -> List<SourceFile> {
  List.filled_by(paths.size, i => SourceFile { path: paths[i], audience: :both, content: i })
}

fn path_on_card(entries: [Entry], at: Size) -> Text {
  if at == 0 {
    ""
  } else {
    "{path_on_card(entries, entries[at].parent)}/{entries[at].name}"
  }
}

fn paths_on_card(
  device: Device,
  files: [SourceFile],
  chosen: Map<TreePath, Text> = Map(),
) -> List<Text> {
  entries = plan(device, files, chosen)
  List.filled_by(entries.size - 1, i => path_on_card(entries, i + 1))
}

test "a folder that's too deep is lifted, with its files" {
  files = for_both(["eu/tits/blue/song.wav", "eu/tits/all.wav", "eu/owls/barn/old/call.wav"])
  expect paths_on_card(:player, files) == [
    "/EU",
    "/EU/BLUE",
    "/EU/OLD",
    "/EU/TITS",
    "/EU/BLUE/SONG.WAV",
    "/EU/OLD/CALL.WAV",
    "/EU/TITS/ALL.WAV",
  ]
  expect plan(:player, files).filter(entry => entry.is_lifted).map(entry => entry.source)
    == ["eu/tits/blue", "eu/owls/barn/old"]
  expect paths_on_card(:tablet, files).has("/eu/owls/barn/old/call.wav")
}

test "the tablet has eight levels" {
  expect paths_on_card(:tablet, for_both(["1/2/3/4/5/6/7/8/a"])).last() == "/1/2/3/4/5/6/7/8/a"
  expect paths_on_card(:tablet, for_both(["1/2/3/4/5/6/7/8/9/a"])).last() == "/1/2/3/4/5/6/7/9/a"
}

test "a lifted folder doesn't take the name of one that's already there, or merge with it" {
  entries = plan(:player, for_both(["eu/a/calls/x", "eu/calls/x"]))
  expect entries[2].source == "eu/calls" and entries[2].name == "CALLS"
  expect entries[3].source == "eu/a/calls" and entries[3].change is :taken
}

test "a folder that holds nothing for a device is left out" {
  files = [SourceFile { path: "photos/wren.jpg", audience: :tablet, content: 0 }]
  expect paths_on_card(:player, files) == []
  expect paths_on_card(:tablet, files) == ["/photos", "/photos/wren.jpg"]
}

// A path that ends in a slash is a folder's.
fn choose(lines: [(Str, Str)]) -> Map<TreePath, Text> {
  Map.of(
    lines,
    ((name, path)) => (
      TreePath { text: path.trim_suffix("/"), is_folder: path.ends_with("/") },
      copy name,
    ),
  )
}

test "an entry gets the name that was chosen for it, and stays in its folder" {
  files = for_both(["eu/owls/barn/A.WAV", "eu/owls/barn/B.WAV", "eu/owls/barn/C.WAV"])
  chosen = choose([
    ("TYTO", "eu/owls/barn/"),
    ("B.WAV", "eu/owls/barn/A.WAV"),
    ("A.WAV", "eu/owls/barn/B.WAV"),
    ("C.WAV", "eu/owls/barn/C.WAV"),
  ])
  expect paths_on_card(:player, files, chosen)
    == ["/EU", "/EU/TYTO", "/EU/TYTO/A.WAV", "/EU/TYTO/B.WAV", "/EU/TYTO/C.WAV"]
  expect plan(:player, files, chosen)[1..].map(entry => (entry.change, entry.content))
    == [(:upper_cased, none), (:chosen, none), (:chosen, 1), (:chosen, 0), (:kept, 2)]
}

test "a name that was chosen for an entry that's gone is taken, in just its own folder" {
  files = for_both(["HOOT.WAV", "eu/HOOT.WAV", "eu/calls/x"])
  chosen = choose([("HOOT.WAV", "Old hoot.wav"), ("CALLS", "eu/owls/gone/"), ("X", "eu/calls")])
  expect paths_on_card(:player, files, chosen)
    == ["/EU", "/HOOT~UOP.WAV", "/EU/CALL~9N5", "/EU/HOOT.WAV", "/EU/CALL~9N5/X"]
}

type FolderName = birds | owls | long_folder_name

test "every file that's meant for a device has one entry, in any order" (
  device: Device,
  wanted: List<(List<FolderName>, Audience)>,
) {
  files = List.filled_by(wanted.size, i => SourceFile {
    path: wanted[i].0.map(folder => "{folder.name}/").join("") + "recording {i}.wav",
    audience: wanted[i].1,
    content: i,
  })

  entries = plan(device, files)
  expect entries.filter_map(entry => entry.content).sorted()
    == files.filter(file => file.audience.includes(device)).map(file => file.content)
  expect plan(device, files.reversed()) == entries

  paths = paths_on_card(device, files)
  expect Set.of(paths).size == paths.size
  for at, entry in entries {
    depth = path_on_card(entries, at).count("/")
    expect entries[entry.parent].content is none
    if entry.content is some(content) {
      expect entry.source == files[content].path and depth <= device.max_depth + 1
    } else {
      expect depth <= device.max_depth
    }
  }
}
