// Why no folder is lost on its way into the directory.
part of directory

// How many files with this path are still to be given an entry.
spec fn waiting_at(members: Map<Text, List<TreePath>>, source: Str) -> Int {
  members.values().sum(paths => paths.count_of(TreePath { text: source, is_folder: false }))
}

spec fn is_grouped(device: Device, members: Map<Text, List<TreePath>>) -> Bool {
  every folder, paths in members {
    every path in paths { is_folder_of(device, folder, path) }
  }
}

// Whether a folder with a shorter path holds this one.
spec fn is_listed(members: Map<Text, List<TreePath>>, folder: Str) -> Bool {
  any above, paths in members {
    above.size < folder.size and paths.has(TreePath { text: folder, is_folder: true })
  }
}

// Each folder that's left would need another above it, without end.
proof fn none_is_left(members: Map<Text, List<TreePath>>, folder: Text) {
  require every each, _ in members { is_listed(members, each) }
  claim not members.has(folder)
  decreases folder.size

  prove every above, _ in members { above.size >= folder.size } by {
    if above.size < folder.size { none_is_left(members, above) }
  }
}

proof fn join_splits(parts: [[u8]], at: Int) {
  require 0 < at < parts.size
  claim parts.join("/") == parts[..at].join("/") + "/" + parts[at..].join("/")
  decreases parts.size

  if at < parts.size - 1 { join_splits(parts[..parts.size - 1], at) }
}

proof fn parts_have_no_slash(path: [u8]) {
  claim every part in path.parts('/') { not part.has('/') }
}
