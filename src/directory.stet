// Works out the folders and files that one device sees.
part proofs/directory

import ./device { Audience, Device }
import ./names { Change }
import ./tree_path { TreePath }

// `path` is relative to the top of the tree. Files with the same bytes have the same `content`.
pub data SourceFile { path: Text, audience: Audience, content: Size }

pub data Entry {
  parent: Size,  // the position of its folder's entry
  name: Text,
  content: Size?,  // none for a folder
  source: Text,
  change: Change,
  is_lifted: Bool,  // whether it's a folder that was too deep for the format
}

// Returns the root and then every entry below it, sorted by parent and then by name, so that each
// folder's entries are together. A folder that would hold nothing for this device is left out.
// An entry gets the name that `chosen` has for it, and those that have none are named by the rules.
pub fn plan(device: Device, files: [SourceFile], chosen: Map<TreePath, Text> = Map()) -> List<Entry>
    uses nothing {
  // Each file that's meant for the device has one entry, with its own content, and no other file
  // has.
  claim every source: Text { files_at(result, source) == meant_at(files, device, source) }
  claim every entry in result {
    if entry.content is some(content) {
      any file in files {
        file.audience.includes(device) and file.path == entry.source and file.content == content
      }
    }
  }

  // Each entry is in the folder that it belongs in.
  claim result.size >= 1 and result[0].source == ""
  claim every i in 1..result.size { is_in_its_folder(device, result, i) }

  // Each has the name that was chosen for it, or else one that wasn't chosen for any in its folder.
  claim every i in 1..result.size { respects(device, chosen, result[i]) }

  meant = files.filter(file => file.audience.includes(device))
  content_of = Map.of(meant, file => (file.path, file.content))
  var members = group_by_folder(device, meant.map(file => file.path[..]))
  reserved = reserved_by_folder(device, chosen)

  var entries: List<Entry> = [
    Entry { parent: 0, name: "", content: none, source: "", change: :kept, is_lifted: false },
  ]

  // The list is its own queue: each folder's entries go on its end, and are visited in their turn.
  var parent: Size = 0
  while parent < entries.size {
    invariant entries.size >= 1 and entries[0].source == ""
    invariant every source: Text {
      files_at(entries, source) + waiting_at(members, source) == meant_at(files, device, source)
    }

    invariant every entry in entries {
      entry.content is none or content_of.get(entry.source) == entry.content
    }

    invariant is_grouped(device, members)
    invariant every i in 1..entries.size { is_in_its_folder(device, entries, i) }
    invariant every i in 1..entries.size { respects(device, chosen, entries[i]) }

    // A folder that's still to be filled is in the queue, or in another that's still to be filled.
    invariant every folder, _ in members {
      is_listed(members, folder) or any i in parent..entries.size { entries[i].source == folder }
    }

    if members.swap_remove(entries[parent].source) is some(paths) {
      reserved_here = reserved.get(entries[parent].source) else Set()
      add_folder(edit entries, device, parent, paths, content_of, chosen, reserved_here)
    }

    parent += 1
  }

  // The queue is empty, so no folder is left over.
  prove every folder, _ in members { false } by { none_is_left(members, folder) }
  entries
}

// Plans from the paths of the device's files alone, which is all that their names depend on. Until
// the files have been read, each counts as a content of its own.
pub fn plan_unread(device: Device, files: [Str], chosen: Map<TreePath, Text>) -> List<Entry> {
  claim result.size >= 1 and every i in 1..result.size { respects(device, chosen, result[i]) }

  unread =
    List.filled_by(files.size, i => SourceFile { path: files[i], audience: :both, content: i })
  plan(device, unread, chosen)
}

// Names what one folder holds, and adds those entries in the order of their names.
fn add_folder(
  edit entries: List<Entry>,
  device: Device,
  parent: Size,
  take paths: List<TreePath>,
  content_of: Map<Text, Size>,
  chosen: Map<TreePath, Text>,
  reserved: Set<Text>,
) {
  claim (old entries).is_prefix_of(entries)
  claim every source: Text {
    files_at(entries, source)
      == files_at(old entries, source)
        + (old paths).count_of(TreePath { text: source, is_folder: false })
  }

  claim every path in old paths {
    any i in old entries.size..entries.size { entries[i].source == path.text }
  }

  claim every i in old entries.size..entries.size {
    entries[i].parent == parent
      and (old paths).has(entries[i].tree_path())
      and (entries[i].content is none or content_of.get(entries[i].source) == entries[i].content)
  }

  claim every i in old entries.size..entries.size {
    match chosen.get(entries[i].tree_path()) {
      some(name) => entries[i].name == name
      none => not reserved.has(entries[i].name)
    }
  }

  var named = names.assign_around(device, paths, chosen, reserved)
  named.sort_by(entry => entry.name[..])
  for at, entry in named {
    invariant (old entries).is_prefix_of(entries) and entries.size == old entries.size + at
    invariant every i in old entries.size..entries.size {
      entries[i].parent == parent
        and entries[i].tree_path() == named[i - old entries.size].path
        and entries[i].name == named[i - old entries.size].name
        and (entries[i].content is none or content_of.get(entries[i].source) == entries[i].content)
    }

    invariant every source: Text {
      files_at(entries, source)
        == files_at(old entries, source)
          + named[..at].map(done => done.path).count_of(TreePath { text: source, is_folder: false })
    }

    (source, is_folder) = (entry.path.text, entry.path.is_folder)
    entries.push(Entry {
      parent,
      name: entry.name,
      content: if is_folder {
        none
      } else {
        content_of.get(source) else panic("each file has a content")
      },
      source,
      change: entry.change,
      is_lifted: is_folder and is_too_deep(device, source),
    })
  }
}

// How many of the entries are for a file with this path in the source tree.
pub spec fn files_at(entries: [Entry], source: Str) -> Int {
  entries.count(entry => entry.content is not none and entry.source == source)
}

pub spec fn meant_at(files: [SourceFile], device: Device, source: Str) -> Int {
  files.count(file => file.audience.includes(device) and file.path == source)
}

pub fn Entry.tree_path(self) -> TreePath { TreePath { text: @source, is_folder: @content is none } }

pub spec fn is_in_its_folder(device: Device, entries: [Entry], at: Int) -> Bool {
  0 <= at < entries.size
    and entries[at].parent < at
    and is_folder_of(device, entries[entries[at].parent].source, entries[at].tree_path())
}

pub spec fn respects(device: Device, chosen: Map<TreePath, Text>, entry: Entry) -> Bool {
  match chosen.get(entry.tree_path()) {
    some(name) => entry.name == name
    none => every path, name in chosen {
      name != entry.name
        or folder_on_card(device, path) != folder_on_card(device, entry.tree_path())
    }
  }
}

spec fn is_folder_of(device: Device, folder: Str, path: TreePath) -> Bool {
  folder == folder_on_card(device, path)
}

// Returns the files and folders that the device has if it's given these files, without naming them.
pub fn tree_paths(device: Device, files: [Str]) -> List<TreePath> {
  group_by_folder(device, files).values().join([])
}

// Returns what each folder holds on the card, by the folder's path in the source tree.
fn group_by_folder(device: Device, files: [Str]) -> Map<Text, List<TreePath>> {
  claim every source: Text {
    waiting_at(result, source) == files.count(file => file == source)
  }

  claim is_grouped(device, result)
  claim every folder, _ in result { folder.is_empty() or is_listed(result, folder) }

  var members = Map<Text, List<TreePath>>()
  for at, file in files {
    invariant every source: Text {
      waiting_at(members, source) == files[..at].count(done => done == source)
    }

    invariant is_grouped(device, members)
    invariant every folder, _ in members { folder.is_empty() or is_listed(members, folder) }

    var path = TreePath { text: file, is_folder: false }
    loop {
      invariant if path.is_folder { not path.text.is_empty() } else { path.text == file }
      invariant every source: Text {
        waiting_at(members, source)
          == files[..at].count(done => done == source)
            + if path.is_folder and file == source { 1 } else { 0 }
      }

      invariant is_grouped(device, members)
      invariant every each, _ in members {
        each.is_empty() or is_listed(members, each) or (path.is_folder and each == path.text)
      }

      folder: Text = folder_on_card(device, path)
      is_known = members.has(folder)
      members.get_or_insert(folder, []).push(path)
      if is_known or folder.is_empty() { break }
      path = TreePath { text: folder, is_folder: true }
    }
  }

  members
}

// Returns the names that were chosen in each folder, even for entries that are gone.
fn reserved_by_folder(device: Device, chosen: Map<TreePath, Text>) -> Map<Text, Set<Text>> {
  claim every path, name in chosen {
    result.get(folder_on_card(device, path)) is some(in_folder) and in_folder.has(name)
  }

  var reserved = Map<Text, Set<Text>>()
  for path, name in chosen {
    reserved.get_or_insert(folder_on_card(device, path), Set()).add(name)
  }

  reserved
}

// A file always stays in its own folder. A folder that's too deep moves up to the deepest level.
pub fn folder_on_card(device: Device, path: TreePath) -> Text {
  claim result.is_empty() or path.text.starts_with(result + "/")
  claim path.is_folder or every at in result.size + 1..path.text.size { path.text[at] != '/' }

  parts = path.text.split('/').list()
  depth = if path.is_folder { min(parts.size, device.max_depth) } else { parts.size }
  proof parts_rejoin(path.text, path.text.parts('/'), "/")
  proof parts_have_no_slash(path.text)
  prove depth == 1
      or path.text == parts[..depth - 1].join("/") + "/" + parts[depth - 1..].join("/") by {
    if depth > 1 { join_splits(path.text.parts('/'), depth - 1) }
  }

  parts[..depth - 1].join("/")
}

fn is_too_deep(device: Device, folder: Str) -> Bool { folder.count("/") >= device.max_depth }
