// Works out the folders and files that one device sees.
import ./device { Audience, Device }
import ./names { Change, Wish }

// `path` is relative to the top of the tree. Files with the same bytes have the same `content`.
pub data SourceFile { path: Text, audience: Audience, content: Size }

pub data Entry {
  parent: Size,  // the position of its folder's entry
  name: Text,
  content: Size?,  // none for a folder
  source: Text,
  change: Change,
  is_lifted: Bool,  // whether it's a folder that was too deep for the format
}

// Returns the root and then every entry below it, sorted by parent and then by name, so that each
// folder's entries are together. A folder that would hold nothing for this device is left out.
pub fn plan(device: Device, files: [SourceFile]) -> List<Entry> uses nothing {
  meant = files.filter(file => file.audience.includes(device))
  content_of = Map.of(meant, file => (file.path, file.content))
  var members = group_by_folder(device, meant)

  var entries: List<Entry> = [
    Entry { parent: 0, name: "", content: none, source: "", change: :kept, is_lifted: false },
  ]

  // The list is its own queue: each folder's entries go on its end, and are visited in their turn.
  var parent: Size = 0
  while parent < entries.size {
    if members.swap_remove(entries[parent].source) is some(wishes) {
      var named = names.assign(device, wishes)
      named.sort_by(entry => entry.name[..])
      for entry in named {
        source = entry.wish.source
        entries.push(Entry {
          parent,
          name: entry.name,
          content: content_of.get(source),
          source,
          change: entry.change,
          is_lifted: entry.wish.is_folder and is_too_deep(device, source),
        })
      }
    }

    parent += 1
  }

  entries
}

// Returns what each folder holds on the card, by the folder's path in the source tree.
fn group_by_folder(device: Device, files: [SourceFile]) -> Map<Text, List<Wish>> {
  var members = Map<Text, List<Wish>>()
  for file in files {
    var wish = Wish { source: file.path, is_folder: false }
    loop {
      folder: Text = folder_on_card(device, wish)
      is_known = members.has(folder)
      members.get_or_insert(folder, []).push(wish)
      if is_known or folder.is_empty() { break }
      wish = Wish { source: folder, is_folder: true }
    }
  }

  members
}

// A file always stays in its own folder. A folder that's too deep moves up to the deepest level.
fn folder_on_card(device: Device, wish: Wish) -> Text {
  parts = wish.source.split('/').list()
  depth = if wish.is_folder { min(parts.size, device.max_depth) } else { parts.size }
  parts[..depth - 1].join("/")
}

fn is_too_deep(device: Device, folder: Str) -> Bool { folder.count("/") >= device.max_depth }
