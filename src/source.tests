import system { FakeDisk }

test "a file that changes after it's scanned isn't copied"
    with Fs, Disk, FileInfo, FileControl = FakeDisk.new() {
  io.make_folders("in")
  io.save("in/a", "hoot")
  tree = io.Folder.open_to_read("in")
  scanned = scan(tree, list(tree), Selection { player_only: [], tablet_only: [] })
  copy_to(tree, scanned[0], chunk => { expect chunk == "hoot".bytes })

  io.save("in/a", each("toot", "hoo", "hoots"))
  expect copy_to(tree, scanned[0], _ => {}) fails io.Error { reason: :changed, .. }
}
