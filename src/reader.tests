import system { FakeDisk }

test "a card that's cut short after its tables were read gives no short file"
    with Fs, Disk, FileInfo, FileControl = FakeDisk.new() {
  io.save("card", "hoot")
  card = io.open("card")
  read_file(card, "A", File { start: 1, size: 3 }, chunk => { expect chunk == "oot".bytes })
  expect read_file(card, "A", File { start: 1, size: 4 }, _ => {}) fails io.Error {
    reason: :changed,
    ..,
  }

  expect read_exactly(card, 1, 4) fails io.Error { reason: :changed, .. }
}
