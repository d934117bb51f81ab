import system { FakeDisk }

test "a card that's cut short after its tables were read gives no short file"
    with Fs, Disk, FileInfo, FileControl = FakeDisk.new() {
  io.save("card", "hoot")
  card = CardFile.open("card")
  read_file(card, "A", File { start: 1, size: 3 }, chunk => { expect chunk == "oot".bytes })
  expect read_file(card, "A", File { start: 1, size: 4 }, _ => {}) fails io.Error {
    reason: :changed,
    ..,
  }

  expect card.read_exactly(1, 4) fails io.Error { reason: :changed, .. }
}
