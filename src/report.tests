import system
import ./contents { Fingerprint, Scanned }

fn card_of(paths: [Text]) -> Card {
  fingerprint = Fingerprint { size: 1, digest: [0; 32], checksum: 0 }
  card.plan(paths.map(path => Scanned { path, audience: :both, fingerprint }), none)
}

test "the list of renames tells apart names that aren't UTF-8" {
  // These are Сова and Грач, as an old Russian Windows spells them.
  owl = system.decode_file_name([0xd1, 0xee, 0xe2, 0xe0])
  rook = system.decode_file_name([0xc3, 0xf0, 0xe0, 0xf7])
  expect renames(card_of(["{owl}.wav", "{rook}.wav"]), :player).lines()[1..] == [
    `  \x{c3}\x{f0}\x{e0}\x{f7}.wav -> ~5LR.WAV (name doesn't fit)`,
    `  \x{d1}\x{ee}\x{e2}\x{e0}.wav -> ~36J.WAV (name doesn't fit)`,
  ]
}

test "a listing doesn't drop a name's invisible marks" {
  expect listing(card_of(["a.wav", "a\u{200f}.wav"]).tablet.volume).lines()
    == ["12288  1  a.wav", `12288  1  a\u{200f}.wav`]
}
