fn pattern(text: Str) -> Pattern { Pattern.read(text) else panic("{text} isn't a pattern") }

test "a pattern covers files by name, or by any folder above them" {
  expect pattern(each("*.jpg", "Owls", "Owls/", "Barn", "/Owls/Barn", "Owls/**"))
    .covers("Owls/Barn/a.jpg")
  expect not pattern(each("*.wav", "Owl", "/Barn", "a.jpg/", "*.JPG")).covers("Owls/Barn/a.jpg")
}

test "a file is for both devices, unless just one option names it" {
  selection = Selection { player_only: [pattern("Beeps")], tablet_only: [pattern("*.jpg")] }
  expect selection.audience_of("a.wav") == :both
  expect selection.audience_of("Beeps/a.wav") == :player
  expect selection.audience_of("a.jpg") == :tablet
  expect selection.audience_of("Beeps/a.jpg") fails Conflict { path: "Beeps/a.jpg" }
}
