// Tests of `list`.
import server/scenarios { run_command, write_file }
import ../main { bytes_of, failure, with_tool }

test "both directories point to the same copy" with scenarios {
  with_tool(() => {
    expect run_command("build in card --tablet-only *.jpg").exit_code == 0
    expect run_command("list card --as player").stdout
      == "12288  9  BEST.WAV\n12288  9  OWLS/TAOW~3OW.WAV\n24576  5  OWLS/YOUNG/HISS.WAV\n"
    expect run_command("list card --as tablet").stdout == """
      12288  9  BEST.WAV
      24576  5  Owls/Barn/Young/hiss.wav
      12288  9  Owls/Tawny Owl.wav
       4096  9  Owls/photo.jpg

      """
  })
}

test "each reader needs only its own tables" with scenarios {
  with_tool(() => {
    expect run_command("build in card").exit_code == 0
    var bytes = bytes_of("card")
    bytes[0] = 0
    write_file("card", bytes)
    expect run_command("list card --as tablet").exit_code == 0
    expect run_command("list card --as player")
      == failure(`"card": the player can't read this card: its tables weren't found`)
    expect run_command("list other/a.wav --as player")
      == failure(`"other/a.wav": no card has this size`)
  })
}
