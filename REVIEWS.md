# Reviews

## 2027-01-09, at b38724b
**No bug was found.**

### What was tried
- 480 drawn trees, each changed three times with its names file edited in between, with and without
  `--reuse` and patterns. They had look-alike names, names that aren't UTF-8, ` = ` and line endings
  in names, 11 levels, and sizes on each boundary. Each card was read by the Python readers, and by
  `check` and `extract`. Shuffling the names file, and giving it CRLF, never changed what was added.
- The limits: 250,000 entries and one more, files of 4 GiB and a byte under, 1,500 levels, 300
  patterns, an empty tree, and cards a block smaller and a block or two larger than needed.
- Cards and names files that were cut short or reached through links, a card joined to itself, a card
  inside a card, pipes, and output that was sent to the card or to the names file.
- A recording that was rewritten, removed or swapped for a link during a build, and a failing write.
  Signals and `nohup`, two runs of `extract` into one folder, and eight of `names` on one file.
- Not tried: a real disk that ignores case, a power cut, and cards that were forged by hand.

### For the owner to decide
Each of these was seen, and is as README.md or NOTES.md says, but could hurt a guide. Worst first.
1. **Should `build` refuse to replace a file that isn't a card?** `twocard build g names.txt` is one
   word away from `twocard names g names.txt`. It replaces the names file with a card and exits with
   0, and that file is the only record of the chosen names.
2. **Should a reused name beat a file's own?** With `NIGHT.WAV = Owls/Night call.wav` in the file,
   add `Nightjar/Night call.wav` and `Nightjar/NIGHT.WAV`. `--reuse` gives `NIGHT.WAV` to the first,
   though it's another bird than its namesake. The real `NIGHT.WAV` becomes `NIGH~8Z4.WAV`, so its
   name plays another recording. There's no warning, beyond the printed lines.
3. **Should `--reuse` warn when a namesake's name is taken?** This is the open question in NOTES.md.
   With `TAWNY = Europe/Owls/Tawny owl/` in the file, rename `Owls` to `Woods`. The folder becomes
   `TAOW~7CD`, and nothing says that `TAWNY` was passed over.
4. **Is it enough that README.md warns of names that move?** Without a names file, adding
   `Song 220 Thrush.wav` gives it `SOTH~Y1C.WAV`, which played `Song 350 Thrush.wav`. And a build that
   forgets `--names` drops every chosen name, with no warning.
5. **Should the player's damaged files fail?** With one byte of a shared recording changed,
   `extract --as player` writes it and exits with 0, though the tablet's checksum for it is on the
   card. With one byte of a player-only file changed, `check` names it as not checked and exits
   with 0, so a script takes the card for sound.
6. **Should hidden files go to the player?** A Mac may leave `._Tawny Owl.wav`, which has no sound,
   beside `Tawny Owl.wav`. On the player they're `TAOW~JBI.WAV` and `TAOW~66N.WAV`, and look alike.
7. **Are .gitignore's rules right for patterns?** `--tablet-only 'Song [2].wav'` keeps `Song 2.wav`
   from the player, and leaves `Song [2].wav` on it. `'*.jpg'` leaves `MAP.JPG` on it. Neither gets
   a warning so long as the pattern matches some file.
