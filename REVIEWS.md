# Reviews
The owner has answered every question below. The bug in `extract` is fixed, and so are 1, 8, 9 and 10.
The rest are settled as the program stands.

## 2027-01-09, at b38724b
**No bug was found.**

### What was tried
- 480 drawn trees, each changed three times with its names file edited in between, with and without
  `--reuse` and patterns. They had look-alike names, names that aren't UTF-8, ` = ` and line endings
  in names, 11 levels, and sizes on each boundary. Each card was read by the Python readers, and by
  `check` and `extract`. Shuffling the names file, and giving it CRLF, never changed what was added.
- The limits: 250,000 entries and one more, files of 4 GiB and a byte under, 1,500 levels, 300
  patterns, an empty tree, and cards a block smaller and a block or two larger than needed.
- Cards and names files that were cut short or reached through links, a card joined to itself, a card
  inside a card, pipes, and output that was sent to the card or to the names file.
- A recording that was rewritten, removed or swapped for a link during a build, and a failing write.
  Signals and `nohup`, two runs of `extract` into one folder, and eight of `names` on one file.
- Not tried: a real disk that ignores case, a power cut, and cards that were forged by hand.

### For the owner to decide
Each of these was seen, and is as README.md or NOTES.md says, but could hurt a guide. Worst first.
1. **Should `build` refuse to replace a file that isn't a card?** `twocard build g names.txt` is one
   word away from `twocard names g names.txt`. It replaces the names file with a card and exits with
   0, and that file is the only record of the chosen names.
2. **Should a reused name beat a file's own?** With `NIGHT.WAV = Owls/Night call.wav` in the file,
   add `Nightjar/Night call.wav` and `Nightjar/NIGHT.WAV`. `--reuse` gives `NIGHT.WAV` to the first,
   though it's another bird than its namesake. The real `NIGHT.WAV` becomes `NIGH~8Z4.WAV`, so its
   name plays another recording. There's no warning, beyond the printed lines.
3. **Should `--reuse` warn when a namesake's name is taken?** This is the open question in NOTES.md.
   With `TAWNY = Europe/Owls/Tawny owl/` in the file, rename `Owls` to `Woods`. The folder becomes
   `TAOW~7CD`, and nothing says that `TAWNY` was passed over.
4. **Is it enough that README.md warns of names that move?** Without a names file, adding
   `Song 220 Thrush.wav` gives it `SOTH~Y1C.WAV`, which played `Song 350 Thrush.wav`. And a build that
   forgets `--names` drops every chosen name, with no warning.
5. **Should the player's damaged files fail?** With one byte of a shared recording changed,
   `extract --as player` writes it and exits with 0, though the tablet's checksum for it is on the
   card. With one byte of a player-only file changed, `check` names it as not checked and exits
   with 0, so a script takes the card for sound.
6. **Should hidden files go to the player?** A Mac may leave `._Tawny Owl.wav`, which has no sound,
   beside `Tawny Owl.wav`. On the player they're `TAOW~JBI.WAV` and `TAOW~66N.WAV`, and look alike.
7. **Are .gitignore's rules right for patterns?** `--tablet-only 'Song [2].wav'` keeps `Song 2.wav`
   from the player, and leaves `Song [2].wav` on it. `'*.jpg'` leaves `MAP.JPG` on it. Neither gets
   a warning so long as the pattern matches some file.

## 2027-01-09, second review, at 71d42ab
**One bug was found.** It needs another program to write over the card while it's being read.

### The bug: `extract --as player` gives the wrong recordings if the card is rewritten meanwhile
```sh
mkdir g; for i in $(seq -w 19999); do echo "bird $i" > g/$i.WAV; done
twocard build g card.img
echo "new bird" > g/0.WAV; twocard build g new.img
twocard extract card.img out --as player &
sleep 0.1; dd if=new.img of=card.img bs=4M conv=notrunc; wait $!
```
- **The right answer:** one card's files, or else an error and exit code 1. Both cards pass `check`,
  and on both `19999.WAV` holds `bird 19999`. README.md lets `extract` give "what the player would
  play, damaged or not", but the player would play this from neither card.
- **What it did:** it printed nothing and exited with 0. Over 15,000 files held another bird's
  recording, and `out/19999.WAV` held `bird 19998`. That happened on every try.
- A plain `cp new.img card.img` does the same if `extract` is paused during the copy. Otherwise
  `extract` failed, as `--as tablet` did. A `twocard build` onto the card did no harm.

### What else was tried
This review went where the first didn't, and all of these were right.
- 4,000 cards forged from FORMATS.md with good checksums on their tables, and judged by a separate
  model. They had overlaps, wrong maps, files off the card, unsorted or deep folders, empty folders,
  and names such as `../x`, `a\b` and `.unfinished`. Each went through `list`, `extract` and `check`.
- The 2 TiB card with the most entries, under a real `ulimit -v 4000000`.
- 2,924 drawn patterns against git, on 400 files. Only three differed, all like `a**/b`, where
  twocard takes `**` for `*`, as git's manual says to.
- Every Unicode character in a name, through `names`, `build` and `extract`. The card was the same
  on one core, with another locale set, and from the tree's full path.
- 40 drawn trees against the programs at d29669a, 5c7c78b and dcb38ae, which gave the very same cards.
  Without `--reuse`, `names` added the same lines as at dcb38ae.
- For speed: 250,000 Japanese names in one folder, 100,000 long names that start alike, 100,000
  folders that are lifted to one place, and patterns with many stars.
- Arguments with `.`, `..`, 255 bytes or bytes that aren't UTF-8, and 18 ways to write `--size`. Names
  files in UTF-16, with a stray CR, or with only a byte-order mark.
- Signals while stuck on a pipe, closed standard streams, a kill and then a rebuild, and five builds
  at once in one folder.
- Not tried: a real disk that ignores case, a power cut, and a user who lacks permissions.

### For the owner to decide
Each of these was seen, and breaks no rule, but could hurt a guide. Worst first. The first review's
seven still stand.

8. **Should a slip in a names file's path be pointed out?** A space after
   `HOOT.WAV = Owls/Night call.wav`, a second one after the `=`, or a `# comment` at its end makes it
   a line for a path that's gone. `build` says to run `names`, which adds `NICA~6M5.WAV` for the
   recording. The card then builds without the chosen name, and nothing mentions the faulty line.
9. **Should a tree with no files replace a good card?** `twocard build empty card.img`, as when the
   recordings' disk isn't mounted, does so and exits with 0. Only the report's "sees 0 files" tells.
10. **Should `--size 32GB` fit a card that's sold as 32 GB?** `KB`, `MB` and `GB` are taken as powers of
    1,024, so it's 7% too large for one. Neither README.md nor the help says so.
11. **Should a pattern's `é` match both of Unicode's spellings?** `--tablet-only 'Mésange*'` leaves a
    `Mésange.wav` on the player if its accent is a separate character, as a Mac may store it. As in 7,
    there's no warning if another file matches.
12. **Should names in other scripts keep some letters?** `Соловей.wav` becomes `~GVV.WAV`, and
    `Кукушка.wav` becomes `~K52.WAV`, so such a guide has to name every recording by hand.
13. **Should `build` refuse sooner?** It reads every recording before it reports a file that's too
    large, a missing line in the names file, or a CARD in a folder that doesn't exist. Refusing one
    40 GiB film took 38 seconds.
14. **Should free space be written out?** One tiny file with `--size 16G` took 38 seconds and 16 GiB
    of disk.
