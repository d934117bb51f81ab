# Notes

## Open questions
None.

## Rules that must always hold
1. Each device sees every file that's meant for it, with the same bytes, and no other file.
2. Contents that are the same are stored once, whichever files and devices share them.
3. Nothing on the card overlaps, and everything starts where its devices can address it.
4. Neither device regards a block of the other's as free.
5. No two entries of a folder have the same name, and the same tree, options and names file always
   give the same names.
6. The report accounts for every byte of the card.
7. A build that fails never leaves half a card.
8. No card, however damaged or forged, crashes a reader. Under `ulimit -v 4000000`, none runs `list`,
   `extract` or `check` out of memory.
9. Every card that `build` writes can be read as both devices.
10. When `check` passes, each file of either device is empty, matched a checksum, or is named as not
    checked.
11. While a names file changes only by `names`, each path on the player leads to the same path in the
    tree on every card that's built with it, however the tree changes.
12. With the same tree and patterns, `build` accepts the names file that `names` wrote. A new,
    unedited one gives the very same card as none.
13. If `names` fails or is stopped, the names file is as it was, or has all the new lines. `build`
    never writes it.
14. The order of the names file's lines never changes which lines `names` adds.
15. `build` never replaces a file that has bytes and isn't a card.
16. `list`, `extract` and `check` answer from one card, or fail. Each file that `extract` leaves is
    whole, and from that card.

## Other rules
- A file goes to both devices, unless `--player-only` or `--tablet-only` names it.
- A folder that's too deep is lifted to the deepest level that the format has, and keeps its own
  files. It isn't refused, and it isn't merged into its parent.
- "The same on every build" means for the same tree and options. The names file is the only history,
  so without one a changed tree can move short names.
- The player never writes to a card, so both formats call the same unused space free. `check` judges
  a card as `build` wrote it.
- The packing is greedy. A tree that a cleverer one could fit may be refused, so long as the refusal
  names a size that works. None is named if the layout needs more than 2 TiB, the largest card.
- A name that fits the player once it's in upper case is kept that way. Any other becomes up to four
  letters, `~`, and a tag that's a hash of its path in the tree, so moving it changes its tag. The
  letters are two from the first word and two from the last, or four from a single word.
- A name that doesn't fit the tablet is cut, and gets the same kind of tag before its extension.
  Characters that the tablet can't have become `_`.
- When two entries want one name, one that needs no change wins, then one that only needs upper
  case, then the one from the shallower folder, and then the first by path. The other gets a tag. A name
  that the names file gives in that folder is taken before any of them chooses.
- The report and `list` print a byte that isn't UTF-8 as `\x{e9}`, a control character or a direction
  mark as `\u{200f}`, and a backslash as `\\`, so that different names never print the same.
- A path in the names file has just one spelling, the report's. `\u{41}` for `A`, `\x{E9}`, or a tab
  that isn't escaped is refused. Spaces are never trimmed, so a line of spaces isn't empty.
- In the names file, `a` and `a/` are different paths. A byte-order mark at its start is skipped, and
  a comment needn't be UTF-8. A line that repeats both a path and a name is refused for the path.
- If a line that gets a warning may be meant for several entries, it names the first by the bytes of
  its path as spelled. Only the line's spaces can be extra, and not the entry's. The warnings are in
  the file's order. `build` prints them after it reads the recordings, and `names` after it saves.
- `names` ends its lines with LF, and first ends the file's last line if that has no ending. With
  nothing to add, it leaves the file alone. Two runs at once take turns. It reads no recording.
- `names` doesn't refuse a tree that's too large for any card, or that has no files, though `build`
  does. A tree whose files are all empty, or all for one device, is built.
- With `--reuse`, a new entry gets the name of its namesake: a line that was there before the run, has
  no `~` in its name, and whose path has the very same last part, a file's for a file and a folder's
  for a folder. Of several, it's the first by the bytes of its path as spelled, with a folder's `/`.
- A name isn't reused in a folder of the player's where a line already gives it, even one whose path is
  gone. If new entries would reuse one name in one folder, the order above says which does. The rest
  are named by the rules, after all the reused names are taken, so a new `GROPPER.WAV` gets a tag if
  its neighbor reuses that name.
- An entry whose namesake's name is taken gets no warning, and a later namesake isn't tried. That
  includes a deep folder that moves within its top folder, since its old line still holds its name.
- The first entry without a line is the first that `names` would add. A file that's too large, or too
  many entries, is reported ahead of that, and a card that's too small after it.
- The names file can't be a link that leads inside FOLDER, or be CARD under another name.
- A folder that would hold nothing for a device is left off that device. Hidden files are included.
- A link, a pipe or a device in the tree stops the build, as does a file that changes while it's read.
- A device's entries are counted as they'd be on the card, after folders are lifted or left off. A
  tree with too many is refused for that, whatever `--size` is, and the player is named first.
- A file that matches both `--player-only` and `--tablet-only` stops the build, and so does one of
  4 GiB or more that's meant for the player. A pattern that matches nothing gets a warning.
- CARD can't be inside FOLDER, or be a link that leads there. That, and a fault in the names file, are
  reported ahead of a CARD that isn't a card. The report is printed after the card is saved.
- Ctrl-C, SIGTERM or SIGHUP stops a command and removes the file that it was writing. A second
  Ctrl-C, a kill or a power cut may leave that as a hidden file. Building that card again removes it.
- Without `--size`, a card is as large as its layout needs.
- `extract` needs a new or empty folder. As the tablet, it stops at the first damaged file, and leaves
  those before it. On a disk that ignores case, it stops at a file or a folder whose name is taken.
