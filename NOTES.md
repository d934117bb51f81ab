# Notes

## Rules that must always hold
1. Every card that `build` writes can be read as both devices. Each sees every file that's meant for
   it, with the same bytes, and no other file.
2. Contents that are the same are stored once, whichever files and devices share them.
3. Nothing on the card overlaps, everything starts where its devices can address it, and neither
   device regards a block of the other's as free.
4. No two entries of a folder have the same name, and the same tree, options and names file always
   give the same names. The order of the file's lines never changes them, or what `names` adds.
5. The report accounts for every byte of the card.
6. `build` never leaves half a card, never writes the names file, and never replaces a file that has
   bytes and isn't a card.
7. If `names` fails or is stopped, the names file is as it was, or has all the new lines.
8. While a names file changes only by `names`, each path on the player leads to the same path in the
   tree on every card that's built with it, however the tree changes.
9. With the same tree and patterns, `build` accepts the names file that `names` wrote. A new,
   unedited one gives the very same card as none.
10. No card, however damaged or forged, crashes `list`, `extract` or `check`, or runs them out of
    memory under `ulimit -v 4000000`.
11. Those three answer from one card, or fail. Each file that `extract` leaves is whole, and from
    that card.
12. When `check` passes, each file of either device is empty, matched a checksum, or is named as not
    checked.

## Other rules
### The tree and the card
- Hidden files go on the card. A folder that would hold nothing for a device is left off that
  device, and a device's entries are counted after folders are lifted or left off.
- A link, a pipe or a device in the tree stops the build, as does a file that changes while it's
  read. A tree whose files are all empty, or all for one device, is built.
- Neither CARD nor the names file can be inside FOLDER, or be a link that leads there. The names
  file can't be CARD under another name.
- The packing is greedy. A tree that a cleverer one could fit may be refused, so long as the refusal
  names a size that works. None is named if the layout needs more than the largest card.
- Of several faults, `build` reports the first in this order:
  1. CARD is inside FOLDER.
  2. The names file is inside FOLDER, is CARD, or can't be read or has a bad line.
  3. CARD isn't a card.
  4. The tree has no files, or has something that can't go on a card.
  5. A file is too large for the player.
  6. The player, and then the tablet, has too many entries.
  7. The names file lacks lines. The entry that's named is the first that `names` would add.
  8. The card is too small.
- The player never writes to a card, so both formats call the same unused space free. `check` judges
  a card as `build` wrote it.

### Names
- A name that fits the player once it's in upper case is kept that way. Any other becomes up to four
  letters, `~`, and a tag that's a hash of its path in the tree, so moving it changes its tag. The
  letters are two from the first word and two from the last, or four from a single word.
- A name that doesn't fit the tablet is cut, and gets the same kind of tag before its extension.
  Characters that the tablet can't have become `_`.
- In each folder, the names file's names are taken first, even those of paths that are gone. Then
  come the names that `--reuse` gives, and then the rules name the rest. So a new `GROPPER.WAV` gets
  a tag if its neighbor reuses that name.
- When two entries want one name, by the rules or by `--reuse`, one that needs no change wins, then
  one that only needs upper case, then the one from the shallower folder, and then the first by
  path. Under the rules, the other gets a tag.
- A namesake's last part has the same case and extension, and it's a file's for a file and a
  folder's for a folder. Its path may be gone, but its name can't have a `~`, and its line has to be
  there before the run. Of several, it's the first by the bytes of its path as spelled.
- An entry whose namesake's name is taken is named as if it had no namesake, with no warning. That
  includes a deep folder that moves within its top folder, since its old line still holds its name.

### The names file
- The report and `list` print a byte that isn't UTF-8 as `\x{e9}`, a control character or a
  direction mark as `\u{200f}`, and a backslash as `\\`, so that different names never print the
  same. The names file takes no other spelling, such as `\u{41}` for `A`, `\x{E9}` or a plain tab.
- Spaces are never trimmed, so a line of spaces isn't empty. `a` and `a/` are different paths. Lines
  may end in CRLF, a byte-order mark at the start is skipped, and a comment needn't be UTF-8.
- The first bad line is the one that's refused, even if its path is gone. A name's folder is the one
  after lifting. A repeat also gives the earlier line's number, and a line that repeats both a path
  and a name is refused for the path.
- A line gets a warning if the player doesn't have its path, and an entry that has no line is
  spelled the same, but for extra spaces at either end of the line's path, a ` #` and any text after
  it, or both. Of several such entries, it names the first by the bytes of its path as spelled.
- Those warnings go to standard error, in the file's order. `build` prints them after it reads the
  recordings, and `names` after it saves.
- `names` ends its lines with LF, and first ends the file's last line if that has no ending. With
  nothing to add, it leaves the file alone. Two runs at once take turns.
- `names` reads no recording. It doesn't refuse a tree that's too large for any card, or that has no
  files.

### Stopping part of the way
- Ctrl-C, SIGTERM or SIGHUP stops a command and removes the file that it was writing. A second
  Ctrl-C, a kill or a power cut may leave that as a hidden file. Building that card again removes
  it.
- `extract --as tablet` stops at the first damaged file, and leaves those before it. On a disk that
  ignores case, `extract` stops at a file or a folder whose name is taken.
