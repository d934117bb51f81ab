# Notes

## Open questions
- **Which files are meant for which device?** SPEC.md doesn't say. Every file goes to both unless
  `--player-only` or `--tablet-only` names it, so that nothing is left off by a guess.
- **What happens to a folder that's too deep?** It's lifted to the deepest level that the format
  has, and keeps its own files. It isn't refused, and it isn't merged into its parent.
- **Does "the same on every build" cover a tree that has changed?** The builder keeps no history. A
  short name depends on the entry's own path, so adding files leaves it alone, unless a new entry in
  the same folder wants the very same name.

## Rules that must always hold
1. Each device sees every file that's meant for it, with the same bytes, and no other file.
2. Contents that are the same are stored once, whichever files and devices share them.
3. Nothing on the card overlaps, and everything starts where its devices can address it.
4. Neither device regards a block of the other's as free.
5. No two entries of a folder have the same name, and the same tree always gets the same names.
6. The report accounts for every byte of the card.
7. A build that fails leaves the old card as it was, and a damaged card never crashes a reader.
