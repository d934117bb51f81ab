# twocard

Builds one memory card that an old field player and a modern tablet can both read. The card is a
file that holds two invented file systems, whose directories point to a single copy of each
recording. The player's, WREN, has 8.3 names, two levels of folders, 3 KiB clusters, and its tables
at the front. The tablet's, HERON, has long names, eight levels, 4 KiB blocks, and its tables at the
back. [FORMATS.md](FORMATS.md) gives their bytes, and [NOTES.md](NOTES.md) the rules for names.

## Try it
```sh
stet build -o tmp/twocard && cd tmp

mkdir -p guide/Europe/Owls/Tawny
echo "twit twoo" > "guide/Europe/Owls/Tawny/Night call.wav"
echo "twit twoo" > guide/BEST.WAV
echo "a picture" > guide/Europe/map.jpg

./twocard build guide card.img --tablet-only '*.jpg' --size 64K
./twocard list card.img --as player
./twocard extract card.img seen --as tablet
./twocard check card.img
```
`build` prints this, and with `--map` it also lists what's at each offset:
```text
The player sees 2 files (20 bytes).
The tablet sees 3 files (30 bytes).
Storing each content once saved 30 bytes.

Renamed for the player (WREN): 3
  Europe/ -> EUROPE/ (upper case)
  Europe/Owls/Tawny/ -> EUROPE/TAWNY/ (too deep, upper case)
  Europe/Owls/Tawny/Night call.wav -> EUROPE/TAWNY/NICA~DLA.WAV (name doesn't fit)

Renamed for the tablet (HERON): 0

Space                         bytes   share
  files for both                 10    0.0%
  files for the player only       0    0.0%
  files for the tablet only      10    0.0%
  player's tables               130    0.2%
  tablet's tables and label     170    0.3%
  padding after files         8,172   12.5%
  padding after tables       10,964   16.7%
  padding for alignment       5,120    7.8%
  free                       40,960   62.5%
The whole card               65,536  100.0%
  of which padding           24,256   37.0%
```
`list` gives each file's offset, size and path. Here, two names share one copy:
```text
12288  10  BEST.WAV
12288  10  EUROPE/TAWNY/NICA~DLA.WAV
```
Every file goes to both devices, unless `--player-only` or `--tablet-only` names it or a folder above
it. Those take patterns as in a .gitignore file, but without `!`, and can be repeated. Case matters,
so `*.jpg` doesn't name `MAP.JPG`. The exit code is 1 for a failure, and 2 for a wrong command line.

`--size` takes bytes, as in `65536`, or a unit, as in `64K` or `64KiB`. `K`, `M`, `G` and `T` are
powers of 1,024, so `32G` is 7% too large for a card that's sold as 32 GB. For that reason `KB`, `MB`,
`GB` and `TB` are refused, in upper or lower case. To fill a card, give its size in bytes.

`build` only replaces a file that's empty or starts with `WRENFS01`, as every card does. A link is
judged by its target. It looks before it reads any recording, and again once the new card is on the
disk, so another program's file is only lost if it comes in the instant between that and the rename.
It also refuses a folder that has no files at any depth, as when the recordings' disk isn't mounted.

Short names are the same on every build of the same tree with the same options. **Without a
[names file](#choosing-and-keeping-the-players-names), a changed tree can move them,** so that an old
name plays another recording. Adding `Song 220 Thrush.wav` beside `Song 350 Thrush.wav` and
`Song 600 Thrush.wav` gives 350's name to 220, and 600's to 350.

`check` tests both formats' tables, and the tablet's files against their checksums. WREN has no
checksums for files, so a player's file only counts as checked if it's empty, or if a tablet's file
has the same offset and size. If all were checked, it prints `The card is sound.` Otherwise it names
the others as `list --as player` does, and still exits with 0:
```text
Not checked: INTRO.MP3
The rest of the card is sound.
```
A `check` that fails prints only its error. `extract --as player` checks no file's bytes. It gives
what the player would play, damaged or not.

If another program writes over the card while `list`, `extract` or `check` is reading it, the command
fails. The files that `extract` has left by then are whole, and from the card as it was at the start.
A `build` onto the card does no harm, since that makes a new file. The three commands go by the file's
size, modification time and status change time, so a `touch`, `chmod` or `mv` of the card stops them
too. **These changes can't be noticed** if they keep its size:
- A copy that began before the command, and starts no further write while it reads. What's there is
  read as a damaged card.
- A write within one tick of the disk's clock after the change before it. That's a few milliseconds,
  or 2 seconds on FAT.
- A write that leaves the times alone, as one through a memory mapping, straight to the disk or from
  another computer may.
- A write whose modification time is put back before the next read, if the disk keeps no other time,
  as FAT doesn't, or if the card has also gained or lost a name, as by `ln`, `rm` or `build`.

Each device may have 250,000 entries, counting its files and folders but not the root. `build`
refuses a tree with more. `list`, `extract` and `check` refuse tables with more, even on a card from
an earlier version.

Files are streamed. On four cores, a guide of 10,000 recordings and 4 GB took 5 seconds and 19 MB of
memory, where copying the finished card took 4 seconds.

## Choosing and keeping the player's names
A names file has a line for each of the player's files and folders. `names` starts one, or adds the
lines that it lacks, and prints what it added. Give it the same patterns as `build`.
```console
$ ./twocard names guide names.txt --tablet-only '*.jpg'
BEST.WAV = BEST.WAV
EUROPE = Europe/
TAWNY = Europe/Owls/Tawny/
NICA~DLA.WAV = Europe/Owls/Tawny/Night call.wav
```
Edit names.txt to change `NICA~DLA.WAV` to `TAWNIGHT.WAV`, and build with it. Only the player's names
change.
```console
$ ./twocard build guide card.img --tablet-only '*.jpg' --names names.txt
...
Renamed for the player (WREN): 3
  Europe/ -> EUROPE/ (names file)
  Europe/Owls/Tawny/ -> EUROPE/TAWNY/ (too deep, names file)
  Europe/Owls/Tawny/Night call.wav -> EUROPE/TAWNY/TAWNIGHT.WAV (names file)
...
```
Later there's a new recording, which by itself would get that very name. `build` refuses it until it
has a line, and `names` gives it a name that's free.
```console
$ echo "kewick" > guide/Europe/Owls/Tawny/tawnight.wav
$ ./twocard build guide card.img --tablet-only '*.jpg' --names names.txt
twocard: the names file has no line for 1 of the player's entries, starting with Europe/Owls/Tawny/tawnight.wav (run `twocard names`)
$ ./twocard names guide names.txt --tablet-only '*.jpg'
TAWN~VQH.WAV = Europe/Owls/Tawny/tawnight.wav
$ ./twocard build guide card.img --tablet-only '*.jpg' --names names.txt
...
$ ./twocard list card.img --as player
12288  10  BEST.WAV
12288  10  EUROPE/TAWNY/TAWNIGHT.WAV
24576   7  EUROPE/TAWNY/TAWN~VQH.WAV
```
A line is a name, then ` = `, and then a path in the tree, spelled as in the report, with its escapes.
A folder's path ends in `/`. Empty lines and lines that start with `#` are skipped, lines may end in
CRLF, and their order doesn't matter. **Keep the line of a recording that you delete,** since it keeps
that name from going to another. Keep the file outside the tree. It can't be the card.

Both commands write nothing, and give the line's number, at the first line that has another form, a
path that no tree could have, or a name that's not legal for the player, such as one in lower case.
They do the same if it repeats a path, or a name in one of the player's folders after lifting, and
then give the earlier line's number too. That goes for lines whose paths are gone as well.

Spaces and `#` are legal in a path, so a stray space or a comment at a line's end makes it a line for
a path that's gone. Both commands warn of it on standard error, and otherwise go on as usual:
```text
twocard: warning: line 2 of the names file may be meant for Owls/Night call.wav
```
They do that if the player doesn't have the line's path, and one of its entries that has no line is
spelled the same, but for extra spaces at either end of the line's path, a ` #` and any text after it,
or both. `names` still adds a line for that entry, which ends the warning, so mend your line and
delete the added one. **Other slips aren't noticed,** such as a wrong letter or case, or a missing `/`.

### Reusing a name for a copied or moved recording
With `--reuse`, `names` gives a new file or folder the name that the file already has for a namesake,
so the edit above needn't be made again for the next trip.
```console
$ mkdir guide/Wales && cp "guide/Europe/Owls/Tawny/Night call.wav" guide/Wales
$ ./twocard names guide names.txt --tablet-only '*.jpg' --reuse
WALES = Wales/
TAWNIGHT.WAV = Wales/Night call.wav
```
A namesake is a line whose path has exactly the same last part, in the same case and with the same
extension. A file only matches a file's line, and a folder a folder's. A line counts even if its path
is gone, but not if its name has a `~`, or if this run added it. Of several, the one whose path, as
spelled, is first in byte order is taken. `build` doesn't take the option.

**The recordings' bytes aren't compared,** so two birds' files that are both called `Night call.wav`
are namesakes, and a nightjar's would be named `TAWNIGHT.WAV` too. Read the lines that are printed.

A name is never given twice in one of the player's folders. If a line already gives it there, even one
whose path is gone, or if another new entry reuses it there first, the entry is named as if it had no
namesake.

## What's proved
**The plan for a card,** whenever there is one. It starts from each file's path, devices, size and
hashes, and files with the same size and hashes are taken to have the same bytes.
- Each device has exactly one entry for each file that's meant for it, in that file's own folder,
  and none for any other file. The entry's record points to the place for that file's bytes.
- Files with the same bytes share one place, on either device, and files with different bytes don't
  overlap. An empty file takes no room.
- Nothing in the layout overlaps, even in the unused end of a cluster or a block. Everything is on
  the card, and starts on a boundary of each device that uses it. Each format's tables are where its
  reader looks, in just the room that their bytes take, and no file is on them.
- Each format's map marks just the space that the plan gives that device as its own, and the other's
  as reserved. So neither takes the other's files for free space, even after deleting a shared one.
- Given one folder's entries, the naming rules give each a legal name, and no two the same. Without
  a names file, an entry whose name is already legal keeps it, unless another with that very name
  does. That the card gets those names is only tested.
- The same files get the same names from the same names file, or from none, in whatever order they're
  listed and on a card of any size.
- The card is written, and the report is added up, from one list that covers each byte just once.
  It has each file and table at its place and with its size, and calls nothing free that's in use.
- A card has the size that was asked for. A file is refused for its own size just when it's meant
  for the player, and is 4 GiB or more.
- Neither device has more than 250,000 entries. A refusal for too many gives a device's true count,
  which is over that.

**The names file,** from the names and paths that were read from it.
- A file that's accepted has only legal names, and gives none twice in one of the player's folders.
- On a card that's planned with it, each of the player's entries has the name on its line, and the
  tablet's names are as without it. A refusal for missing lines gives their true count.
- So long as it keeps its lines, a path on the player leads to the same path in the tree on every
  card that's planned with it, whatever the trees are.
- The name that's picked for a new entry is never one that the file already gives in that folder,
  with or without `--reuse`. Adding lines leaves the old text as it was.
- `--reuse` picks the name of a new entry's first namesake by path, unless a line or another new entry
  has it in that folder. It never picks another namesake's, or one name twice in a folder.

Finding the new entries, and writing the picked names on lines that read back, are only tested.

**The tables' bytes.**
- Each format's decoder gives back the very records and map that were encoded, from any card that
  has those bytes in their place.
- No bytes, however damaged, can make either decoder panic. What one accepts is a sorted tree of a
  legal depth and at most 250,000 entries, with legal and unique names, whose files are aligned and
  on the card.
- Whatever a header or a label says, no read of a card's tables asks for more than 185 MB.

**The commands.**
- `check`'s comparison of the two formats only passes if every file is in space that its device owns
  and that the other reserves.
- `check` skips no file without listing it. It tests each of the tablet's against its checksum. Each
  of the player's is empty, has the offset and size of one of those, or is listed as not checked.
  That the test catches damage, and how the list is printed, are only tested.
- `build` changes the disk by one all-or-nothing save at most, and prints its report only after it.
- `names` changes the disk by one all-or-nothing update at most, and prints its lines only after it.
- `extract` makes no call that replaces a file, and removes nothing but its own unfinished one.

## Where the proofs stop
- They don't reach the files' bytes. Listing and hashing the tree, and writing and reading the
  card's file, are only tested.
- They don't reach the command line. That the size, the patterns and the names file that you give are
  the ones that are used is only tested.
- They don't say that planning ends, or that a tree which would fit is never refused for lack of room.
- They don't rule out wasted space. That a file gets no more padding than it needs, and that one
  device's file isn't given space on both and reported as "for both", are only tested.
- They use the code's own rules for which names are legal, where a folder that's too deep goes, and
  how a path is spelled.
- They bound the tables that are read, but not a command's memory as a whole, which is measured.
- They rely on the disk for an all-or-nothing save. On one with no journal, such as FAT or exFAT, a
  power cut during a save can lose both the old file and the new.

## What's checked on every build
Every name on the card is legal, no two in a folder are the same, and each directory is sorted and
within its depth, or else the build stops before it writes. Each recording's size and CRC-32C, as
it's copied, are those that it had when it was hashed.

## What's only tested
- That each device reads back exactly its files, with the same bytes, from a card that was really
  written. A second pair of readers, in Python and from FORMATS.md alone, reads real cards too.
- Which devices a pattern keeps a file for, which names are legal, how a name is shortened, and how
  a folder is lifted.
- That the same tree gives the very same card, and that the player's names don't depend on the
  files' bytes or on the tablet's own files.
- How a names file's lines are read, which are refused, and the order of those that `names` adds.
- Which lines get a warning, and which entry it names.
- That the order of its lines doesn't change what `names` adds, which of two new entries reuses a name
  that both want, and that the rest are named by the rules.
- That `build` accepts what `names` wrote, that a new file gives the very same card as none, and that
  an edited one moves nothing on the card.
- That the names file isn't the card or inside the tree, that a kill, a power cut or a failing disk
  leaves it as it was or with all its new lines, and that runs of `names` take turns.
- That a tree which fits is built, that a refusal names a size that works, and that the player is
  named if both devices have too many entries.
- The report's text and totals, that padding for alignment isn't called free, that the list of
  renamed entries leads to every file, and that different names never print the same.
- That `build` replaces only a card or an empty file, and saves nothing for a tree with no files.
- That a kill, a power cut, a failing disk or a second build leaves one whole card, and that Ctrl-C
  leaves no part of a file.
- That `list`, `extract` and `check` answer from one card, or fail, if it's written over meanwhile.
- That `extract` gives every file or else fails, even on a disk that ignores case.
- That `check` passes what `build` writes, and notices overlaps and damage, and that a small card's
  forged tables don't crash `list`, `extract` or `check`.
- That `check` names no file that it did check, and that it and `list` print paths in order.
- That `list`, `extract` and `check` stay under 1.5 GB of memory on forged cards, and on one of 2 TiB
  with the most entries and the longest paths.
