# twocard

twocard puts a folder of bird recordings on one memory card that an old field player and a modern
tablet can both read. The two devices have different file systems, so the card has a directory for
each, and both directories point to a single copy of each recording.

The card is simulated by a file, and both formats are invented. The player's format, WREN, has short
8.3 names and two levels of folders. The tablet's, HERON, has long names and eight levels.

## Make a card
Run this from the project's folder. It builds the program, and makes a small tree of files to try it
on. Each of the later examples carries on from the one before it.
```sh
stet build -o tmp/twocard && cd tmp

mkdir -p guide/Europe/Owls/Tawny
echo "twit twoo" > "guide/Europe/Owls/Tawny/Night call.wav"
echo "twit twoo" > guide/BEST.WAV
echo "a picture" > guide/Europe/map.jpg
```
`build` writes the card. Its report lists what had to be renamed, and where every byte went.
```console
$ ./twocard build guide card.img --tablet-only '*.jpg' --size 64K
The player sees 2 files (20 bytes).
The tablet sees 3 files (30 bytes).
Storing each content once saved 30 bytes.

Renamed for the player (WREN): 3
  Europe/ -> EUROPE/ (upper case)
  Europe/Owls/Tawny/ -> EUROPE/TAWNY/ (too deep, upper case)
  Europe/Owls/Tawny/Night call.wav -> EUROPE/TAWNY/NICA~DLA.WAV (name doesn't fit)

Renamed for the tablet (HERON): 0

Space                         bytes   share
  files for both                 10    0.0%
  files for the player only       0    0.0%
  files for the tablet only      10    0.0%
  player's tables               130    0.2%
  tablet's tables and label     170    0.3%
  padding after files         8,172   12.5%
  padding after tables       10,964   16.7%
  padding for alignment       5,120    7.8%
  free                       40,960   62.5%
The whole card               65,536  100.0%
  of which padding           24,256   37.0%
```
A folder that's too deep for a device, as `Tawny` is here, is lifted to the deepest level that the
device has, and keeps its own files.

- **`--player-only` and `--tablet-only`** keep a file or a folder for one device. Every other file
  goes to both. They can be repeated, and take patterns as in a .gitignore file, but without `!`.
  Case matters, so `*.jpg` doesn't match `MAP.JPG`. A pattern that matches nothing gets a warning,
  and a file that both options match stops the build.
- **`--size`** sets the card's size, which is otherwise just what the layout needs. To fill a real
  card, give its size in bytes. You can also write `64K` or `64KiB`, but `K`, `M`, `G` and `T` are
  powers of 1,024, so `32G` is 7% too large for a card that's sold as 32 GB. For that reason `KB`,
  `MB`, `GB` and `TB` are refused, in upper or lower case.
- **`--map`** adds a list of what's at each offset to the report.
- **`/dev/null`** in place of `card.img` gives the report without a card.

Every command exits with 1 if it fails, and with 2 if its command line is wrong.

## Look at a card
`list` gives the offset, size and path of each file that a device sees. Here, two names share one
copy. `extract` copies what a device sees into a new or empty folder, and `check` looks for damage.
```console
$ ./twocard list card.img --as player
12288  10  BEST.WAV
12288  10  EUROPE/TAWNY/NICA~DLA.WAV
$ ./twocard extract card.img seen --as tablet
$ ./twocard check card.img
The card is sound.
```

## Keep the player's names from card to card
The same tree with the same options always gets the same short names. **But a changed tree can move
them, so that an old name plays another recording.** For instance, adding `Song 220 Thrush.wav`
beside `Song 350 Thrush.wav` and `Song 600 Thrush.wav` gives 350's name to 220, and 600's to 350.

A names file prevents that, and lets you choose the names. It has a line for each of the player's
files and folders. `names` starts one, or adds the lines that it lacks, and prints what it added.
Give it the same patterns as `build`.
```console
$ ./twocard names guide names.txt --tablet-only '*.jpg'
BEST.WAV = BEST.WAV
EUROPE = Europe/
TAWNY = Europe/Owls/Tawny/
NICA~DLA.WAV = Europe/Owls/Tawny/Night call.wav
```
Change any name that you like, and build with `--names`. Only the player's names change.
```console
$ sed -i.bak 's/NICA~DLA/TAWNIGHT/' names.txt
$ ./twocard build guide card.img --tablet-only '*.jpg' --names names.txt > report.txt
$ ./twocard list card.img --as player
12288  10  BEST.WAV
12288  10  EUROPE/TAWNY/TAWNIGHT.WAV
```
Later there's a new recording, which by itself would get that very name. `build` refuses it until it
has a line, and `names` gives it a name that's free.
```console
$ echo "kewick" > guide/Europe/Owls/Tawny/tawnight.wav
$ ./twocard build guide card.img --tablet-only '*.jpg' --names names.txt
twocard: the names file has no line for 1 of the player's entries, starting with Europe/Owls/Tawny/tawnight.wav (run `twocard names`)
$ ./twocard names guide names.txt --tablet-only '*.jpg'
TAWN~VQH.WAV = Europe/Owls/Tawny/tawnight.wav
```
**Keep the line of a recording that you delete,** since it keeps that name from going to another.
Keep the names file outside the tree. It can't be the card.

With `--reuse`, `names` gives a new file or folder the name of its *namesake*, which is a line whose
path has exactly the same last part. So a copied or moved recording keeps the name that you chose,
unless that's taken in its new folder.
```console
$ mkdir guide/Wales && cp "guide/Europe/Owls/Tawny/Night call.wav" guide/Wales
$ ./twocard names guide names.txt --tablet-only '*.jpg' --reuse
WALES = Wales/
TAWNIGHT.WAV = Wales/Night call.wav
```
**The recordings' bytes aren't compared,** so a nightjar's `Night call.wav` would be named
`TAWNIGHT.WAV` too. Read the lines that are printed. `build` doesn't take this option.

## What's proved, and what's only tested
### The promises in SPEC.md
The proofs are about the plan for a card, whenever there is one. The plan starts from each file's
path, devices, size and hashes, and files with the same size and hashes are taken to have the same
bytes. Listing and hashing the tree, and writing and reading the card file, are only tested.

1. **Each device sees every file that's meant for it. This is proved of the plan, but that it reads
   back the same bytes is only tested.** Each device has exactly one entry for each of its files, in
   that file's own folder, and none for any other. The entry points to the place for that file's
   bytes. The tests read real cards, also with a second pair of readers that were written in Python
   from FORMATS.md alone.
2. **Shared contents are stored once. This is proved of the plan.** Files with the same bytes share
   one place, on either device, and files with different bytes don't overlap. An empty file takes no
   room.
3. **Neither format regards the other's blocks as free. This is proved of the plan.** Each format's
   map marks just its own space as its own, and the other's as reserved. So neither takes the
   other's files for free space, even after deleting a shared one.
4. **Shortened names are unique within their folder. This is proved of the naming rules, but that
   the card gets those names is only tested.** The rules give each of a folder's entries a legal
   name, and no two the same. Without a names file, a name that's already legal is kept, unless
   another entry with that very name keeps it.
5. **Names are the same on every build. This is proved of the plan.** The same files get the same
   names from the same names file, or from none, in whatever order they're listed and on a card of
   any size.
6. **All the padding is accounted for. This is proved of the list that the report adds up, but the
   report's text and totals are only tested.** That list covers each byte just once, and the card is
   written from it too. It has each file and table at its place and with its size, and calls nothing
   free that's in use.
7. **Renamed entries are listed. This is only tested.**

Every build also checks, before it writes, that the names are legal and unique in their folders, and
that each directory is sorted and within its depth. As it copies each recording, it checks that the
size and the CRC-32C are those that the recording had when it was hashed.

### What else is proved
**In the plan,** nothing overlaps, and everything is on the card and aligned for each device that
uses it. Each format's tables are where its reader looks. The card has the size that was asked for,
and neither device has more than 250,000 entries.

**A names file** that's accepted has only legal names, and gives none twice in one of the player's
folders. In the plan, each of the player's entries has the name on its line, and the tablet's names
are as without it. So long as the file keeps its lines, a path on the player leads to the same path
in the tree in every plan. `names` leaves the old text as it was, and never picks a name that the
file already gives in that folder. `--reuse` picks the first namesake's name, unless it's taken.
Reading the lines, finding the new entries and writing their lines are only tested.

**Each format's decoder** gives back the very tables that were encoded. No bytes, however damaged,
can make it panic, and no read of the tables asks for more than 185 MB. It only accepts a sorted
tree within the format's limits, with legal and unique names, whose files are on the card.

**`build` and `names`** each change the disk by one all-or-nothing save at most, and print their
results only after it. **`extract`** makes no call that replaces a file, and removes nothing but its
own unfinished one.

**`check`'s** comparison of the formats only passes if every file is in space that its device owns
and that the other reserves. It skips no file without listing it. That its checksums catch damage,
and how the list is printed, are only tested.

### Where the proofs stop
- They don't reach the command line. That the size, the patterns and the names file that you give
  are the ones that are used is only tested.
- They rely on the disk for an all-or-nothing save. On one with no journal, such as FAT or exFAT, a
  power cut during a save can lose both the old file and the new.
- They use the code's own rules for which names are legal, where a folder that's too deep goes, and
  how a path is spelled.
- They don't say that planning ends, or that a tree which would fit is never refused.
- They don't rule out wasted space. That a file gets no more padding than it needs, and that one
  device's file isn't given space on both and reported as "for both", are only tested.
- They bound the tables that are read, but not a command's memory as a whole, which is measured.

### What else is only tested
Take anything that isn't called proved above as only tested. These matter most:
- `build` replaces only a card or an empty file. A kill, a power cut, a failing disk or a second
  run leaves one whole card or names file, and Ctrl-C leaves no part of a file.
- The same tree gives the very same card. `build` accepts what `names` wrote, and an unedited names
  file gives the very same card as none.
- Patterns, shortened names, lifted folders and warnings follow their rules.
- `extract` gives every file or else fails, even on a disk that ignores case. `check` passes what
  `build` writes, and notices overlaps and damage.
- `list`, `extract` and `check` answer from one card or fail, and a small card's forged tables don't
  crash them. They stay under 1.5 GB of memory on forged cards, and on one of 2 TiB with the most
  entries and the longest paths.

## Limits and finer points
### Size and speed
Each device may have 250,000 entries, counting its files and folders but not the root. `build`
refuses a tree with more, and the other commands refuse a card with more, even one from an earlier
version. The player's files have to be under 4 GiB, and a card can be at most 2 TiB.

Files are streamed. On four cores, a guide of 10,000 recordings and 4 GB took 5 seconds and 19 MB of
memory, where copying the finished card took 4 seconds.

### What `build` replaces
`build` only replaces a file that's empty or starts with `WRENFS01`, as every card does. A link is
judged by its target. It looks before it reads any recording, and again once the new card is on the
disk, so another program's file is only lost if it comes in the instant between that and the rename.
It also refuses a folder that has no files at any depth, as when the recordings' disk isn't mounted.

### What `check` can't check
`check` tests both formats' tables, and the tablet's files against their checksums. WREN has no
checksums for files, so a player's file only counts as checked if it's empty, or if a tablet's file
has the same offset and size. `check` names the others as `list` does, and still exits with 0.
```console
$ ./twocard build guide other.img --player-only tawnight.wav > report.txt
$ ./twocard check other.img
Not checked: EUROPE/TAWNY/TAWNIGHT.WAV
The rest of the card is sound.
```
A `check` that fails prints only its error. `extract --as player` checks no file's bytes, and gives
what the player would play, damaged or not.

### Slips in a names file
A line is a name, then ` = `, and then a path in the tree, spelled as in the report. A folder's path
ends in `/`. Empty lines and lines that start with `#` are skipped. `build` and `names` write
nothing, and give the line's number, if a line has another form, an impossible path or an illegal
name, such as one in lower case, or if it repeats a path, or a name in one of the player's folders.

Spaces and `#` are legal in a path, so a stray space or a comment at a line's end makes it a line
for a path that's gone. Both commands warn of that, and otherwise go on as usual.
```console
$ echo "TOP.WAV = BEST.WAV # my favorite" > slip.txt
$ ./twocard names guide slip.txt > added.txt
twocard: warning: line 1 of the names file may be meant for BEST.WAV
```
`names` still adds a line for that entry, which ends the warning, so mend your line and delete the
added one. **Other slips aren't noticed,** such as a wrong letter or case, or a missing `/`.

### A card that changes while it's read
If another program writes over the card while `list`, `extract` or `check` is reading it, the
command fails. The files that `extract` has left by then are whole, and from the card as it was at
the start. A `build` onto the card does no harm, since that makes a new file.

The three commands go by the file's size, modification time and status change time, so a `touch`,
`chmod` or `mv` of the card stops them too. **These changes can't be noticed** if they keep its
size:
- A copy that began before the command, and starts no further write while it reads. What's there is
  read as a damaged card.
- A write within one tick of the disk's clock after the change before it. That's a few milliseconds,
  or 2 seconds on FAT.
- A write that leaves the times alone, as one through a memory mapping, straight to the disk or from
  another computer may.
- A write whose modification time is put back before the next read, if the disk keeps no other time,
  as FAT doesn't, or if the card has also gained or lost a name, as by `ln`, `rm` or `build`.

## Working on the program
[FORMATS.md](FORMATS.md) gives the bytes of both formats, and [NOTES.md](NOTES.md) has the rules
that must always hold, and the smaller ones, such as how a name is shortened or a namesake is
chosen. The code starts in src/main.stet, and each command's tests are in src/commands.
`stet prove` proves the claims, and `stet test --scripts` runs the tests and the scripts in test/.
