# twocard

Builds one memory card that an old field player and a modern tablet can both read. The card is a
file that holds two invented file systems, whose directories point to a single copy of each
recording. The player's, WREN, has 8.3 names, two levels of folders, 3 KiB clusters, and its tables
at the front. The tablet's, HERON, has long names, eight levels, 4 KiB blocks, and its tables at the
back. [FORMATS.md](FORMATS.md) gives their bytes, and [NOTES.md](NOTES.md) the rules for names.

## Try it
```sh
stet build -o tmp/twocard && cd tmp

mkdir -p guide/Europe/Owls/Tawny
echo "twit twoo" > "guide/Europe/Owls/Tawny/Night call.wav"
echo "twit twoo" > guide/BEST.WAV
echo "a picture" > guide/Europe/map.jpg

./twocard build guide card.img --tablet-only '*.jpg' --size 64K
./twocard list card.img --as player
./twocard extract card.img seen --as tablet
./twocard check card.img
```
`build` prints this, and with `--map` it also lists what's at each offset:
```text
The player sees 2 files (20 bytes).
The tablet sees 3 files (30 bytes).
Storing each content once saved 30 bytes.

Renamed for the player (WREN): 3
  Europe/ -> EUROPE/ (upper case)
  Europe/Owls/Tawny/ -> EUROPE/TAWNY/ (too deep, upper case)
  Europe/Owls/Tawny/Night call.wav -> EUROPE/TAWNY/NICA~DLA.WAV (name doesn't fit)

Renamed for the tablet (HERON): 0

Space                         bytes   share
  files for both                 10    0.0%
  files for the player only       0    0.0%
  files for the tablet only      10    0.0%
  player's tables               130    0.2%
  tablet's tables and label     170    0.3%
  padding after files         8,172   12.5%
  padding after tables       10,964   16.7%
  padding for alignment       5,120    7.8%
  free                       40,960   62.5%
The whole card               65,536  100.0%
  of which padding           24,256   37.0%
```
`list` gives each file's offset, size and path. Here, two names share one copy:
```text
12288  10  BEST.WAV
12288  10  EUROPE/TAWNY/NICA~DLA.WAV
```
Every file goes to both devices, unless `--player-only` or `--tablet-only` names it or a folder above
it. Those take patterns as in a .gitignore file, and can be repeated. The exit code is 1 for a
failure, and 2 for a wrong command line.

Files are streamed. On four cores, a guide of 10,000 recordings and 4 GB took 5 seconds and 19 MB of
memory, where copying the finished card took 4 seconds.

## What's proved
These are about the plan for a card, whenever there is one.
- No two stored contents have the same size and hashes, and each file is matched to a content with
  its own, which is kept for all of that file's devices. Files with the same SHA-256 are taken to
  have the same bytes.
- Nothing in the layout overlaps, even in the unused end of a cluster or a block. Everything is on
  the card, and starts on a boundary of each device that uses it.
- Neither format's map has a free unit that shares a byte with a unit that either format uses.
- The names that are chosen for a folder are all different.
- The pieces that the card is written from, and that the report adds up, cover each byte just once.

Also, no bytes, however damaged, can make the decoding of either format's tables panic.

## What's checked on every build
Each directory is sorted and within its depth, and its names are legal and unique. Each file's size
and checksum, as it's copied, are those that it had when it was hashed.

## What's only tested
- That each device reads back exactly its files, with the same bytes. That includes giving each
  content a place, building the directories, and turning them and the maps into bytes. A second pair
  of readers, in Python, reads real cards too.
- That the same tree gives the same names and the same card, in whatever order it's listed.
- That each piece is reported under the right heading, and the list of renamed entries.
- That a kill, a power cut, a failing disk or a second build leaves one whole card.
- That `check` notices damage.
