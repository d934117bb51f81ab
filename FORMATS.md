# The two formats

| | WREN (player) | HERON (tablet) |
|-|-|-|
| Unit | a cluster of 3,072 bytes | a block of 4,096 bytes |
| Tables | from the card's first byte | in the card's last blocks |
| Names | 8.3, of `A-Z 0-9 _ - ~` | 1 to 128 bytes of UTF-8 |
| Levels of folders | 2 | 8 |
| Entries | 250,000 | 250,000 |
| Largest file | a byte under 4 GiB | the card |
| Numbers | little-endian | big-endian |
| Checksums | CRC-32 of the tables | CRC-32C of the tables and of each file |

A card is a whole number of blocks, and at most 2 TiB. Units are numbered from its first byte. A file
is one run of units, and several records may point to the same run. An empty file starts at unit 0,
and has no units. No other file starts there. Padding and free space are zeros.

In both formats the first record is the root folder, whose name is empty. The rest are sorted by the
number of their folder's record, and then by the bytes of their names.

An entry is a file, or a folder other than the root, so there are at most 250,001 records. HERON's
take at most 37,500,006 bytes. A reader refuses a header or a label that says there's more, before
it reads the tables.

## The map
Each format has two bitmaps, one after the other. Each has a bit for every unit, starting from the
lowest bit of its first byte, and is rounded up to a whole byte.

1. **Own:** the unit holds this format's tables, or one of its files.
2. **Reserved:** the unit shares a byte with a unit that the other format owns.

A unit is free only if it's in neither. A device may change the first bitmap, but never the second.

## WREN
The header is at byte 0. The map follows it directly, and then the records.

| Header | Bytes |
|-|-|
| `WRENFS01` | 8 |
| clusters on the card, counting a last partial one | 4 |
| records | 4 |
| checksum of the map and the records | 4 |
| checksum of the 20 bytes above | 4 |

| Record | Bytes |
|-|-|
| name, padded with spaces | 8 |
| extension, padded with spaces | 3 |
| `F` for a file, or `D` for a folder | 1 |
| a file's first cluster, or the number of a folder's first entry's record | 4 |
| a file's size, or how many entries a folder has | 4 |

## HERON
The label is at the start of the card's last block. The tables are the map and then the records.
They start on a block, and end in the block before the label's.

| Label | Bytes |
|-|-|
| `HERONFS1` | 8 |
| blocks on the card | 4 |
| the tables' first block | 4 |
| the tables' size | 8 |
| checksum of the tables | 4 |
| checksum of the 28 bytes above | 4 |

| Record | Bytes |
|-|-|
| the number of its folder's record, which is 0 for the root | 4 |
| 1 for a file, or 0 for a folder | 1 |
| the name's size | 1 |
| name | that many |
| a file's first block | 4, or none for a folder |
| a file's size | 8, or none for a folder |
| a file's checksum | 4, or none for a folder |

A name can't be `.` or `..`, or contain `/`, an ASCII control character or a code point from U+10FE00
on. Names that differ only in case are different names.
