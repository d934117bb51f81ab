#!/usr/bin/env python3
"""Gives the readers the cards that ask the most of them, and measures their memory."""
import functools
import operator
import os
import struct
import subprocess
import zlib

CLUSTER, BLOCK = 3072, 4096
MAX_CARD, MAX_ENTRIES = 2 << 40, 250_000

# The readers have to work under `ulimit -v 4000000`. That counts addresses, of which a program may
# need two for each byte that it uses.
MAX_MEMORY = 1_500_000_000


def run(*arguments):
    """Returns the exit code, how many lines were printed, and the error."""
    with subprocess.Popen(
        [os.environ["PROGRAM"], *arguments], stdout=subprocess.PIPE, stderr=subprocess.PIPE
    ) as process:
        lines = sum(1 for _ in process.stdout)
        error = process.stderr.read().decode()
        _, status, usage = os.wait4(process.pid, 0)
    assert usage.ru_maxrss * 1024 < MAX_MEMORY, f"{arguments} took {usage.ru_maxrss >> 10} MiB"
    return os.waitstatus_to_exitcode(status), lines, error


def crc32c_entry(value):
    for _ in range(8):
        value = value >> 1 ^ 0x82F63B78 * (value & 1)
    return value


CRC32C_TABLE = [crc32c_entry(byte) for byte in range(256)]
ZEROS = bytes(1 << 15)


def advance(value, data):
    for byte in data:
        value = value >> 8 ^ CRC32C_TABLE[(value ^ byte) & 255]
    return value


AFTER_ZEROS = [advance(1 << bit, ZEROS) for bit in range(32)]


def crc32c(data):
    """A large map is mostly zeros, whose effect on each bit of the checksum is worked out once."""
    value = 0xFFFFFFFF
    for at in range(0, len(data), len(ZEROS)):
        chunk = data[at : at + len(ZEROS)]
        if chunk == ZEROS:
            effects = (AFTER_ZEROS[bit] for bit in range(32) if value >> bit & 1)
            value = functools.reduce(operator.xor, effects, 0)
        else:
            value = advance(value, chunk)
    return value ^ 0xFFFFFFFF


def wren_header(card_size, records, checksum):
    header = struct.pack("<8s3I", b"WRENFS01", -(-card_size // CLUSTER), records, checksum)
    return header + struct.pack("<I", zlib.crc32(header))


def heron_label(card_size, tables_size, checksum):
    blocks = card_size // BLOCK
    first = blocks - 1 - -(-tables_size // BLOCK)
    label = struct.pack(">8sIIQI", b"HERONFS1", blocks, first, tables_size, checksum)
    return label + struct.pack(">I", crc32c(label))


def write_card(size, pieces):
    """Writes a sparse card, which is zeros apart from the bytes at these offsets."""
    with open("card", "wb") as card:
        card.truncate(size)
        for start, data in pieces:
            for at in range(0, len(data), len(ZEROS)):
                if (chunk := data[at : at + len(ZEROS)]) != ZEROS:
                    os.pwrite(card.fileno(), chunk, start + at)


def refusal(device):
    reason = "its tables are over the limit of 250,000 entries"
    return 1, 0, f"twocard: \"card\": the {device} can't read this card: {reason}\n"


def check_forged_sizes():
    size = 8 << 30
    write_card(size, [(0, wren_header(size, 409_044_504, 0))])
    assert run("list", "card", "--as", "player") == refusal("player")
    assert run("extract", "card", "out", "--as", "player") == refusal("player")

    write_card(size, [(size - BLOCK, heron_label(size, 8_589_926_400, 0))])
    assert run("list", "card", "--as", "tablet") == refusal("tablet")
    assert run("extract", "card", "out", "--as", "tablet") == refusal("tablet")
    assert run("check", "card") == refusal("tablet")
    assert not os.path.exists("out")


def bitmap_size(unit):
    return -(-MAX_CARD // (8 * unit))


def bitmap(unit, start, end):
    """Marks the units of the largest card that have any of these bytes."""
    bits = bytearray(bitmap_size(unit))
    for number in range(start // unit, -(-end // unit)):
        bits[number // 8] |= 1 << number % 8
    return bits


def write_largest_card(tablet_records):
    """The player has as many files as it can, each of one byte. The tablet's have to be empty."""
    first = -(-(24 + 2 * bitmap_size(CLUSTER) + 20 * (MAX_ENTRIES + 1)) // CLUSTER)
    front = (0, (first + MAX_ENTRIES) * CLUSTER)
    tables_size = 2 * bitmap_size(BLOCK) + len(tablet_records)
    back = ((MAX_CARD - BLOCK - tables_size) // BLOCK * BLOCK, MAX_CARD)

    wren = bitmap(CLUSTER, *front) + bitmap(CLUSTER, *back)
    wren += struct.pack("<11scII", b" " * 11, b"D", 1, MAX_ENTRIES)
    for i in range(MAX_ENTRIES):
        wren += struct.pack("<11scII", b"%08dWAV" % i, b"F", first + i, 1)
    heron = bitmap(BLOCK, *back) + bitmap(BLOCK, *front) + tablet_records
    header = wren_header(MAX_CARD, MAX_ENTRIES + 1, zlib.crc32(wren))
    label = heron_label(MAX_CARD, tables_size, crc32c(heron))
    write_card(MAX_CARD, [(0, header), (24, wren), (back[0], heron), (MAX_CARD - BLOCK, label)])


def longest_paths():
    """Returns as many records as the tablet can have, whose paths print as 4 KB each."""
    mark = "\u061c"  # Its two bytes print as seven, and no character grows more.
    records = bytearray(6)
    for parent in range(8):
        records += struct.pack(">IBB", parent, 0, 128) + (mark * 64).encode()
    for i in range(MAX_ENTRIES - 8):
        name = f"{mark * 61}{i:06}".encode()
        records += struct.pack(">IBB", 8, 1, 128) + name + bytes(16)
    return records


def check_most_records():
    # These tables are as large as is allowed, and each six zeros are a record.
    write_largest_card(bytes(6 + 150 * MAX_ENTRIES))
    assert run("list", "card", "--as", "tablet") == refusal("tablet")
    assert run("extract", "card", "out", "--as", "tablet") == refusal("tablet")
    assert run("check", "card") == refusal("tablet")


def check_largest_card():
    write_largest_card(longest_paths())
    assert run("check", "card") == (0, MAX_ENTRIES + 1, "")
    assert run("extract", "card", "out", "--as", "tablet") == (0, 0, "")
    assert run("list", "card", "--as", "player") == (0, MAX_ENTRIES, "")
    assert run("list", "card", "--as", "tablet") == (0, MAX_ENTRIES - 8, "")


check_forged_sizes()
check_most_records()
check_largest_card()
