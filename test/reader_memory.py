#!/usr/bin/env python3
"""Gives the readers the cards that ask the most of them, and measures their memory."""
import os
import struct
import subprocess
import zlib

CLUSTER, BLOCK = 3072, 4096

# The readers have to work under `ulimit -v 4000000`. That counts addresses, of which a program may
# need two for each byte that it uses.
MAX_MEMORY = 1_500_000_000


def run(*arguments):
    """Returns the exit code, how many lines were printed, and the error."""
    with subprocess.Popen(
        [os.environ["PROGRAM"], *arguments], stdout=subprocess.PIPE, stderr=subprocess.PIPE
    ) as process:
        lines = sum(1 for _ in process.stdout)
        error = process.stderr.read().decode()
        _, status, usage = os.wait4(process.pid, 0)
    assert usage.ru_maxrss * 1024 < MAX_MEMORY, f"{arguments} took {usage.ru_maxrss >> 10} MiB"
    return os.waitstatus_to_exitcode(status), lines, error


def crc32c_entry(value):
    for _ in range(8):
        value = value >> 1 ^ 0x82F63B78 * (value & 1)
    return value


CRC32C_TABLE = [crc32c_entry(byte) for byte in range(256)]


def crc32c(data):
    value = 0xFFFFFFFF
    for byte in data:
        value = value >> 8 ^ CRC32C_TABLE[(value ^ byte) & 255]
    return value ^ 0xFFFFFFFF


def wren_header(card_size, records, checksum):
    header = struct.pack("<8s3I", b"WRENFS01", -(-card_size // CLUSTER), records, checksum)
    return header + struct.pack("<I", zlib.crc32(header))


def heron_label(card_size, tables_size, checksum):
    blocks = card_size // BLOCK
    first = blocks - 1 - -(-tables_size // BLOCK)
    label = struct.pack(">8sIIQI", b"HERONFS1", blocks, first, tables_size, checksum)
    return label + struct.pack(">I", crc32c(label))


def write_card(size, pieces):
    """Writes a sparse card, which is zeros apart from the bytes at these offsets."""
    with open("card", "wb") as card:
        card.truncate(size)
        for at, data in pieces:
            card.seek(at)
            card.write(data)


def refusal(device):
    reason = "its tables are over the limit of 250,000 entries"
    return 1, 0, f"twocard: \"card\": the {device} can't read this card: {reason}\n"


def check_forged_sizes():
    size = 8 << 30
    write_card(size, [(0, wren_header(size, 409_044_504, 0))])
    assert run("list", "card", "--as", "player") == refusal("player")
    assert run("extract", "card", "out", "--as", "player") == refusal("player")

    write_card(size, [(size - BLOCK, heron_label(size, 8_589_926_400, 0))])
    assert run("list", "card", "--as", "tablet") == refusal("tablet")
    assert run("extract", "card", "out", "--as", "tablet") == refusal("tablet")
    assert run("check", "card") == refusal("tablet")
    assert not os.path.exists("out")


check_forged_sizes()
