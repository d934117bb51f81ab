#!/usr/bin/env python3
"""Builds cards from awkward trees, and reads them with readers written from FORMATS.md alone."""
import functools
import os
import random
import re
import struct
import subprocess
import zlib

CLUSTER, BLOCK = 3072, 4096
FOLDERS = [b"Owls", b"owls", b"Reed Warblers", "Mésanges".encode(), b"St. Kilda", b"beeps"]
STEMS = [b"song", b"SONG", b"Common Cuckoo", b"a\nb", b"caf\xe9", b"a\\b", b".hidden", b"x" * 200]
STEMS += [b"caf\xe8", rb"caf\x{e9}", "song\u200f".encode()]
LONG_RECORDING = random.Random(0).randbytes(2_200_000)  # It's read in several chunks.


def run(*arguments):
    return subprocess.run([os.environ["PROGRAM"], *arguments], check=True, capture_output=True).stdout


def units(start, size, unit):
    return set(range(start // unit, -(-(start + size) // unit)))


def crc32c_entry(value):
    for _ in range(8):
        value = value >> 1 ^ 0x82F63B78 * (value & 1)
    return value


CRC32C_TABLE = [crc32c_entry(byte) for byte in range(256)]


@functools.cache
def crc32c(data):
    value = 0xFFFFFFFF
    for byte in data:
        value = value >> 8 ^ CRC32C_TABLE[(value ^ byte) & 255]
    return value ^ 0xFFFFFFFF


def read_map(data, count):
    """Returns the own units, the reserved units and the bytes after the map."""
    size = -(-count // 8)
    own, reserved = (
        {i for i in range(count) if data[at + i // 8] >> i % 8 & 1} for at in (0, size)
    )
    return own, reserved, data[2 * size :]


def read_wren(card):
    """Returns each file's extent by its path, the tables' extents, and the two bitmaps."""
    magic, clusters, count, body_sum, header_sum = struct.unpack_from("<8s4I", card)
    assert magic == b"WRENFS01" and header_sum == zlib.crc32(card[:20])
    assert clusters == -(-len(card) // CLUSTER)
    own, reserved, records = read_map(card[24:], clusters)
    end = len(card) - len(records) + 20 * count
    assert body_sum == zlib.crc32(card[24:end])
    files, seen = {}, set()

    def visit(number, folder):
        stem, extension, kind, first, size = struct.unpack_from("<8s3scII", records, 20 * number)
        name = (stem.rstrip() + b"." + extension.rstrip()).rstrip(b".")
        path = folder + (name,) if number else ()
        assert number == 0 or re.fullmatch(rb"[A-Z0-9_~-]{1,8}(\.[A-Z0-9_~-]{1,3})?", name)
        assert path not in seen
        seen.add(path)
        if kind == b"F":
            files[path] = (first * CLUSTER, size)
        else:
            assert kind == b"D" and len(path) <= 2
            for entry in range(first, first + size):
                visit(entry, path)

    visit(0, ())
    return files, [(0, end)], own, reserved


def read_heron(card):
    label = len(card) - BLOCK
    magic, blocks, first, size, tables_sum, label_sum = struct.unpack_from(">8sIIQII", card, label)
    start = first * BLOCK
    assert magic == b"HERONFS1" and blocks * BLOCK == len(card) and 0 <= label - start - size < BLOCK
    assert label_sum == crc32c(card[label : label + 28])
    assert tables_sum == crc32c(card[start : start + size])
    own, reserved, records = read_map(card[start : start + size], blocks)
    files, paths, at = {}, [], 0
    while at < len(records):
        parent, is_file, name_size = struct.unpack_from(">IBB", records, at)
        name = records[at + 6 : at + 6 + name_size].decode()
        at += 6 + name_size
        path = paths[parent] + (name.encode(),) if paths else ()
        assert path not in paths and name_size <= 128 and len(path) <= 8 + is_file
        paths.append(path)
        if is_file:
            block, file_size, file_sum = struct.unpack_from(">IQI", records, at)
            assert file_sum == crc32c(card[block * BLOCK : block * BLOCK + file_size])
            files[path] = (block * BLOCK, file_size)
            at += 16
    return files, [(start, size), (label, 32)], own, reserved


def make_tree(top, rng):
    """Returns each content by its path, for the player and then for the tablet."""
    sizes = [0, 1, 500, 3072, 3073, 4096, 4097, 8192, 9216, 12288, 12289, 70_000]
    pool = [rng.randbytes(rng.choice(sizes)).replace(b"\0", b"\1") for _ in range(40)]
    tree = {(b"dawn chorus.wav",): LONG_RECORDING}
    for _ in range(150):
        folders = rng.choices(FOLDERS, k=rng.choice([0, 1, 1, 2, 3, 10]))
        name = rng.choice(STEMS) + rng.choice([b".wav", b".flac", b".jpg", b".beep"])
        tree[(*folders, name)] = rng.choice(pool)
    for parts, content in tree.items():
        path = os.path.join(top, *parts)
        os.makedirs(os.path.dirname(path), exist_ok=True)
        with open(path, "wb") as file:
            file.write(content)
    return [
        {path: content for path, content in tree.items() if not path[-1].endswith(hidden)}
        for hidden in (b".jpg", b".beep")
    ]


def unescaped(printed):
    def meaning(escape):
        kind, digits = escape.groups()
        if kind is None:
            return b"\\"
        return bytes([int(digits, 16)]) if kind == b"x" else chr(int(digits, 16)).encode()

    return re.sub(rb"\\(?:\\|([xu])\{(\w+)\})", meaning, printed.encode())


def paths_by_report(report, device, sources):
    """Returns each file's path on the card, going by the report's list of renamed entries alone."""
    section = rf"^Renamed for the {device} .*: (\d+)\n((?:  .*\n)*)"
    count, lines = re.search(section, report, re.M).groups()
    pairs = re.findall(r"^  (.*?)/? -> (.*?)/? \(.*\)$", lines, re.M)
    renamed = {unescaped(source): unescaped(path) for source, path in pairs}
    assert len(renamed) == int(count) == lines.count("\n")
    unused = set(renamed)

    def on_card(source):
        if not source:
            return ()
        unchanged = on_card(source[:-1]) + source[-1:]
        joined = b"/".join(source)
        if joined not in renamed:
            return unchanged
        unused.discard(joined)
        path = tuple(renamed[joined].split(b"/"))
        assert path != unchanged, "an entry is listed, but wasn't renamed"
        return path

    paths = {source: on_card(source) for source in sources}
    assert not unused
    return paths


def check_card(seed):
    top = f"tree{seed}"
    meant = make_tree(top.encode(), random.Random(seed))
    options = ["--tablet-only", "*.jpg", "--player-only", "*.beep"] + ["--size", "6M"] * (seed % 2)
    report = run("build", top, "card", *options).decode()
    run("check", "card")
    with open("card", "rb") as file:
        card = file.read()

    views = [read_wren(card), read_heron(card)]
    extents = set()
    for device, unit, other_unit in [(0, CLUSTER, BLOCK), (1, BLOCK, CLUSTER)]:
        files, tables, own, reserved = views[device]
        paths = paths_by_report(report, ["player", "tablet"][device], meant[device])
        assert sorted(paths.values()) == sorted(files)
        for source, content in meant[device].items():
            at, size = files[paths[source]]
            assert card[at : at + size] == content
        used = set(files.values()) | set(tables)
        extents |= used
        assert own == set().union(*(units(at, size, unit) for at, size in used))
        others = views[1 - device][2]
        assert reserved == set().union(*(units(i * other_unit, other_unit, unit) for i in others))

    stored = [card[at : at + size] for at, size in {*views[0][0].values(), *views[1][0].values()}]
    assert len(stored) == len(set(stored)), "a content is stored twice"

    # Whatever no table points to is zeros, and is what the report calls padding or free.
    rest = bytearray(card)
    for at, size in extents:
        rest[at : at + size] = bytes(size)
    assert not any(rest)

    def reported(label):
        return int(re.search(rf"^ *{label} +([\d,]+)", report, re.M)[1].replace(",", ""))

    def total(extents):
        return sum(size for _, size in extents)

    assert reported("of which padding") + reported("free") == len(card) - total(extents)
    assert reported("The whole card") == len(card)

    players, tablets = (set(view[0].values()) for view in views)
    assert reported("files for both") == total(players & tablets)
    assert reported("files for the player only") == total(players - tablets)
    assert reported("files for the tablet only") == total(tablets - players)
    assert reported("player's tables") == total(views[0][1])
    assert reported("tablet's tables and label") == total(views[1][1])


for seed in range(10):
    check_card(seed)
