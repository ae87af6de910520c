#!/usr/bin/env python3
"""Decodes the built program's pictures with Python's zlib, and compares them with its grids."""
import struct
import zlib
from pathlib import Path

from helpers import grid_header, run, simple_study, write_study

WIDTH, HEIGHT = 600, 300


def read_png(path):
    """Returns a picture's pixels."""
    data, chunks = Path(path).read_bytes(), {}
    assert data[:8] == b"\x89PNG\r\n\x1a\n"
    at = 8
    while at < len(data):
        size, kind = struct.unpack_from(">I4s", data, at)
        end = at + 8 + size
        assert zlib.crc32(data[at + 4 : end]) == int.from_bytes(data[end : end + 4], "big")
        chunks[kind] = chunks.get(kind, b"") + data[at + 8 : end]
        at = end + 4
    assert list(chunks) == [b"IHDR", b"PLTE", b"IDAT", b"IEND"]
    assert struct.unpack(">IIBBBBB", chunks[b"IHDR"]) == (WIDTH, HEIGHT, 8, 3, 0, 0, 0)
    assert len(chunks[b"PLTE"]) == 3 * 256
    pixels = bytearray(zlib.decompress(chunks[b"IDAT"]))
    assert not any(pixels[:: WIDTH + 1])
    del pixels[:: WIDTH + 1]
    return list(pixels)


# Each row starts with a run that's one longer than the last row's, and there are 255 bands, so that
# the pictures have every length of run and every byte.
rows = [" ".join([str(y / 2)] * y + ["-9999"] * (WIDTH - y)) for y in range(HEIGHT)]
Path("grid.asc").write_text(grid_header(WIDTH, HEIGHT) + "\n".join(rows))
edges = [1 + edge / 2 for edge in range(254)]
write_study(".", simple_study("rail", "grid.asc", residents="grid.asc", bands_db=edges))
assert run("map", ".", "--out", ".").code == 0
for name in ["band", "loudest"]:
    labels = [255 if word == "-9999" else int(word) - 1 for word in Path(f"{name}.asc").read_text().split()[12:]]
    assert read_png(f"{name}.png") == labels
assert len(set(read_png("band.png"))) == 256
