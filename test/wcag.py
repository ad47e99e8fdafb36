"""WCAG's formula to 40 digits, and PNG files through zlib, for the scripts beside this file."""
import struct
import zlib
from decimal import Decimal, getcontext

getcontext().prec = 40
WEIGHTS = [Decimal("0.2126"), Decimal("0.7152"), Decimal("0.0722")]
FLARE = Decimal("0.05")


def linear(level):
    c = Decimal(level) / 255
    if c <= Decimal("0.04045"):
        return c / Decimal("12.92")
    return ((c + Decimal("0.055")) / Decimal("1.055")) ** Decimal("2.4")


LINEAR = [linear(level) for level in range(256)]


def luminance(rgb):
    return sum(weight * LINEAR[level] for weight, level in zip(WEIGHTS, rgb))


def contrast(a, b):
    darker, lighter = sorted([luminance(a), luminance(b)])
    return (lighter + FLARE) / (darker + FLARE)


def blend(under, over):
    return tuple(round(u + (o - u) * over[3] / 255) for u, o in zip(under, over[:3]))


def write_png(path, width, channels, rows):
    def chunk(name, body):
        return struct.pack(">I", len(body)) + name + body + struct.pack(">I", zlib.crc32(name + body))

    header = struct.pack(">IIBBBBB", width, len(rows), 8, {1: 0, 3: 2, 4: 6}[channels], 0, 0, 0)
    data = zlib.compress(b"".join(b"\0" + bytes(row) for row in rows), 1)
    with open(path, "wb") as file:
        file.write(b"\x89PNG\r\n\x1a\n" + chunk(b"IHDR", header) + chunk(b"IDAT", data) + chunk(b"IEND", b""))


def read_png(path):
    """Returns the rows of a small RGB picture that has Paeth's filter on every row."""
    with open(path, "rb") as file:
        data = file.read()
    stride = 1 + 3 * struct.unpack(">I", data[16:20])[0]
    raw = zlib.decompress(data[41:-16])
    rows, above = [], [0] * (stride + 2)
    for start in range(0, len(raw), stride):
        assert raw[start] == 4
        row = [0, 0, 0]
        for i, byte in enumerate(raw[start + 1:start + stride]):
            near = [row[i], above[i + 3], above[i]]
            row.append((byte + min(near, key=lambda n: abs(near[0] + near[1] - near[2] - n))) % 256)
        rows.append([tuple(row[i:i + 3]) for i in range(3, len(row), 3)])
        above = row
    return rows
