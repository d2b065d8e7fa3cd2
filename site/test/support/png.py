"""Decodes Chromium's screenshots, since Python comes with nothing that does."""
import struct
import zlib


def pixels_of(png):
    """The colours in a screenshot, each as three numbers from 0 to 1."""
    width, height, _, kind = struct.unpack(">IIBB", png[16:26])
    step, at, packed = {2: 3, 6: 4}[kind], 8, b""
    while at < len(png):
        size, name = struct.unpack(">I4s", png[at:at + 8])
        packed += png[at + 8:at + 8 + size] if name == b"IDAT" else b""
        at += size + 12

    data, size = zlib.decompress(packed), width * step
    pixels, above = [], bytes(size)
    for start in range(0, height * (size + 1), size + 1):
        row = bytearray(data[start + 1:start + 1 + size])
        for i in range(size):
            left, corner = (row[i - step], above[i - step]) if i >= step else (0, 0)
            nearest = min(left, above[i], corner, key=lambda c: abs(left + above[i] - corner - c))
            guess = [0, left, above[i], (left + above[i]) // 2, nearest][data[start]]
            row[i] = (row[i] + guess) % 256
        pixels += [tuple(c / 255 for c in row[i:i + 3]) for i in range(0, size, step)]
        above = row
    return pixels
