#!/usr/bin/env python3
# Gives $PROGRAM very long PDFs and TIFFs, and some that are built to stall it or fill its memory.
import os
import struct
import zlib
from pathlib import Path

from program import run

N = 100_000
PAGE = b"<</Type/Page/Parent 2 0 R/MediaBox[0 0 612 792]/Resources<<>>>>"
CATALOG = b"<</Type/Catalog/Pages 2 0 R>>"
UNCOUNTABLE = "disputed,listed with a file whose pages can't be counted (V1)"


def node(count, kids):
    references = b" ".join(b"%d 0 R" % kid for kid in kids)
    return b"<</Type/Pages/Count %s/Kids[%s]>>" % (count, references)


def flat_tree(pages):
    return [CATALOG, node(b"%d" % pages, range(3, pages + 3))] + [PAGE] * pages


def with_table(objects):
    file, rows = bytearray(b"%PDF-1.4\n"), []
    for number, text in enumerate(objects, 1):
        rows.append(b"%010d 00000 n \n" % len(file))
        file += b"%d 0 obj\n%s\nendobj\n" % (number, text)
    table = b"xref\n1 %d\n%strailer<</Root 1 0 R>>\n" % (len(rows), b"".join(rows))
    return file + table + b"startxref\n%d\n%%%%EOF\n" % len(file)


def stream(number, keys, packed):
    head = b"%d 0 obj<</Filter/FlateDecode/Length %d%s>>stream\n" % (number, len(packed), keys)
    return head + packed + b"\nendstream endobj\n"


def with_stream_section(file, keys, packed):
    section = stream(9 * N, b"/Type/XRef/Root 1 0 R" + keys, packed)
    return file + section + b"startxref\n%d\n%%%%EOF\n" % len(file)


# Deals the objects out, so that neighbors are never in the same stream.
def with_streams(objects, holders, padding=b""):
    file, rows = bytearray(b"%PDF-1.5\n"), {}
    for holder in range(holders):
        number, header, texts = len(objects) + 1 + holder, bytearray(), bytearray()
        members = range(holder, len(objects), holders)
        for index, at in enumerate(members):
            rows[at + 1] = (2, number, index)
            header += b"%d %d " % (at + 1, len(texts))
            texts += objects[at] + b"\n"
        rows[number] = (1, len(file), 0)
        keys = b"/Type/ObjStm/N %d/First %d" % (len(members), len(header))
        file += stream(number, keys, zlib.compress(header + texts + padding, 1))
    data = b"".join(struct.pack(">BII", *rows[number]) for number in sorted(rows))
    return with_stream_section(file, b"/W[1 4 4]/Index[1 %d]" % len(rows), zlib.compress(data))


# Returns deflated zeros, with no end.
def bomb(megabytes):
    packer = zlib.compressobj(9)
    blocks = [packer.compress(bytes(1 << 20)) + packer.flush(zlib.Z_FULL_FLUSH) for _ in range(2)]
    return blocks[0] + blocks[1] * megabytes


# All of its pages share one list of strips.
def tiff(pages, strips=2, last_points_to=0):
    file = bytearray(b"II*\0" + struct.pack("<I", 8 + 4 * strips) + struct.pack("<I", 8) * strips)
    for left in reversed(range(pages)):
        after = len(file) + 30 if left else last_points_to
        file += struct.pack("<HHHIIHHIII", 2, 273, 4, strips, 8, 279, 4, strips, 8, after)
    return file


# A page without pixels, and then thumbnails whose long directories all overlap.
def overlapping_thumbnails(count, entries=60_000):
    file = b"II*\0" + struct.pack("<IHIH", 8, 0, 14, entries)
    file += struct.pack("<HHIHH", 254, 3, 1, 1, entries) * entries
    links = [14 + 12 * at for at in range(1, count)] + [0]
    return file + b"".join(struct.pack("<I8x", link) for link in links)


def check(name, contents, pages, expected, size=None):
    Path("box/V1").mkdir(parents=True, exist_ok=True)
    Path("box/V1/A1.pdf").write_bytes(contents)
    if size:
        os.truncate("box/V1/A1.pdf", size)
    Path("box/V1/V1.opt").write_text(f"A1,V1,A1.pdf,Y,,,{pages}\n")
    result = run(f"span,A1,A{pages},\n", "--ledger", max_seconds=30)
    print(f"{result.seconds:5.2f} s  {name}")
    ledger = result.stdout().splitlines()[1:]
    assert ledger == [f"A1,A{pages},{pages},{expected}"], (name, result, ledger)


for name, contents in [
    ("a long PDF", with_table(flat_tree(N))),
    ("a long PDF in one stream", with_streams(flat_tree(N), 1)),
    ("a long PDF in many streams", with_streams(flat_tree(N), 1000)),
    ("a long TIFF", tiff(N)),
]:
    check(name, contents, N, "present,in V1")

doubling = [node(b"%d" % 2 ** (50 - at), [at + 3, at + 3]) for at in range(50)]
chain = [node(b"2 0 R", [at + 4]) for at in range(N)]
one_slow_count = [b"<</Pages 3 0 R>>", b" " * (1 << 20) + b"1", *chain, PAGE]
many_rows = (b"/W[1 0 0]/Size 60000000", zlib.compress(bytes(60 << 20)))

for name, contents in [
    ("a tree that doubles at each level", with_table([CATALOG, *doubling, PAGE])),
    ("one slow count, read for each node", with_table(one_slow_count)),
    ("the same in a stream", with_streams(one_slow_count, 1)),
    ("brackets with no end", with_table([CATALOG, b"[" * (20 << 20)])),
    ("millions of kids", with_table([CATALOG, b"<</Count 2/Kids[%s]>>" % (b"0 " * (10 << 20))])),
    ("a bomb", with_stream_section(b"%PDF-1.5\n", b"/W[1 1 1]/Size 9", bomb(4000))),
    ("many small bombs", with_streams(flat_tree(40), 42, bytes(8 << 20))),
    ("millions of objects", with_stream_section(b"%PDF" + bytes(1 << 20), *many_rows)),
    ("a long TIFF that loops", tiff(N, last_points_to=16)),
    ("a long list of strips, read for each page", tiff(N, strips=N)),
    ("a damaged page before endless thumbnails", overlapping_thumbnails(50_000)),
]:
    check(name, contents, 2, UNCOUNTABLE)

check("a PDF of 100 GB with no end", b"%PDF-1.4\n", 2, UNCOUNTABLE, size=100 << 30)
