#!/usr/bin/env python3
# Adds one file of 100 MB, or as many as the argument says, to a good delivery. Each has to get its
# report in good time. The time and the memory that it took are printed.
import os
import sys
from pathlib import Path

from program import JPEG, run

MEGABYTES = int(sys.argv[1]) if len(sys.argv) > 1 else 100
ROW = b"A1,V1,A1.jpg,Y,,,1\r\n"
CSV = b"BEGBATES,ENDBATES,PARENTID,TEXT\r\nA1,A1,,\r\n"
THORNS = "þBEGBATESþ\x14þENDBATESþ\x14þPARENTIDþ\x14þTEXTþ\r\nA1\x14A1\x14\x14\r\n".encode()
GOOD = {"a.opt": ROW, "a.dat": CSV, "A1.jpg": JPEG}

ALL_CLEAR = "Every stamped page is accounted for."
UNREAD = ", so the rest wasn't read"
NO_HEADER = "line 1: the header needs columns such as BEGBATES and ENDBATES" + UNREAD
NO_PATH = "expected a stamp, a volume and a path"


def check(name, start, filler, expected, end=b""):
    for good, contents in GOOD.items():
        Path("box/V1", good).write_bytes(contents)
    with open(f"box/V1/{name}", "wb") as file:
        file.writelines([start, *[filler * ((1 << 20) // len(filler))] * MEGABYTES, end])

    result = run("span,A1,A1,\n")
    case = f"{name}: {start[-12:]} and then {filler[:12]}"
    print(f"{result.seconds:5.2f} s {result.megabytes:4} MB  {case}")
    os.remove(f"box/V1/{name}")

    last_line = result.last_line()
    assert last_line.endswith(expected), (case, last_line[:200])
    assert result.exit_code == int(expected != ALL_CLEAR), (case, result)


os.makedirs("box/V1")

check("disk.dat", b"", b"\0", NO_HEADER)
check("disk.dat", b"", b",", NO_HEADER)
check("disk.opt", b"", b"\0", "line 1: " + NO_PATH)
check("disk.opt", b"", b"x\n", "there's no good row in the first megabyte" + UNREAD)

check("a.opt", ROW, b"\0", "line 2: " + NO_PATH)
check("a.opt", ROW, b"\r\n", ALL_CLEAR)
check("a.opt", ROW, b",", "line 2: the row is longer than 16 MB")
check("a.opt", ROW + ROW[:-2] + b"," * (15 << 20), b"\n", "more than once, with the same file")
check("a.opt", ROW, b"x\n", "too many lines are at fault" + UNREAD)

for index, quote in [(CSV, b'"'), (THORNS, "þ".encode())]:
    check("a.dat", index, b"\0", "line 3: expected 4 cells, but found 1")
    check("a.dat", index, b"\r\n", ALL_CLEAR)
    check("a.dat", index, b"x\n", "too many lines are at fault" + UNREAD)
    check("a.dat", index + quote, b"x\n", "line 3: a quote isn't closed" + UNREAD)
    check("a.dat", index[:-2] + quote, b"Dear\tSir;\n", ALL_CLEAR, end=quote)

check("a.dat", CSV + b"x", b",", f"line 3: expected 4 cells, but found {(MEGABYTES << 20) + 1}")
check("a.dat", CSV + b"A2,A2,", b"\0", "line 3: the row is longer than 16 MB", end=b",")

check("A1.jpg", JPEG[:2], b"\xff\xfe\0\2", ALL_CLEAR, end=JPEG[2:])
check("A1.jpg", b"\x89PNG\r\n\x1a\n", b"\0\0\0\1IDATxsum.", ALL_CLEAR, end=b"\0\0\0\0IEND\xaeB`\x82")
