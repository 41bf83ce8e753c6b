#!/usr/bin/env python3
# Runs $PROGRAM on a delivery of 50,000 pages, or as many as the argument says, with few file
# descriptors to spare. In each thousand pages, one is lost, one withheld, one replaced and one a
# slip sheet.
import resource
import sys
from pathlib import Path

from program import JPEG, run

PAGES = int(sys.argv[1]) if len(sys.argv) > 1 else 50_000
PAGES_PER_VOLUME = 10_000
LOST, WITHHELD, REPLACED, SLIP_SHEET = 3, 500, 700, 900


def stamp(number):
    return f"ACME{number:08}"


def write_pages(volume, numbers):
    rows = []
    for number in numbers:
        folder = Path(f"box/{volume}/IMAGES/{number // 1000}")
        folder.mkdir(parents=True, exist_ok=True)
        if number % 1000 not in (LOST, WITHHELD):
            (folder / f"{stamp(number)}.jpg").write_bytes(JPEG)
        path = rf"IMAGES\{folder.name}\{stamp(number)}.jpg"
        rows.append(f"{stamp(number)},{volume},{path},{'' if number % 2 else 'Y'},,,\r\n")
    Path(f"box/{volume}/{volume}.opt").write_text("".join(rows))


# Each document has two pages, and each family has two documents.
def write_documents(volume, numbers):
    rows = [["BEGBATES", "ENDBATES", "BEGATTACH", "ENDATTACH"]]
    rows += [map(stamp, [n, n + 1, n - n % 4, n - n % 4 + 3]) for n in numbers[::2]]
    text = "".join("þ" + "þ\x14þ".join(row) + "þ\r\n" for row in rows)
    Path(f"box/{volume}/{volume}.dat").write_text(text, encoding="utf-8")


for first in range(0, PAGES, PAGES_PER_VOLUME):
    volume = f"VOL{first // PAGES_PER_VOLUME}"
    write_pages(volume, range(first, first + PAGES_PER_VOLUME))
    write_documents(volume, range(first, first + PAGES_PER_VOLUME))
write_pages("VOL9999", range(REPLACED, PAGES, 1000))

declared = [f"span,{stamp(0)},{stamp(PAGES - 1)},"]
declared += [f"withheld,{stamp(n)},{stamp(n)}," for n in range(WITHHELD, PAGES, 1000)]
declared += [f"replaced,{stamp(n)},{stamp(n)},VOL9999" for n in range(REPLACED, PAGES, 1000)]
declared += [
    f"slipsheet,{stamp(n)},{stamp(n)},VOL{n // PAGES_PER_VOLUME}"
    for n in range(SLIP_SHEET, PAGES, 1000)
]

resource.setrlimit(resource.RLIMIT_NOFILE, (1024, 1024))
result = run("\n".join(declared), max_seconds=600)
assert result.exit_code == 1, result

lost = range(LOST, PAGES, 1000)
assert [line.strip() for line in result.stdout().splitlines() if line] == [
    f"Declared span {stamp(0)} - {stamp(PAGES - 1)}",
    f"{PAGES - 3 * len(lost):,} present",
    f"{2 * len(lost):,} withheld",
    f"{len(lost):,} missing",
    "0 disputed",
    f"{PAGES:,} in all",
    "Unexplained gaps",
    *(f"{stamp(n)}: listed, but its file isn't there (VOL{n // PAGES_PER_VOLUME})" for n in lost),
    "Incomplete families",
    *(f"{stamp(n - 3)} - {stamp(n)} (4 pages): missing {stamp(n)}" for n in lost),
], result.stdout()[:2000]
