#!/usr/bin/env python3
# Gives $PROGRAM indexes that are very large in one way. Each takes about a second if the work grows
# with the input, and many minutes if it grows with its square.
from pathlib import Path

from program import run

N = 100_000
LAST = "A9999999"


def rows(row):
    return "".join(row(2 * n) + "\n" for n in range(N))


def check(name, indexes, declared="", disputed=0, withheld=0):
    for path, text in indexes.items():
        header = "BEGBATES,ENDBATES,ATTACHIDS\n" if path.endswith(".dat") else ""
        Path(name, path).parent.mkdir(parents=True, exist_ok=True)
        Path(name, path).write_text(header + text)
    result = run(f"span,A0,{LAST},\n{declared}", delivery=name, max_seconds=30)
    assert result.exit_code == 1, (name, result)
    assert f" {10_000_000 - disputed - withheld:,} missing\n" in result.stdout(), name


every_other_page = rows(lambda n: f"replaced,A{n},A{n},V2")

check("deep path", {"V1/a.opt": "A0,V1,A0.tif\nA1,V1," + "a/" * 30 * N + "A1.tif"})
check(
    "records that each cross every replacement",
    {"V1/a.dat": rows(lambda n: f"A{n},{LAST},"), "V2/a.dat": f"A0,{LAST},"},
    every_other_page,
)
check(
    "records that each cross every later record",
    {"V1/a.dat": rows(lambda n: f"A{n},{LAST},"), "V2/a.dat": rows(lambda n: f"A{n},A{n},")},
    every_other_page,
)
check(
    "replacement pages of a document with many attachments",
    {
        "V1/a.dat": f"A0,A{2 * N}," + ";".join(f"A{4 * N + 2 * n}" for n in range(N)),
        "V2/a.dat": rows(lambda n: f"A{n},A{n},A{4 * N}"),
    },
    every_other_page,
)
check("one page", {"V1/a.opt": rows(lambda n: f"A1,V1,{n}.tif")}, disputed=1)
check(
    "slip sheets on every other page, in many volumes",
    {"V1/a.opt": rows(lambda n: f"A{n},V1,{n}.tif")},
    rows(lambda n: f"slipsheet,A{n},A{n},V{n % 200}"),
    withheld=N,
)
check("many series", {"V1/a.opt": rows(lambda n: f"A{n}.1,V1,{n}.tif")})
check("chain of attachments", {"V1/a.dat": rows(lambda n: f"A{n},A{n},A{n + 2}")})
check(
    "one long PDF across many short ones",
    {
        "V1/a.dat": f"A0,A{10**12},",
        "V1/A0.pdf": "%PDF-1.7",
        "V2/a.dat": rows(lambda n: f"A{n},A{n + 1},"),
        **{f"V2/A{n}.pdf": "%PDF-1.7" for n in range(0, N, 2)},
    },
    disputed=10_000_000,
)
