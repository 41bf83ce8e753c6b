#!/usr/bin/env python3
# Gives $PROGRAM a delivery that tries every way out, and has inotify watch what's really opened.
import ctypes
import os
from pathlib import Path

from program import JPEG, run

IN_OPEN = 0x20
IN_ANY_CHANGE = 0x2 | 0x4 | 0x8 | 0x40 | 0x80 | 0x100 | 0x200
libc = ctypes.CDLL(None)


def watch(folders, mask):
    watcher = libc.inotify_init1(os.O_NONBLOCK)
    for folder in folders:
        assert libc.inotify_add_watch(watcher, folder.encode(), mask) >= 0
    return watcher


def saw_anything(watcher):
    try:
        return bool(os.read(watcher, 65536))
    except BlockingIOError:
        return False


os.makedirs("box/V1")
os.makedirs("secret")
Path("secret/page.jpg").write_bytes(JPEG)
Path("secret/index.opt").write_text("A1,V2,page.jpg,Y,,,\n")
os.symlink("../../secret", "box/V1/folder")
os.symlink("../../secret/page.jpg", "box/V1/link.jpg")
os.symlink("../../secret/index.opt", "box/V1/link.opt")
os.symlink("loop.jpg", "box/V1/loop.jpg")
os.symlink("../secret", "box/V2")
os.mkfifo("box/V1/pipe.jpg")
os.mkfifo("box/V1/pipe.dat")
for name in [b"good.jpg", b"\x1b[2J\nforged\xff.jpg"]:
    Path(os.fsdecode(b"box/V1/" + name)).write_bytes(JPEG)

paths = [
    "good.jpg",
    os.path.abspath("secret/page.jpg"),
    "../../secret/page.jpg",
    r"..\..\secret\page.jpg",
    r"folder\page.jpg",
    "link.jpg",
    "loop.jpg",
    "../V2/page.jpg",
    "pipe.jpg",
]
rows = [f"A{number},V1,{path},Y,,,\n" for number, path in enumerate(paths, 1)]
Path("box/V1/V1.opt").write_text("".join(rows))

outside = watch(["secret"], IN_OPEN)
changes = watch(["box", "box/V1"], IN_ANY_CHANGE)
result = run("span,A1,A9,\n")
assert not saw_anything(outside), "something outside the delivery was opened"
assert not saw_anything(changes), "the delivery was changed"

Path("secret/page.jpg").read_bytes()
assert saw_anything(outside), "the watch doesn't work"

assert result.exit_code == 1, result
report = result.stdout()
for line in [
    "1 present",
    "8 missing",
    "A2 - A4 (3 pages): listed with a path that leads outside the delivery (V1)",
    "A5 - A8 (4 pages): listed with a path through a symbolic link (V1)",
    "A9: listed with a file that isn't a page image (V1)",
    "V1/\ufffd[2J\ufffdforged\ufffd.jpg: an unindexed image",
    "V1/pipe.dat: a special file (not opened)",
    "V2: a symbolic link (not followed)",
]:
    assert f"  {line}\n" in report, f"no {line!r} in:\n{report}"
