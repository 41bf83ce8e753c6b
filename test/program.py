# Runs the built program, $PROGRAM, for the Python scripts here.
import os
import subprocess
import time
from dataclasses import dataclass
from pathlib import Path

# The smallest file that passes for a whole page image.
JPEG = b"\xff\xd8\xff\xda\0\2pixels\xff\xd9"


# The output stays on disk until it's asked for, since a run's peak memory is never less than that
# of the script that started it. The next run overwrites it.
@dataclass
class Result:
    exit_code: int
    stderr: str
    seconds: float
    megabytes: int

    def stdout(self):
        return Path("out").read_text(encoding="utf-8")

    def last_line(self):
        return subprocess.check_output(["tail", "-n1", "out"], encoding="utf-8").strip()


# `declared` has the rows of the declarations. A run that's stopped for its time exits with 124.
def run(declared, *options, delivery="box", max_seconds=60):
    Path("declared.csv").write_text(f"Declared,First,Last,Volume\n{declared}")
    command = [os.environ["PROGRAM"], delivery, "declared.csv", *options]
    start = time.time()
    with open("out", "wb") as out, open("err", "wb") as err:
        child = subprocess.Popen(["timeout", str(max_seconds), *command], stdout=out, stderr=err)
        _, status, usage = os.wait4(child.pid, 0)

    return Result(
        exit_code=os.waitstatus_to_exitcode(status),
        stderr=Path("err").read_text(encoding="utf-8"),
        seconds=time.time() - start,
        megabytes=usage.ru_maxrss >> 10,
    )
