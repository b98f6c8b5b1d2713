#!/usr/bin/env python3
# Checks the marks against the true order, on real terminals and with the runners competing for time.
import subprocess
import sys

from helpers import PROGRAM

COUNT = 20_000

# Writes each line's true position. Odd multiples of 3 and of 7 go to standard error.
WRITER = f"""
import os, random, time
for position in range({COUNT}):
    is_error = position % 2 == 1 and (position % 3 == 0 or position % 7 == 0)
    os.write(2 if is_error else 1, b"%d\\n" % position)
    if random.random() < 0.1:
        time.sleep(random.choice([0.00001, 0.0005]))
"""


def check(merged):
    lines = [line.split() for line in merged.splitlines() if not line.startswith("---")]
    assert sorted(int(line[-1]) for line in lines) == list(range(COUNT))
    for shown_at, line in enumerate(lines):
        position = int(line[-1])
        is_error = position % 2 == 1 and (position % 3 == 0 or position % 7 == 0)
        assert line[0] == ("err" if is_error else "out"), line
        assert line[1] == "?" or position == shown_at, f"{line} has no mark, but is out of place"
    assert any(line[1] != "?" for line in lines), "every line is marked"


runners = []
for name in ["a", "b", "c"]:
    with open(f"{name}.live", "w") as live:
        command = [PROGRAM, "run", "-o", name, "--color", "off", sys.executable, "-c", WRITER]
        runners.append((name, subprocess.Popen(command, stdout=live)))

for name, runner in runners:
    assert runner.wait() == 0
    with open(f"{name}.live") as live:
        check(live.read())
    check(subprocess.check_output([PROGRAM, "show", name], text=True))
