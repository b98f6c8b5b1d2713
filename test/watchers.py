#!/usr/bin/env python3
# Checks that the log has the same bytes however the live view is read, and whoever writes them.
import os
import subprocess
import time
from concurrent.futures import ThreadPoolExecutor
from itertools import product

PROGRAM = os.environ["PROGRAM"]

# Each part is more than a terminal holds, and the pauses keep one sweep from taking them all.
WRITER = "seq 20000; sleep 0.05; seq 40000 >&2; sleep 0.05; seq 20001 40000"
WRITTEN = b"".join(b"%d\n" % (number + 1) for number in range(40_000))

BUILDS = {
    "itself": WRITER,
    "left_behind": f"(sleep 0.1; {WRITER}) &",
    "still_writing": f"({WRITER}) & sleep 0.01",
}


def keeps_up(view):
    view.read()


def pauses(view):
    time.sleep(3)
    view.read()


def trickles(view):
    while view.read(16_384):
        time.sleep(0.04)


def leaves(view):
    time.sleep(3)
    view.close()


def start(log, script):
    command = [PROGRAM, "run", "-o", log, "--color", "off", "sh", "-c", script]
    return subprocess.Popen(command, stdout=subprocess.PIPE, stderr=subprocess.DEVNULL)


def is_whole(build, watch):
    log = f"{build}.{watch.__name__}"
    runner = start(log, BUILDS[build])
    watch(runner.stdout)
    assert runner.wait(20) == 0
    streams = [subprocess.check_output([PROGRAM, "raw", log, name]) for name in ["out", "err"]]
    return streams == [WRITTEN, WRITTEN]


cases = list(product(BUILDS, [keeps_up, pauses, trickles, leaves]))
with ThreadPoolExecutor(len(cases)) as pool:
    results = pool.map(lambda case: is_whole(*case), cases)
    cut_off = [(build, watch.__name__) for (build, watch), whole in zip(cases, results) if not whole]
assert not cut_off, f"bytes were lost: {cut_off}"

# A slow watcher and a process that never stops writing can't keep the runner from being stopped.
runner = start("endless", "(sleep 0.1; exec yes 0123456789012345678901234567890123456789) &")
try:
    runner.stdout.read(16_384)
    runner.terminate()
    deadline = time.monotonic() + 20
    while runner.stdout.read(65_536):
        assert time.monotonic() < deadline, "the runner didn't stop"
        time.sleep(0.02)
finally:
    runner.kill()
