#!/usr/bin/env python3
# Checks that the log has the same bytes however the live view is read, and whoever writes them.
import time
from itertools import product
from pathlib import Path

from helpers import case_for_each, expect, piped, raw, run_cases

# Each part is more than a terminal holds, and the pauses keep one sweep from taking them all.
WRITER = "seq 20000; sleep 0.05; seq 40000 >&2; sleep 0.05; seq 20001 40000"
WRITTEN = b"".join(b"%d\n" % (number + 1) for number in range(40_000))

BUILDS = {
    "itself": WRITER,
    "left_behind": f"(sleep 0.1; {WRITER}) &",
    "still_writing": f"({WRITER}) & sleep 0.01",
}


def keeps_up(view):
    view.read()


def pauses(view):
    time.sleep(3)
    view.read()


def trickles(view):
    while view.read(16_384):
        time.sleep(0.04)


def leaves(view):
    time.sleep(3)
    view.close()


@case_for_each(*product(BUILDS, [keeps_up, pauses, trickles, leaves]))
def no_byte_is_lost(folder, choice):
    build, read = choice
    with piped(folder, BUILDS[build]) as runner:
        read(runner.stdout)
        expect(runner.wait(20), 0)
    expect([raw(folder, "out"), raw(folder, "err")], [WRITTEN, WRITTEN])


run_cases()

# A slow reader and a process that never stops writing can't keep the runner from being stopped.
with piped(Path("."), "(sleep 0.1; exec yes 0123456789012345678901234567890123456789) &") as runner:
    runner.stdout.read(16_384)
    runner.terminate()
    deadline = time.monotonic() + 20
    while runner.stdout.read(65_536):
        assert time.monotonic() < deadline, "the runner didn't stop"
        time.sleep(0.02)
