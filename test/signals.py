#!/usr/bin/env python3
# Stops the runner in the ways that a farm or a user would.
import signal
import time
from pathlib import Path
from subprocess import DEVNULL, PIPE

from helpers import apart, is_gone, raw, start, wait_for

HERE = Path(".")


def errors_so_far():
    return apart(HERE, "raw", "log", "err")


def start_and_listen(script, output=DEVNULL):
    """Returns the runner, once the script's first word on standard error is in the log."""
    Path("log").unlink(missing_ok=True)
    runner = start(HERE, script, stdout=output, stderr=output)
    wait_for(lambda: errors_so_far().stdout != b"")
    return runner


# The build gets the signal, its last words are logged, and the runner exits as it did.
runner = start_and_listen("trap 'echo cleaning >&2; exit 7' TERM; echo ready >&2; while :; do sleep 0.1 & wait; done")
runner.terminate()
assert runner.wait(20) == 7
assert raw(HERE, "err") == b"ready\ncleaning\n"

# If the build dies of the signal then so does the runner, even under a flood of output.
for kind in [signal.SIGINT, signal.SIGTERM]:
    runner = start_and_listen("echo ready >&2; exec yes 0123456789012345678901234567890123456789")
    runner.send_signal(kind)
    assert runner.wait(20) == -kind
    assert raw(HERE, "err") == b"ready\n"

# A reader that has stopped reading doesn't keep it from stopping.
runner = start_and_listen("echo ready >&2; exec yes", output=PIPE)
time.sleep(0.5)
runner.terminate()
assert runner.wait(20) == -signal.SIGTERM
assert raw(HERE, "err") == b"ready\n"

# If the runner is killed outright, the build's processes go too, and the log says it's unfinished.
runner = start_and_listen("setsid sleep 60 & echo $! >&2; wait")
runner.kill()
runner.wait(20)
result = errors_so_far()
assert result.returncode == 1 and b"stops early" in result.stderr
wait_for(lambda: is_gone(result.stdout, may_be_zombie=True))

# A signal for the build's parent does nothing, unless it can't be caught. That kills the build.
runner = start_and_listen("echo ready >&2; for kind in TERM INT USR1 ALRM; do kill -$kind $PPID; done; sleep 0.2")
assert runner.wait(20) == 0
runner = start_and_listen("sleep 60 & echo $! >&2; sleep 0.2; kill -KILL $PPID; wait")
assert runner.wait(20) == 137
assert is_gone(raw(HERE, "err"), may_be_zombie=True)
