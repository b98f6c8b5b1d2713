#!/usr/bin/env python3
# Stops the runner in the ways that a farm or a user would.
import os
import signal
import subprocess
import time

PROGRAM = os.environ["PROGRAM"]


def wait_for(condition):
    deadline = time.monotonic() + 20
    while not condition():
        assert time.monotonic() < deadline, "waited too long"
        time.sleep(0.02)


def raw(stream):
    return subprocess.run([PROGRAM, "raw", "log", stream], capture_output=True)


def start(script, stdout=subprocess.DEVNULL):
    """Returns the runner, once the script's first word on standard error is in the log."""
    if os.path.exists("log"):
        os.remove("log")
    runner = subprocess.Popen(
        [PROGRAM, "run", "-o", "log", "sh", "-c", script], stdout=stdout, stderr=stdout
    )
    wait_for(lambda: raw("err").stdout != b"")
    return runner


def is_gone(pid):
    try:
        with open(f"/proc/{pid}/stat") as stat:
            return stat.read().split()[2] == "Z"
    except (FileNotFoundError, ProcessLookupError):
        return True


# The build gets the signal, its last words are logged, and the runner exits as it did.
runner = start("trap 'echo cleaning >&2; exit 7' TERM; echo ready >&2; while :; do sleep 0.1 & wait; done")
runner.terminate()
assert runner.wait(20) == 7
assert raw("err").stdout == b"ready\ncleaning\n" and raw("err").returncode == 0

# If the build dies of the signal then so does the runner, even under a flood of output.
for kind in [signal.SIGINT, signal.SIGTERM]:
    runner = start("echo ready >&2; exec yes 0123456789012345678901234567890123456789")
    runner.send_signal(kind)
    assert runner.wait(20) == -kind
    assert raw("err").returncode == 0

# A watcher that has stopped reading doesn't keep it from stopping.
runner = start("echo ready >&2; exec yes", stdout=subprocess.PIPE)
time.sleep(0.5)
runner.terminate()
assert runner.wait(20) == -signal.SIGTERM
assert raw("err").returncode == 0

# If the runner is killed outright, the build's processes go too, and the log says it's unfinished.
runner = start("setsid sleep 60 & echo $! >&2; wait")
runner.kill()
runner.wait(20)
result = raw("err")
assert result.returncode == 1 and b"stops early" in result.stderr
wait_for(lambda: is_gone(int(result.stdout)))

# A signal for the build's parent does nothing, unless it can't be caught. That kills the build.
runner = start("echo ready >&2; for kind in TERM INT USR1 ALRM; do kill -$kind $PPID; done; sleep 0.2")
assert runner.wait(20) == 0
runner = start("sleep 60 & echo $! >&2; sleep 0.2; kill -KILL $PPID; wait")
assert runner.wait(20) == 137
assert is_gone(int(raw("err").stdout))
