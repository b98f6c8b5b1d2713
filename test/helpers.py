# The Python scripts in this folder share these. Each script runs in an empty folder, with the built
# program's path in $PROGRAM. A `folder` is where a build runs, and its log is the file `log` there.
import json
import os
import subprocess
import time
import traceback
from concurrent.futures import ThreadPoolExecutor
from contextlib import contextmanager
from pathlib import Path
from subprocess import DEVNULL, PIPE

PROGRAM = os.environ["PROGRAM"]
CASES = []


def case(function):
    """Adds a case, which is called with a folder of its own."""
    CASES.append((function, ()))


def case_for_each(*choices):
    """Adds a case for each choice, which is passed after the folder."""
    return lambda function: CASES.extend((function, (choice,)) for choice in choices)


def run_cases():
    """The cases mostly wait, so they all run at once."""
    with ThreadPoolExecutor(len(CASES)) as pool:
        failures = [failure for failure in pool.map(failure_of, range(len(CASES))) if failure]
    assert not failures, "\n" + "\n".join(failures)


def failure_of(number):
    function, arguments = CASES[number]
    folder = Path(str(number))
    folder.mkdir()
    try:
        function(folder, *arguments)
    except Exception:
        return f"{function.__name__}{arguments}: {traceback.format_exc()}"


def expect(actual, expected):
    assert actual == expected, f"expected {expected!r:.200}, but got {actual!r:.200}"


def wait_for(condition):
    deadline = time.monotonic() + 20
    while not condition():
        assert time.monotonic() < deadline, "waited too long"
        time.sleep(0.02)


def apart(folder, *arguments, **settings):
    """Runs one command to its end. `settings` are passed on to subprocess."""
    settings = {"stdout": PIPE, "stderr": PIPE, "timeout": 30, **settings}
    return subprocess.run([PROGRAM, *arguments], cwd=folder, **settings)


def start(folder, script, *options, shell="sh", **settings):
    """Starts recording a shell script, and returns the runner."""
    command = [PROGRAM, "run", "-o", "log", *options, shell, "-c", script]
    return subprocess.Popen(command, cwd=folder, **{"stdout": DEVNULL, "stderr": PIPE, **settings})


@contextmanager
def piped(folder, script, *options, **settings):
    """Gives a runner whose live view is a pipe, which the case may leave unread."""
    with start(folder, script, "--color", "off", *options, stdout=PIPE, **settings) as runner:
        try:
            yield runner
        finally:
            runner.kill()


def raw(folder, stream):
    """Returns one stream's bytes, from a log that has to be whole."""
    result = apart(folder, "raw", "log", stream)
    assert result.returncode == 0, result.stderr
    return result.stdout


def expect_verdict(folder, **fields):
    """Checks that the log is whole, and that its summary's JSON has these fields."""
    summed = json.loads(apart(folder, "summary", "log", "--json").stdout)
    assert summed["complete"]
    expect({name: summed[name] for name in fields}, fields)


def is_gone(pid, may_be_zombie=False):
    """A process that outlived the runner stays a zombie until the system gets around to it."""
    try:
        state = Path(f"/proc/{int(pid)}/stat").read_text().split()[2]
    except (FileNotFoundError, ProcessLookupError):
        return True
    return may_be_zombie and state == "Z"
