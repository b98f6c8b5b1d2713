#!/usr/bin/env python3
# Holds real builds to their time limits. The cases mostly wait, so they all run at once.
import json
import os
import re
import shlex
import signal
import subprocess
import time
from concurrent.futures import ThreadPoolExecutor
from contextlib import contextmanager
from subprocess import PIPE, STDOUT

PROGRAM = os.environ["PROGRAM"]
TIMED_OUT = "timed out: the limit was 1.000s"
VIEWS = [["show"], ["show", "--only", "out"], ["show", "--by-step"], ["summary"]]
CASES = []


def case(function):
    """Each case is called with a name for its log."""
    CASES.append(function)


def apart(*arguments):
    return subprocess.run([PROGRAM, *arguments], capture_output=True, text=True, timeout=30)


def run(log, script, limit="1s"):
    return apart("run", "-q", "-o", log, "--timeout", limit, "sh", "-c", script)


@contextmanager
def watched(log, script, stderr=PIPE):
    """Gives a runner whose live view is a pipe, which the case may leave unread."""
    command = [PROGRAM, "run", "-o", log, "--color", "off", "--timeout", "1s", "sh", "-c", script]
    with subprocess.Popen(command, stdout=PIPE, stderr=stderr, text=True) as runner:
        try:
            yield runner
        finally:
            runner.kill()


def verdict(log):
    summed = json.loads(apart("summary", log, "--json").stdout)
    assert summed["complete"]
    return summed["timed_out"], summed["exit"]


def expect_closing(view, outcome, seconds):
    closing = rf"--- +{TIMED_OUT}\n--- +{outcome} after {seconds}\.\d+s\n$"
    assert re.search(closing, view), view[-300:]


def is_gone(pid):
    return not os.path.exists(f"/proc/{int(pid)}")


@case
def silent(log):
    result = run(log, 'echo "==> one"; sleep 0.1; echo stuck >&2; sleep 60')
    assert (result.returncode, result.stdout, result.stderr) == (143, "", f"apart: {TIMED_OUT}\n")
    for view in VIEWS:
        shown = apart(*view, log)
        assert shown.returncode == (3 if view == ["summary"] else 0)
        expect_closing(shown.stdout, "killed by SIGTERM", 1)
    assert verdict(log) == (True, 143)
    raw = apart("raw", log, "err")
    assert (raw.returncode, raw.stdout, raw.stderr) == (0, "stuck\n", "")


@case
def live(log):
    with watched(log, "sleep 60") as runner:
        view, errors = runner.communicate(timeout=20)
    assert (runner.returncode, errors) == (143, f"apart: {TIMED_OUT}\n")
    expect_closing(view, "killed by SIGTERM", 1)


@case
def paused(log):
    assert run(log, "kill -STOP $$").returncode == 143


@case
def ignores_sigterm(log):
    script = 'trap "" TERM; sleep 2; echo still here; sleep 60 & echo $! >&2; wait'
    assert run(log, script).returncode == 137
    assert is_gone(apart("raw", log, "err").stdout)
    assert apart("raw", log, "out").stdout == "still here\n"
    expect_closing(apart("show", log).stdout, "killed by SIGKILL", 3)


@case
def its_child_ignores_sigterm(log):
    for launcher in ["", "setsid"]:
        assert run(log, f'(trap "" TERM; exec {launcher} sleep 60) & echo $!; wait').returncode == 143
        assert is_gone(apart("raw", log, "out").stdout)


@case
def its_child_cleans_up(log):
    child = "trap 'echo term; sleep 0.5; echo cleaned; exit' TERM; sleep 60 & wait"
    for launcher in ["", "setsid"]:
        assert run(log, f"{launcher} sh -c {shlex.quote(child)} & wait").returncode == 143
        assert apart("raw", log, "out").stdout == "term\ncleaned\n"


@case
def its_paused_child_cleans_up(log):
    child = "trap 'echo cleaned; exit' TERM; kill -STOP $$; sleep 60"
    assert run(log, f"sh -c {shlex.quote(child)} & wait").returncode == 143
    assert apart("raw", log, "out").stdout == "cleaned\n"


@case
def its_server_gets_sigterm_too(log):
    assert run(log, "setsid sleep 60 & echo $!; wait").returncode == 143
    assert is_gone(apart("raw", log, "out").stdout)
    expect_closing(apart("show", log).stdout, "killed by SIGTERM", 1)


@case
def nothing_runs_on_after_sigkill(log):
    script = 'trap "" TERM; for _ in $(seq 20); do ( (sleep 60; echo on); echo on) & done; wait; echo on'
    assert run(log, script).returncode == 137
    assert apart("raw", log, "out").stdout == ""


@case
def cleans_up(log):
    for code, run_code in [(7, 7), (0, 124)]:
        script = f'trap "echo cleaning up >&2; exit {code}" TERM; sleep 60 & wait'
        assert run(log, script).returncode == run_code
        assert verdict(log) == (True, run_code)
        expect_closing(apart("show", log).stdout, f"exited with {code}", 1)
        assert apart("raw", log, "err").stdout == "cleaning up\n"
        summary = apart("summary", log)
        assert summary.returncode == 3
        expect_closing(summary.stdout, f"exited with {code}", 1)


@case
def floods(log):
    result = run(log, "exec yes", "250ms")
    assert (result.returncode, result.stderr) == (143, "apart: timed out: the limit was 0.250s\n")
    assert "killed by SIGTERM after 0." in apart("summary", log).stdout


@case
def outlives_a_request_to_stop(log):
    with watched(log, 'trap "" TERM; echo ready; sleep 60') as runner:
        next(line for line in runner.stdout if line.endswith("| ready\n"))
        runner.send_signal(signal.SIGTERM)
        assert runner.wait(20) == 137
    assert verdict(log) == (True, 137)


@case
def stuck_reader(log):
    with watched(log, "exec yes") as runner:
        assert runner.wait(7) == 143
        errors = runner.stderr.read()
    assert "the live view has stopped" in errors and TIMED_OUT in errors, errors
    assert verdict(log) == (True, 143)


@case
def stuck_reader_of_standard_error_too(log):
    with watched(log, "exec yes", stderr=STDOUT) as runner:
        assert runner.wait(20) == 143
    assert verdict(log) == (True, 143)


@case
def view_and_standard_error_share_a_file(log):
    script = '{ "$0" run -o "$1" --color off --timeout 1s sleep 60; echo next; } > "$1.txt" 2>&1'
    subprocess.run(["sh", "-c", script, PROGRAM, log], timeout=20)
    with open(f"{log}.txt") as file:
        view, _, rest = file.read().partition(f"apart: {TIMED_OUT}\n")
    expect_closing(view, "killed by SIGTERM", 1)
    assert rest == "next\n", rest


@case
def reader_sticks_after_the_limit(log):
    with watched(log, 'trap "exec yes" TERM; sleep 60 & wait') as runner:
        assert runner.wait(20) == 137
    assert verdict(log) == (True, 137)


@case
def stuck_reader_delays_neither_signal(log):
    for trap, seconds, code in [("-", 1.9, 143), ("''", 3.9, 137)]:
        with watched(log, f"trap {trap} TERM; yes & sleep {seconds}; touch escaped") as runner:
            assert runner.wait(20) == code
        assert not os.path.exists("escaped")


@case
def slow_reader(log):
    with watched(log, 'trap "" TERM; exec yes') as runner:
        deadline = time.monotonic() + 20
        while runner.stdout.read(16_384):
            assert time.monotonic() < deadline, "the runner didn't stop"
            time.sleep(0.04)
        assert runner.wait(20) == 137
    assert verdict(log) == (True, 137)


@case
def ends_in_time_behind_a_stuck_reader(log):
    with watched(log, "seq 50000 & sleep 0.2") as runner:
        time.sleep(5)
        view, errors = runner.communicate(timeout=20)
    assert (runner.returncode, errors) == (0, "") and "| 50000\n" in view, errors
    assert verdict(log) == (False, 0)


@case
def ends_in_time(log):
    result = run(log, "echo hi", "1h")
    assert (result.returncode, result.stderr) == (0, "")
    for view in VIEWS:
        shown = apart(*view, log)
        assert shown.returncode == 0 and "timed out" not in shown.stdout
    assert verdict(log) == (False, 0)


@case
def leaves_a_process(log):
    assert run(log, "(sleep 1.5; echo late) & echo hi").returncode == 0
    assert apart("raw", log, "out").stdout == "hi\nlate\n"
    assert verdict(log) == (False, 0)


@case
def wrong_limit(log):
    for limit in ["0s", "-1s", "soon"]:
        assert run(log, "touch ran", limit).returncode == 2
        assert not os.path.exists(log) and not os.path.exists("ran")


with ThreadPoolExecutor(len(CASES)) as pool:
    list(pool.map(lambda function: function(function.__name__), CASES))
