#!/usr/bin/env python3
# Holds real builds to their time limits.
import re
import shlex
import signal
import subprocess
import time
from subprocess import STDOUT

from helpers import PROGRAM, apart, case, expect_verdict, is_gone, piped, raw, run_cases

TIMED_OUT = "timed out: the limit was 1.000s"
VIEWS = [["show"], ["show", "--only", "out"], ["show", "--by-step"], ["summary"]]


def run(folder, script, limit="1s"):
    return apart(folder, "run", "-q", "-o", "log", "--timeout", limit, "sh", "-c", script, text=True)


def run_piped(folder, script, **settings):
    return piped(folder, script, "--timeout", "1s", text=True, **settings)


def read(folder, *view):
    return apart(folder, *view, "log", text=True)


def expect_closing(view, outcome, seconds):
    closing = rf"--- +{TIMED_OUT}\n--- +{outcome} after {seconds}\.\d+s\n$"
    assert re.search(closing, view), view[-300:]


@case
def silent(folder):
    result = run(folder, 'echo "==> one"; sleep 0.1; echo stuck >&2; sleep 60')
    assert (result.returncode, result.stdout, result.stderr) == (143, "", f"apart: {TIMED_OUT}\n")
    for view in VIEWS:
        shown = read(folder, *view)
        assert shown.returncode == (3 if view == ["summary"] else 0)
        expect_closing(shown.stdout, "killed by SIGTERM", 1)
    expect_verdict(folder, timed_out=True, exit=143)
    errors = apart(folder, "raw", "log", "err")
    assert (errors.returncode, errors.stdout, errors.stderr) == (0, b"stuck\n", b"")


@case
def live(folder):
    with run_piped(folder, "sleep 60") as runner:
        view, errors = runner.communicate(timeout=20)
    assert (runner.returncode, errors) == (143, f"apart: {TIMED_OUT}\n")
    expect_closing(view, "killed by SIGTERM", 1)


@case
def paused(folder):
    assert run(folder, "kill -STOP $$").returncode == 143


@case
def ignores_sigterm(folder):
    script = 'trap "" TERM; sleep 2; echo still here; sleep 60 & echo $! >&2; wait'
    assert run(folder, script).returncode == 137
    assert is_gone(raw(folder, "err"))
    assert raw(folder, "out") == b"still here\n"
    expect_closing(read(folder, "show").stdout, "killed by SIGKILL", 3)


@case
def its_child_ignores_sigterm(folder):
    for launcher in ["", "setsid"]:
        assert run(folder, f'(trap "" TERM; exec {launcher} sleep 60) & echo $!; wait').returncode == 143
        assert is_gone(raw(folder, "out"))


@case
def its_child_cleans_up(folder):
    child = "trap 'echo term; sleep 0.5; echo cleaned; exit' TERM; sleep 60 & wait"
    for launcher in ["", "setsid"]:
        assert run(folder, f"{launcher} sh -c {shlex.quote(child)} & wait").returncode == 143
        assert raw(folder, "out") == b"term\ncleaned\n"


@case
def its_paused_child_cleans_up(folder):
    child = "trap 'echo cleaned; exit' TERM; kill -STOP $$; sleep 60"
    assert run(folder, f"sh -c {shlex.quote(child)} & wait").returncode == 143
    assert raw(folder, "out") == b"cleaned\n"


@case
def its_server_gets_sigterm_too(folder):
    assert run(folder, "setsid sleep 60 & echo $!; wait").returncode == 143
    assert is_gone(raw(folder, "out"))
    expect_closing(read(folder, "show").stdout, "killed by SIGTERM", 1)


@case
def nothing_runs_on_after_sigkill(folder):
    script = 'trap "" TERM; for _ in $(seq 20); do ( (sleep 60; echo on); echo on) & done; wait; echo on'
    assert run(folder, script).returncode == 137
    assert raw(folder, "out") == b""


@case
def cleans_up(folder):
    for code, run_code in [(7, 7), (0, 124)]:
        script = f'trap "echo cleaning up >&2; exit {code}" TERM; sleep 60 & wait'
        assert run(folder, script).returncode == run_code
        expect_verdict(folder, timed_out=True, exit=run_code)
        expect_closing(read(folder, "show").stdout, f"exited with {code}", 1)
        assert raw(folder, "err") == b"cleaning up\n"
        summary = read(folder, "summary")
        assert summary.returncode == 3
        expect_closing(summary.stdout, f"exited with {code}", 1)


@case
def floods(folder):
    result = run(folder, "exec yes", "250ms")
    assert (result.returncode, result.stderr) == (143, "apart: timed out: the limit was 0.250s\n")
    assert "killed by SIGTERM after 0." in read(folder, "summary").stdout


@case
def outlives_a_request_to_stop(folder):
    with run_piped(folder, 'trap "" TERM; echo ready; sleep 60') as runner:
        next(line for line in runner.stdout if line.endswith("| ready\n"))
        runner.send_signal(signal.SIGTERM)
        assert runner.wait(20) == 137
    expect_verdict(folder, timed_out=True, exit=137)


@case
def stuck_reader(folder):
    with run_piped(folder, "exec yes") as runner:
        assert runner.wait(7) == 143
        errors = runner.stderr.read()
    assert "the live view has stopped" in errors and TIMED_OUT in errors, errors
    expect_verdict(folder, timed_out=True, exit=143)


@case
def stuck_reader_of_standard_error_too(folder):
    with run_piped(folder, "exec yes", stderr=STDOUT) as runner:
        assert runner.wait(20) == 143
    expect_verdict(folder, timed_out=True, exit=143)


@case
def view_and_standard_error_share_a_file(folder):
    script = '{ "$0" run -o log --color off --timeout 1s sleep 60; echo next; } > printed 2>&1'
    subprocess.run(["sh", "-c", script, PROGRAM], cwd=folder, timeout=20)
    view, _, rest = (folder / "printed").read_text().partition(f"apart: {TIMED_OUT}\n")
    expect_closing(view, "killed by SIGTERM", 1)
    assert rest == "next\n", rest


@case
def reader_sticks_after_the_limit(folder):
    with run_piped(folder, 'trap "exec yes" TERM; sleep 60 & wait') as runner:
        assert runner.wait(20) == 137
    expect_verdict(folder, timed_out=True, exit=137)


@case
def stuck_reader_delays_neither_signal(folder):
    for trap, seconds, code in [("-", 1.9, 143), ("''", 3.9, 137)]:
        with run_piped(folder, f"trap {trap} TERM; yes & sleep {seconds}; touch escaped") as runner:
            assert runner.wait(20) == code
        assert not (folder / "escaped").exists()


@case
def slow_reader(folder):
    with run_piped(folder, 'trap "" TERM; exec yes') as runner:
        deadline = time.monotonic() + 20
        while runner.stdout.read(16_384):
            assert time.monotonic() < deadline, "the runner didn't stop"
            time.sleep(0.04)
        assert runner.wait(20) == 137
    expect_verdict(folder, timed_out=True, exit=137)


@case
def ends_in_time_behind_a_stuck_reader(folder):
    with run_piped(folder, "seq 50000 & sleep 0.2") as runner:
        time.sleep(5)
        view, errors = runner.communicate(timeout=20)
    assert (runner.returncode, errors) == (0, "") and "| 50000\n" in view, errors
    expect_verdict(folder, timed_out=False, exit=0)


@case
def ends_in_time(folder):
    result = run(folder, "echo hi", "1h")
    assert (result.returncode, result.stderr) == (0, "")
    for view in VIEWS:
        shown = read(folder, *view)
        assert shown.returncode == 0 and "timed out" not in shown.stdout
    expect_verdict(folder, timed_out=False, exit=0)


@case
def leaves_a_process(folder):
    assert run(folder, "(sleep 1.5; echo late) & echo hi").returncode == 0
    assert raw(folder, "out") == b"hi\nlate\n"
    expect_verdict(folder, timed_out=False, exit=0)


@case
def wrong_limit(folder):
    for limit in ["0s", "-1s", "soon"]:
        assert run(folder, "touch ran", limit).returncode == 2
        assert not (folder / "log").exists() and not (folder / "ran").exists()


run_cases()
