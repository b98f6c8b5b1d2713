#!/usr/bin/env python3
# Checks what becomes of the processes that a build leaves behind.
import resource
import signal
import time
from itertools import product

from helpers import case, case_for_each, expect, expect_verdict, piped, raw, run_cases, start, wait_for

REQUESTS = [signal.SIGINT, signal.SIGTERM, signal.SIGHUP, signal.SIGQUIT]

resource.setrlimit(resource.RLIMIT_CORE, (0, 0))


def signal_when_ready(runner, folder, kind):
    wait_for((folder / "ready").exists)
    runner.send_signal(kind)


def finish(runner):
    """Returns the exit code as a shell gives it, and what the runner said."""
    _, errors = runner.communicate(timeout=30)
    return runner.returncode if runner.returncode >= 0 else 128 - runner.returncode, errors


@case
def crashes_behind_tee(folder):
    script = """exec 2> >(tee err.txt >&2)
                seq 20000 >&2; echo 'fatal: out of memory' >&2; kill -ABRT $$"""
    for _ in range(20):
        expect(finish(start(folder, script, "-q", shell="bash")), (134, b""))
        errors = raw(folder, "err")
        expect((len(errors), errors[-21:]), (108_915, b"fatal: out of memory\n"))


@case
def crashes_before_a_late_line(folder):
    expect(finish(start(folder, "(sleep .5; echo late >&2) & kill -SEGV $$", "-q")), (139, b""))
    expect(raw(folder, "err"), b"late\n")


@case_for_each(*REQUESTS)
def ignores_a_signal(folder, kind):
    script = 'trap "" INT TERM HUP QUIT; touch ready; sleep .6; (sleep .5; echo late >&2) & echo built'
    runner = start(folder, script, "-q")
    signal_when_ready(runner, folder, kind)
    expect(finish(runner), (0, b""))
    expect(raw(folder, "err"), b"late\n")


@case_for_each(*REQUESTS)
def dies_of_a_signal(folder, kind):
    script = '(trap "" INT TERM HUP QUIT; touch ready; sleep 1; echo soon; sleep 3; touch alive) & wait'
    runner = start(folder, script, "-q")
    signal_when_ready(runner, folder, kind)
    expect(finish(runner), (128 + kind, b""))
    assert not (folder / "alive").exists(), "the runner waited for it all"
    expect(raw(folder, "out"), b"soon\n")
    expect_verdict(folder, exit=128 + kind, left_running=True, timed_out=False)
    wait_for((folder / "alive").exists)


@case
def is_canceled_within_its_limit(folder):
    loop = "trap : TERM; touch ready; for i in $(seq 6); do sleep 1; done; touch ended"
    runner = start(folder, f"({loop}) >/dev/null 2>&1 & wait", "-q", "--timeout", "4s")
    wait_for((folder / "ready").exists)
    time.sleep(0.3)
    runner.terminate()
    runner.wait(3)
    expect_verdict(folder, exit=143, left_running=False, timed_out=False)
    wait_for((folder / "ended").exists)


# How the first process ends: its last command, any signal for the runner, and the exit code.
ENDINGS = [
    ("exit 0", None, 0),
    ("exit 139", None, 139),
    *((f"kill -{kind} $$", None, 128 + kind) for kind in [*map(int, REQUESTS), 6, 9, 11, 13]),
    ("kill 0", None, 143),
    ("kill -TERM -$$", None, 143),
    *(("touch ready; wait", kind, 128 + kind) for kind in REQUESTS),
    *((f"trap 'exit 7' {kind:d}; touch ready; wait", kind, 7) for kind in REQUESTS),
]


@case_for_each(*product(ENDINGS, ["", "setsid"]), (("kill -KILL 0", None, 137), "setsid"))
def every_ending_treats_a_leftover_alike(folder, choice):
    (ending, kind, code), launcher = choice
    (folder / "leftover").write_text("""
        trap "" INT TERM HUP QUIT; touch started
        while [ -e /proc/$1 ]; do sleep 0.1; done
        sleep 0.2; echo out; echo err >&2
        for _ in $(seq 100); do [ -e released ] || sleep 0.2; done; touch alive""")
    script = f"{launcher} sh leftover $$ & until [ -e started ]; do sleep 0.1; done; {ending}"
    runner = start(folder, script, "-q", "--timeout", "15s")
    if kind:
        signal_when_ready(runner, folder, kind)
    result = finish(runner)
    (folder / "released").touch()
    expect((raw(folder, "out"), raw(folder, "err")), (b"out\n", b"err\n"))
    expect(result, (code, b""))
    expect_verdict(folder, exit=code, left_running=True, timed_out=False)
    wait_for((folder / "alive").exists)


@case_for_each(None, *REQUESTS)
def a_slow_reader_takes_none_of_its_time(folder, kind):
    # The writer pauses, so that no one write of the view is long enough to count as stuck.
    writer = "for number in $(seq 30); do printf '%030000d\\n' $number; sleep 0.005; done"
    script = f'trap "" INT TERM HUP QUIT; touch ready; sleep 0.3; (sleep 0.1; {writer}) &'
    with piped(folder, script) as runner:
        if kind:
            signal_when_ready(runner, folder, kind)
        while runner.stdout.read(16_384):
            time.sleep(0.07)
        runner.wait(20)
    expect(raw(folder, "out").count(b"\n"), 30)
    expect(raw(folder, "out"), b"".join(b"%030000d\n" % (number + 1) for number in range(30)))


run_cases()
