#!/usr/bin/env python3
# Checks what the runner's own terminal and variables change, for a build and for the views.
import fcntl
import os
import re
import termios
from array import array
from contextlib import suppress

from helpers import apart, case, case_for_each, expect, raw, run_cases


def record(folder, *command, **settings):
    return apart(folder, "run", "-q", "-o", "log", *command, **settings).returncode


def variables(**changes):
    """This script's own variables, with these changes. None unsets one."""
    return {name: value for name, value in {**os.environ, **changes}.items() if value is not None}


def on_terminal(folder, *arguments, **settings):
    """Returns what a command prints on a terminal of 50 rows and 100 columns. It has to be short."""
    master, slave = os.openpty()
    fcntl.ioctl(slave, termios.TIOCSWINSZ, array("H", [50, 100, 0, 0]))
    expect(apart(folder, *arguments, stdout=slave, **settings).returncode, 0)
    os.close(slave)
    printed = b""
    with open(master, "rb", buffering=0) as terminal, suppress(OSError):  # That's how one ends.
        while piece := terminal.read(4096):
            printed += piece
    return printed


@case
def the_builds_terminals_fit_the_runners(folder):
    command = ["sh", "-c", "stty size <&1; stty size <&2"]
    expect(record(folder, *command), 0)
    expect(raw(folder, "out"), b"24 200\n24 200\n")
    on_terminal(folder, "run", "-q", "-o", "log", *command)
    expect(raw(folder, "out"), b"24 88\n24 88\n")


@case_for_each((None, b"xterm-256color,cat,none,2\n"), ("vt100", b"vt100,cat,none,2\n"))
def the_build_gets_variables(folder, choice):
    term, expected = choice
    env = variables(TERM=term, GIT_PAGER="less", STET_X="1", X="2")
    expect(record(folder, "sh", "-c", 'echo "$TERM,$GIT_PAGER,${STET_X-none},$X"', env=env), 0)
    expect(raw(folder, "out"), expected)


@case
def a_script_needs_its_first_line(folder):
    # A build writes it. If this script did, another case's fork could keep it open, and so busy.
    expect(record(folder, "sh", "-c", "echo 'echo hi' > s; chmod +x s"), 0)
    expect(record(folder, "./s"), 126)
    assert apart(folder, "show", "log").stdout.endswith(b"the program couldn't be run\n")


@case
def the_build_cant_open_the_runners_terminal(folder):
    # The outer build takes a controlling terminal by opening its own, and shows that it has one.
    inner = """"$PROGRAM" run -q -o inner/log sh -c 'echo x > /dev/tty'"""
    (folder / "inner").mkdir()
    script = f": < /dev/stdout; echo outer > /dev/tty; ! {inner}"
    expect(record(folder, "sh", "-c", script), 0)
    expect(raw(folder, "out"), b"outer\n")
    assert b"/dev/tty" in raw(folder / "inner", "err")


@case_for_each(None, "1")
def readers_use_color_on_a_terminal(folder, no_color):
    def read(*arguments):
        return on_terminal(folder, *arguments, env=variables(TERM="xterm", NO_COLOR=no_color))

    expect(record(folder, "printf", r"\033[32mok\n"), 0)
    green = b"\x1b[0;32mok\x1b[0m"
    if no_color:
        assert b"\x1b" not in read("show", "log") + read("summary", "log")
    else:
        assert green in read("show", "log") and b"\x1b[" in read("summary", "log")
    assert green in read("show", "log", "--color", "on")
    assert b"\x1b" not in read("show", "log", "--color", "off") + read("summary", "log", "--json")


@case
def the_live_view_shows_times_and_an_empty_file_is_replaced(folder):
    (folder / "log").touch()
    live = apart(folder, "run", "-o", "log", "--color", "off", "--times", "echo", "hi")
    expect((live.returncode, raw(folder, "out")), (0, b"hi\n"))
    assert re.search(rb"(?m)^out +\d+\.\d{6} +\| hi$", live.stdout), live.stdout
    expect(live.stdout, apart(folder, "show", "log", "--times").stdout)


run_cases()
