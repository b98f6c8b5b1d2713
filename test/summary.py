#!/usr/bin/env python3
# Sums up real builds, and reads the JSON as a farm's script would.
import json
import os
import shutil
import subprocess
import sys
from pathlib import Path

from helpers import PROGRAM


def summary_of(*build):
    subprocess.run([PROGRAM, "run", "-q", "-o", "log", *build], stderr=subprocess.DEVNULL)
    result = subprocess.run([PROGRAM, "summary", "log", "--json"], stdout=subprocess.PIPE)
    return result.returncode, json.loads(result.stdout.decode())


code, summed = summary_of("true")
assert (code, summed["exit"], summed["steps"], summed["entries"]) == (0, 0, [], []), summed

code, summed = summary_of("no-such-program")
assert (code, summed["exit"]) == (3, 127), summed

code, summed = summary_of("sh", "-c", 'printf %s "$0" >&2', b'error: "a\\b" \xff')
[entry] = summed["entries"]
assert code == 0 and entry["likely"] == [0], summed
assert entry["message"] == summed["command"][3] == 'error: "a\\b" \ufffd', summed

code, summed = summary_of("bash", "-c", r"""
    spin() { "$@" & while kill -0 $! 2>/dev/null; do printf '|'; sleep .1; printf '\b \b'; done; }
    echo '==> one'; spin sh -c 'sleep 1; echo "error: in one" >&2; sleep 1'
    echo '==> two'; spin sleep 1""")
[entry] = summed["entries"]
assert (entry["likely"], entry["possible"]) == ([1], []), summed

if not shutil.which("make") or not shutil.which("gcc"):
    Path(os.environ["SKIP_FILE"]).write_text("the rest needs make and gcc")
    sys.exit()

Path("dep.c").write_text('__attribute__((deprecated("note: use g"))) int f(void);\nint h(void){return f();}\n')
code, summed = summary_of("env", "LC_ALL=C", "gcc", "-c", "dep.c")
[entry] = summed["entries"]
assert entry["severity"] == "warning" and ": warning: " in entry["message"], summed

# An error in a file that an earlier step compiled or made is under the step that included it.
Path("util.c").write_text("int f(void){\n#ifdef TEST\nreturn nope;\n#endif\nreturn 0;}\n")
Path("test.c").write_text('#define TEST\n#include "util.c"\n')
Path("g.c").write_text('#include "gen.h"\n')
Path("Makefile").write_text("""
source:
\tcc -c util.c
\tcc -c test.c
header:
\t@echo '  GEN     gen.h'; echo 'int g(void){int u; return 0;}' > gen.h
\tcc -Wall -c g.c
""")
for goal, includer, totals in [("source", "test.c:2", (2, 0, 0)), ("header", "g.c:1", (0, 1, 0))]:
    code, summed = summary_of("env", "LC_ALL=C", "MAKEFLAGS=", "make", "--no-print-directory", goal)
    assert (summed["errors"], summed["warnings"], summed["others"]) == totals, summed
    entry = summed["entries"][0]
    assert (entry["lines"][0], entry["likely"]) == (f"In file included from {includer}:", [2]), entry

# Forty files include a header that has a warning, and the ninth has an error.
STEPS = list(range(1, 41))
Path("h.h").write_text("#warning old\n")
for step in STEPS:
    Path(f"f{step}.c").write_text(f'#include "h.h"\nint f = {"missing" if step == 9 else 0};\n')
Path("Makefile").write_text(f"all: {' '.join(f'f{step}.o' for step in STEPS)}\n")

code, summed = summary_of("env", "LC_ALL=C", "MAKEFLAGS=", "make", "-k", "CC=gcc")
assert (code, summed["exit"], summed["errors"], summed["warnings"]) == (3, 2, 2, 40), summed
error, _, warning = summed["entries"][:3]
assert (error["file"], error["line"], error["likely"]) == ("f9.c", 2, [9]), error
assert (warning["file"], warning["count"], warning["likely"]) == ("h.h", 40, STEPS), warning
