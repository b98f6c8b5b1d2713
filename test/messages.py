#!/usr/bin/env python3
# Has real compilers complain in many ways. Each message has to be one diagnostic, and be listed under
# the step that compiled its file, though another step was announced since.
import os
import re
import shutil
import subprocess
import sys
from pathlib import Path

from helpers import PROGRAM

if not shutil.which("g++"):
    Path(os.environ["SKIP_FILE"]).write_text("this needs g++")
    sys.exit()

# Each case has the text of lib.h, and then of a file that includes it.
CXX_CASES = {
    "constexpr": (
        """constexpr int inverse(int n) { return 1 / n; }
           template<int N> int f() { constexpr int v = inverse(N); return v; }""",
        "int g() { return f<0>(); }",
    ),
    "deep": (
        "template<class T> void f0(T t) { t.no(); }\n"
        + "".join(f"template<class T> void f{n + 1}(T t) {{ f{n}(t); }}\n" for n in range(15)),
        "void g() { f15(1); }",
    ),
    "several": (
        "template<class T> void f(T t) { t.one(); t.two(); [&] { t.three(); int unused; }(); }",
        "void g() { f(1); }",
    ),
    "header": ("int a = one;\nint b = two;\nvoid f() { three(); }\nint c = four;", ""),
    "shortened": ("int a = one;\n#define size_t 0\n#include <alloca.h>\nint b = two;", ""),
    "noted": ("void f(int);\nstatic int unused;", "int g = f();"),
    "library": ("#include <variant>", "void g(std::variant<int> v) { std::get<char>(v); }"),
    "inlined": (
        "#include <cstring>",
        """char b[4];
           void g(char* s) { memcpy(b, s, 8); }
           void h(char* s) { memcpy(b, s, 9); }""",
    ),
}

RUST_CASES = {
    "added line": "fn main() { HashMap::new(); }",
    "changed line": "fn f() {}\nfn main() { f(1); let _: u8 = &1; }",
}

# These have no headline: rustc's closing advice, and a note that has a scope of its own (README.md).
STANDS_ALONE = r" Some errors have| For more information| \S+: In function .*\n.*: note: "


def is_listed_right(compiler, file):
    build = f"echo {compiler} {file}; echo cc -c ok.c; {compiler} {file}"
    subprocess.run([PROGRAM, "run", "-q", "-o", "log", "env", "LC_ALL=C", "sh", "-c", build])
    shown = subprocess.check_output([PROGRAM, "show", "log", "--by-step"], text=True)

    diagnostics = re.split(r"(?m)^err[ ?]*\*", shown)[1:]
    messages = [text for text in diagnostics if not re.match(STANDS_ALONE, text)]
    headlines = [len(re.findall(r" (error|warning)(\[\w+\])?: ", text)) for text in messages]
    first_steps = re.findall(r"(?m)^--- +(?:probably|either) from (step \d+|before)", shown)

    # Rustc's messages are placed by timing alone.
    return set(headlines) == {1} and (set(first_steps) == {"step 1"} or compiler == "rustc")


wrong = []
for name, (header, source) in CXX_CASES.items():
    Path("lib.h").write_text(f"{header}\n")
    Path("a.cpp").write_text(f'#include "lib.h"\n{source}\n')
    if not is_listed_right("g++ -std=c++17 -Wall -O2 -U_FORTIFY_SOURCE -D_FORTIFY_SOURCE=2 -c", "a.cpp"):
        wrong.append(name)

if shutil.which("rustc") and subprocess.run(["rustc", "--version"], capture_output=True).returncode == 0:
    for name, source in RUST_CASES.items():
        Path("a.rs").write_text(source)
        if not is_listed_right("rustc", "a.rs"):
            wrong.append(name)

assert not wrong, f"cut up, or under the wrong step: {wrong}"
