# apart

Runs a build with its output and its errors on separate pseudo-terminals, so its tools use color and
print at once, and you still know which lines were errors. Both streams go into one log. It's for
Linux. `stet build` writes the program to tmp/main, which you can install as `apart`.

    apart run -o build.log make -k     # runs the build, logs it and shows the merged log live
    apart show build.log               # shows it again, with --times if you like
    apart show build.log --only err    # just one stream
    apart show build.log --by-step     # just the diagnostics, grouped by step
    apart raw build.log err            # one stream's exact bytes

## Reading the merged log

    out      1> cc -c parse.c
    ---         probably from step 1: cc -c parse.c
    err       * parse.c: In function 'parse':
    err       | parse.c:2:10: error: 'cont' undeclared
    err       |     2 |   return cont;
    ---         either from step 1: cc -c parse.c
    ---         or from step 2: cc -c util.c
    err ?     * lint: 1 problem
    out ?    2> cc -c util.c

- `out` and `err` are the stream, and `---` is the runner's own.
- `2>` announces step 2, `*` begins a diagnostic, and `|` is any other line.
- Lines are in the order that they began, and an interrupted line is put back together.
- `?` means that the order between this line and one of the other stream's wasn't observed. An order
  only counts as known if the later stream was found empty after the earlier line was read.
- A diagnostic names both steps if it's within 1 ms of a step's line (`--margin`), if its order with
  that line wasn't observed, or if it has lines on both sides. If it's about a file that a step
  names, as in a parallel build, that step comes first. A C++ template's error is about the file
  that it was "required from here" in. The merged log names the step at the line that reveals it.
- An include chain (`In file included from ...`) that leads to a note stays with the diagnostic
  above it, unless that has ended or they're about files of different steps. The live view waits up
  to 0.5 s for the note.

Steps are recognized for make's compiler commands, CMake, Ninja, Kbuild, Automake, Cargo and Gradle,
and in lines that begin with `==>`. For other builds, give one or more wildcards to `run` or `show`:

    apart run -o build.log --step 'stage *' sh -c 'echo stage one; sleep 1; echo oops >&2'

## Exit codes

`run` exits as the build did, with 128 + N for signal N, 127 if the program is missing and 126 if it
can't be run. 125 means that the runner failed, as when the log can't be written. `show` and `raw`
exit with 1 if the log is unfinished or damaged, after printing what's good, and with 2 if it can't
be read. `raw` also exits with 1, after printing the stream, if the build turned on its terminal's
output processing, as `stty sane` does. The CRs that the terminal added are taken out, but the
bytes can't be vouched for. A wrong command line is 2.

## What's proved

- If two pieces of different streams are given a known order, they were written in that order. This
  assumes that a read never finds a terminal empty while a written byte is waiting. Turning that
  into the lines' places and marks is only tested.
- Among the steps found so far, an error line at a boundary gets the steps on both sides, and one
  that's away from every boundary gets just one. Every error line with any text, apart from a step's
  own, is in a diagnostic, which keeps all the steps of its lines. Finding the steps in time, passing on
  the lines that waited for an include chain, and printing the steps' names are only tested.
- A run of text in one style has no escape character or line feed, and is printed either plain or
  with a reset right after it. That it has its own stream's style is only tested.
- A record decodes to what was encoded, including every byte of a reading. Reading the terminals and
  the file is only tested.
- An outcome's exit code is 0 exactly if the build exited with 0. Collecting the outcome is only
  tested.

Everything else is tested. Generated builds check the lines, the marks, the colors and the
boundaries against models, and that every view keeps a C++ error with its notes and names its own
step first. The scripts in test/ use real terminals, signals and compilers, and check the marks
against the true order. A log's checksums are checked each time that it's read.

## Limits

Jobs that write to the same stream at the same time can't be told apart, so their diagnostics may be
mixed. What counts as a step or a diagnostic is a guess from the text. A diagnostic that's about no
file that a step names is placed by timing alone, which in a parallel build may be the wrong step.

On a four-core machine, `run --quiet` records about 140 MB a second, and the views take 30 to 60.
Their memory grows with the number of steps and the longest line. `--by-step` also holds all the
diagnostics, and `show` holds whatever one stream writes while the other has a line unfinished. The
views hold an include chain, and what's written meanwhile, until they know what it leads to, which is
at most 1 s after its last line. Each of those takes about five times the size of the text.
