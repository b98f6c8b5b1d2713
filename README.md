# apart

Runs a build with its output and its errors on separate pseudo-terminals, so its tools use color and
print at once, and you still know which lines were errors. Both streams go into one log. It's for
Linux. `stet build` writes the program to tmp/main, which you can install as `apart`.

    apart run -o build.log make -k     # runs the build, logs it and shows the merged log live
    apart show build.log               # shows it again, with --times if you like
    apart show build.log --only err    # just one stream
    apart show build.log --by-step     # just the diagnostics, grouped by step
    apart summary build.log            # errors first and repeats folded, or with --json
    apart raw build.log err            # one stream's exact bytes

## Reading the merged log

A *step* is a line that announces a piece of the build's work, such as make's echo of a compiler
command. A *diagnostic* is one message on standard error, with its excerpts and its notes.

    out      1> cc -c parse.c
    ---         probably from step 1: cc -c parse.c
    err       * parse.c: In function 'parse':
    err       | parse.c:2:10: error: 'cont' undeclared
    err       |     2 |   return cont;
    ---         either from step 1: cc -c parse.c
    ---         or from step 2: cc -c util.c
    err ?     * lint: 1 problem
    out ?    2> cc -c util.c

- `out` and `err` are the stream, and `---` is the runner's own.
- `2>` announces step 2, `*` begins a diagnostic, and `|` is any other line.
- Lines are in the order that they began, and an interrupted line is put back together. A line that
  backspaces wholly erased, as a spinner's, begins anew with its next character.
- `?` means that the order between this line and one of the other stream's wasn't observed. An order
  only counts as known if the later stream was found empty after the earlier line was read.
- A diagnostic names both steps if it's within 1 ms of a step's line (`--margin`), if its order with
  that line wasn't observed, or if it has lines on both sides. If it's about a file that a step
  names, as in a parallel build, that step comes first. A C++ template's error is about the file
  that it was "required from here" in. The merged log names the step at the line that reveals it.
- The error or warning that comes right after an include chain (`In file included from ...`), with
  any scope such as `In function` between, is in the chain's diagnostic. If the chain has a step, that
  comes first, even if another compiled or made the error's file.
- A chain that leads to a note stays with the diagnostic above it, unless that has ended or they're
  about files of different steps. The live view waits up to 0.5 s for the note. GCC's form of chain
  and Clang's both count.
- g++ only prints a header's chain once. So if no file ties a diagnostic to a step, the step of the
  latest chain that came to one of its files comes first. Chains are forgotten once standard error
  has had no line for 1 s.

Steps are recognized for make's compiler commands, CMake, Ninja, Kbuild, Automake, Cargo and Gradle,
and in lines that begin with `==>`. For other builds, give one or more wildcards to `run` or `show`:

    apart run -o build.log --step 'stage *' sh -c 'echo stage one; sleep 1; echo oops >&2'

## Limiting a build's time

    apart run -o build.log --timeout 1h30m make

If the build is still running that long after its start, its processes get SIGTERM, and 2 s
later SIGKILL if it still is. By default there's no limit, and none applies once the build has ended.
Recording goes on to the end, so the log is whole. `run` says what happened on its standard error,
even with `--quiet`, and the live view, `show` and `summary` end like this:

    ---         timed out: the limit was 5400.000s
    ---         killed by SIGTERM after 5400.001s

A stuck reader of the live view delays neither signal. The view stops, and the log goes on.

## Summing up

`summary` has the same diagnostics and steps as `show`, and takes its `--step`, `--margin`, `--color`
and `--times`. It gives the totals, which count every repeat, and then the errors, the warnings and
the others, each in order of first appearance. The text leaves out the others if the log is whole and
the build exited with 0 within its limit.

    ---         1 error, 40 warnings, 0 others
    ---         error, once
    ---         probably from step 9: cc -c parse.c
    err       * parse.c:2:10: error: 'cont' undeclared
    ---         warning, 40 times
    ---         probably from step 1: cc -c main.c
    err       * In file included from main.c:1:
    err       | util.h:1:5: warning: unused
    ---         also from steps 2 to 40

A diagnostic's message is its first line that isn't a lead-in, a note, an excerpt or indented, or
else its first line. A line isn't a note or a lead-in if a word such as `warning:` comes first, so
`warning: old: note: use g` is a message, and `note: error: y` is a note. Diagnostics fold into one
entry if they have the same message, and the same lines after it apart from include chains. Only the
first is printed. Colors never count.

**Severity is a guess** from the message. The first of these that applies decides:

1. It matches an `--error`, `--warning` or `--other` wildcard, tried in that order. Each can be
   repeated, and matches as `--step` does.
2. It has a word that ends in `error:`, `exception:` or `fatal:` (an error) or `warning:` (a warning),
   in any case, ignoring a `[code]` before the colon. The first such word decides.
3. It has `: *** ` or `undefined reference to`: an error.
4. Otherwise it's an other.

A tool's own tally counts too, so rustc's `warning: 1 warning emitted` is one more warning. To leave
that out, and count Go's errors, which have no label:

    apart summary build.log --other 'warning: * emitted' --error '*.go:*' --max-warnings 10

`--json` prints one object instead, on one line and never in color:

- `command` is a list of words, and `steps` has the steps' whole titles, in order.
- `complete` says whether the log is whole, and `left_running` whether a process was left running.
  `timed_out` says whether the build passed its limit. `exit` is `run`'s code for how it ended,
  or null if the log isn't whole.
- `errors`, `warnings` and `others` are the totals, and `entries` always has every entry.
- An entry has its `severity` (`error`, `warning` or `other`), `count` and `message`, and its first
  diagnostic's plain text as a list of `lines`.
- Its `file` and `line` come from a message that begins `FILE:LINE:`, with no space in that, or else
  from a `--> FILE:LINE` right below it. Otherwise they're null.
- Its `likely` has the steps that any of its diagnostics is "probably from", and `possible` has any
  others that they may be from. Both ascend. Steps count from 1, and 0 is before any step.

## Exit codes

`run` exits as the build did, with 128 + N for signal N, 127 if the program is missing and 126 if it
can't be run. 125 means that the runner failed, as when the log can't be written. `show` and `raw`
exit with 1 if the log is unfinished or damaged, after printing what's good, and with 2 if it can't
be read. `raw` also exits with 1, after printing the stream, if the build turned on its terminal's
output processing, as `stty sane` does. The CRs that the terminal added are taken out, but the
bytes can't be vouched for. If the build left a process running, so that a stream may be short, `raw`
says so on its standard error, which doesn't change its exit code. A wrong command line is 2.

A build that times out usually gives 143 or 137, but one that catches SIGTERM may exit with anything.
If that's 0, it has still failed, so `run` exits with 124. The closing line says `exited with 0`.

`summary` exits with the first of these that applies:

- 2 for a wrong command line, or a log that can't be read.
- 1 if the log is unfinished or damaged, after summing up its good part, in valid JSON if asked.
- 3 if the build didn't exit with 0, or timed out.
- 4 if there are more warnings than `--max-warnings N` allows. Standard error gives both numbers.
- Otherwise 0, even if there are errors.

## What's proved

The proofs are mostly about the work between the reads and the printing. The terminals, the files,
passing on signals, what becomes of the processes that a build leaves behind, and the command line are
only tested. "The merged log" means both `show` and the live view.

- **Bytes.** A record decodes to what was encoded. `raw` takes from each record exactly what was read
  of its stream, unless that's in doubt because its terminal was changed. Noticing such a change,
  undoing it and reporting it are only tested. So is reading all that the build wrote.
- **Lines.** The merged log prints each stream's finished lines once, in their order and under that
  stream's name, wherever the reads ended and whatever the other stream wrote. None is lost while it
  waits, behind an include chain or anything else, and none is left at the end. A run of text is
  proved to be what was written if it's ASCII, and is otherwise only tested. Text that the stream
  itself erased or wrote over, as after a carriage return, isn't part of a line. A carriage return
  just before a colon or a straight quote keeps the line's text and adds `^M`, unless both are inside
  a window title or a link's address, which is dropped.
- **Colors.** Each run of text in the merged log has the style that its own stream's earlier bytes
  set. It has no escape character or line feed, and is printed either plain or with a reset right
  after it. What each color's code means, when it's read or written, is only tested.
- **Order.** In the merged log, a line with no `?` is in its true place among the other stream's
  lines, apart from those that say `[begun above]`. This assumes that a read never finds a terminal
  empty while a written byte is waiting. A line holds no place while it has no text, as after a
  spinner. That a line is placed by its first character, and not by a later one, is only tested. So is
  that no line gets a `?` without cause.
- **Boundaries.** In `show`, an error line at a boundary gets the steps on both sides, even if one is
  announced after it. In the live view that's only proved of the steps found so far. A line that's
  away from every boundary gets just one step. That it's the right one is only tested, and so is
  telling that a line came before any step.
- **Naming steps.** Every error line with any text, apart from a step's own, is in a diagnostic, which
  keeps all the steps of its lines. In the merged log, the latest `---` lines above it give those
  steps by number or in a range, unless it came before any step. Recognizing a step, giving its title,
  and printing `---` lines that aren't ASCII are only tested.
- **Templates.** Once a step is found for the file of a "required from here", that step comes first,
  and no other kind of line in the diagnostic displaces it. An error that comes next, after any excerpt
  and within 1 s, joins it, unless that's in another step's source file. That the template's later
  errors get that step too is only tested. The search for a file's step finds the latest that names
  the very same path. Giving it the right steps to search, and matching by part of a path or by an
  object file, are only tested.
- **Include chains.** An error that follows a chain and any scopes, each within 1 s, joins it. If the
  chain's files gave it a step, only that of a "required from here" displaces it. If a chain is found
  to lead to a note, both join the diagnostic above, unless that has ended or they're about another
  step's file. Keeping a chain open across `inlined from` or a backtrace is only tested, and so is
  finding what each chain leads to, as a whole. So is telling from a line's text what kind it is and
  which file it's about, for templates and headers too.
- **Headers.** An earlier chain never changes the steps that timing gives, or displaces one that a
  diagnostic's own files gave it. An error with no lead-in and no such step gets the one that's
  remembered for its file. What's remembered and forgotten, and errors with a lead-in, are only tested.
- **Failures.** `run` never exits with 0 if the end that it logged says that the build failed or timed
  out. The JSON is given an `exit` of 0 exactly if the log has an end that says neither. Reading a log
  only succeeds if it comes to the log's end. Collecting the outcome, and the other exit codes, are
  only tested. `summary` only exits with 0 if it read the log's end, and that says that the build
  exited with 0 and didn't time out. Which code it gives otherwise, and when, is only tested.
- **Time limits.** The limit only signals a build, or marks it as timed out, after a check finds it
  still running. SIGKILL only follows SIGTERM and a second such check, and always does if both checks
  find it running. Nothing is proved about time. That the checks are made, at the limit and 2 s later,
  whatever the build and the live view's reader do, is only tested. So are getting the signals to the
  build's processes, telling that a build has ended, and getting the mark into the log and the views.
- **Folding.** Each diagnostic that `summary` has gathered is counted once, in one entry, and the
  three totals add up to their number. The entry keeps every step that the diagnostic may be from.
  The lists for `likely` and `possible` have just the entry's steps between them, with none in both,
  and the one for `also from` has just those that its first diagnostic can't be from. Gathering the
  same diagnostics as `show`, telling which are repeats, their severities, files and lines, which
  steps are likely, and printing the text and the JSON are only tested.

A log's checksums, and the order of its times, are checked each time that it's read. When a build
ends, `run` checks that the log is still the same file, with the size that was written.

Everything else is tested, including how `--by-step` gathers and prints its list. Generated builds
check the lines, the marks, the colors and the boundaries against models. They also check that every
view shows each error line once, names both steps at a boundary, and keeps a C++ error with its notes
under its own step, even in a header whose chain was shortened or left out. Both forms of `summary`
are compared with a model that folds what `--by-step` prints. The scripts in test/ use real terminals,
signals and compilers, and check the marks against the true order.

## Limits

### Finding steps
What counts as a step or a diagnostic is a guess from the text.

- A diagnostic that's about no file that a step or a remembered chain names is placed by timing alone,
  which in a parallel build may be the wrong step.
- A step that quotes its file, as in `cc -c "w.c"`, doesn't name it.
- A line that spans two steps names only the first.
- The live view can take a slow error line for a step, as when `==> Linking... ` is followed a second
  later by `error: no`. It then numbers the later steps differently from `show`.
- If steps name several of an include chain's files, the chain has the step of the first that's printed.
  GCC prints the innermost first. So if test.c includes util.c, which includes a header with an error,
  the step that compiled util.c comes first.
- A header's later errors follow the latest chain, which can still be wrong when two jobs fail in one
  header at once.
- If a file that no step names has a whole chain to a header that an earlier chain led to, its first
  error there names the earlier chain's step first, and its later ones are placed by timing.
- If a step compiled or made a file that a later step includes, only the error with the chain goes under
  the later step. That file's later errors have no chain, so they go under the step that names it.

### Grouping and counting diagnostics
- Jobs that write to the same stream at the same time can't be told apart, so their diagnostics may be
  mixed. Another job's error is taken for a chain's if it comes right after it.
- A tool that moves its children's errors to standard output, as Ninja does, has already lost what this
  program keeps.
- A note that has a lead-in of its own, such as g++'s `In function` or `In substitution of`, begins a
  new diagnostic. So does an unindented source excerpt, as javac may print.
- A `#pragma message` joins the diagnostic above it, even another step's.
- Indented warnings below another line aren't counted, even by `--max-warnings`.
- A file's name can count as a word that gives a severity. So a lead-in for C++'s own `system_error` or
  `exception` header, as in `system_error: In function`, counts as an error.
- Cargo's progress bar can show in the live view as a diagnostic.

### Text that moves the cursor
`raw` still has the exact bytes in these cases.

- A carriage return just before `:`, `'` or `"`, on a line that has text, is shown as `^M`, as in
  `a.sh: 2: mkae^M: not found`. After any other, new text replaces the line, as a progress bar's does.
  So one can still hide part of an error, if a space, a curly quote or a color code comes next.
- The views drop cursor movements. That can join two texts, and so lose a step or an error's label.

### Slow readers and time limits
- A line's time is when the runner read it. Whoever reads the live view can delay that, and a pause of
  1 s can cut a diagnostic in two, or have earlier chains forgotten, in `show` as well. The rest is then
  placed by timing. `--quiet` avoids it.
- If the live view's reader is already stuck, `run` waits without starting the build, even with
  `--timeout`.
- A reader that's stuck at a timeout holds up the recording for 3 s, or 5 s if it has standard error
  too. The closing line's time includes that. A build that has to write in order to clean up is held up
  as well, and so may get SIGKILL.
- The limit isn't kept while the runner itself is paused, or while the log's disk hangs.

### Terminals
- The runner looks at a terminal's modes after each batch of reads. If a build turns on `opost` and
  `onlcr`, writes and turns them off again between two looks, `raw` has the added CRs and doesn't warn
  of them. When the runner does see a change, it can't tell at which byte, so a CR LF that the build
  itself wrote just before may lose its CR.
- `raw` doesn't warn of bytes that a build discards with `tcflush` before they're read.
- If the build's first process opens one of its terminals for reading, as `sh -c 'stty size <
  /dev/stdout'` does, that becomes its controlling terminal. Processes that it leaves behind then get
  SIGHUP as it ends, and their output is lost with no warning.

### Other versions
Logs from earlier versions can be read, and one from before `--timeout` is never said to have timed out.
But a version from before `--timeout` takes the end of any newer log for damage, so upgrade the machines
that read logs first.

### Speed and memory
On a four-core machine, `run --quiet` records about 140 MB a second, and the views take 30 to 60.
Their memory grows with the longest line, and by about 400 bytes for each short step, or 1,500 for
one that names two files six folders deep. They also hold:

- An include chain, and what's written meanwhile, until they know what it leads to. That's 1 s after
  its last line, or the end of an error line that was begun by then. `show` also holds whatever one
  stream writes while the other has a line unfinished. What waits takes a little more memory than its
  printed form, which has 12 more bytes on each line, or more in color. Behind a chain, the 39 MB of
  `seq 5000000` takes `show` 126 MB.
- The files of every chain since standard error's last silence of 1 s, at about 110 bytes for each
  short path, however often it comes up.
- The lines that are within the margin after an error, or whose order with it wasn't observed. Each
  takes about 200 bytes besides its text, so with `--margin 1h` that same log takes 1 GB.
- For `--by-step`, all the diagnostics, at about three times their printed size, and more if each has
  a heading of its own. A million steps with a warning each take 1.2 GB.
- For `summary`, the first diagnostic of each entry. A million steps with a different warning each
  take 0.8 GB, and with five million repeats of one, 0.3 GB.

`summary --json` lists each of an entry's possible steps, where the text gives a range. So it's large
if many different diagnostics are each at the boundaries of many steps. When 200,000 of each were
written at once, with no work between them, it came to 41 GB.
