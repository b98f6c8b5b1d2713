# apart

`apart` runs a build and logs what it prints, and it remembers which lines were errors. It gives the
build's output and its errors a pseudo-terminal each, so the build's tools still use color and print
at once. It's meant for people who look after build farms, and it runs on Linux.

## An example

Run `stet build` in this project, and copy tmp/main to a folder on your PATH as `apart`. Then run this
in an empty folder. A small script stands in for a build.

    cat > build.sh << 'END'
    echo '==> compile'; sleep 0.1
    echo 'parse.c:2:7: warning: unused variable' >&2; sleep 0.1
    echo '==> test'; sleep 0.1
    echo '3 tests passed'; sleep 0.1
    echo 'error: 1 test failed' >&2
    exit 1
    END
    apart run -o build.log sh build.sh

It writes build.log, and prints this as the build goes on. Your date and duration will differ.

    ---         2027-01-08T06:33:28.609135Z: sh build.sh
    out      1> ==> compile
    ---         probably from step 1: ==> compile
    err       * parse.c:2:7: warning: unused variable
    out      2> ==> test
    out       | 3 tests passed
    ---         probably from step 2: ==> test
    err       * error: 1 test failed
    ---         exited with 1 after 0.408s

That's the *merged log*, and while `run` prints it, it's called the *live view*. `--quiet` turns it off.
For a real build, put its command in place of `sh build.sh`, as in `apart run -o build.log make -k`.

The other commands read the log afterward.

| Command | What it prints |
|-|-|
| `apart show build.log` | The merged log again. `--times` adds each line's time. |
| `apart show build.log --only err` | Just one stream of it. |
| `apart show build.log --by-step` | Just the diagnostics, grouped by step. |
| `apart summary build.log` | The errors first, with repeats folded. `--json` is for scripts. |
| `apart raw build.log err` | One stream's exact bytes. |

## Reading the merged log

A *step* is a line that announces a piece of the build's work, such as make's echo of a compiler
command. A *diagnostic* is one message on standard error, with its excerpts and its notes.

    out      1> cc -c parse.c
    ---         probably from step 1: cc -c parse.c
    err       * parse.c: In function 'parse':
    err       | parse.c:2:10: error: 'cont' undeclared
    err       |     2 |   return cont;
    ---         either from step 1: cc -c parse.c
    ---         or from step 2: cc -c util.c
    err ?     * lint: 1 problem
    out ?    2> cc -c util.c

- `out` or `err` says which stream a line came from, and `---` marks a line of `apart`'s own.
- `2>` announces step 2, `*` begins a diagnostic, and `|` is any other line.
- Lines are in the order that they began, and an interrupted line is put back together. A line that
  backspaces wholly erased, as a spinner's, begins anew with its next character.
- `?` means that the order between this line and one of the other stream's wasn't observed. An order
  only counts as known if the later stream was found empty after the earlier line was read.
- A diagnostic names both steps if it's within 1 ms of a step's line (`--margin`), if its order with
  that line wasn't observed, or if it has lines on both sides. If it's about a file that a step
  names, as in a parallel build, that step comes first. A C++ template's error is about the file
  that it was "required from here" in. The merged log names the step at the line that reveals it.
- The error or warning that comes right after an include chain (`In file included from ...`), with
  any scope such as `In function` between, is in the chain's diagnostic. If a step names one of the
  chain's files, it comes first, even if another compiled or made the error's file. Only a "required
  from here" outranks it.
- A chain that leads to a note stays with the diagnostic above it, unless that has ended or they're
  about files of different steps. The live view waits up to 0.5 s for the note. GCC's form of chain
  and Clang's both count.
- g++ only prints a header's chain once. So if no file ties a diagnostic to a step, the step of the
  latest chain that came to one of its files comes first. Chains are forgotten once standard error
  has had no line for 1 s.

Steps are recognized for make's compiler commands, CMake, Ninja, Kbuild, Automake, Cargo and Gradle,
and in lines that begin with `==>`. For other builds, give one or more wildcards to `run` or `show`:

    apart run -o build.log --step 'stage *' sh -c 'echo stage one; sleep 1; echo oops >&2'

## Limiting a build's time

    apart run -o build.log --timeout 1h30m make

If the build is still running that long after its start, its processes get SIGTERM, and 2 s
later SIGKILL if it still is. By default there's no limit, and none applies once the build has ended.
Recording goes on to the end, so the log is whole. `run` says what happened on its standard error,
even with `--quiet`, and the live view, `show` and `summary` end like this:

    ---         timed out: the limit was 5400.000s
    ---         killed by SIGTERM after 5400.001s

A stuck reader of the live view delays neither signal. The view stops, and the log goes on.

## Summing up

`summary` has the same diagnostics and steps as `show`, and takes its `--step`, `--margin`, `--color`
and `--times`. It gives the totals, which count every repeat, and then the errors, the warnings and
the others, each in order of first appearance. The text leaves out the others if the log is whole and
the build exited with 0 within its limit.

    ---         1 error, 40 warnings, 0 others
    ---         error, once
    ---         probably from step 9: cc -c parse.c
    err       * parse.c:2:10: error: 'cont' undeclared
    ---         warning, 40 times
    ---         probably from step 1: cc -c main.c
    err       * In file included from main.c:1:
    err       | util.h:1:5: warning: unused
    ---         also from steps 2 to 40

A diagnostic's message is its first line that isn't a lead-in, a note, an excerpt or indented, or
else its first line. A line isn't a note or a lead-in if a word such as `warning:` comes first, so
`warning: old: note: use g` is a message, and `note: error: y` is a note. Diagnostics fold into one
entry if they have the same message, and the same lines after it apart from include chains. Only the
first is printed. Colors never count.

**Severity is a guess** from the message. The first of these that applies decides:

1. It matches an `--error`, `--warning` or `--other` wildcard, tried in that order. Each can be
   repeated, and matches as `--step` does.
2. It has a word that ends in `error:`, `exception:` or `fatal:` (an error) or `warning:` (a warning),
   in any case, ignoring a `[code]` before the colon. The first such word decides.
3. It has `: *** ` or `undefined reference to`, which makes it an error.
4. Otherwise it's neither, and is counted as an "other".

A tool's own tally counts too, so rustc's `warning: 1 warning emitted` is one more warning. To leave
that out, and count Go's errors, which have no label:

    apart summary build.log --other 'warning: * emitted' --error '*.go:*' --max-warnings 10

`--json` prints one object instead, on one line and never in color:

- `command` is a list of words, and `steps` has the steps' whole titles, in order.
- `complete` says whether the log is whole, and `left_running` whether a process was left running.
  `timed_out` says whether the build passed its limit. `exit` is `run`'s code for how it ended,
  or null if the log isn't whole.
- `errors`, `warnings` and `others` are the totals, and `entries` always has every entry.
- An entry has its `severity` (`error`, `warning` or `other`), `count` and `message`, and its first
  diagnostic's plain text as a list of `lines`.
- Its `file` and `line` come from a message that begins `FILE:LINE:`, with no space in that, or else
  from a `--> FILE:LINE` right below it. Otherwise they're null.
- Its `likely` has the steps that any of its diagnostics is "probably from", and `possible` has any
  others that they may be from. Both ascend. Steps count from 1, and 0 is before any step.

## Exit codes

`run` exits as the build did, with 128 + N for signal N, 127 if the program is missing and 126 if it
can't be run. 125 means that the runner failed, as when the log can't be written. `show` and `raw`
exit with 1 if the log is unfinished or damaged, after printing what's good, and with 2 if it can't
be read. `raw` also exits with 1, after printing the stream, if the build turned on its terminal's
output processing, as `stty sane` does. The CRs that the terminal added are taken out, but the
bytes can't be vouched for. If the build left a process running, so that a stream may be short, `raw`
says so on its standard error, which doesn't change its exit code. A wrong command line is 2.

A build that times out usually gives 143 or 137, but one that catches SIGTERM may exit with anything.
If that's 0, it has still failed, so `run` exits with 124. The closing line says `exited with 0`.

`summary` exits with the first of these that applies:

- 2 for a wrong command line, or a log that can't be read.
- 1 if the log is unfinished or damaged, after summing up its good part, in valid JSON if asked.
- 3 if the build didn't exit with 0, or timed out.
- 4 if there are more warnings than `--max-warnings N` allows. Standard error gives both numbers.
- Otherwise 0, even if there are errors.

## What's proved

`stet prove` proves the rules below for every input. They're mostly about the work between reading the
terminals and printing. Each rests on some work that's only tested, which the next section lists under
the same heading. Here, "the merged log" means both `show` and the live view.

**Bytes**
- A record of the log decodes to what was encoded.
- `raw` takes from each record exactly what was read of its stream, unless the build changed that
  terminal's modes.

**Lines**
- The merged log prints each stream's finished lines once, in their order and under that stream's name.
  It doesn't matter where the reads ended, or what the other stream wrote.
- No line is lost while it waits, and none is left unprinted at the end.
- A run of text that's all ASCII is what was written. Text that the stream itself erased or wrote over,
  as after a carriage return, isn't part of a line.
- A carriage return just before a colon or a straight quote keeps the line's text and adds `^M`. The
  exception is inside a window title or a link's address, which is dropped.

**Colors**
- Each run of text in the merged log has the style that its own stream's earlier bytes set.
- It has no escape character or line feed in it, and is printed either plain or with a reset after it.

**Order**
- A line of the merged log that has no `?` is in its true place among the other stream's lines, apart
  from those that say `[begun above]`. This assumes that a read never finds a terminal empty while a
  written byte is waiting.
- A line holds no place while it has no text, as after a spinner.

**Steps**
- In `show`, an error line at a boundary gets the steps on both sides, even if one is announced after
  it. In the live view, it gets those that have been found so far.
- An error line that's away from every boundary gets just one step by its timing.
- Every error line that has text, apart from a step's own, is in a diagnostic, which keeps the steps of
  all its lines.
- In the merged log, the latest `---` lines above an error line give those steps, by number or in a
  range, unless it came before any step.

**Templates, include chains and headers**
- Once a step is found for the file of a "required from here", that step comes first, and no other kind
  of line in the diagnostic displaces it.
- An error that comes next, after any excerpt and within 1 s, joins that diagnostic, unless it's in
  another step's source file.
- The search for a file's step finds the latest one that names the very same path.
- An error that follows a chain and any scopes, each within 1 s, joins the chain. If the chain's files
  gave it a step, only a "required from here" displaces that.
- If a chain is found to lead to a note, both join the diagnostic above, unless that has ended or
  they're about another step's file.
- An earlier chain never changes the steps that timing gives, or displaces one that a diagnostic's own
  files gave it. An error with no lead-in and no such step gets the one that's remembered for its file.

**Failures**
- `run` never exits with 0 if the end that it logged says that the build failed or timed out.
- The JSON is given an `exit` of 0 exactly if the log has an end that says neither, and `summary` only
  exits with 0 if it read such an end.
- Reading a log only succeeds if it comes to the log's end.

**Time limits**
- The limit only signals a build, or marks it as timed out, after a check finds it still running.
- SIGKILL only follows SIGTERM and a second such check. It always does if both find the build running.

**Folding**
- Each diagnostic that `summary` has gathered is counted once, in one entry, and the three totals add
  up to their number.
- The entry keeps every step that the diagnostic may be from.
- The lists for `likely` and `possible` have just the entry's steps between them, with none in both. The
  one for `also from` has just those that the entry's first diagnostic can't be from.

Two more things are checked on every use. A log's checksums and the order of its times are checked when
it's read. When a build ends, `run` checks that the log is still the same file, with the size that was
written.

## What's only tested

Everything else is only tested. That includes the terminals, the files, the command line, passing on
signals, what becomes of the processes that a build leaves behind, and how `--by-step` gathers and
prints its list. It also includes this work, which the proved rules rest on or leave out:

- **Bytes.** Reading all that the build wrote. Noticing that a terminal's modes were changed, undoing
  that and reporting it.
- **Lines.** That a run of text is what was written, if any of it isn't ASCII.
- **Colors.** What each color's code means, when it's read or written.
- **Order.** That a line is placed by its first character, and that none gets a `?` without cause.
- **Steps.** Recognizing a step and giving its title. That a line away from any boundary gets the right
  step, and telling that one came before any step. Printing `---` lines that aren't ASCII.
- **Templates, include chains and headers.** Telling from a line's text what kind it is, and which file
  it's about. Giving the search the right steps, and matching by part of a path or by an object file.
  Giving a template's later errors its step. Keeping a chain open across `inlined from` or a backtrace,
  and finding what each chain leads to. What's remembered and forgotten of chains, and using that for
  an error that has a lead-in.
- **Failures.** Collecting the build's outcome, and choosing among the exit codes other than 0.
- **Time limits.** Everything about time, such as that the checks are made at the limit and 2 s later,
  whatever the build and the live view's reader do. Telling that a build has ended, getting the signals
  to its processes, and getting the mark into the log and the views.
- **Folding.** Gathering the same diagnostics as `show`, and telling which are repeats. Their
  severities, files and lines, and which steps are likely. Printing the text and the JSON.

`stet test --scripts` runs the tests. Generated builds check the lines, the marks, the colors and the
boundaries against models. They also check that every view shows each error line once, names both steps
at a boundary, and keeps a C++ error with its notes under its own step, even in a header whose chain was
shortened or left out. `--by-step` and both forms of `summary` are compared with the merged log. The
scripts in test/ use real terminals, signals and compilers, and check the marks against the true order.

## Limits

### Finding steps
What counts as a step or a diagnostic is a guess from the text.

- A diagnostic that's about no file that a step or a remembered chain names is placed by timing alone,
  which in a parallel build may be the wrong step.
- A step that quotes its file, as in `cc -c "w.c"`, doesn't name it.
- A line that spans two steps names only the first.
- The live view can take a slow error line for a step, as when `==> Linking... ` is followed a second
  later by `error: no`. It then numbers the later steps differently from `show`.
- If steps name several of an include chain's files, the chain has the step of the first that's printed.
  GCC prints the innermost first. So if test.c includes util.c, which includes a header with an error,
  the step that compiled util.c comes first.
- A header's later errors follow the latest chain, which can still be wrong when two jobs fail in one
  header at once.
- If a file that no step names has a whole chain to a header that an earlier chain led to, its first
  error there names the earlier chain's step first, and its later ones are placed by timing.
- If a step compiled or made a file that a later step includes, only the error with the chain goes under
  the later step. That file's later errors have no chain, so they go under the step that names it.

### Grouping and counting diagnostics
- Jobs that write to the same stream at the same time can't be told apart, so their diagnostics may be
  mixed. Another job's error is taken for a chain's if it comes right after it.
- A tool that moves its children's errors to standard output, as Ninja does, has already lost what this
  program keeps.
- A note that has a lead-in of its own, such as g++'s `In function` or `In substitution of`, begins a
  new diagnostic. So does an unindented source excerpt, as javac may print.
- A `#pragma message` joins the diagnostic above it, even another step's.
- Indented warnings below another line aren't counted, even by `--max-warnings`.
- A file's name can count as a word that gives a severity. So a lead-in for C++'s own `system_error` or
  `exception` header, as in `system_error: In function`, counts as an error.
- Cargo's progress bar can show in the live view as a diagnostic.

### Text that moves the cursor
`raw` still has the exact bytes in these cases.

- A carriage return just before `:`, `'` or `"`, on a line that has text, is shown as `^M`, as in
  `a.sh: 2: mkae^M: not found`. After any other, new text replaces the line, as a progress bar's does.
  So one can still hide part of an error, if a space, a curly quote or a color code comes next.
- The views drop cursor movements. That can join two texts, and so lose a step or an error's label.

### Slow readers and time limits
- A line's time is when the runner read it. Whoever reads the live view can delay that, and a pause of
  1 s can cut a diagnostic in two, or have earlier chains forgotten, in `show` as well. The rest is then
  placed by timing. `--quiet` avoids it.
- If the live view's reader is already stuck, `run` waits without starting the build, even with
  `--timeout`.
- A reader that's stuck at a timeout holds up the recording for 3 s, or 5 s if it has standard error
  too. The closing line's time includes that. A build that has to write in order to clean up is held up
  as well, and so may get SIGKILL.
- The limit isn't kept while the runner itself is paused, or while the log's disk hangs.

### Terminals
- The runner looks at a terminal's modes after each batch of reads. If a build turns on `opost` and
  `onlcr`, writes and turns them off again between two looks, `raw` has the added CRs and doesn't warn
  of them. When the runner does see a change, it can't tell at which byte, so a CR LF that the build
  itself wrote just before may lose its CR.
- `raw` doesn't warn of bytes that a build discards with `tcflush` before they're read.
- If the build's first process opens one of its terminals for reading, as `sh -c 'stty size <
  /dev/stdout'` does, that becomes its controlling terminal. Processes that it leaves behind then get
  SIGHUP as it ends, and their output is lost with no warning.

### Other versions
Logs from earlier versions can be read, and one from before `--timeout` is never said to have timed out.
But a version from before `--timeout` takes the end of any newer log for damage, so upgrade the machines
that read logs first.

### Speed and memory
On a four-core machine, `run --quiet` records about 140 MB a second, and the views take 30 to 60.
Their memory grows with the longest line, and by about 400 bytes for each short step, or 1,500 for
one that names two files six folders deep. They also hold:

- An include chain, and what's written meanwhile, until they know what it leads to. That's 1 s after
  its last line, or the end of an error line that was begun by then. `show` also holds whatever one
  stream writes while the other has a line unfinished. What waits takes a little more memory than its
  printed form, which has 12 more bytes on each line, or more in color. Behind a chain, the 39 MB of
  `seq 5000000` takes `show` 126 MB.
- The files of every chain since standard error's last silence of 1 s, at about 110 bytes for each
  short path, however often it comes up.
- The lines that are within the margin after an error, or whose order with it wasn't observed. Each
  takes about 200 bytes besides its text, so with `--margin 1h` that same log takes 1 GB.
- For `--by-step`, all the diagnostics, at about three times their printed size, and more if each has
  a heading of its own. A million steps with a warning each take 1.2 GB.
- For `summary`, the first diagnostic of each entry. A million steps with a different warning each
  take 0.8 GB, and with five million repeats of one, 0.3 GB.

`summary --json` lists each of an entry's possible steps, where the text gives a range. So it's large
if many different diagnostics are each at the boundaries of many steps. When 200,000 of each were
written at once, with no work between them, it came to 41 GB.
