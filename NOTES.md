# Notes

## Open questions
There are none.

## Rules that must always hold
1. Each stream can be recovered from the log, byte for byte.
2. One stream's color never shows up on the other stream's text, or on the runner's own.
3. If two lines of different streams are shown with no mark, they were begun in that order. Text that
   backspaces erased never decides a line's place.
4. Every error line is shown, in its order, except that `summary` folds repeats. A line that the other
   stream interrupted is shown whole, once, under the stream that wrote it.
5. A carriage return just before a colon or a straight quote never hides the text before it.
6. A diagnostic at the boundary between two steps names both.
7. An error that was "required from here" in a file that a step names is listed under that step first.
   Failing that, and any step that its own files give, an error in a header is listed first under the
   step that a remembered include chain ties the header to.
8. An include chain between an error and its note doesn't part them, unless the diagnostic has ended
   or it and the chain are about files of different steps.
9. `summary` counts every diagnostic that `show` has exactly once, in exactly one entry, which names
   every step that the diagnostic may be from.
10. A build that failed or timed out never looks like a good one, and never gives exit code 0. A damaged
    or unfinished log never looks complete. So `summary` only exits with 0 for a whole log of a build
    that succeeded.
11. A build that ends within its limit is never stopped by it, or said to have timed out. One that
    doesn't can't escape it by ignoring SIGTERM, by staying silent or by writing without pause.
12. A crash or a passed-on signal never loses output that an ordinary exit would have kept.

## Other rules
These are the ones that neither SPEC.md nor README.md gives.

### What the build gets
- Its terminals don't turn LF into CR LF, and nothing is typed on them, so a program that reads from
  one waits. They have 24 rows and 200 columns, and aren't resized. If the runner's output is a
  terminal, they're as wide as that, less the 12 columns that begin each row of the merged log.
- It shares the runner's standard input and other open descriptors. It has a session of its own with no
  controlling terminal, so it can't open /dev/tty, and Ctrl-Z only pauses the runner.
- Its program isn't run by a shell, so a script needs its `#!` line.
- It gets `PAGER=cat` and `GIT_PAGER=cat`, and `TERM=xterm-256color` if TERM is unset or `dumb`. It
  doesn't get variables whose names begin with `STET_`.
- Its parent is a second copy of the program, which `ps` shows as `/proc/self/exe --keeper`, and which
  opens the terminals by their names in /dev/pts.

### How a build ends
- SIGINT, SIGTERM, SIGHUP and SIGQUIT are passed on to the build's process group, and recording goes
  on until the build ends. If the runner or the keeper is killed outright, so are the build's processes.
- The signals of `--timeout` go to all of the build's processes, even those that left its group. After
  that SIGTERM, the build counts as running until they're all gone. The outcome is still that of its
  first process.
- Otherwise, however the first process ends, and whatever signals were passed on, a process that it
  left behind has 2 s to finish writing. It isn't killed, but its later writes fail. If it still had a
  stream open, the views say that a process was left running, and so does `raw`, for either stream.
- The `timed out` line comes after any about a process left running, and rounds the limit to 1 ms.

### The log
- `run` replaces an earlier log or an empty file. It refuses any other file, and a log that's being
  written. If the log can't be written, the build is stopped. If the build removes it, replaces it
  or changes its size, the run fails. Bytes that are overwritten in place are found when it's read.
- Damage to a record's size may be reported as a log that stops early.

### The live view
- A slow reader slows the build. If the reader goes away, or is stuck when a signal comes, the view
  stops and the log goes on. Whenever stopping the view cuts a write short, `run` exits with 101 in
  place of 0.
- Time spent waiting for the reader doesn't count toward a leftover process's 2 s, unless the build
  timed out. But if a signal has come, the view stops once its reader has added 2 s more.
- With `--timeout`, the messages that the view has stopped and that the build timed out are each
  dropped if standard error has no room for 2 s.
- It waits 0.5 s for a line to end. It then prints what there is with `[unfinished]`, and later the
  whole line with `[begun above]`. It also holds an error line for the length of the margin.
- It only knows as much of a slow step's line as it had when it printed `[unfinished]`. If that didn't
  yet look like a step, the step counts from the line's end. `show` uses the whole line.
- Its wait for a chain's note counts from the chain's first line, and holds up the later lines of both
  streams. It then takes it that the chain leads to no note.

### Lines and colors
- The live view is in color by default, even in a pipe. `show` and `summary` only are on a terminal,
  and if NO_COLOR isn't set. `--color` overrides that.
- The views keep colors and text styles. They drop other escape sequences and ASCII control
  characters but tabs, and show U+FFFD for other unsafe characters and for bytes that aren't UTF-8.
- A line that a carriage return has replaced is still shown if it announced a step.
- The rule for `^M` holds in either stream, across reads, and after another carriage return.
- A backspace erases a character. What backspaces erased isn't a step, though the live view can't take
  back one that it has shown unfinished.

### Steps
- A line of standard error that has the whole word `error:`, `warning:` or `fatal:`, in any case, isn't
  one of the usual steps. A longer word, such as `TypeError:`, doesn't count for this.
- A `--step` wildcard has `*` and `?`, and has to match a whole line of either stream, without its
  colors or the spaces around it. Giving one turns off the usual steps.
- A step that names a file by the same path as the error does outranks one that only shares its name.
  Among those, and steps that name its object file, the one that shares the most of its last five
  folders comes first. Then it's one that gives no other folder, and then the latest.
- The merged log names no step for a diagnostic that's clearly before the first one.
- `--by-step` keeps the error lines' order under each heading. It leaves out blank ones, and steps'.

### Diagnostics
- A diagnostic ends after 1 s without a line, or at a blank line that no note follows. An include
  chain counts as a note if one comes right after it, on standard error and within that 1 s.
- A run of consecutive `In file included from` lines, as Clang prints, is one chain.
- The scopes that may come between a chain and its error include `In instantiation of`, `inlined from`
  and a `constexpr` backtrace.
- A chain is about all of its files, so any one that's another step's parts it from the diagnostic
  above. The file that defines that diagnostic's template doesn't count, nor does the one that its own
  chain led to.
- A warning that was `inlined from` a call is about the call's file too.
- The file of a "required from here" outranks the file that defines the template, and those in the
  chain above it, even if other steps name them. The error that follows is only taken for another
  job's if it's about another step's file that's neither a header nor the template's.
- Later errors in the template's file or in any header go under the step that required it too. That
  ends at a new scope such as `In function`, a line about another file, a step on standard error or
  1 s without a line.

### Remembered chains
- A chain is remembered for each file that it passed through or led to. It leads to the next error or
  note, and to any scope such as `h.h: In function` on the way. A later diagnostic's path must be the
  same, but it may have any ending.
- A chain has its diagnostic's step. If that came from an earlier chain, only a shortened chain passes
  it on, which is one whose outermost file is a header or is remembered. A diagnostic's first chain
  decides that for its others. If the latest chain has no step, timing alone decides.
- A note's file is only looked up if none of the diagnostic's files above it is remembered.
- An earlier chain's step isn't named at a lead-in that ends with a comma, or in a template's
  backtrace, since the lines that follow may give the diagnostic a step of its own.
- Blank lines and steps on standard error count as lines, and so keep chains from being forgotten.

### The summary
- For severity, words are parted by spaces and tabs, so a `[code]` has none in it. `--error`,
  `--warning` and `--other` play no part in telling whether a line is a note or a lead-in.
- Lines above the message don't count in folding, so only the first diagnostic's traceback or "required
  from here" is shown. An indented `from` line only counts as a chain's if it continues one.
- Only the diagnostic that an entry prints decides its heading, under rule 7 too. Its repeats' steps are
  in `also from`, and the JSON has them all.
- The text explains `?` if it prints one, and its numbers have no commas.
- In the JSON, a file ends at the first `:LINE:`, so it may have other colons. After `-->` it may have
  spaces too. A line number that doesn't fit in 63 bits makes both null.
- In the JSON, `left_running` and `timed_out` are false if the log isn't whole, `command` is empty if
  the log stops before it, and bytes of the command that aren't UTF-8 are U+FFFD.
- Nothing is printed on standard output for a log that can't be read, even with `--json`.
