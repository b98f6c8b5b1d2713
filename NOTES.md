# Notes

## Open questions
- **Which step does a chain have if steps name several of its files?** It's the first that's printed,
  as before the rule for a chain's error. GCC prints the innermost first. So if test.c includes util.c,
  which includes a header with an error, the step that compiled util.c comes first. Should the
  outermost file decide?
- **Should a file's name count as a word that gives a severity?** By the simple rule it does, so g++'s
  `/usr/include/c++/12/system_error: In function 'f':` is an error, and not a lead-in.

## Rules that must always hold
1. I can get each stream back from the log, byte for byte.
2. One stream's color never shows up on the other stream's text, or on the runner's own.
3. If two lines of different streams are shown with no mark, they were begun in that order.
4. A line that the other stream interrupted is shown whole, once, under the stream that wrote it.
5. A diagnostic at the boundary between two steps names both.
6. A failed build never looks like a good one, and a damaged or unfinished log never looks complete.
7. An error that was "required from here" in a file that a step names is listed under that step
   first.
8. An include chain between an error and its note doesn't part them, unless the diagnostic has ended
   or it and the chain are about files of different steps.
9. Every error line is shown, in its order. `summary` folds lines, and has rules 12 and 13 instead.
10. An error in a header that a remembered chain ties to a step is listed under that step first,
    unless the error's own files or a "required from here" give it another.
11. A carriage return just before a colon or a straight quote never hides the text before it.
12. `summary` counts every diagnostic that `show` has exactly once, in exactly one entry.
13. Folding never loses a step: an entry names every step that any of its diagnostics may be from.
14. `summary` only exits with 0 for a whole log of a build that succeeded. One that timed out didn't.
15. A build that ends within its limit is never stopped by it, or said to have timed out.
16. A build can't escape its limit by ignoring SIGTERM, by staying silent or by writing without pause.
17. Logs from before `--timeout` still read as they did, with `timed_out` false.
18. A crash or a passed-on signal never loses output that an ordinary exit would have kept.
19. A build that timed out never gives exit code 0.
20. Text that backspaces erased never decides a line's place.

## Other rules
- A step is a line that announces one, such as make's echo of a compiler command.
- A diagnostic is only ever text on standard error.
- A diagnostic is at a boundary if it came within 1 ms (`--margin`) of a step's line, on either side,
  or if their order wasn't observed.
- The build's terminals don't turn LF into CR LF. They have 24 rows, and 200 columns unless the
  runner is on a terminal, whose width they then fit. They aren't resized.
- The build shares the runner's standard input and other open descriptors. It has a session of its
  own with no controlling terminal, so it can't open /dev/tty, and Ctrl-Z only pauses the runner.
- The build's parent is a second copy of the program, which `ps` shows as `/proc/self/exe --keeper`.
  It opens the terminals by their names in /dev/pts. If it's killed, so are the build's processes.
- Nothing is typed on the build's terminals, so a program that reads from one waits.
- The build's program isn't run by a shell, so a script needs its `#!` line.
- The build gets `PAGER=cat` and `GIT_PAGER=cat`, and `TERM=xterm-256color` if TERM is unset or
  `dumb`. It doesn't get variables whose names begin with `STET_`.
- SIGINT, SIGTERM, SIGHUP and SIGQUIT are passed on to the build's process group, and recording goes
  on until the build ends. If the runner is killed outright, so are the build's processes.
- A build that's still running at its `--timeout` gets SIGTERM, and SIGKILL 2 s later. Each goes to
  all of its processes, even those that left its group. The live view's reader delays neither. Once
  the build has ended, there's no limit.
- After that SIGTERM, the build counts as running until all of its processes are gone. The outcome is
  still that of its first process.
- Otherwise, however the build's first process ends, and whatever signals were passed on, a process
  that it left behind has 2 s to finish writing. It isn't killed, but its later writes fail, and the
  log says if it still had a stream open. The views then say that a process was left running, and so
  does `raw`, for either stream.
- Time spent waiting for the live view's reader doesn't count toward those 2 s, unless the build timed
  out. But if a signal has come, the view stops once its reader has added 2 s more.
- The `timed out` line comes after any about a process left running, and rounds the limit to 1 ms.
- `run` replaces an earlier log or an empty file. It refuses any other file, and a log that's being
  written. If the log can't be written, the build is stopped. If the build removes it, replaces it
  or changes its size, the run fails. Bytes that are overwritten in place are found when it's read.
- Damage to a record's size may be reported as a log that stops early.
- The live view is in color by default, even in a pipe. `show` only is on a terminal.
- A slow reader of the live view slows the build. If the reader goes away, or is stuck when a signal
  comes or the build times out, the view stops and the log goes on. If that cut a write short,
  `run` exits with 101 in place of 0.
- With `--timeout`, the messages that the view has stopped and that the build timed out are each
  dropped if standard error has no room for 2 s.
- The live view waits 0.5 s for a line to end. It then prints what there is with `[unfinished]`, and
  later the whole line with `[begun above]`. It also holds an error line for the length of the margin.
- The live view only knows as much of a slow step's line as it had when it printed `[unfinished]`.
  If that didn't yet look like a step, the step counts from the line's end. `show` uses the whole line.
- After a carriage return, new text replaces the whole line, so the views drop a progress bar's
  earlier states, unless they announce a step. A backspace erases a character. `raw` keeps everything.
- But in either stream, a carriage return whose very next byte is `:`, `'` or `"` replaces nothing
  and shows as `^M`, if the line has text. That holds across reads, and after another carriage return.
- Once backspaces have erased all of a line's text, the line begins anew with its next character. What
  they erased isn't a step, though the live view can't take back one that it has shown unfinished.
- The views keep colors and text styles. They drop other escape sequences and ASCII control
  characters but tabs, and show U+FFFD for other unsafe characters and for bytes that aren't UTF-8.
- A diagnostic ends after 1 s without a line, or at a blank line that no note follows. An include
  chain counts as a note if one comes right after it, on standard error and within that 1 s.
- The error or warning right after a chain is in the chain's diagnostic, whichever step names its file.
  Scopes may come between, including `In instantiation of`, `inlined from` and a `constexpr` backtrace.
  If a step names one of the chain's files, it comes first, unless a "required from here" gives
  another.
- An include chain is about all of its files, so any one that's another step's parts it from the
  diagnostic above. The file that defines that diagnostic's template doesn't count, nor does the one
  that its own chain led to.
- A run of consecutive `In file included from` lines, as Clang prints, is one chain.
- The live view waits up to 0.5 s from a chain's first line to learn whether it leads to a note, and
  then takes it that it doesn't. Later lines of both streams wait too.
- The file of a "required from here" outranks the file that defines the template, and those in the
  include chain above it, even if other steps name them. The error that follows is only taken for
  another job's if it's about another step's file that's neither a header nor the template's.
- Later errors in the template's file or in any header go under the step that required it too. That
  ends at a new scope such as `In function`, a line about another file, a step on standard error or
  1 s without a line.
- If no file ties a diagnostic to a step, it gets that of the latest earlier chain that passed
  through or led to one of its files. The path must be the same, but it may have any ending. If that
  chain has no step, timing alone decides. The rules for "required from here" outrank this.
- A note's file only counts for that if none of the diagnostic's files above it is remembered.
- A chain leads to the next error or note, and to any scope such as `h.h: In function` on the way. It
  has its diagnostic's step. If that came from an earlier chain, only a shortened chain passes it on,
  which is one whose outermost file is a header or is remembered. A diagnostic's first chain decides
  that for its others.
- An earlier chain's step isn't named at a lead-in that ends with a comma, or in a template's
  backtrace, since the lines that follow may give the diagnostic a step of its own.
- Chains are forgotten once standard error has had no line for 1 s. Blank lines and steps count.
- A warning that was `inlined from` a call is about the call's file too.
- A step that names a file by the same path as the error does outranks one that only shares its name.
  Among those, and steps that name its object file, the one that shares the most of its last five
  folders comes first. Then it's one that gives no other folder, and then the latest.
- `--by-step` keeps the error lines' order under each heading. It leaves out blank ones, and steps'.
- A line of standard error that has the word `error:`, `warning:` or `fatal:`, in any case, isn't one
  of the usual steps.
- A `--step` wildcard has `*` and `?`, and has to match a whole line of either stream, without its
  colors or the spaces around it. Giving one turns off the usual steps.
- The merged log names no step for a diagnostic that's clearly before the first one.
- A diagnostic's message is its first line that isn't a lead-in, a note, an excerpt or indented, or
  else its first line. The message alone decides its severity, and colors never count.
- A line is neither a note nor a lead-in if a word that gives a severity comes before the words that
  would make it one. `--error`, `--warning` and `--other` play no part in that.
- For severity, words are parted by spaces and tabs, so a `[code]` has none in it. `--error`,
  `--warning` and `--other` match the whole message, without the spaces around it.
- `summary` folds diagnostics that have the same message, and the same lines after it apart from
  include chains. Lines above the message don't count, so only the first one's traceback or "required
  from here" is shown. An indented `from` line only counts as a chain's if it continues one.
- Only the diagnostic that an entry of `summary` prints decides its heading, under rules 7 and 10 too.
  Its repeats' steps are in `also from`, and the JSON has them all.
- `summary` gives a diagnostic the steps that `--by-step` does. It explains `?` if it prints one, and
  its numbers have no commas.
- In `summary --json`, a file ends at the first `:LINE:`, so it may have other colons. After `-->`
  it may have spaces too. A line number that doesn't fit in 63 bits makes both null.
- In `summary --json`, `left_running` and `timed_out` are false if the log isn't whole, `command` is
  empty if the log stops before it, and bytes of the command that aren't UTF-8 are U+FFFD.
- `summary` prints nothing on standard output for a log that it can't read, even with `--json`.
