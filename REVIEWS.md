# Reviews

## 2027-01-08, at 703f6cb

**Tried.** Limits against silent, paused, stubborn, flooding and nested builds, and ones that end within
1 ms of the limit. Signals together with limits and leftover processes, and under `nohup`. Stuck pipes,
sockets and terminals, and closed descriptors. Real gcc, g++, ld, make -j, Cargo, Go, javac, Python and
Node. A log cut, changed or zeroed at every byte, doubled, old, linked, piped and written into itself.
30 MB of random bytes on each stream, a 50 MB line, and 200,000 steps, chains and notes.

### Bugs, worst first

1. **After a signal, output is lost from a log that passes for whole.** Run
   `apart run -q -o l bash tee.sh`, and send `apart` SIGINT after 0.3 s. tee.sh is:

       exec 2> >(tee -i err.txt >&2)
       trap 'seq 20000 >&2; echo interrupted >&2; exit 1' INT
       sleep 10

   - Right: `raw l err` has 108,906 bytes, ending in `interrupted`, as without `apart`. By NOTES.md, a
     process left behind has 2 s to finish and isn't killed, and the log says if it's cut off.
   - Seen: in 4 runs of 10, the stream stopped in mid-number, at as few as 58,880 bytes, and err.txt was
     short too. `raw` exited with 0 and gave no warning.
   - Without a race: send SIGHUP after 0.3 s to `apart run -q -o l sh -c 'trap "" HUP; sleep .6;
     (sleep .5; echo late >&2) & echo built'`. `late` is missing, though it's logged if no signal comes.
     The JSON has `complete` true, `left_running` false and `exit` 0. The only sign is on `run`'s
     standard error: `Exec: a child started with group: :tree exited, and the processes that it left
     running were killed`. SIGINT, SIGTERM and SIGQUIT do the same.

2. **A reader that's already stuck hangs a run that has a limit.**

       (apart run -o a --timeout 1s yes; apart run -o b --timeout 1s sleep 60) | sleep 14

   - Right: the second run gives up on the view within a few seconds, as the first does. README.md says
     "The view stops, and the log goes on". The limit counts from the build's start, but it's there so
     that a run can't tie up a machine.
   - Seen: the first run ended after 4 s. The second didn't start its build, said nothing and left `b`
     unfinished until the reader went away. A terminal that Ctrl-S had paused hung it too.

3. **A warning whose text has `: note: ` isn't counted.** Run `apart run -q -o l gcc -c dep.c` on:

       __attribute__((deprecated("note: use g"))) int f(void);
       int h(void){return f();}

   - Right: `dep.c:2:1: warning: ‘f’ is deprecated: note: use g` is the message, since it isn't a note.
     So there's 1 warning, and `summary l --max-warnings 0` exits with 4.
   - Seen: `0 errors, 0 warnings, 1 other`, no entry in the text, and exit code 0, even with
     `--warning '*warning:*'`. The JSON's `message` is `dep.c: In function ‘h’:`.

4. **A build that's canceled within its limit is said to have timed out.** Send SIGTERM after 0.3 s to:

       apart run -q -o l --timeout 4s sh -c \
         '(trap : TERM; for i in $(seq 10); do sleep 1; done) >/dev/null 2>&1 & wait'

   - Right: the build ends at 0.3 s, with `timed_out` false (rule 15). NOTES.md only counts a leftover
     process as the build after the limit's own SIGTERM, and otherwise gives it 2 s.
   - Seen: `timed out: the limit was 4.000s` and `killed by SIGTERM after 6.005s`. With no limit and
     `seq 70`, `run` took 60 s to end.

### For the owner to decide

README.md or NOTES.md admits each of these. All were seen, and could hurt a user.

- **A timeout can pass for success.** With `trap "exit 0" TERM; sleep 10 & wait`, `run` exits with 0.
- **A stuck reader can cost a build its cleanup.** A TERM trap of `echo cleaning; touch cleaned`, behind
  a flood, got SIGKILL before the `touch`. Such a reader also makes `seq 30000` time out.
- **A paused runner keeps no limit.** `sleep 2.5` under a limit of 1 s had `timed_out` false.
- **A carriage return can hide a whole error.** From a CR LF script, `gcc -c ok.c -Wnope` shows only `’`,
  and counts 0 errors. `grep --color=auto 'error.*' crlf.txt >&2` gives no diagnostic at all.
- **`raw` can be wrong and exit with 0.** In 20 runs of 20 each, a write between turning `opost` and
  `onlcr` on and off gained a CR, and a write just before `tcflush` was lost.
- **Late output can be lost with no warning.** `stty size </dev/stdout; (sleep .5; echo late >&2) &`
  doesn't log `late`.
- **Indented warnings escape `--max-warnings`.** `Installing x` and two indented `WARNING:` lines are one
  other, and `--warning '*WARNING*'` doesn't change that.
- **A parallel build can name only the wrong step.** With `make -j2`, a warning from `cc -Wall -c "w.c"`
  was "probably from" `cc -c "ok.c"`. Two folders' `cc -c main.c` were mixed up too.
- **The JSON can be huge.** A 0.5 MB log of 20,000 steps, each with its own warning, gave 1.1 GB.

## 2027-01-08, a second look, at ccb2272

**Tried.** What the review above didn't. Builds that crash or signal themselves. Spinners, cursor
movements and Unicode. Generated headers, included sources, pragmas, C++ concepts and gcc's other forms
of diagnostic. Odd arguments, variables, PATHs, wildcards and log paths. Inherited limits, an ignored
SIGCHLD, a full output, and six runs on one log at once. A dozen huge inputs, such as a diagnostic of a
million lines, each took under 2 s in every view. In 1,000 random builds with slow, broken lines, nothing
panicked, `raw` was exact, and `show`, `--by-step` and `summary` had the same number of diagnostics.

### Bugs, worst first

1. **A build that crashes can lose its last errors, from a log that passes for whole.** Unlike bug 1
   above, nobody signals `apart`. Run `apart run -q -o l bash crash.sh`, where crash.sh is:

       exec 2> >(tee err.txt >&2)
       seq 20000 >&2; echo 'fatal: out of memory' >&2; kill -ABRT $$

   - Right: `raw l err` has 108,915 bytes, ending in the `fatal:` line, as in 20 runs of 20 without
     `apart`. By NOTES.md, a process left behind has 2 s to finish and isn't killed.
   - Seen: in 10 runs of 20 that line was missing, and `summary` said `0 errors`. `raw` exited with 0
     and gave no warning.
   - Without a race: `sh -c '(sleep .5; echo late >&2) & kill -SEGV $$'` doesn't log `late`, though it
     does with `exit 139`. The JSON has `complete` true and `left_running` false, and the only sign is
     the `Exec:` line on `run`'s standard error. SIGKILL, SIGTERM and SIGPIPE do the same. Even a server
     that was started with `setsid` is killed, as it is after `trap 'kill 0' EXIT`.

2. **After a spinner, lines are out of order with no `?`, and an error names only the wrong step.**
   Run `apart run -o l bash spin.sh` and then `apart show l --times`. spin.sh is:

       spin() { "$@" & while kill -0 $! 2>/dev/null; do printf '|'; sleep .1; printf '\b \b'; done; }
       echo '==> one'; spin sh -c 'sleep 1; echo "error: in one" >&2; sleep 1'
       echo '==> two'; spin sleep 1

   - Right: the error is from step 1, and is above `==> two` (rule 3), as in the live view. It came 1 s
     before any character of that line, and nothing of the spinner is left.
   - Seen: `==> two` has the time 0.002, not 2.0. The error is below it, `probably from step 2`, and
     neither has a `?`. The JSON has `likely` [2] and `possible` [].
   - On standard error it works the other way. After `printf '|\b \b' >&2` in step 1, an error that
     step 3 wrote 3 s later was shown above step 2, and named only step 1.

3. **In a serial build, an error is cut from its include chain and listed under a step that succeeded.**
   Have make run `cc -c util.c` and then `cc -c test.c`, with these files:

       printf 'int f(void){\n#ifdef TEST\nreturn nope;\n#endif\nreturn 0;}\n' > util.c
       printf '#define TEST\n#include "util.c"\n' > test.c

   - Right: `In file included from test.c:2:` and the error below it are one diagnostic, as README.md
     shows for a header. The chain and the timing both give step 2.
   - Seen: the chain is a diagnostic of its own, so `summary` counts an extra other. `--by-step` prints
     the error under `probably from step 1`, with step 2 second, and its chain later, under step 2.
   - Any generated header can do this. After the step `GEN gen.h`, a warning in gen.h from
     `cc -Wall -c g.c` lost its chain and was `probably from` the `GEN` step.

4. **A warning that begins with "In" or "At" and ends with a colon isn't counted.**

       apart run -q -o l sh -c \
         'printf "warning: In these files, tabs were found:\n  a.c\nchecked 3 files\n" >&2'

   - Right: 1 warning and 1 other, as with a lowercase `in`, so `summary l --max-warnings 0` exits with 4.
   - Seen: `0 errors, 0 warnings, 1 other`, no entry in the text, and exit code 0. Such a line takes in
     the next diagnostic: `WARNING: At least one option is obsolete:`, an indented line and
     `ERROR: no input` were 1 error and 0 warnings.

5. **One file's `#pragma message` becomes part of another step's warning.** Have make run
   `cc -Wall -c a.c` and then `cc -c b.c`. a.c is `int f(void){int u; return 0;}`, and b.c is
   `#pragma message "b is old"`.

   - Right: `b.c:1:9: note: ‘#pragma message: b is old’` is from step 2, which names b.c and was the only
     one running. By README.md, the step that names a diagnostic's file comes first.
   - Seen: it's the end of a.c's warning, `probably from step 1, which names a.c`, and that warning is
     now also `or from step 2`. It spoils folding too: a header's warning, repeated on each side of such
     a file, was two entries of `warning, once`.

### For the owner to decide

README.md or NOTES.md allows each of these. All were seen, and could hurt a user.

- **A line that spans two steps names only the first.** With `printf fetching... >&2` in step 1, an
  `error: in two` that came 2 s into step 2 was only `probably from step 1`. SPEC.md wants both named
  at a boundary.
- **The live view can show an error as a step.** On standard error, `==> Linking... ` and then, 1 s
  later, `error: no` is step 1 there, but an error in `show`. The two then number every later step
  differently.
- **Dropping a cursor movement can lose a step or an error.** After `printf '50%%\033[3D\033[K'`, the
  line `==> two` reads `50%==> two` and isn't a step, so its errors go to step 1. `error:\033[1Cbad`
  reads `error:bad`, and counts as an other.
