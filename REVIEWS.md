# Reviews

## 2027-01-08, at 703f6cb

**Tried.** Limits against silent, paused, stubborn, flooding and nested builds, and ones that end within
1 ms of the limit. Signals together with limits and leftover processes, and under `nohup`. Stuck pipes,
sockets and terminals, and closed descriptors. Real gcc, g++, ld, make -j, Cargo, Go, javac, Python and
Node. A log cut, changed or zeroed at every byte, doubled, old, linked, piped and written into itself.
30 MB of random bytes on each stream, a 50 MB line, and 200,000 steps, chains and notes.

### Bugs, worst first

1. **After a signal, output is lost from a log that passes for whole.** Run
   `apart run -q -o l bash tee.sh`, and send `apart` SIGINT after 0.3 s. tee.sh is:

       exec 2> >(tee -i err.txt >&2)
       trap 'seq 20000 >&2; echo interrupted >&2; exit 1' INT
       sleep 10

   - Right: `raw l err` has 108,906 bytes, ending in `interrupted`, as without `apart`. By NOTES.md, a
     process left behind has 2 s to finish and isn't killed, and the log says if it's cut off.
   - Seen: in 4 runs of 10, the stream stopped in mid-number, at as few as 58,880 bytes, and err.txt was
     short too. `raw` exited with 0 and gave no warning.
   - Without a race: send SIGHUP after 0.3 s to `apart run -q -o l sh -c 'trap "" HUP; sleep .6;
     (sleep .5; echo late >&2) & echo built'`. `late` is missing, though it's logged if no signal comes.
     The JSON has `complete` true, `left_running` false and `exit` 0. The only sign is on `run`'s
     standard error: `Exec: a child started with group: :tree exited, and the processes that it left
     running were killed`. SIGINT, SIGTERM and SIGQUIT do the same.

2. **A reader that's already stuck hangs a run that has a limit.**

       (apart run -o a --timeout 1s yes; apart run -o b --timeout 1s sleep 60) | sleep 14

   - Right: the second run gives up on the view within a few seconds, as the first does. README.md says
     "The view stops, and the log goes on". The limit counts from the build's start, but it's there so
     that a run can't tie up a machine.
   - Seen: the first run ended after 4 s. The second didn't start its build, said nothing and left `b`
     unfinished until the reader went away. A terminal that Ctrl-S had paused hung it too.

3. **A warning whose text has `: note: ` isn't counted.** Run `apart run -q -o l gcc -c dep.c` on:

       __attribute__((deprecated("note: use g"))) int f(void);
       int h(void){return f();}

   - Right: `dep.c:2:1: warning: ‘f’ is deprecated: note: use g` is the message, since it isn't a note.
     So there's 1 warning, and `summary l --max-warnings 0` exits with 4.
   - Seen: `0 errors, 0 warnings, 1 other`, no entry in the text, and exit code 0, even with
     `--warning '*warning:*'`. The JSON's `message` is `dep.c: In function ‘h’:`.

4. **A build that's canceled within its limit is said to have timed out.** Send SIGTERM after 0.3 s to:

       apart run -q -o l --timeout 4s sh -c \
         '(trap : TERM; for i in $(seq 10); do sleep 1; done) >/dev/null 2>&1 & wait'

   - Right: the build ends at 0.3 s, with `timed_out` false (rule 15). NOTES.md only counts a leftover
     process as the build after the limit's own SIGTERM, and otherwise gives it 2 s.
   - Seen: `timed out: the limit was 4.000s` and `killed by SIGTERM after 6.005s`. With no limit and
     `seq 70`, `run` took 60 s to end.

### For the owner to decide

README.md or NOTES.md admits each of these. All were seen, and could hurt a user.

- **A timeout can pass for success.** With `trap "exit 0" TERM; sleep 10 & wait`, `run` exits with 0.
- **A stuck reader can cost a build its cleanup.** A TERM trap of `echo cleaning; touch cleaned`, behind
  a flood, got SIGKILL before the `touch`. Such a reader also makes `seq 30000` time out.
- **A paused runner keeps no limit.** `sleep 2.5` under a limit of 1 s had `timed_out` false.
- **A carriage return can hide a whole error.** From a CR LF script, `gcc -c ok.c -Wnope` shows only `’`,
  and counts 0 errors. `grep --color=auto 'error.*' crlf.txt >&2` gives no diagnostic at all.
- **`raw` can be wrong and exit with 0.** In 20 runs of 20 each, a write between turning `opost` and
  `onlcr` on and off gained a CR, and a write just before `tcflush` was lost.
- **Late output can be lost with no warning.** `stty size </dev/stdout; (sleep .5; echo late >&2) &`
  doesn't log `late`.
- **Indented warnings escape `--max-warnings`.** `Installing x` and two indented `WARNING:` lines are one
  other, and `--warning '*WARNING*'` doesn't change that.
- **A parallel build can name only the wrong step.** With `make -j2`, a warning from `cc -Wall -c "w.c"`
  was "probably from" `cc -c "ok.c"`. Two folders' `cc -c main.c` were mixed up too.
- **The JSON can be huge.** A 0.5 MB log of 20,000 steps, each with its own warning, gave 1.1 GB.
