#!/bin/sh
# Records real processes on real pseudo-terminals.
set -e
. "$(dirname "$0")/helpers.sh"

record() { "$PROGRAM" run -o log "$@"; }

# Each stream is a terminal, and they aren't the same one.
expect_exit 0 record sh -c 'test -t 1 && test -t 2 && [ "$(tty <&1)" != "$(tty <&2)" ]'

# Any bytes come back exactly, even if both streams are written at once.
head -c 3000000 /dev/urandom > out.bin
head -c 2000000 /dev/urandom > err.bin
expect_exit 0 record sh -c 'cat out.bin & cat err.bin >&2; wait'
"$PROGRAM" raw log out | cmp - out.bin
"$PROGRAM" raw log err | cmp - err.bin

# The build gets its arguments, its input and other descriptors, and a setting for color.
echo typed > input
expect_exit 0 env TERM=dumb PAGER=less "$PROGRAM" run -o log \
  sh -c 'cat; cat <&7; printf "%s|" "$@" $TERM $PAGER >&2' sh -o 'a b' '' "$(printf '\377')" < input 7< input
expect_raw out 'typed\ntyped\n'
expect_raw err '\055o|a b||\377|xterm-256color|cat|'

# The exit code is the build's.
expect_exit 3 record sh -c 'printf last >&2; exit 3'
expect_raw err last
expect_exit 139 record sh -c 'kill -SEGV $$'
expect_exit 127 record no-such-program
expect_text stderr "can't find no-such-program"
expect_raw out ''
expect_exit 126 record ./input

# A stream that's closed and opened again is still recorded, and so is a build that was paused.
expect_exit 0 record sh -c 'name=$(tty <&2); exec >&- 2>&-; sleep 0.2; echo back > $name'
expect_raw err 'back\n'
expect_exit 0 record sh -c '
  (until grep -q stopped /proc/$$/status; do sleep 0.05; done; sleep 0.1; kill -CONT $$) &
  kill -STOP $$
  echo resumed'
expect_raw out 'resumed\n'

# What a background process writes soon after the end is kept, and a server isn't waited for.
expect_exit 0 record sh -c '(sleep 0.2; echo late) &'
expect_raw out 'late\n'
expect_exit 0 record sh -c 'sleep 60 & echo $! > server'
kill "$(cat server)"

# If one was cut off, `raw` says so, but doesn't fail.
expect_exit 0 record sh -c '(echo a; sleep 3; echo b) &'
expect_raw out 'a\n' 2> stderr
expect_text stderr 'a process was left running'
expect_exit 0 record sh -c '(echo a; sleep 0.1; echo b) &'
expect_raw out 'a\nb\n' 2> stderr
test ! -s stderr

# A file that isn't a log is never replaced, and nor is the log of a build that's running.
expect_exit 125 "$PROGRAM" run -o input touch ran
expect_text input typed
record sh -c 'echo first; touch started; until [ -e finish ]; do sleep 0.05; done' > /dev/null &
wait_for test -e started
expect_exit 125 record touch ran
expect_exit 1 "$PROGRAM" raw log out
expect_text stderr 'stops early'
touch finish
wait $!
expect_raw out 'first\n'
test ! -e ran

# The rules for steps are kept in the log.
expect_exit 0 record --step 'stage *' --margin 1h sh -c 'echo stage one; echo stage two; echo oops >&2'
"$PROGRAM" show log > shown
expect_text shown 'or from step 2: stage two'

# A log that's lost or spoiled fails the run.
expect_exit 125 record rm log
expect_text stderr "can't write the log"
for harm in 'mv b b.old; mkdir b; touch b/l' 'mv b/l b/m; cp b/m b/l' ': > b/l' 'echo x >> b/l'; do
  rm -rf b b.old
  mkdir b
  expect_exit 125 "$PROGRAM" run -o b/l sh -c "$harm"
  expect_text stderr "can't write the log"
done

# One that's put back is still the log.
expect_exit 0 record sh -c 'mv log away; echo kept; mv away log'
expect_raw out 'kept\n'

# If the log can't be written, the build is asked to stop.
(
  ulimit -f 8
  expect_exit 125 record --quiet sh -c 'trap "touch stopped; exit" TERM; seq 9999 & sleep 60 & wait'
)
expect_text stderr "can't write the log"
test -e stopped
expect_exit 1 "$PROGRAM" raw log out
