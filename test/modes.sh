#!/bin/sh
# Runs builds that change the modes of their terminals.
set -e
. "$(dirname "$0")/helpers.sh"

record() { expect_exit 0 "$PROGRAM" run -o log sh -c "$1"; }

# expect_in_doubt STREAM FORMAT: checks every byte of the stream, and that raw doesn't vouch for it.
expect_in_doubt() {
  expect_exit 1 "$PROGRAM" raw log "$1"
  printf "$2" | cmp - stdout || fail "$1 had: $(od -c stdout)"
  expect_text stderr 'may not be exact'
}

# The terminal's CRs are taken out, and the build's own are kept. The other stream isn't affected.
record 'stty sane <&1; echo hi; printf "own\r\n\r"; printf "oops\r\n" >&2'
expect_in_doubt out 'hi\nown\r\n\r'
expect_raw err 'oops\r\n'
expect_exit 0 "$PROGRAM" show log
expect_text stdout '| hi'

# That holds for any bytes, and for a process that outlives the build.
head -c 2000000 /dev/urandom > random
record 'stty sane <&2; cat random >&2'
expect_exit 1 "$PROGRAM" raw log err
cmp stdout random
record '(sleep 0.2; stty sane <&1; echo late) &'
expect_in_doubt out 'late\n'

# What can't be undone is admitted, and modes that don't touch output are no cause for doubt.
record 'stty opost -onlcr olcuc <&1; echo hi'
expect_in_doubt out 'HI\n'
record 'stty -echo -icanon <&1; printf "hi\r\n"'
expect_raw out 'hi\r\n'

# Turning on output processing alone adds no CRs, even if it's off again before the runner looks.
# The runner is paused meanwhile, so that it can't.
"$PROGRAM" run -q -o log sh -c '
  touch ready; until [ -e paused ]; do sleep 0.05; done
  stty opost <&1; printf "a\nb\r\n\tc"; stty -opost <&1; touch written' &
wait_for test -e ready
kill -STOP $!
wait_for grep -q stopped /proc/$!/status
touch paused
wait_for test -e written
kill -CONT $!
wait $!
expect_raw out 'a\nb\r\n\tc'
