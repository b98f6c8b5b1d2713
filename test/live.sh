#!/bin/sh
# Watches a build while it runs.
set -e
. "$(dirname "$0")/helpers.sh"

# An error and an unfinished line are both seen before the build goes on.
"$PROGRAM" run -o log --color off sh -c '
  printf "checking... "; echo oops >&2; until [ -e finish ]; do sleep 0.05; done; echo yes' > live &
wait_for grep -qs 'checking...  \[unfinished\]' live
wait_for grep -q '^err.* oops$' live
touch finish
wait $!
expect_text live 'checking... yes [begun above]'
"$PROGRAM" show log > shown
[ "$(grep -c checking shown)" = 2 ] || fail "expected the command and one line: $(cat shown)"
grep -q '^out.* checking... yes$' shown

# The live view is in color even in a pipe, and can be turned off.
expect_exit 0 "$PROGRAM" run -o log printf '\033[32mok\n'
expect_text stdout "$(printf '\033[0;32mok\033[0m')"
expect_exit 0 "$PROGRAM" run -o log --quiet echo ok
test ! -s stdout

# If the reader goes away, the build and its log go on.
{ "$PROGRAM" run -o log sh -c 'seq 50000; exit 3' 2> stderr || echo $? > code; } | head -1 > first
expect_text code 3
expect_text stderr 'the live view has stopped'
seq 50000 > expected
"$PROGRAM" raw log out | cmp - expected

# A reader that pauses doesn't cut off a process that the build left to finish writing.
"$PROGRAM" run -o log sh -c '(sleep 0.1; seq 50000) &' | { sleep 3; cat > live; }
"$PROGRAM" raw log out | cmp - expected
