#!/bin/sh
# Puts a long build through every command: 200,000 lines on each stream, written at the same time.
set -e
. "$(dirname "$0")/helpers.sh"

seq 200000 | sed 's/.*/cc -c file&.c/' > steps
seq 200000 | sed 's/.*/\x1b[1mfile&.c:1:1:\x1b[m \x1b[35mwarning:\x1b[m unused/' > warnings
expect_exit 0 "$PROGRAM" run -o log --color off sh -c 'cat steps & cat warnings >&2; wait'
mv stdout live
"$PROGRAM" raw log out | cmp - steps
"$PROGRAM" raw log err | cmp - warnings

"$PROGRAM" show log > merged
"$PROGRAM" show log --by-step > grouped
"$PROGRAM" summary log > summed
sed -n 's/^out[^>]*> //p' merged | cmp - steps
for view in live merged grouped summed; do
  [ "$(grep -c '^err.*warning: unused\( \[begun above\]\)\?$' $view)" = 200000 ] || fail "$view lost lines"
done

# One warning that any of 200,000 steps may have given, 200,000 times.
sed 's/file[0-9]*\.c/h.h/' warnings > repeats
expect_exit 0 "$PROGRAM" run -o log --quiet sh -c 'cat steps & cat repeats >&2; wait'
expect_exit 4 "$PROGRAM" summary log --margin 1h --max-warnings 199999 --json
expect_text stdout '"count":200000,'
expect_text stdout "\"possible\":[0,1,2,"
expect_text stdout ',199999,200000]}]}'

# Five million lines that wait behind an include chain.
expect_exit 0 "$PROGRAM" run -o log --quiet sh -c '
  printf "a.c:1:1: error: no\nIn file included from x.h:1:\n" >&2; seq 5000000'
seq 5000000 > numbers
"$PROGRAM" show log | grep '^out' | cut -c 13- | cmp - numbers

# One line of 20 MB.
expect_exit 0 "$PROGRAM" run -o log --quiet sh -c 'head -c 20000000 /dev/zero | tr "\0" x'
[ "$("$PROGRAM" show log | sed -n 2p | wc -c)" = 20000013 ]
