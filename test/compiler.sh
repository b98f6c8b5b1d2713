#!/bin/sh
# Runs a real parallel build that fails.
set -e
. "$(dirname "$0")/helpers.sh"

if ! command -v make > /dev/null || ! command -v gcc > /dev/null; then
  echo "this needs make and gcc" > "$SKIP_FILE"
  exit 0
fi

echo 'int main(void) { return 0; }' > main.c
echo 'int parse(void) { return missing; }' > parse.c
echo 'int util(void) { return 1; }' > util.c
echo 'all: main.o parse.o util.o' > Makefile
unset GCC_COLORS MAKEFLAGS
expect_exit 2 env TERM=dumb LC_ALL=C "$PROGRAM" run -o log make -k -j3 CC=gcc

# The compiler took its stream for a terminal.
"$PROGRAM" raw log err > errors
expect_text errors "$(printf '\033[')"

# Its message is one diagnostic, under the step that compiled that file.
"$PROGRAM" show log --by-step > shown
sed '/In function/q' shown | grep -E '^--- +(probably|either)' | tail -1 > heading
grep -q 'probably from step 2.*parse\.c$' heading || fail "$(cat shown)"
expect_text shown "* parse.c: In function 'parse':"
expect_text shown "| parse.c:1:26: error: 'missing' undeclared"
