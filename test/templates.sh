#!/bin/sh
# Runs a real parallel build in which a C++ template fails.
set -e
. "$(dirname "$0")/helpers.sh"

if ! command -v make > /dev/null || ! command -v g++ > /dev/null; then
  echo "this needs make and g++" > "$SKIP_FILE"
  exit 0
fi

cat > t.cpp << 'END'
#include <vector>
#include <algorithm>
struct S{};
void g(){ std::vector<S> v; std::sort(v.begin(),v.end()); }
END
echo 'int ok;' > ok.c
echo 'all: t.o ok.o' > Makefile
unset MAKEFLAGS
expect_exit 2 env LC_ALL=C "$PROGRAM" run -o log make -k -j2 CC=gcc CXX=g++

# All that the compiler wrote is under the step that compiled t.cpp.
"$PROGRAM" show log --by-step > shown
awk '/^--- +(probably|either)/ { is_ours = /probably from step 1[,:]/ } is_ours && /^err/' shown |
  grep -v ' make: ' > listed
"$PROGRAM" show log | grep '^err' | grep -v ' make: ' | cmp - listed || fail "$(cat shown)"

# Each error is one diagnostic, with its notes.
expect_text listed 'required from here'
[ "$(grep -c '^err[ ?]*\*' listed)" = "$(grep -c ': error: ' listed)" ] || fail "$(cat shown)"
