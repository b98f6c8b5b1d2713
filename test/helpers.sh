# The scripts in this folder share these. Each runs in an empty folder, with the built program's
# path in $PROGRAM.

fail() {
  echo "$*"
  exit 1
}

# Runs a command, saves what it prints in the files stdout and stderr, and checks its exit code.
expect_exit() {
  expected_code=$1
  shift
  code=0
  "$@" > stdout 2> stderr || code=$?
  [ "$code" = "$expected_code" ] || fail "$*: expected exit code $expected_code, got $code: $(cat stderr)"
}

expect_text() {
  grep -qF -- "$2" "$1" || fail "expected '$2' in $1, but got: $(cat "$1")"
}

# expect_raw STREAM FORMAT: checks every byte of one stream of the file named log.
expect_raw() {
  "$PROGRAM" raw log "$1" > actual
  printf "$2" | cmp - actual || fail "$1 had: $(cat actual)"
}

# wait_for TEST...: waits up to twenty seconds for the test to pass.
wait_for() {
  for _ in $(seq 400); do
    if "$@"; then return; fi
    sleep 0.05
  done
  fail "still not true: $*"
}
