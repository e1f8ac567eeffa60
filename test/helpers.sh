# What the scripts here share. This has no #! line, so it isn't run as a test.

# Runs a command, saves what it prints in the files out and err, and checks its exit code.
expect_exit() {
  expected_code=$1
  shift
  command=$*
  code=0
  "$@" > out 2> err || code=$?
  test "$code" = "$expected_code" || fail "expected exit code $expected_code, but got $code: $(cat err)"
}

expect_text() {
  grep -qF -- "$2" "$1" || fail "expected '$2' in $1, but got: $(cat "$1")"
}

# Ends the script, and names the command that expect_exit ran last.
fail() {
  echo "$command: $1"
  exit 1
}
