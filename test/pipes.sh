#!/bin/sh
# Gives every command its two inputs through pipes, under each name that a pipe can have.
set -eu
. "$(dirname "$0")/helpers.sh"
unset VISUAL
export TMPDIR="$PWD" EDITOR=true

printf 'version=1.0.3;log=off' > old
printf 'version=2.0.3;log=off' > new
"$PROGRAM" diff new --old old --out patch > script

# Runs a command with a file in one pipe, which is both standard input and descriptor 3.
with_one_pipe() {
  piped=$1
  shift
  cat "$piped" | timeout 10 "$PROGRAM" "$@" 3<&0
}

expect_same_pipe() {
  expect_exit 2 with_one_pipe "$@"
  expect_text err 'same pipe'
  if [ -s out ] || [ -e saved ]; then fail 'expected nothing to be printed or saved'; fi
}

# Tries every command with these names for its operand and for --old.
check_names() {
  expect_same_pipe old diff "$1" --old "$2" --out saved
  expect_same_pipe patch show "$1" --old "$2"
  expect_same_pipe patch edit "$1" --old "$2"
  expect_same_pipe script compile "$1" --old "$2" --out saved
  expect_same_pipe patch build "$1" --old "$2" --out saved
}

names='/dev/stdin /dev/fd/0 /dev/fd/3'
for second in $names; do
  for first in $names; do check_names "$first" "$second"; done
  expect_same_pipe script compile - --old "$second" --out saved
done

# Nothing writes to this pipe, so a command that opened it would wait.
mkfifo named
ln -s named link
ln named twin
for second in named ./named link twin; do check_names named "$second"; done

# Runs a command with a file in a pipe on standard input, and the old file in another.
with_two_pipes() {
  piped=$1
  shift
  cat old | { cat "$piped" | "$PROGRAM" "$@" --old /dev/fd/3; } 3<&0
}

with_two_pipes new diff /dev/stdin --out from_diff | cmp - script
with_two_pipes patch show /dev/stdin | cmp - script
with_two_pipes script compile - --out from_compile | cmp - script
with_two_pipes patch build /dev/stdin --out built
cmp from_diff patch
cmp from_compile patch
cmp built new

cat new | "$PROGRAM" diff /dev/stdin --old old --out from_diff | cmp - script

# An ordinary file can be read twice, even as standard input.
for name in old /dev/stdin; do
  "$PROGRAM" diff "$name" --old "$name" --out same < old > out
  "$PROGRAM" build same --old old --out built
  cmp built old
done
