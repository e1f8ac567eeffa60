#!/bin/sh
# Gives every command its two inputs through pipes, under each name that a pipe can have.
set -eu
unset VISUAL
export TMPDIR="$PWD" EDITOR=true

printf 'version=1.0.3;log=off' > old
printf 'version=2.0.3;log=off' > new
"$PROGRAM" diff new --old old --out patch > script

# Runs a command with a file piped in, and expects it to be refused.
expect_same_pipe() {
  piped=$1
  shift
  code=0
  cat "$piped" | timeout 10 "$PROGRAM" "$@" > out 2> err 3<&0 || code=$?
  if [ $code != 2 ] || ! grep -q 'same pipe' err || [ -s out ] || [ -e saved ]; then
    echo "$*: expected 'same pipe' and nothing else, but got exit code $code: $(cat err out)"
    exit 1
  fi
}

expect_same_pipe old diff /dev/stdin --old /dev/stdin --out saved
