#!/bin/sh
# Compares files of 16 MB that would take a plain search hours, and builds from each patch.
set -eu
size=16777216

# Compares the files old and new. The script has to have this many copies and insert lines.
check() {
  timeout 120 "$PROGRAM" diff new --old old --out patch > script
  "$PROGRAM" build patch --old old --out built
  cmp built new
  found="$(grep -c ^copy script || true) $(grep -c ^insert script || true)"
  test "$found" = "$2 $3" || { echo "$1: expected $2 $3 copies and insert lines, but got $found"; exit 1; }
}

head -c $size /dev/urandom > old
head -c $size /dev/urandom > new
check 'nothing in common' 0 $((size / 16))

# After the z's, an eighth of the file is copied in step. The longest zeros are a quarter of it, so
# the rest takes three more copies.
{
  head -c $((size / 8)) /dev/zero
  printf x
  head -c $((size / 4)) /dev/zero
  head -c $((size * 5 / 8 - 1)) /dev/zero | tr '\0' '\377'
} > old
{ head -c $((size / 4)) /dev/zero | tr '\0' z; head -c $((size * 3 / 4)) /dev/zero; } > new
check 'mostly padding' 4 $((size / 4 / 16))

# The old file has each run of 32 bytes that's copied in 262,143 places, and none goes further.
# The first 30 bytes are copied in step, which leaves two to insert at the end.
yes "$(printf '%063d' 1)" | head -c $size > old
yes "$(printf '%031d' 1)" | head -c $size > new
check 'full of repeats' 524288 1
