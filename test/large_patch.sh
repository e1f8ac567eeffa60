#!/bin/sh
# Takes a patch with 500,000 operations and an insert of 16 MB through every command.
set -eu
unset VISUAL
export TMPDIR="$PWD"

head -c 4000000 /dev/urandom > old
head -c 16777216 /dev/urandom > inserted
{
  awk 'BEGIN { for (i = 0; i < 500000; i++) print "copy", i * 8, 8 }'
  printf 'insert'
  od -An -v -tx1 inserted | tr -d '\n'
} > typed

"$PROGRAM" compile typed --old old --out patch > printed
test "$(tail -c 18 printed)" = '# offset 20777200'
test "$(grep -c ^insert printed)" = 1048576

# An insert's lines are saved as one insert, so they don't make the patch any bigger.
timeout 30 "$PROGRAM" show patch | timeout 30 "$PROGRAM" compile - --out again | cmp - printed
cmp patch again

EDITOR=true "$PROGRAM" edit again --old old | cmp - printed
cmp patch again

"$PROGRAM" build again --old old --out new
cat old inserted | cmp - new
