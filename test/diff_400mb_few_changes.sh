#!/bin/sh
# Compares files of 400 MB that differ in a few bytes. Indexing one would take minutes.
set -eu
size=400000000

head -c $size /dev/urandom > old
printf a | dd of=old bs=1 seek=5000 conv=notrunc 2> err
timeout 40 "$PROGRAM" diff old --old old --out patch > script
test "$(sed '1d; s/ *#.*//' script)" = "copy 0 $size"

cp old new
printf b | dd of=new bs=1 seek=5000 conv=notrunc 2> err
timeout 40 "$PROGRAM" diff new --old old --out patch > script
test "$(sed '1d; s/ *#.*//' script | tr '\n' ,)" = "copy 0 5000,insert 62,copy 5001 $((size - 5001)),"

# Mostly padding, with 20 bytes added that are too close together for a copy between them.
{ head -c 1000000 new; head -c $((size - 1000000)) /dev/zero; } > old
awk -v size=$size 'BEGIN {
  print "copy 0 500000"
  for (i = 0; i < 20; i++) printf "insert 2a\ncopy %d 20\n", 500000 + i * 20
  printf "copy 500400 %d\n", size - 500400
}' | "$PROGRAM" compile - --out edits > script
"$PROGRAM" build edits --old old --out new
timeout 40 "$PROGRAM" diff new --old old --out patch > script
"$PROGRAM" build patch --old old --out built
cmp built new
