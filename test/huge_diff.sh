#!/bin/sh
# Compares files of 400 MB that differ in a few bytes. Indexing one would take minutes.
set -eu
size=400000000

head -c $size /dev/urandom > old
printf a | dd of=old bs=1 seek=5000 conv=notrunc 2> err
timeout 40 "$PROGRAM" diff old --old old --out patch > script
test "$(sed '1d; s/ *#.*//' script)" = "copy 0 $size"

cp old new
printf b | dd of=new bs=1 seek=5000 conv=notrunc 2> err
timeout 40 "$PROGRAM" diff new --old old --out patch > script
test "$(sed '1d; s/ *#.*//' script | tr '\n' ,)" = "copy 0 5000,insert 62,copy 5001 $((size - 5001)),"
