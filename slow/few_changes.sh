#!/bin/sh
# Changes, adds or removes 20 bytes at random in each kind of 400 MB file, and times diff. It takes
# some minutes. Run it in an empty folder, with the built tool's path in PROGRAM, and any SEED.
set -eu
size=400000000
seed=${SEED:-1}

noise() { head -c "$1" /dev/urandom; }
zeros() { head -c "$1" /dev/zero; }

# Prints its input over and over, for the whole size.
repeat() {
  cat > part
  while [ "$(wc -c < part)" -lt $size ]; do cat part part > twice; mv twice part; done
  head -c $size part
  rm part
}

old_file() {
  case $1 in
    noise) noise $size ;;
    zeros) zeros $size ;;
    islands) for i in 1 2 3 4 5 6 7 8; do noise 1000000; zeros 49000000 | tr '\0' '\377'; done ;;
    sparse) noise $size | tr '\5-\377' '\0' ;;
    pattern) { noise 1000000; printf '\336\255\276\357' | repeat; } | head -c $size ;;
    sectors) { noise 16; zeros 4080; } | repeat ;;
    letters) noise $size | tr '\0-\377' '[a*64][c*64][g*64][t*64]' ;;
  esac
}

# Prints a script that makes 20 edits, in groups of $1 that are up to 32 bytes apart.
edits() {
  awk -v group="$1" -v size=$size -v seed=$seed 'BEGIN {
    srand(seed)
    for (i = 0; i < 20; i++) {
      kept = int(rand() * (i % group ? 33 : size / 21 * group))
      printf "copy %d %d\n", at, kept
      kind = int(rand() * 3)
      if (kind != 0) printf "insert %02x\n", rand() < 0.25 ? 0 : int(rand() * 256)
      at += kept + (kind != 1)
    }
    printf "copy %d %d\n", at, size - at
  }'
}

for kind in noise zeros islands sparse pattern sectors letters; do
  old_file $kind > old
  for group in 1 2 20; do
    seed=$((seed + 1))
    edits $group | "$PROGRAM" compile - --out edits > script 2> err
    "$PROGRAM" build edits --old old --out new 2> err

    printf '%s, in groups of %s: ' $kind $group
    start=$(date +%s)
    timeout 40 "$PROGRAM" diff new --old old --out patch > script 2> err || { echo failed; exit 1; }
    echo "$(($(date +%s) - start)) s"
    "$PROGRAM" build patch --old old --out built 2> err
    cmp built new
  done
done
