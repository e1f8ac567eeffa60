#!/bin/sh
# Names files through links that lead out of a temporary folder. All are read, and none is written.
set -eu
. "$(dirname "$0")/helpers.sh"
unset VISUAL
export EDITOR='sed -i.bak /^insert/d'

# The tool takes /tmp and TMPDIR as temporary, but not /var/tmp.
top=$(mktemp -d /var/tmp/handpatch.XXXXXX)
in_tmp=$(mktemp -d /tmp/handpatch.XXXXXX)
trap 'rm -rf "$top" "$in_tmp"' EXIT
export TMPDIR="$top/temporary"
outside="$top/outside"
mkdir "$outside" "$TMPDIR"

cd "$outside"
printf 'version=1.0.3;log=off' > old
printf 'version=2.0.3;log=off' > new
"$PROGRAM" diff new --old old --out patch > script
cp -R "$outside" "$top/expected"

expect_denied() {
  expect_exit 2 "$PROGRAM" "$@"
  expect_text err 'access is denied'
}

for scratch in "$in_tmp" "$TMPDIR"; do
  cd "$scratch"
  ln -s "$outside" folder
  for name in old new patch script missing; do ln -s "$outside/$name" "$name"; done

  for via in . folder "$scratch/folder"; do
    "$PROGRAM" diff "$via/new" --old "$via/old" --out made | cmp - script
    cmp made patch
    "$PROGRAM" show "$via/patch" --old "$via/old" > out
    cmp out script
    "$PROGRAM" compile "$via/script" --old "$via/old" --out made | cmp - script
    cmp made patch
    "$PROGRAM" build "$via/patch" --old "$via/old" --out built
    cmp built new
    "$PROGRAM" edit made --old "$via/old" > edited

    for out in "$via/old" "$via/missing"; do
      expect_denied diff built --old built --out "$out"
      expect_denied compile edited --out "$out"
      expect_denied build "$top/expected/patch" --old "$top/expected/old" --out "$out"
    done

    # The patch is read and opened, but can't be saved.
    expect_denied edit "$via/patch"
    expect_text err 'your script is kept'
  done
done

diff -r "$top/expected" "$outside"
