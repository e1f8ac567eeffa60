#!/bin/sh
# Names files through links that lead out of a temporary folder.
set -eu
unset VISUAL
export EDITOR='sed -i.bak /^insert/d'

# The tool takes /tmp and TMPDIR as temporary, but not /var/tmp.
outside=$(mktemp -d /var/tmp/handpatch.XXXXXX)
scratch=$(mktemp -d /tmp/handpatch.XXXXXX)
trap 'rm -rf "$outside" "$scratch"' EXIT

printf 'version=1.0.3;log=off' > "$outside/old"
cd "$scratch"
ln -s "$outside/old" old
printf 'version=2.0.3;log=off' > new
"$PROGRAM" diff new --old old --out patch > script
"$PROGRAM" build patch --old old --out built
cmp built new
