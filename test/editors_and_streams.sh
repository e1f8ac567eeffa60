#!/bin/sh
# Tries what the simulated tests can only fake: real programs as the editor, and standard streams
# that are redirected or closed.
set -eu
. "$(dirname "$0")/helpers.sh"

printf 'hello old world' > old
printf 'HPATCH1\n\003C\000\006I\003newC\011\006' > patch

expect_exit 0 "$PROGRAM" show patch
expect_text out 'insert 6e 65 77                 # offset 6'

expect_exit 0 "$PROGRAM" build patch --old old --out new
printf 'hello new world' | cmp - new

expect_exit 0 "$PROGRAM" --help
expect_text out usage

# These use real programs as the editor.
unset VISUAL
export TMPDIR="$PWD"
cp patch original
expect_exit 0 env EDITOR=true "$PROGRAM" edit patch --old old
cmp patch original

expect_exit 1 env EDITOR="sed -i.bak 's/copy 9 6/copy 9 7/'" "$PROGRAM" edit --old old patch < /dev/null
expect_text err 'line 3: the copy reads past the end'
cmp patch original

expect_exit 0 env EDITOR='sed -i.bak /^insert/d' "$PROGRAM" edit --old old patch
expect_text out 'copy 9 6                        # offset 6'
expect_exit 0 "$PROGRAM" build patch --old old --out new
printf 'hello  world' | cmp - new

# A script that's redirected to standard input is an input too.
printf 'copy 0 6  # a note that only this file has\n' | tee script > typed
expect_exit 2 "$PROGRAM" compile - --out script < script
expect_text err 'would overwrite an input'
cmp script typed
expect_exit 0 "$PROGRAM" compile - --out patch < script

# A patch that goes to standard output has nothing after it, in a file or in a pipe.
expect_exit 0 "$PROGRAM" compile script --out /dev/stdout
cmp out patch
"$PROGRAM" compile script --old old --out /dev/fd/1 | cmp - patch
expect_exit 0 "$PROGRAM" diff new --old old --out tied
"$PROGRAM" diff new --old old --out /dev/stdout | cmp - tied

# If the patch has changed, the user is told so, even though its script can't be printed.
cp original patch
expect_exit 2 env EDITOR='sed -i.bak /^insert/d' sh -c '"$PROGRAM" edit patch >&-'
expect_text err 'the patch is saved'

# This editor returns at once and stays open, so the tool can only say what may have gone wrong.
cp original patch
expect_exit 0 env EDITOR='sleep 1 & true' "$PROGRAM" edit patch
expect_text err 'nothing was changed'
expect_text err 'code --wait'
cmp patch original
