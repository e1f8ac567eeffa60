# Reviews

## 2027-01-07, of commit 27c7279
Two bugs were found. Neither gives a wrong patch or loses data.

### What was tried
- 3,000 generated pairs of files and 3,000 generated patches, against a separate model of `diff`'s
  three rules, the patch format, the 16-byte layout, offsets and line numbers. All agreed. Copies of
  those patches that were cut short were refused, and those with a changed byte caused no panic.
- Odd scripts: numbers at and past 2^56, signs, half bytes, empty inserts, byte-order marks, each line
  ending, UTF-16, and bytes that aren't UTF-8.
- Links, pipes, closed and full streams, odd names, `--out` as an input, and the tool piped into itself.
- vim on a terminal, with retries, `:cq` and Ctrl-C. Editors that die or remove the file, two edits at
  once, and a patch that's changed during an edit.
- `diff` on 13 kinds of 16 MB pairs (at most 7.1 s and 522 MB), a 16 MB insert (at most 1 s to show,
  compile or edit), a 150 MB insert through `edit`, and a 5 GB old file through `compile` and `build`.
- Not tried: running out of memory, a real power loss, and files that belong to another user.

### Bugs, worst first
**1. In a folder under /tmp or $TMPDIR, a file that's named through a link to somewhere else is refused.**
With `$FIRMWARE` as any folder outside /tmp:

    printf 'version=1.0.3;log=off' > "$FIRMWARE/old.bin"
    cd "$(mktemp -d)"
    ln -s "$FIRMWARE/old.bin" old.bin
    printf 'version=2.0.3;log=off' > new.bin
    handpatch diff new.bin --old old.bin --out fix.patch

- Right answer: it saves README.md's patch of three operations, and exits with 0. The user named a
  file that they can read, and README.md gives exit code 2 for one that can't be read. A link works
  outside the temporary folder, and so does `--old <(cat old.bin)` inside it.
- What it did: it exited with 2. It printed `Limits: denied a read of "old.bin", since a symbolic link
  leads it out of its folder`, advice to change package.stet, and `"old.bin": access is denied`.
- All five commands do this. It happens for `--old`, a patch, a script and `--out`, and through a linked
  folder too. Linking a large image into a scratch folder is an ordinary thing to do.

**2. `diff` takes two minutes and 11.5 GB for a 400 MB file with one changed byte.**

    head -c 400000000 /dev/urandom > old.bin
    cp old.bin new.bin
    printf x | dd of=new.bin bs=1 seek=5000 conv=notrunc
    handpatch diff new.bin --old old.bin --out fix.patch

- Right answer: two copies and a one-byte insert, in seconds. SPEC.md is for game data as well as
  firmware, and a small fix to a large file is the usual case there. On the same files, `cmp -l` takes
  0.2 s, and `build` takes 1.3 s and 384 MB.
- What it did: it gave the right patch, after 125 s and with 11.5 GB of memory. At 150 MB it took 46 s
  and 4.4 GB. At that rate a 1 GB file would need about 29 GB, which wasn't tried.
- The only size that the owner has named is 16 MB, and that target is met.

### For the owner to decide
Each of these was seen. The first four are rules or gaps that NOTES.md or README.md already gives.
- **Should a script with only comments replace a patch without asking?** Delete the `old` line and the
  operations in the editor, but leave the help. The patch is saved as an empty one, with exit code 0 and
  no copy of what it was. The help says to delete the comments too, but in git this is how you cancel.
- **Should a second refused script remove the first?** If the second try is saved as just `oops`, that's
  all that is kept, and the work of the first try is gone.
- **Should an untied patch say that its old file can't be checked?** It builds from any file that's long
  enough, with exit code 0 and only the usual size and SHA-256.
- **Should `--out` be checked again just before the save?** While `compile -` waited for its script,
  `--out` was made a link to the `--old` file. The old file was replaced by the patch.
- **Should a script that's cut short be noticed?** `show p | head -n 3 | compile - --old old --out p`
  replaces p with a shorter patch, and exits with 0. It looks just like deleting the last lines.
- **Should the editor get the terminal when the output is redirected?** With `edit p > out.txt`, vim
  draws its screen into out.txt, where the user can't see it, and `compile` refuses that file. The edit
  is saved. `> /dev/null` is the obvious way to skip a long script, so users may meet this.
- **Should `compile` and `diff` write to a pipe, as `build` does?** They exit with 2 for `--out >(cat)`,
  a named pipe, /proc/self/fd/1 and a link to /dev/stdout. `--out /dev/stdout` works.

A signal just after the editor closes loses the edit, and a comment hides any operation in it. Both
were seen, and the owner has already settled them.
