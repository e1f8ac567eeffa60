# Reviews

## 2027-01-07, of commit 27c7279
Two bugs were found. Neither gives a wrong patch or loses data.

### What was tried
- 3,000 generated pairs of files and 3,000 generated patches, against a separate model of `diff`'s
  three rules, the patch format, the 16-byte layout, offsets and line numbers. All agreed. Copies of
  those patches that were cut short were refused, and those with a changed byte caused no panic.
- Odd scripts: numbers at and past 2^56, signs, half bytes, empty inserts, byte-order marks, each line
  ending, UTF-16, and bytes that aren't UTF-8.
- Links, pipes, closed and full streams, odd names, `--out` as an input, and the tool piped into itself.
- vim on a terminal, with retries, `:cq` and Ctrl-C. Editors that die or remove the file, two edits at
  once, and a patch that's changed during an edit.
- `diff` on 13 kinds of 16 MB pairs (at most 7.1 s and 522 MB), a 16 MB insert (at most 1 s to show,
  compile or edit), a 150 MB insert through `edit`, and a 5 GB old file through `compile` and `build`.
- Not tried: running out of memory, a real power loss, and files that belong to another user.

### Bugs, worst first
**1. In a folder under /tmp or $TMPDIR, a file that's named through a link to somewhere else is refused.**
With `$FIRMWARE` as any folder outside /tmp:

    printf 'version=1.0.3;log=off' > "$FIRMWARE/old.bin"
    cd "$(mktemp -d)"
    ln -s "$FIRMWARE/old.bin" old.bin
    printf 'version=2.0.3;log=off' > new.bin
    handpatch diff new.bin --old old.bin --out fix.patch

- Right answer: it saves README.md's patch of three operations, and exits with 0. The user named a
  file that they can read, and README.md gives exit code 2 for one that can't be read. A link works
  outside the temporary folder, and so does `--old <(cat old.bin)` inside it.
- What it did: it exited with 2. It printed `Limits: denied a read of "old.bin", since a symbolic link
  leads it out of its folder`, advice to change package.stet, and `"old.bin": access is denied`.
- All five commands do this. It happens for `--old`, a patch, a script and `--out`, and through a linked
  folder too. Linking a large image into a scratch folder is an ordinary thing to do.

**2. `diff` takes two minutes and 11.5 GB for a 400 MB file with one changed byte.**

    head -c 400000000 /dev/urandom > old.bin
    cp old.bin new.bin
    printf x | dd of=new.bin bs=1 seek=5000 conv=notrunc
    handpatch diff new.bin --old old.bin --out fix.patch

- Right answer: two copies and a one-byte insert, in seconds. SPEC.md is for game data as well as
  firmware, and a small fix to a large file is the usual case there. On the same files, `cmp -l` takes
  0.2 s, and `build` takes 1.3 s and 384 MB.
- What it did: it gave the right patch, after 125 s and with 11.5 GB of memory. At 150 MB it took 46 s
  and 4.4 GB. At that rate a 1 GB file would need about 29 GB, which wasn't tried.
- The only size that the owner has named is 16 MB, and that target is met.

### For the owner to decide
Each of these was seen. The first four are rules or gaps that NOTES.md or README.md already gives.
- **Should a script with only comments replace a patch without asking?** Delete the `old` line and the
  operations in the editor, but leave the help. The patch is saved as an empty one, with exit code 0 and
  no copy of what it was. The help says to delete the comments too, but in git this is how you cancel.
- **Should a second refused script remove the first?** If the second try is saved as just `oops`, that's
  all that is kept, and the work of the first try is gone.
- **Should an untied patch say that its old file can't be checked?** It builds from any file that's long
  enough, with exit code 0 and only the usual size and SHA-256.
- **Should `--out` be checked again just before the save?** While `compile -` waited for its script,
  `--out` was made a link to the `--old` file. The old file was replaced by the patch.
- **Should a script that's cut short be noticed?** `show p | head -n 3 | compile - --old old --out p`
  replaces p with a shorter patch, and exits with 0. It looks just like deleting the last lines.
- **Should the editor get the terminal when the output is redirected?** With `edit p > out.txt`, vim
  draws its screen into out.txt, where the user can't see it, and `compile` refuses that file. The edit
  is saved. `> /dev/null` is the obvious way to skip a long script, so users may meet this.
- **Should `compile` and `diff` write to a pipe, as `build` does?** They exit with 2 for `--out >(cat)`,
  a named pipe, /proc/self/fd/1 and a link to /dev/stdout. `--out /dev/stdout` works.

A signal just after the editor closes loses the edit, and a comment hides any operation in it. Both
were seen, and the owner has already settled them.

## 2027-01-07, second review, of commit 9a752f3
No new bug was found. The code hasn't changed since the review above, so its two bugs are still open.

### What was tried
This review looked where the first one didn't.
- A failing disk: 1,995 runs of `edit`, `compile`, `diff` and `build`, each with one system call made to
  fail. None left part of a file, lost a saved edit, or exited with 0 for a wrong result.
- Running out of memory, under 46 limits. The tool stops with exit code 102 and says why. The patch was
  unchanged or already saved, and no edit was lost. A limit on file size gave exit code 2.
- Read-only files and folders, another user's files, hard links, named pipes, pipes that don't block,
  `..` in `--out`, and 18 odd values of TMPDIR.
- 25 sessions on a terminal, most in vim or ed: Ctrl-Z, Ctrl-C inside the editor, a closed terminal, and
  each way out of a second try. Later runs left kept scripts alone. Of 12 edits at once, one was saved
  and 11 were kept.
- Ten more kinds of 16 MB pairs, through `diff`, `compile`, `edit` and `build`. Some were made to be hard
  to sort, and two gave 3.7 million operations. All came back the same, and `diff` took at most 7.5 s
  and 546 MB. A 1 GB insert, whose script has 4.6 GB, also came back the same.
- Not tried: a real power loss, a real device as `--out`, and any system but Linux.

### For the owner to decide
Each of these was seen. The ones that could cost the most are first.
- **Should a patch have a checksum of its own?** Of the 408 ways to flip one bit in README.md's
  fix.patch, 20 still build, with exit code 0. Each bit of an inserted byte is among them. The tie
  guards only the old file, so a patch that's damaged on its way gives a wrong image, and only the
  reported SHA-256 shows it.
- **Should `edit` warn when the editor returns at once?** With an editor that goes into the background,
  as `code` does without `--wait`, it says "nothing was changed" and exits with 0. What the user saves
  afterwards never reaches the patch. README.md doesn't say that the editor has to wait.
- **Should `edit` name the editor's file if it's stopped?** Save in vim with `:w`, and then close the
  terminal or send the tool SIGTERM. The edit survives as `tmp-…-draft.txt` in the temporary folder, but
  nothing says so. It's the same if memory runs out while that file is read back.
- **Should a failed save say that the file may have been replaced?** If the folder's sync fails after
  the rename, all four commands that save exit with 2 and "the system reported an error". The file has
  its new contents by then, but `edit` says only that the script is kept.
- **Should Ctrl-C during `build` remove the unfinished file?** It left a hidden `.NAME.….saving~` of
  2 GB beside `--out`. That stays until something is saved under the same name.
- **Should `edit` check that it can save before it opens the editor?** A read-only patch is refused only
  after the work is done, and the script is kept. So is a patch directly in /tmp that has a second hard
  link, which Stet's library won't replace in case it was planted.
- **Should one pipe be refused as both inputs?** `cat old.bin | handpatch diff /dev/stdin --old /dev/stdin
  --out fix.patch` finds nothing left for NEW, saves an empty patch, and exits with 0.
- **Is an editor that isn't installed "no editor"?** README.md gives exit code 2 for that, and
  `EDITOR=nosuch` gives 1, as for a canceled edit.
