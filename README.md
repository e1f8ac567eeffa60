# handpatch

Turns a binary patch into a script of copy and insert operations, opens it in your editor, and turns
what you save back into a patch.

Build it with `stet build`, which writes tmp/main, and put that on your PATH as `handpatch`.

    printf 'hello old world' > old.bin
    printf 'copy 0 6\ninsert 6e6577\ncopy 9 6\n' | handpatch compile - --out fix.patch
    handpatch show fix.patch                # prints the script
    handpatch edit fix.patch --old old.bin  # opens it in $VISUAL or $EDITOR
    handpatch build fix.patch --old old.bin --out new.bin

With `--old`, any command checks the patch by building the new file, and reports its size and
SHA-256. `edit` and `compile` print the script with its new offsets. If an edit is refused, the patch
stays as it was, your script is kept in a temporary file, and you can edit it again.

The exit code is 1 if a script or a patch is refused or an edit is canceled. It's 2 for a wrong
command line, no editor, or a file that can't be read or written. `edit` and `compile` save the patch
before they print its script, so it stays saved if only the printing fails.

## Scripts

    copy 0 6                        # offset 0
    insert 6e 65 77                 # offset 6
    copy 9 6                        # offset 9

`copy START LENGTH` copies from the old file, and takes numbers such as `16` or `0x10`. `insert` takes
two hex digits for each byte, and spaces between bytes are optional. Blank lines, and all that
follows a `#` on its line, are ignored. A line ends with LF, CR LF or CR.

## Patch files

A patch is `HPATCH1` and a line feed, the number of operations, and then the operations. A copy is
`C`, its start and its length. An insert is `I`, its length and its bytes. Numbers are unsigned
LEB128, in as few bytes as they take. Nothing may follow the last operation.

## How sure is it?

**Proved,** for every patch and script:
- A patch that's written as a script and read back is the same file, byte for byte, and builds the
  same new file. That includes the text that the editor opens and the text that's printed. This rests
  on one check at run time: each patch that's read is encoded again, and refused if that differs. It's
  proved that no patch that the tool writes is refused.
- Each offset comment that's written is the sum of the lengths before it, and is where that
  operation's bytes land in the new file.
- What a comment says, including an offset that you type, makes no difference to a script's
  operations, or to the line that it's refused for.
- A script with LF endings reads the same if an editor changes them all to CR LF, or to CR.
- A script is accepted, as exactly the operations on its lines, unless it's blank, has an invalid
  line, or has a copy that reads past the end of the `--old` file. A refusal names the first invalid
  line, or if there's none, the first such copy's line.
- A blank script never replaces a patch. Only a script with a comment in it can give an empty patch.
- Building fails just when a copy reads past the end of the old file, and names the first such copy's
  line. Otherwise each operation gives exactly its bytes.

**Proved,** of the commands:
- Each gets the files that the command line names, exits with 0 just when it worked, and reports each
  refused line by its number.
- `edit` opens the patch's script, and judges the text that the editor saved against the `--old` file.
  `compile` does the same with its source. Each tries to save a script just when it's accepted, saves
  exactly its operations, and then prints the script of the patch that it saved. `compile` leaves
  that out just when it finds that `--out` is /dev/stdout, under any name.
- Once `edit` has saved a change to the patch, it says so, before it prints the script.
- A refused or canceled `edit` doesn't write to the patch. Unless the patch is then saved, each script
  that the editor hands back, if it isn't blank, is kept in a synced file whose name you're told, or
  else is printed.
- `build` saves the bytes that the patch gives for the `--old` file, all of them and in order. `show`
  prints the patch's script, and writes no file.
- `compile` and `build` save only after finding that `--out` isn't a file that they read, which
  for `compile -` is /dev/stdin.
- No index, sum or conversion in the tool's own code can go out of range.

**Where the proofs stop.** They end at the calls to Stet's library, and trust it to parse the command
line, run the editor, read and replace files, and notice that a patch has changed. The two lines that
hand a new file's pieces to the library are only tested, and so is the one that joins a kept script's
folder and name. The proofs don't cover running out of memory, or another program swapping `--out` for
an input after it was checked. If Ctrl-C or another signal ends the tool after the editor closes, but
before the script is saved or kept, that edit is lost.

**Only tested:** that a command doesn't give up for no reason, other than over the script; which of 1
and 2 it exits with; the reason that's given for an invalid line, and the wording of other messages;
the answers to "edit it again?"; that you're told where a failed editor left its file; removing an
earlier kept script; two edits at once; the reported size and SHA-256; that /dev/stdin and /dev/stdout
lead to what's redirected; that a kept script survives a power loss; and that a signal, a crash or a
failing disk leaves the earlier file or the whole new one.
