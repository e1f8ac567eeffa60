# handpatch

Turns a binary patch into a script of copy and insert operations, opens it in your editor, and turns
what you save back into a patch.

Build it with `stet build`, which writes tmp/main, and put that on your PATH as `handpatch`.

    printf 'hello old world' > old.bin
    printf 'copy 0 6\ninsert 6e6577\ncopy 9 6\n' | handpatch compile - --out fix.patch
    handpatch show fix.patch                # prints the script
    handpatch edit fix.patch --old old.bin  # opens it in $VISUAL or $EDITOR
    handpatch build fix.patch --old old.bin --out new.bin

With `--old`, any command checks the patch by building the new file, and reports its size and
SHA-256. `edit` and `compile` print the script with its new offsets. If an edit is refused, the patch
stays as it was, your script is kept in a temporary file, and you can edit it again.

The exit code is 1 if a script or a patch is refused or an edit is canceled. It's 2 for a wrong
command line, no editor, or a file that can't be read or written.

## Scripts

    copy 0 6                        # offset 0
    insert 6e 65 77                 # offset 6
    copy 9 6                        # offset 9

`copy START LENGTH` copies from the old file, and takes numbers such as `16` or `0x10`. `insert` takes
two hex digits for each byte, and spaces between bytes are optional. Blank lines, and all that
follows a `#`, are ignored.

## Patch files

A patch is `HPATCH1` and a line feed, the number of operations, and then the operations. A copy is
`C`, its start and its length. An insert is `I`, its length and its bytes. Numbers are unsigned
LEB128, in as few bytes as they take. Nothing may follow the last operation.

## How sure is it?

**Proved,** for every patch and script:
- A patch that's written as a script and read back is the same file, byte for byte, and builds the
  same new file. This rests on one check at run time: each patch that's read is encoded again, and
  refused if that differs. It's proved that no patch that the tool writes is refused.
- Each offset comment that's written is the sum of the lengths before it, and is where that
  operation's bytes land in the new file.
- Comments, including the offsets that you type, make no difference to how a script is read.
- A script is read as exactly the operations on its lines, or is refused at its first invalid line.
- Building fails just when a copy reads past the end of the old file, and names such a copy's line.
  Otherwise each operation gives exactly its bytes.
- `edit` replaces the patch only with the operations of a script that was accepted.

**Only tested:** the commands around those functions, including that they pass on the right files and
print the right script; the comments that are added for the editor and for an empty patch; keeping a
refused script; two edits at once; the reported size and SHA-256; and that a crash or a failing disk
leaves the earlier file or the whole new one.
