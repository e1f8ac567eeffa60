# handpatch

handpatch is for people who ship firmware or game data as small binary patches, and sometimes need to fix
one by hand. It turns a patch into a readable script of copy and insert operations, opens that in your
editor, and turns what you save back into a patch. It also makes patches, and builds files from them.

## An example

Build the tool with `stet build`, which writes tmp/main, and put that on your PATH as `handpatch`. Then,
in an empty folder, make a patch from an old file and a new one:

    $ printf 'version=1.0.3;log=off\n' > old.bin
    $ printf 'version=2.0.3;log=off\n' > new.bin
    $ handpatch diff new.bin --old old.bin --out fix.patch
    old 22 c1decf05723ac14d5e290c157f0f18ac1dc115f1ea5958231368ba5e098915d7
    copy 0 8                        # offset 0
    insert 32                       # offset 8
    copy 9 13                       # offset 9
    handpatch: the new file has 22 bytes, SHA-256 d7a976498db6217cee0664a052ebcbac63c792b5d641c3e2baa11255c3ccb663

That's the patch as a script. Its first line identifies the old file. The others copy 8 bytes from that
file, insert the byte 32 (a `2`, in hex), and copy the rest.

Suppose that the version should have been 10. Open the patch, and change `insert 32` to `insert 31 30`.
Here sed stands in for your editor, so leave out `VISUAL="…"` to type the change yourself.

    $ VISUAL="sed -i 's/^insert 32/insert 31 30/'" handpatch edit fix.patch --old old.bin
    handpatch: the patch is saved
    old 22 c1decf05723ac14d5e290c157f0f18ac1dc115f1ea5958231368ba5e098915d7
    copy 0 8                        # offset 0
    insert 31 30                    # offset 8
    copy 9 13                       # offset 10
    handpatch: the new file has 23 bytes, SHA-256 1e92e642525a4616a11fa5ff5cd04b6d46a38bb76e9ac6c786d71e87bd7b8a83

The last line's offset has moved from 9 to 10 by itself. Now build the new file from the edited patch:

    $ handpatch build fix.patch --old old.bin --out built.bin
    handpatch: the new file has 23 bytes, SHA-256 1e92e642525a4616a11fa5ff5cd04b6d46a38bb76e9ac6c786d71e87bd7b8a83
    $ cat built.bin
    version=10.0.3;log=off

## Commands

| Command | What it does |
|-|-|
| `diff NEW --old OLD --out PATCH` | It makes a patch from two files. |
| `show PATCH` | It prints the patch as a script. |
| `edit PATCH` | It opens the script in `$VISUAL` or `$EDITOR`, and saves the result as the patch. |
| `compile SCRIPT --out PATCH` | It turns a script into a patch. A SCRIPT of `-` is standard input. |
| `build PATCH --old OLD --out NEW` | It builds the new file. |

Every command takes `--old`. With it, the command checks the patch by building the new file, and reports
that file's size and SHA-256. After saving a patch, `diff`, `edit` and `compile` print its script.

## Scripts

`copy START LENGTH` copies from the old file, and takes numbers such as `16` or `0x10`. `insert` takes
two hex digits for each byte, and spaces between bytes are optional. Blank lines are ignored, and so is all
that follows a `#` on its line, including any offset that you type. A line ends with LF, CR LF or CR.

`old SIZE SHA256` ties the patch to its old file, and every command refuses an `--old` file with
another size or hash. The refusal gives that file's own, so you can retie the patch on purpose. Without
`--old`, copies are checked against SIZE. `diff` writes the line, and you can type, change or delete
it. There can be just one, before the operations. SIZE is written like a copy's numbers, and the hash
is 64 hex digits in either case.

You can type any number of whole bytes on an insert line. The tool prints 16 to a line, with what's left
on the last, and gives each line the offset of its own first byte.

    insert 54 68 65 20 71 75 69 63 6b 20 62 72 6f 77 6e 20 # offset 0
    insert 66 6f 78                 # offset 16
    # a separate insert
    insert 21                       # offset 19

Insert lines with no line between them are saved as one insert, even if some are empty, so the extra lines
don't make the patch any bigger. A blank line or a comment line keeps two inserts apart, so a patch that has
two in a row is printed with `# a separate insert` between them. Either way, the new file is the same.

A blank script is refused. Any other is refused only for one of these faults, which are checked in order:

1. A line is invalid.
2. The `old` line doesn't match the `--old` file.
3. A copy reads past the end of the old file.

The refusal names the first line with that fault. Every line counts in that number, and for a patch file,
it's the line that `show` prints.

## Editing

If your edit is refused, the patch stays as it was, and the tool offers to reopen the script just as you
typed it. A script that's refused or can't be saved is kept in a temporary file, or printed if even that
fails. To carry on from it later, give it to `compile`.

To cancel an edit, delete every operation, with or without the `old` line and the help. The patch stays
as it was, and your script is kept unless it's blank. If the patch had no operations, only a blank
script cancels. To empty a patch on purpose, give `compile` a script with just a comment.

Your editor has to wait until you've closed the script, so set `EDITOR='code --wait'` and not just
`code`. The tool can't tell that an editor that has returned is still open. It says "nothing was
changed" and exits with 0, and what you save afterwards never reaches the patch.

## What's proved, and what's only tested

Stet's compiler **proves** these promises for every patch and script:

- **An unedited script gives back the same patch,** byte for byte, and so builds the same new file, unless
  it's refused for fault 2 or 3. This rests on a check that's made on every read: a patch file is refused
  unless it's encoded just as the tool would write it.
- **Every offset is right.** It's the sum of the lengths on the lines before it, and is where the line's
  bytes land in the new file. No insert line that the tool lays out has more than 16 bytes.
- **A script means what it says.** You get exactly the operations that you typed, whatever its comments
  say and whichever line ending it uses. How inserted bytes are spread over lines doesn't change the new file.
- **A script is refused just when it's blank or has one of the three faults,** and you're told the faulty
  line's number. So a tied patch never builds from an old file with another size or SHA-256.
- **A patch that `diff` makes builds exactly the new file** from the old one, and is tied to it.
- **A refused or canceled edit doesn't write to the patch,** and no edit takes all of its operations away.
  A script that your editor hands back is saved as the patch, kept or printed, unless it's blank.
- **Each command uses the files that you name,** saves and prints what it made from them, and exits with 0
  just when it worked. It first checks that its inputs aren't one pipe, and that `--out` isn't one of them.

These are **only tested:**

- `diff` finishes, follows its three rules below, and is as quick as its table says. Of its three ways to
  search, only the scan is proved to find a longest run. Memory was measured by hand.
- Messages say the right things, including each size and SHA-256, and exit codes 1 and 2 aren't mixed up.
- A command doesn't give up over a file that it could use. It recognizes pipes and redirected streams under
  each of their names, and treats links as described below.
- `edit` heeds your answer to "edit it again?", copes with two edits at once, and says where a failed editor
  left its file. A kept script is there under the name that you're told, even after a power loss.
- The last step of `build` hands the new file's bytes to the library to write.
- A signal, a crash or a failing disk leaves the earlier file or the whole new one.

The proofs trust Stet's library to parse the command line, run the editor, read and replace files, work out
a SHA-256, and notice that a patch has changed. They don't cover running out of memory, or another program
swapping `--out` for an input after it was checked. No index or sum in the tool's own code can go out of
range, but for two indexes in `diff`'s search, which are checked on every call.

## Limits to know about

- A patch has no checksum of its own, so a damaged one may build a wrong file. Compare the SHA-256 that's
  reported with the one that you expect.
- With `edit p > file`, a terminal editor draws its screen into the file.
- Ctrl-C stops the tool at once. During `build`, that can leave a hidden, unfinished file beside `--out`.
  After the editor closes, but before the script is saved or kept, it loses that edit, as other signals do.
- An editor that isn't installed gives exit code 1, and 2 is for none being named.
- `compile` and `diff` don't write to a pipe, except as /dev/stdout.
- A save that fails at its last sync exits with 2, though the file has been replaced.
- Bytes that your editor saves and that aren't UTF-8 become U+FFFD, even in a script that's kept or reopened.

## Files and exit codes

The exit code is 1 if a script or a patch is refused or an edit is canceled. It's 2 for a wrong command
line, or a file that can't be read or written. A patch is saved before its script is printed, so it stays
saved if only the printing fails, and `edit` has already said so.

`--out` replaces an existing file, but never an input, even a script that's redirected by `<`. If `--out` is
standard output, `diff` and `compile` print no script, so that it has only the patch.

An input can be a pipe. But a pipe can be read only once, so every command exits with 2 if both of its
inputs are the same pipe, under any names. Two different pipes work, and so does one ordinary file.

An input is read through a symbolic link or a linked folder, wherever that is. But saving through a link
that leads out of the temporary folder (/tmp or `$TMPDIR`) is refused with 2, since someone else may have
planted it. Name the file itself instead.

## How `diff` makes a patch

`diff` goes through the new file from its start, and takes the first of these that applies:

1. If 8 or more bytes match the old file in step, it copies as many as match. In step means that start
   minus offset is the same as for the latest copy, or 0 before any copy.
2. If 32 or more bytes from here are anywhere in the old file, it copies the longest such run.
3. It inserts one byte. Inserted bytes that are neighbors make one insert.

The same files always give the same patch. What it costs depends on how much has changed:

| Files | Time | Memory |
|-|-|-|
| 400 MB, with up to 20 bytes changed, added or removed, even in padding | 1 to 15 seconds | the two files |
| Any two of 16 MB | up to 10 seconds | up to about 550 MB |
| Other large pairs | about 35 seconds for each 100 MB | about 30 times the old file |

The last row is the cost of indexing the old file, so 400 MB takes over two minutes and 12 GB. `diff`
does that after about 100 changes in different places, fewer if they come in clusters, or about 700 new
bytes in a row.

## Patch files

A patch is `HPATCH1` and a line feed, the number of operations, and then the operations. A copy is
`C`, its start and its length. An insert is `I`, its length and its bytes. Numbers are unsigned
LEB128, in as few bytes as they take. Nothing may follow the last operation.

A tied patch starts with `HPTIED1` and a line feed instead, then the old file's size, and then the 32
bytes of its SHA-256. The number of operations and the operations follow as above.
