# handpatch

Makes a binary patch from two files. It turns a patch into a script of copy and insert operations,
opens that in your editor, and turns what you save back into a patch.

Build it with `stet build`, which writes tmp/main, and put that on your PATH as `handpatch`.

    printf 'version=1.0.3;log=off' > old.bin
    printf 'version=2.0.3;log=off' > new.bin
    handpatch diff new.bin --old old.bin --out fix.patch
    handpatch show fix.patch > fix.txt      # prints the script
    handpatch compile fix.txt --out fix.patch
    handpatch edit fix.patch --old old.bin  # opens it in $VISUAL or $EDITOR
    handpatch build fix.patch --old old.bin --out built.bin

With `--old`, any command checks the patch by building the new file, and reports its size and
SHA-256. `diff`, `edit` and `compile` print the script with its new offsets. If an edit is refused,
the patch stays as it was, your script is kept in a temporary file, and you can edit it again.

Your editor has to wait until you've closed the script, so set `EDITOR='code --wait'` and not just
`code`. The tool can't tell that an editor that has returned is still open. It says "nothing was
changed" and exits with 0, and what you save afterwards never reaches the patch.

To cancel an edit, delete every operation, with or without the `old` line and the help. The patch stays
as it was, and your script is kept unless it's blank. If the patch had no operations, only a blank
script cancels. To empty a patch on purpose, give `compile` a script with just a comment.

The exit code is 1 if a script or a patch is refused or an edit is canceled. It's 2 for a wrong
command line, no editor, or a file that can't be read or written. A patch is saved before its script
is printed, so it stays saved if only the printing fails.

An input can be a pipe. But a pipe can be read only once, so every command exits with 2 if both of its
inputs are the same pipe, under any names. Two different pipes work, and so does one ordinary file.

An input is read through a symbolic link or a linked folder, wherever that is. But saving through a link
that leads out of the temporary folder (/tmp or `$TMPDIR`) is refused with 2, since someone else may have
planted it. Name the file itself instead. If `edit` was given such a link, it keeps your script.

## Making a patch

`diff` goes through the new file from its start, and takes the first of these that applies:

1. If 8 or more bytes match the old file in step, it copies as many as match. In step means that start
   minus offset is the same as for the latest copy, or 0 before any copy.
2. If 32 or more bytes from here are anywhere in the old file, it copies the longest such run.
3. It inserts one byte. Inserted bytes that are neighbors make one insert.

The same files always give the same patch. What it costs depends on how much has changed:

| Files | Time | Memory |
|-|-|-|
| 400 MB, with up to 20 bytes changed, added or removed, even in padding | 1 to 15 seconds | the two files |
| Any two of 16 MB | up to 10 seconds | up to about 550 MB |
| Other large pairs | about 35 seconds for each 100 MB | about 30 times the old file |

The last row is the cost of indexing the old file, so 400 MB takes over two minutes and 12 GB. `diff`
does that after about 100 changes in different places, fewer if they come in clusters, or about 700 new
bytes in a row.

## Scripts

    old 21 01e26c106d4c43c6ca025efb03d0670df2d888b882d53f858192721dad77e0fa
    copy 0 8                        # offset 0
    insert 32                       # offset 8
    copy 9 12                       # offset 9

`copy START LENGTH` copies from the old file, and takes numbers such as `16` or `0x10`. `insert` takes
two hex digits for each byte, and spaces between bytes are optional. Blank lines, and all that
follows a `#` on its line, are ignored. A line ends with LF, CR LF or CR.

An insert of more than 16 bytes is printed on several lines, 16 bytes to a line, with what's left on
the last. Each line's offset is that of its own first byte, and every line counts in line numbers.

    insert 54 68 65 20 71 75 69 63 6b 20 62 72 6f 77 6e 20 # offset 0
    insert 66 6f 78                 # offset 16
    # a separate insert
    insert 21                       # offset 19

Insert lines with no line between them are saved as one insert, so the extra lines don't make the
patch any bigger. You can type any number of whole bytes on a line. A blank line or a comment line
keeps two inserts apart, so a patch that has two in a row is printed with `# a separate insert`
between them. Either way, the new file is the same.

`old SIZE SHA256` ties the patch to its old file, and every command refuses an `--old` file with
another size or hash. The refusal gives that file's own, so you can retie the patch on purpose. Without
`--old`, copies are checked against SIZE. `diff` writes the line, and you can type, change or delete
it. There can be just one, before the operations. SIZE is written like a copy's numbers, and the hash
is 64 hex digits in either case.

## Patch files

A patch is `HPATCH1` and a line feed, the number of operations, and then the operations. A copy is
`C`, its start and its length. An insert is `I`, its length and its bytes. Numbers are unsigned
LEB128, in as few bytes as they take. Nothing may follow the last operation.

A tied patch starts with `HPTIED1` and a line feed instead, then the old file's size, and then the 32
bytes of its SHA-256. The number of operations and the operations follow as above.

## How sure is it?

**Proved,** for every patch and script:
- A patch that `diff` makes is tied to the old file, and builds exactly the new file from it.
- When `diff` scans a large old file for rule 2, it misses no run and finds a longest one. Its other two
  ways to search, the index and ruling out many places at once, are only tested for that.
- A tied patch never builds from an old file with another size or SHA-256.
- A patch that's turned into a script and back is the same, byte for byte, and builds the same new
  file. That holds whether the script is printed or opened in the editor, unless it's refused for a
  wrong old file or a copy past the end. It rests on one check that's made on every read: a patch is
  refused unless it's encoded just as the tool would write it. The tool's own patches always pass.
- Each offset that the tool writes is the sum of the lengths on the lines before it, and is where that
  line's bytes land in the new file.
- The tool writes an insert 16 bytes to a line, counted from its start, and never more. A refused
  script isn't laid out again: it reopens as you typed it, with the same lines and offsets.
- Insert lines are joined just when there's no line between them.
- The new file is the bytes of each line in turn. How you spread inserted bytes over lines makes no
  difference to it, or to whether the script is refused for a given old file.
- What a comment says, including an offset that you type, makes no difference to a script's
  operations, or to the line that it's refused for.
- A script with LF endings reads the same if an editor changes them all to CR LF, or to CR.
- A blank script is refused, so it never replaces a patch. Only a script with a comment or an `old`
  line in it can give a patch with no operations.
- Any other script is refused just for these faults. The refusal names one line, in this order:
  1. the first invalid line
  2. the `old` line, if the `--old` file has another size or SHA-256
  3. the first copy that reads past the end of the `--old` file, or without one, past any recorded size
- A script that's accepted gives exactly the `old` line and the operations that you typed.
- Building from a patch file is refused just for faults 2 and 3, and names the line that `show` prints.

**Proved,** of the commands:
- Each uses the files that you name, and exits with 0 just when it worked. If it refuses a line, it
  tells you that line's number.
- `edit` opens the patch's script. It checks what you save against any `--old` file, and `compile` does
  the same with the script that it's given. Both try to save the patch just when the script is accepted,
  except that `edit` never replaces a patch that has operations by one with none. It cancels instead.
- `diff` saves the patch that it made from the two files.
- After saving, those three print the script of the patch that they saved. `compile` and `diff` leave
  that out just when they find that `--out` is standard output.
- If `edit` has saved a change to the patch, it says so before it prints the script. If it has saved
  the same bytes, it warns that the editor has to wait.
- A refused or canceled `edit` doesn't write to the patch.
- If your edit is refused for one of those faults, is canceled for having no operations or can't be
  saved, your script is written to a temporary file unless it's blank, and you're told its name. If that
  fails, the script is printed. That the file is still there afterwards is only tested, and an edit
  keeps only its latest refused script.
- `build` saves the bytes that the patch gives for the `--old` file, all of them and in order.
- `show` prints the patch's script, and writes no file. It exits with 0 only if the patch has neither
  fault 2 nor fault 3.
- `diff`, `compile` and `build` save only after finding that `--out` isn't a file that they read. For
  `compile -`, that includes standard input.
- No command reads its two inputs until it has found that they aren't one pipe.
- No index, sum or conversion in the tool's own code can go out of range, but for two indexes in
  `diff`'s search. Those are checked on every call, and would stop it before it saved anything.

**Where the proofs stop:**
- They trust Stet's library to parse the command line, run the editor, read and replace files, work out
  a SHA-256, and notice that a patch has changed. Bytes that your editor saves and that aren't UTF-8
  become U+FFFD before the tool sees them.
- They don't cover running out of memory, or another program swapping `--out` for an input after it
  was checked.
- If Ctrl-C or another signal ends the tool after the editor closes, but before the script is saved or
  kept, that edit is lost.

**Only tested:**
- That `diff` finishes and picks its operations by the three rules.
- Speed: that `diff` is quick on 16 MB files and on 400 MB ones with few changes, and that a 16 MB insert
  is quick to show and compile. Memory was measured by hand.
- That a command doesn't give up over a file that it could have read or written, and which of 1 and 2
  it exits with.
- What messages say, apart from a refusal's line number. That includes the reason for an invalid line,
  and each size and SHA-256 that's reported.
- The answers to "edit it again?", two edits at once, and that you're told where a failed editor left
  its file.
- That a kept script has the name that you're told, and survives a power loss.
- The last step of `build`, which hands the new file's bytes to the library to write.
- That the tool can tell which files standard input and output are redirected to, and knows a pipe
  under each of its names.
- That inputs are read through links, and that nothing is saved through one that leads out of the
  temporary folder.
- That a signal, a crash or a failing disk leaves the earlier file or the whole new one.
