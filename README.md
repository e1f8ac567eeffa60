# handpatch

Makes a binary patch from two files. It turns a patch into a script of copy and insert operations,
opens that in your editor, and turns what you save back into a patch.

Build it with `stet build`, which writes tmp/main, and put that on your PATH as `handpatch`.

    printf 'version=1.0.3;log=off' > old.bin
    printf 'version=2.0.3;log=off' > new.bin
    handpatch diff new.bin --old old.bin --out fix.patch
    handpatch show fix.patch > fix.txt      # prints the script
    handpatch compile fix.txt --out fix.patch
    handpatch edit fix.patch --old old.bin  # opens it in $VISUAL or $EDITOR
    handpatch build fix.patch --old old.bin --out built.bin

With `--old`, any command checks the patch by building the new file, and reports its size and
SHA-256. `diff`, `edit` and `compile` print the script with its new offsets. If an edit is refused,
the patch stays as it was, your script is kept in a temporary file, and you can edit it again.

The exit code is 1 if a script or a patch is refused or an edit is canceled. It's 2 for a wrong
command line, no editor, or a file that can't be read or written. A patch is saved before its script
is printed, so it stays saved if only the printing fails.

## Making a patch

`diff` goes through the new file from its start, and takes the first of these that applies:

1. If 8 or more bytes match the old file in step, it copies as many as match. In step means that start
   minus offset is the same as for the latest copy, or 0 before any copy.
2. If 32 or more bytes from here are anywhere in the old file, it copies the longest such run.
3. It inserts one byte. Inserted bytes that are neighbors make one insert.

The same files always give the same patch. Two 16 MB files take from 1 to 10 seconds, and up to
about 550 MB of memory.

## Scripts

    old 21 01e26c106d4c43c6ca025efb03d0670df2d888b882d53f858192721dad77e0fa
    copy 0 8                        # offset 0
    insert 32                       # offset 8
    copy 9 12                       # offset 9

`copy START LENGTH` copies from the old file, and takes numbers such as `16` or `0x10`. `insert` takes
two hex digits for each byte, and spaces between bytes are optional. Blank lines, and all that
follows a `#` on its line, are ignored. A line ends with LF, CR LF or CR.

An insert of more than 16 bytes is printed on several lines, 16 bytes to a line, with what's left on
the last. Each line's offset is that of its own first byte, and every line counts in line numbers.

    insert 54 68 65 20 71 75 69 63 6b 20 62 72 6f 77 6e 20 # offset 0
    insert 66 6f 78                 # offset 16
    # a separate insert
    insert 21                       # offset 19

Insert lines with no line between them are saved as one insert, so the extra lines don't make the
patch any bigger. You can type any number of whole bytes on a line. A blank line or a comment line
keeps two inserts apart, so a patch that has two in a row is printed with `# a separate insert`
between them. Either way, the new file is the same.

`old SIZE SHA256` ties the patch to its old file, and every command refuses an `--old` file with
another size or hash. The refusal gives that file's own, so you can retie the patch on purpose. Without
`--old`, copies are checked against SIZE. `diff` writes the line, and you can type, change or delete
it. There can be just one, before the operations. SIZE is written like a copy's numbers, and the hash
is 64 hex digits in either case.

## Patch files

A patch is `HPATCH1` and a line feed, the number of operations, and then the operations. A copy is
`C`, its start and its length. An insert is `I`, its length and its bytes. Numbers are unsigned
LEB128, in as few bytes as they take. Nothing may follow the last operation.

A tied patch starts with `HPTIED1` and a line feed instead, then the old file's size, and then the 32
bytes of its SHA-256. The number of operations and the operations follow as above.

## How sure is it?

**Proved,** for every patch and script:
- A patch that `diff` makes is tied to the old file, and builds exactly the new file from it. That it
  picks its operations by the three rules is only tested.
- A tied patch never builds from an old file with another size or SHA-256.
- A patch, tied or not, that's written as a script and read back is the same file, byte for byte, and
  builds the same new file. That includes the text that the editor opens and the text that's printed,
  unless the patch is refused for a wrong old file or a copy past the end. This rests on one check at
  run time: each patch that's read is encoded again, and refused if that differs. It's proved that no
  patch that the tool writes fails that check.
- Each offset comment that's written is the sum of the lengths on the lines before it, and is where
  that line's bytes land in the new file.
- An insert is written 16 bytes to a line, counted from its start. No insert line that's written has
  more, whether it's printed or opened in the editor. A refused script reopens as it was typed.
- The new file is the bytes of each line in turn. How inserted bytes are spread over lines makes no
  difference to it, or to whether the script is refused for a given old file.
- What a comment says, including an offset that you type, makes no difference to a script's
  operations, or to the line that it's refused for.
- A script with LF endings reads the same if an editor changes them all to CR LF, or to CR.
- A script is accepted, as exactly the tie and operations on its lines, unless it's blank, has an
  invalid line, is tied to another file than `--old`, or has a copy that reads past the end. Without
  `--old`, the end is the recorded size, if there is one. A refusal names the first invalid line, or
  else the `old` line of a wrong file, or else the first such copy's line. Insert lines are joined
  just when there's no line between them.
- A blank script never replaces a patch. Only a script with a comment or an `old` line in it can give
  an empty patch.
- Building fails just when the old file is wrong or a copy reads past its end, and names the `old`
  line, or else the first such copy's, as `show` prints them. Otherwise each operation gives exactly
  its bytes.

**Proved,** of the commands:
- Each gets the files that the command line names, exits with 0 just when it worked, and reports each
  refused line by its number.
- `edit` opens the patch's script, and judges the text that the editor saved against the `--old` file.
  `compile` does the same with its source. Each tries to save a script just when it's accepted, saves
  exactly its tie and operations, and then prints the script of the patch that it saved. `compile`
  leaves that out just when it finds that `--out` is /dev/stdout, under any name.
- `diff` saves the patch that it made from the two files, and prints its script as `compile` does.
- Once `edit` has saved a change to the patch, it says so, before it prints the script.
- A refused or canceled `edit` doesn't write to the patch. Unless the patch is then saved, each script
  that the editor hands back, if it isn't blank, is kept in a synced file whose name you're told, or
  else is printed.
- `build` saves the bytes that the patch gives for the `--old` file, all of them and in order. `show`
  prints the patch's script, and writes no file. It exits with 0 only if the patch builds from the
  `--old` file, or without one, if the copies fit any recorded size.
- `diff`, `compile` and `build` save only after finding that `--out` isn't a file that they read,
  which for `compile -` is /dev/stdin.
- No index, sum or conversion in the tool's own code can go out of range, but for two indexes in
  `diff`'s suffix sort. Those are checked on every call, and would stop it before it saved anything.

**Where the proofs stop.** They end at the calls to Stet's library, and trust it to parse the command
line, run the editor, read and replace files, work out a SHA-256, and notice that a patch has changed.
The two lines that hand a new file's pieces to the library are only tested, and so is the one that
joins a kept script's folder and name. The proofs don't cover running out of memory, or another
program swapping `--out` for an input after it was checked. If Ctrl-C or another signal ends the tool
after the editor closes, but before the script is saved or kept, that edit is lost.

**Only tested:** that `diff` finishes, follows its three rules, and is quick on large files; that a
long insert is quick to show and compile; that a command doesn't give up for no reason, other than
over the script; which of 1 and 2 it exits with; the reason that's given for an invalid line, and the
wording of other messages; the answers to "edit it again?"; that you're told where a failed editor
left its file; removing an earlier kept script; two edits at once; the reported size and SHA-256;
that /dev/stdin and /dev/stdout lead to what's redirected; that a kept script survives a power loss;
and that a signal, a crash or a failing disk leaves the earlier file or the whole new one.
