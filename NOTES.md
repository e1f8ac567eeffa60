# Notes

## Open questions
- **Where does a first patch come from?** The format is the program's own, and SPEC.md asks for no
  way to compare two files. So a first patch is written as a script, or by another tool.
- **Should a patch name the old file that it's for?** SPEC.md says that a patch is a list of
  operations, so it holds no checksum. A wrong old file is noticed only if it's too short.
- **Should a comment that seems to hold an operation be refused?** It's ignored. So if two lines are
  joined, or parted only by a Unicode separator such as U+2028, the second operation is dropped with
  no warning. Refusing that would also refuse some operations that were commented out on purpose.
- **Should Ctrl-C wait until an edit is safe?** A signal just after the editor closes loses the edit,
  and leaves the patch as it was. The gap is under a second for 2 million operations. The tool could
  hold off signals there, but Ctrl-C would then no longer stop the save.
- **Should `edit` read `--old` again for each try?** It's read once, before the editor opens, so that
  it can be a pipe. If it's replaced meanwhile, copies are still checked against what it was.
- **Should a refused script be reopened with new offsets?** SPEC.md has them right "after any edit".
  That's taken to mean an accepted one, since a line with a mistake has no length. They could be
  renewed where the only fault is a copy that reads past the end.

## Rules that must always hold
1. If I turn a patch into a script and back, I get the same patch, byte for byte.
2. So a script that I haven't edited builds exactly the new file that the patch built.
3. Each line's offset is the sum of the lengths of the operations before it, which is where its
   bytes land in the new file.
4. Whatever I type as an offset makes no difference.
5. A copy that reads past the end of the old file is refused, and I'm told its line's number.
6. A refused or canceled edit leaves my patch as it was. So does one that's interrupted before the save.
7. If the script that I saved is refused or can't be saved, I don't lose what I typed.
8. A blank script never replaces my patch.
9. The line endings that my editor saves make no difference.

## Other rules
- Without `--old`, copies can't be checked. The patch is saved, with a message that says so.
- A line's number counts blank lines and comments. For a patch file, it's the line that `show` prints.
- A mistake in a script's syntax is reported before any copy that reads past the end. Of several
  mistakes, or several such copies, the first is named.
- A start or a length can be up to 2^56. Empty copies and inserts are allowed and kept, but an empty
  copy that starts beyond the end of the old file is refused.
- Neighboring operations are never merged, and a long insert is never split over lines.
- Your own comments aren't saved in the patch.
- A blank script is refused, and cancels an edit. It's blank if it has only white space, in Unicode's
  sense, and byte-order marks. One with only comments is an empty patch, which is printed as
  `# no operations`.
- A refused script is opened again as it was typed, with its offsets untouched. Enter means yes at
  that question, and the end of the input means no.
- Only the latest refused script of an edit is kept, and it's removed once a later try is saved. If it
  can't be kept, it's printed. To carry on from it later, use `compile`.
- Bytes that the editor saves and that aren't UTF-8 become U+FFFD in a script that's kept or reopened.
- If the editor exits with an error, as with vim's `:cq`, the edit is canceled. Anything that it saved
  is kept in a temporary file.
- If someone else changes the patch while it's in the editor, their version stays, and yours is kept
  in a temporary file.
- `--out` replaces an existing file, but never an input, even a script that's redirected by `<`.
- Scripts go to standard output, and messages to standard error. But `compile` prints no script if
  its `--out` is standard output, which then has only the patch.
