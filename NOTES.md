# Notes

## Open questions
None.

## Rules that must always hold
1. If I turn a patch into a script and back, I get the same patch, byte for byte. That goes for a
   tied patch too, unless it's refused.
2. So a script that I haven't edited builds exactly the new file that the patch built.
3. Each line's offset is the sum of the lengths on the lines before it, which is where its first byte
   lands in the new file.
4. Whatever I type as an offset makes no difference.
5. A copy that reads past the end of the old file is refused, and I'm told its line's number. Without
   `--old`, a tied patch's recorded size stands in for the old file's.
6. A refused or canceled edit leaves my patch as it was. So does one that's interrupted before the save.
7. If the script that I saved is refused or can't be saved, I don't lose what I typed.
8. A blank script never replaces my patch.
9. The line endings that my editor saves make no difference.
10. A patch that `diff` makes builds exactly the new file from the old one, however I name them.
11. A tied patch never builds from an old file with another size or SHA-256.
12. No insert line that the tool lays out has more than 16 bytes.
13. How I spread inserted bytes over lines makes no difference to the new file.
14. `edit` never takes all of my patch's operations away.

## Other rules
- Without `--old`, an untied patch's copies can't be checked. It's saved, with a message that says so.
  Saving a tied one says that they were checked against the recorded size.
- Only `diff`, or an `old` line that you type, ties a patch. `--old` never adds or changes the line.
- `--old` is read once, before the editor opens, so that it can be a pipe. Every try is judged against
  what it was then.
- A line's number counts blank lines, comments and the `old` line. For a patch file, it's the line
  that `show` prints, so every line of a long insert counts.
- An invalid line is reported first, then a wrong old file, then a copy that reads past the end. Of
  several invalid lines, or several such copies, the first is named.
- "wrong old file" gives that file's size without commas, so that it can be typed into the `old` line.
- `show` prints the script of a patch that it refuses, and `edit` opens it.
- A start, a length or a size can be up to 2^56. Empty copies and inserts are allowed and kept, but an
  empty copy that starts beyond the end of the old file is refused.
- Insert lines with no line between them are saved as one insert, even if some are empty. Any line
  keeps two inserts apart, even a blank one or a comment. Neighboring copies are never merged.
- If a patch has two inserts in a row, the line `# a separate insert` is printed between them, so that
  rule 1 holds for it. Deleting that line joins them.
- Your own comments aren't saved in the patch. A comment is always ignored, even if it seems to hold
  an operation, as when two lines are joined.
- A blank script is refused, and cancels an edit. It's blank if it has only white space, in Unicode's
  sense, and byte-order marks. One with only comments or an `old` line is an empty patch, which is
  printed as `# no operations`, after any `old` line.
- Only a script that's accepted cancels an edit by having no operations. One whose `old` line is wrong
  is refused like any other, and can be edited again. An empty copy or insert counts as an operation.
- A refused script is opened again as it was typed, with its offsets untouched. Enter means yes at
  that question, and the end of the input means no.
- Only the latest refused script of an edit is kept, and it's removed once a later try is saved. It
  stays if a later try cancels. If it can't be kept, it's printed. To carry on from it, use `compile`.
- Bytes that the editor saves and that aren't UTF-8 become U+FFFD in a script that's kept or reopened.
- If the editor exits with an error, as with vim's `:cq`, the edit is canceled. Anything that it saved
  is kept in a temporary file.
- Ctrl-C stops the tool at once, even if an edit isn't yet saved or kept.
- If someone else changes the patch while it's in the editor, their version stays, and yours is kept
  in a temporary file.
- Of several equally long runs, `diff` may copy any, but always the same one for the same files.
- `edit` saves even a patch that hasn't changed. So given a link that leads out of the temporary folder,
  it opens the editor, and only then is refused.
- `diff` takes NEW as a file's name, and not `-`. To pipe it in, name /dev/stdin.
- `--out` replaces an existing file, but never an input, even a script that's redirected by `<`.
- Scripts go to standard output, and messages to standard error. But `compile` and `diff` print no
  script if `--out` is standard output, which then has only the patch.
