# Notes

## Open questions
None.

## Rules that must always hold
1. If I turn a patch into a script and back, I get the same patch, byte for byte, unless it's refused.
   So a script that I haven't edited builds exactly the new file that the patch built.
2. Each line's offset is the sum of the lengths on the lines before it, whatever I typed there. That's
   where the line's first byte lands in the new file.
3. A copy that reads past the end of the old file is refused, and I'm told its line's number. Without
   `--old`, a tied patch's recorded size stands in for the old file's.
4. A tied patch never builds from an old file with another size or SHA-256.
5. A patch that `diff` makes builds exactly the new file from the old one, however I name them.
6. An edit that's refused, canceled or interrupted before the save leaves my patch as it was.
7. If the script that I saved is refused or can't be saved, I don't lose what I typed.
8. My patch isn't emptied by accident. A blank script never replaces it, and `edit` never takes all of
   its operations away.
9. The line endings that my editor saves make no difference, and the way that I spread inserted bytes
   over lines makes none to the new file.
10. No insert line that the tool lays out has more than 16 bytes.

## Other rules
Scripts:
- A start, a length or a size can be up to 2^56.
- Empty copies and inserts are kept, and count as operations. But an empty copy that starts beyond the
  end of the old file is refused.
- Neighboring copies are never merged.
- Your own comments aren't saved in the patch.
- Scripts go to standard output, and messages to standard error.
- A script is blank if it has only white space, in Unicode's sense, and byte-order marks.
- A script with only comments or an `old` line is an empty patch. That's printed as `# no operations`,
  after any `old` line.

Checking:
- `--old` never adds or changes the `old` line.
- Saving without `--old` says that the copies weren't checked, or for a tied patch, that they were checked
  against the recorded size.
- "wrong old file" gives that file's size without commas, so that it can be typed into the `old` line.
- `show` prints the script of a patch that it refuses, and `edit` opens it.

Editing:
- `--old` is read once, before the editor opens. Every try is judged against what it was then.
- At "edit it again?", Enter means yes, and the end of the input means no.
- A script with no operations and a wrong `old` line is refused, with another try, and doesn't cancel.
- Only the latest refused script of an edit is kept. It's removed once a later try is saved, and stays if a
  later try cancels.
- If the editor exits with an error, as with vim's `:cq`, the edit is canceled. Anything that it saved
  is kept in a temporary file.
- If someone else changes the patch while it's in the editor, their version stays, and yours is kept
  in a temporary file.
- `edit` saves even a patch that hasn't changed. So given a link that leads out of the temporary folder,
  it opens the editor, and only then is refused.

Making a patch:
- Of several equally long runs, `diff` may copy any.
- `diff` takes NEW as a file's name, and not `-`. To pipe it in, name /dev/stdin.
