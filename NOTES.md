# Notes

## Open questions
- **Where does a first patch come from?** The format is the program's own, and SPEC.md asks for no
  way to compare two files. So a first patch is written as a script, or by another tool.
- **Should a patch name the old file that it's for?** SPEC.md says that a patch is a list of
  operations, so it holds no checksum. A wrong old file is noticed only if it's too short.

## Rules that must always hold
1. If I turn a patch into a script and back, I get the same patch, byte for byte.
2. So a script that I haven't edited builds exactly the new file that the patch built.
3. Each line's offset is the sum of the lengths of the operations before it, which is where its
   bytes land in the new file.
4. Whatever I type as an offset makes no difference.
5. A copy that reads past the end of the old file is refused, and I'm told its line's number.
6. A refused, canceled or interrupted edit leaves my patch as it was.
7. If the script that I saved can't be used, I don't lose what I typed.
