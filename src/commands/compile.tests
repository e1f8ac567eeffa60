// The simulated machine is in main.tests.
import codec
import sha256
import server/scenarios {
  CommandResult, check_all_or_nothing, read_file, read_file_bytes, run_command, write_file,
}

// These are small, so that copies often end near the end of the old file, on either side.
type Near = Int where 0 <= it <= 9
type Typed = copy(Near, Near) | insert(u8, Near) | comment

test "compile turns an unedited script into the same patch" with scenarios {
  with_tool(() => {
    write_file("script", shown)
    expect run_command("compile script --out q")
      == CommandResult { stdout: shown, stderr: unchecked }
    expect read_file_bytes("q") == read_file_bytes("p")
  })
}

test "compile ignores the offsets that were typed, and prints the true ones" with scenarios {
  with_tool(() => {
    typed = "copy 0 6 # offset 500\ninsert 6e6577 # offset -1\ncopy 9 6\n"
    expect run_command("compile - --old old --out q", input: typed)
      == CommandResult { stdout: shown, stderr: checked }
  })
}

test "compile takes a byte-order mark, bare CRs, hex numbers and an empty copy" with scenarios {
  with_tool(() => {
    typed = "\u{feff}copy 0 2 # offset 7\rcopy 0x2 04\rinsert 6E65\r\rinsert 77\r"
      + "copy 9 6\rcopy 15 0\r"
    script = """
      copy 0 2                        # offset 0
      copy 2 4                        # offset 2
      insert 6e 65                    # offset 6
      # a separate insert
      insert 77                       # offset 8
      copy 9 6                        # offset 9
      copy 15 0                       # offset 15

      """

    expect run_command("compile - --old old --out q", input: typed)
      == CommandResult { stdout: script, stderr: checked }
    expect run_command("build q --old old --out new") == CommandResult { stderr: checked }
    expect read_file("new") == "hello new world"
  })
}

test "compile takes numbers up to 2^56, and offsets go beyond that" with scenarios {
  with_tool(() => {
    typed = "copy 0 72057594037927936\ncopy 0x100000000000000 1\ninsert ff\n"
    script = """
      copy 0 72057594037927936        # offset 0
      copy 72057594037927936 1        # offset 72057594037927936
      insert ff                       # offset 72057594037927937

      """

    expect run_command("compile - --out q", input: typed)
      == CommandResult { stdout: script, stderr: unchecked }
  })
}

test "an insert's last line has 1 to 16 bytes, unless the insert is empty" with scenarios {
  with_tool(() => {
    from_20 = "20 21 22 23 24 25 26 27 28 29 2a 2b 2c 2d 2e 2f"
    from_40 = "40 41 42 43 44 45 46 47 48 49 4a 4b 4c 4d 4e 4f"
    from_50 = "50 51 52 53 54 55 56 57 58 59 5a 5b 5c 5d 5e 5f"
    typed = "{first_16}\ncopy 0 1\ninsert {from_20} 30\ncopy 1 1\n"
      + "insert {from_40} {from_50}\ncopy 2 1\ninsert\ncopy 3 1\n"
    script = """
      {first_16} # offset 0
      copy 0 1                        # offset 16
      insert {from_20} # offset 17
      insert 30                       # offset 33
      copy 1 1                        # offset 34
      insert {from_40} # offset 35
      insert {from_50} # offset 51
      copy 2 1                        # offset 67
      insert                          # offset 68
      copy 3 1                        # offset 68

      """

    expect run_command("compile - --out p", input: typed)
      == CommandResult { stdout: script, stderr: unchecked }
  })
}

test "uneven insert lines are saved as one insert, and laid out again" with scenarios {
  with_tool(() => {
    typed = "copy 0 6\r\ninsert 00 01 # offset 99\r\ninsert\r\n  insert 02\r\n"
      + "insert 030405060708090a0b0c0d0e0f101112 # the rest\r\ncopy 9 6\r\n"
    compiled = run_command("compile - --out p --old old", input: typed)
    expect compiled.exit_code == 0
    expect compiled.stdout == """
      copy 0 6                        # offset 0
      {first_16} # offset 6
      insert 10 11 12                 # offset 22
      copy 9 6                        # offset 25

      """
    expect compiled.stderr.contains(
      "a2b8eb65b0f93fffe03f4571726e59abb30b37fda74c61f09fd254fce36932d7"
    )
    expect read_file_bytes("p") == untied([:copy(0, 6), :insert(counting(19)), :copy(9, 6)])
  })
}

test "compile names a copy's own line, counting blanks and comments" with scenarios {
  with_tool(() => {
    expect run_command("compile - --old short --out p", input: "# a note\n\ninsert ff\ncopy 14 1\n")
      == CommandResult { exit_code: 1, stderr: past_short_file(4) }
    expect is_unchanged()
  })
}

test "compile names a misplaced old line before an earlier copy past the end" with scenarios {
  with_tool(() => {
    refused = run_command("compile - --old old --out p", input: "copy 16 0\n\n{old_line}")
    expect refused.exit_code == 1 and refused.stdout == ""
    expect refused.stderr.starts_with("handpatch: line 3:") and is_unchanged()
  })
}

test "compile refuses a blank script, but an empty patch comes back from its own" with scenarios {
  with_tool(() => {
    expect run_command("compile - --out p", input: each(blank_scripts)) == CommandResult {
      exit_code: 1,
      stderr: "handpatch: the script is blank. For an empty patch, write just a comment\n",
    }

    expect is_unchanged()

    write_file("empty", untied([]))
    expect run_command("compile - --out p", input: run_command("show empty").stdout).exit_code == 0
    expect read_file_bytes("p") == read_file_bytes("empty")
  })
}

test "compile replaces a patch by an empty one" with scenarios {
  with_tool(() => {
    expect run_command("compile - --out p", input: "# insert 68 69\n")
      == CommandResult { stdout: "# no operations\n", stderr: unchecked }
    expect read_file_bytes("p") == untied([])
  })
}

test "compile and build match a model" (lines: List<Typed>, typed_offset: Int) with scenarios {
  old_file = "hello old world".bytes
  var text = "# a heading\n", new_file = List<u8>(), comments = List<Text>(), bad_line: Int? = none
  var line_offset = 0
  for index, line in lines {
    previous = lines[..index].last_where(earlier => earlier is not :comment)
    is_joined = line is :insert(_, _) and lines.get(index - 1) is some(:insert(_, _))
    if line is not :comment and not is_joined {
      if line is :insert(_, _) and previous is some(:insert(_, _)) {
        comments.push(" a separate insert")
      }

      line_offset = new_file.size
      comments.push(" offset {line_offset}")
    }

    match line {
      :copy(start, length) => {
        text.add("copy {start} {length}")
        for at in start..start + length {
          if at < old_file.size {
            new_file.push(old_file[at])
          } else {
            bad_line = bad_line else (index + 2)
          }
        }
      }
      :insert(byte, count) => {
        text.add("insert {Int(byte).hex(2).repeat(count * 3)}")
        for _ in 0..count * 3 {
          if new_file.size == line_offset + 16 {
            line_offset = new_file.size
            comments.push(" offset {line_offset}")
          }

          new_file.push(byte)
        }
      }
      :comment => {}
    }

    text.add("# offset {typed_offset}\n")
  }

  with_tool(() => {
    compiled = run_command("compile - --old old --out q", input: text)
    if bad_line is some(line_number) {
      expect compiled.exit_code == 1 and read_file("q") is none
      expect compiled.stderr.starts_with("handpatch: line {line_number}: the copy reads past")
    } else {
      printed = compiled.stdout.lines().map(line => "{line.cut('#').1 else "missing"}")
      expect printed == if comments.is_empty() { [" no operations"] } else { comments }
      expect run_command("build q --old old --out new").exit_code == 0
      expect read_file_bytes("new") == new_file
      expect compiled.stderr.contains(" has {new_file.size.with_commas()} byte")
      expect compiled.stderr.ends_with("SHA-256 {codec.hex(sha256.sha256(new_file))}\n")
    }
  })
}

test "whatever fails, compile leaves the earlier patch or the whole new one" with scenarios {
  with_tool(() => check_all_or_nothing("compile - --out p", input: "copy 1 2\n"))
}
