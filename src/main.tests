// These tests run the real main on a simulated machine.
import server/scenarios {
  CommandResult, check_all_or_nothing, read_file, read_file_bytes, run_command, write_file,
}
import ./patch { Operation }

const operations: List<Operation> = [:copy(0, 6), :insert(['n', 'e', 'w']), :copy(9, 6)]

const shown = """
  copy 0 6                        # offset 0
  insert 6e 65 77                 # offset 6
  copy 9 6                        # offset 9

  """

// The digest is from sha256sum.
const checked = "handpatch: the new file has 15 bytes, SHA-256 347c1c7bf52182c9c5ebca13deb99877f375348e21ac60ac99363e92db520a73\n"

const unchecked = "handpatch: the copies weren't checked, as there's no --old file\n"

fn with_tool(scene: fn()) {
  scenarios.run(main, autostart: false, () => {
    write_file("old", "hello old world")
    write_file("short", "hello old worl")
    write_file("p", patch_file.encode(operations))
    scene()
  })
}

fn past_short_file(line_number: Int) -> Text {
  "handpatch: line {line_number}: the copy reads past the end of the old file, which has 14 bytes\n"
}

test "show prints the script, and checks it if there's an old file" with scenarios {
  with_tool(() => {
    expect run_command("show p") == CommandResult { stdout: shown }
    expect run_command("show p --old old") == CommandResult { stdout: shown, stderr: checked }
    expect run_command("show p --old short")
      == CommandResult { exit_code: 1, stdout: shown, stderr: past_short_file(3) }
  })
}

test "build saves the new file" with scenarios {
  with_tool(() => {
    expect run_command("build p --old old --out new") == CommandResult { stderr: checked }
    expect read_file("new") == "hello new world"
  })
}

test "build saves nothing if a copy reads past the end" with scenarios {
  with_tool(() => {
    expect run_command("build p --old short --out new")
      == CommandResult { exit_code: 1, stderr: past_short_file(3) }
    expect read_file("new") is none
  })
}

test "no command overwrites its inputs" with scenarios {
  with_tool(() => {
    expect run_command("{each("build", "compile")} p --old old --out {each("p", "./old")}")
      == CommandResult { exit_code: 2, stderr: "handpatch: --out would overwrite an input\n" }
  })
}

test "whatever fails, build saves the whole file or nothing" with scenarios {
  with_tool(() => check_all_or_nothing("build p --old old --out new"))
}

test "a file that's missing or isn't a patch is reported" with scenarios {
  with_tool(() => {
    expect run_command(each("show x", "build p --old x --out new"))
      == CommandResult { exit_code: 2, stderr: "handpatch: \"x\": no such file or folder\n" }
    expect run_command("show old")
      == CommandResult { exit_code: 1, stderr: "handpatch: this isn't a patch\n" }
  })
}

test "compile turns an unedited script into the same patch" with scenarios {
  with_tool(() => {
    write_file("script", shown)
    expect run_command("compile script --out q")
      == CommandResult { stdout: shown, stderr: unchecked }
    expect read_file_bytes("q") == read_file_bytes("p")
  })
}

test "compile ignores the offsets that were typed, and prints the true ones" with scenarios {
  with_tool(() => {
    typed = "copy 0 6 # offset 500\ninsert 6e6577 # offset -1\ncopy 9 6\n"
    expect run_command("compile - --old old --out q", input: typed)
      == CommandResult { stdout: shown, stderr: checked }
  })
}

test "compile names a copy's own line, counting blanks and comments" with scenarios {
  with_tool(() => {
    expect run_command("compile - --old short --out p", input: "# a note\n\ninsert ff\ncopy 14 1\n")
      == CommandResult { exit_code: 1, stderr: past_short_file(4) }
    expect read_file_bytes("p") == patch_file.encode(operations)
  })
}

test "whatever fails, compile leaves the earlier patch or the whole new one" with scenarios {
  with_tool(() => check_all_or_nothing("compile - --out p", input: "copy 1 2\n"))
}

// These are small, so that copies often end near the end of the old file, on either side.
type Near = Int where 0 <= it <= 9
type Typed = copy(Near, Near) | insert(u8) | comment

test "compile and build match a model" (lines: List<Typed>, typed_offset: Int) with scenarios {
  old_file = "hello old world".bytes
  var text = "", new_file = List<u8>(), comments = List<Text>(), bad_line: Int? = none
  for index, line in lines {
    if line is not :comment { comments.push(" offset {new_file.size}") }
    match line {
      :copy(start, length) => {
        text.add("copy {start} {length}")
        for at in start..start + length {
          if at < old_file.size {
            new_file.push(old_file[at])
          } else {
            bad_line = bad_line else (index + 1)
          }
        }
      }
      :insert(byte) => {
        text.add("insert {Int(byte).hex(2)}")
        new_file.push(byte)
      }
      :comment => {}
    }

    text.add("# offset {typed_offset}\n")
  }

  with_tool(() => {
    compiled = run_command("compile - --old old --out q", input: text)
    if bad_line is some(line_number) {
      expect compiled.exit_code == 1 and read_file("q") is none
      expect compiled.stderr.starts_with("handpatch: line {line_number}: the copy reads past")
    } else {
      expect compiled.stdout.lines().map(line => "{line.cut('#').1 else "missing"}") == comments
      expect run_command("build q --old old --out new").exit_code == 0
      expect read_file_bytes("new") == new_file
    }
  })
}
