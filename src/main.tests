// These tests run the real main on a simulated machine.
import server/scenarios { CommandResult, check_all_or_nothing, read_file, run_command, write_file }
import ./patch { Operation }

const operations: List<Operation> = [:copy(0, 6), :insert(['n', 'e', 'w']), :copy(9, 6)]

const shown = """
  copy 0 6                        # offset 0
  insert 6e 65 77                 # offset 6
  copy 9 6                        # offset 9

  """

// The digest is from sha256sum.
const checked = "handpatch: the new file has 15 bytes, SHA-256 347c1c7bf52182c9c5ebca13deb99877f375348e21ac60ac99363e92db520a73\n"

fn with_tool(scene: fn()) {
  scenarios.run(main, autostart: false, () => {
    write_file("old", "hello old world")
    write_file("short", "hello old worl")
    write_file("p", patch_file.encode(operations))
    scene()
  })
}

fn past_short_file(line_number: Int) -> Text {
  "handpatch: line {line_number}: the copy reads past the end of the old file, which has 14 bytes\n"
}

test "show prints the script, and checks it if there's an old file" with scenarios {
  with_tool(() => {
    expect run_command("show p") == CommandResult { stdout: shown }
    expect run_command("show p --old old") == CommandResult { stdout: shown, stderr: checked }
    expect run_command("show p --old short")
      == CommandResult { exit_code: 1, stdout: shown, stderr: past_short_file(3) }
  })
}

test "build saves the new file" with scenarios {
  with_tool(() => {
    expect run_command("build p --old old --out new") == CommandResult { stderr: checked }
    expect read_file("new") == "hello new world"
  })
}

test "build saves nothing if a copy reads past the end" with scenarios {
  with_tool(() => {
    expect run_command("build p --old short --out new")
      == CommandResult { exit_code: 1, stderr: past_short_file(3) }
    expect read_file("new") is none
  })
}

test "build doesn't overwrite its inputs" with scenarios {
  with_tool(() => {
    expect run_command("build p --old old --out {each("p", "./old")}")
      == CommandResult { exit_code: 2, stderr: "handpatch: --out would overwrite an input\n" }
  })
}

test "whatever fails, build saves the whole file or nothing" with scenarios {
  with_tool(() => check_all_or_nothing("build p --old old --out new"))
}

test "a file that's missing or isn't a patch is reported" with scenarios {
  with_tool(() => {
    expect run_command(each("show x", "build p --old x --out new"))
      == CommandResult { exit_code: 2, stderr: "handpatch: \"x\": no such file or folder\n" }
    expect run_command("show old")
      == CommandResult { exit_code: 1, stderr: "handpatch: this isn't a patch\n" }
  })
}
