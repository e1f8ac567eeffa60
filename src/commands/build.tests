// The simulated machine is in main.tests.
import server/scenarios { CommandResult, check_all_or_nothing, read_file, run_command }

test "build saves the new file" with scenarios {
  with_tool(() => {
    expect run_command("build p --old old --out new") == CommandResult { stderr: checked }
    expect read_file("new") == "hello new world"
  })
}

test "build saves nothing if a copy reads past the end" with scenarios {
  with_tool(() => {
    expect run_command("build p --old short --out new")
      == CommandResult { exit_code: 1, stderr: past_short_file(3) }
    expect read_file("new") is none
  })
}

test "whatever fails, build saves the whole file or nothing" with scenarios {
  with_tool(() => check_all_or_nothing("build p --old old --out new"))
}
