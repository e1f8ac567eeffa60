// The simulated machine is in main.tests.
import server/scenarios { CommandResult, run_command }

test "show prints the script, and checks it if there's an old file" with scenarios {
  with_tool(() => {
    expect run_command("show p") == CommandResult { stdout: shown }
    expect run_command("show p --old old") == CommandResult { stdout: shown, stderr: checked }
    expect run_command("show p --old short")
      == CommandResult { exit_code: 1, stdout: shown, stderr: past_short_file(3) }
  })
}
