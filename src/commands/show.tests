// The simulated machine is in main.tests.
import server/scenarios { CommandResult, run_command, write_file }

test "show prints the script, and checks it if there's an old file" with scenarios {
  with_tool(() => {
    expect run_command("show p") == CommandResult { stdout: shown }
    expect run_command("show p --old old") == CommandResult { stdout: shown, stderr: checked }
    expect run_command("show p --old short")
      == CommandResult { exit_code: 1, stdout: shown, stderr: past_short_file(3) }
  })
}

test "show keeps an empty insert apart from the one before, and checks the patch" with scenarios {
  with_tool(() => {
    write_file("p", "HPATCH1\n\u{3}I\u{2}hiI\0C\t\u{6}")
    printed = run_command("show p --old old")
    expect printed.exit_code == 0 and printed.stdout == """
      insert 68 69                    # offset 0
      # a separate insert
      insert                          # offset 2
      copy 9 6                        # offset 2

      """
    expect printed.stderr.contains(
      "c1a6857fc371e1eca52bdb3f4eb6982f6e9cc92e634365b64c1d162501764388"
    )
  })
}

test "show refuses a patch with a byte after its last operation" with scenarios {
  with_tool(() => {
    write_file("p", "HPATCH1\n\u{1}I\u{2}hi\n")
    expect run_command("show p")
      == CommandResult { exit_code: 1, stderr: "handpatch: the patch is damaged\n" }
  })
}
