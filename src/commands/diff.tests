// The simulated machine is in main.tests.
import server/scenarios {
  CommandResult, check_all_or_nothing, read_file, read_file_bytes, run_command, write_file,
}
import ../runs { letters }

const version_1 = "version=1.0.3;log=off"
const version_1_hash = "01e26c106d4c43c6ca025efb03d0670df2d888b882d53f858192721dad77e0fa"

test "diff saves a patch that builds the new file, and only from the old one" with scenarios {
  with_tool(() => {
    write_file("old", "version=1.0.3;port=80;mode=a;log=off\n")
    write_file("new", "version=2.0.3;por_=80;mod_=a;log=off\n")
    write_file("other", "version=1.0.3;port=80;mode=a;log=all\n")
    script = """
      old 37 c8ec3c23073b28fae7cde7aa700701c4847585dc8dee9234737bf206339dbf1f
      copy 0 8                        # offset 0
      insert 32                       # offset 8
      copy 9 8                        # offset 9
      insert 5f 3d 38 30 3b 6d 6f 64 5f # offset 17
      copy 26 11                      # offset 26

      """

    report = "handpatch: the new file has 37 bytes, SHA-256 "
      + "9ee8af5bab7f6731f5eecca040cfb2eaa6bbc95899d1df46bdd0fe0f48b715ef\n"
    expect run_command("diff new --old old --out p")
      == CommandResult { stdout: script, stderr: report }

    refusal = "handpatch: line 1: wrong old file: its size is 37, and its SHA-256 is "
      + "6eb36714800464ba3f26de9a56a84075b03d4e2f9453e46758753e59487cb442\n"
    expect run_command("build p --old other --out built")
      == CommandResult { exit_code: 1, stderr: refusal }
    expect run_command("show p --old other")
      == CommandResult { exit_code: 1, stdout: script, stderr: refusal }
    expect read_file("built") is none

    expect run_command("build p --old old --out built") == CommandResult { stderr: report }
    expect read_file("built") == read_file("new")
    expect run_command("compile - --out q", input: script).exit_code == 0
    expect read_file_bytes("q") == read_file_bytes("p")
  })
}

test "diff of an empty new file is an empty patch that's still tied" with scenarios {
  with_tool(() => {
    write_file("new", "")
    expect run_command("diff new --old old --out p").stdout == old_line + "# no operations\n"
    expect read_file_bytes("p") == tied([])
  })
}

test "diff takes one ordinary file as both inputs" with scenarios {
  with_tool(() => {
    write_file("old", version_1)
    made = run_command("diff old --old old --out p")
    expect made.exit_code == 0 and made.stderr.contains(version_1_hash)
    expect made.stdout == "old 21 {version_1_hash}\ncopy 0 21                       # offset 0\n"
  })
}

test "diff saves a long insert whole, and prints it on several lines" with scenarios {
  with_tool(() => {
    write_file("old", version_1)
    write_file("new", "version=1.0.3;log=off;server=updates.example")
    made = run_command("diff new --old old --out p")
    expect made.exit_code == 0
    expect made.stdout == """
      old 21 {version_1_hash}
      copy 0 21                       # offset 0
      insert 3b 73 65 72 76 65 72 3d 75 70 64 61 74 65 73 2e # offset 21
      insert 65 78 61 6d 70 6c 65     # offset 37

      """
    expect made.stderr.contains("079297eefe65ad1cbba93b6a37996470bf3a00ca0901fa4f009286922f6aa206")
    expect patch_file.decode(read_file_bytes("p") else []).operations
      == [:copy(0, 21), :insert(copy ";server=updates.example".bytes)]
  })
}

test "diff prints an insert of 32 bytes as two full lines" with scenarios {
  with_tool(() => {
    capitals = "ABCDEFGHIJKLMNOPQRSTUVWXYZ6789+"
    write_file("old", "{capitals}/{letters}-{letters}tail:x:in step.")
    write_file("new", "!{letters}tail:y:in step.{capitals}?{capitals}/")
    expect run_command("diff new --old old --out p").stdout == """
      old 112 5e104664491f7fe9f220b2e8effcda464b06e8ae83c688b0e1c8673843831691
      insert 21                       # offset 0
      copy 65 37                      # offset 1
      insert 79                       # offset 38
      copy 103 9                      # offset 39
      insert 41 42 43 44 45 46 47 48 49 4a 4b 4c 4d 4e 4f 50 # offset 48
      insert 51 52 53 54 55 56 57 58 59 5a 36 37 38 39 2b 3f # offset 64
      copy 0 32                       # offset 80

      """
  })
}

test "diff never takes a new file that can't be read for an empty one" with scenarios {
  with_tool(() => {
    expect run_command("diff x --old old --out p")
      == CommandResult { exit_code: 2, stderr: "handpatch: \"x\": no such file or folder\n" }
    expect is_unchanged()
  })
}

test "whatever fails, diff leaves the earlier patch or the whole new one" with scenarios {
  with_tool(() => check_all_or_nothing("diff short --old old --out p"))
}
