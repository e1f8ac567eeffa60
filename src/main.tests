// Runs the real main on a simulated machine. This file has that machine, and the tests that span
// several commands. Each command's own tests are beside it in commands/.
import codec
import tasks
import server/scenarios {
  main_host, CommandResult, read_file, read_file_bytes, run_command, write_file,
}
import ./patch { Fingerprint, Operation, Patch }

// Patches and scripts

const operations: List<Operation> = [:copy(0, 6), :insert(['n', 'e', 'w']), :copy(9, 6)]

const shown = """
  copy 0 6                        # offset 0
  insert 6e 65 77                 # offset 6
  copy 9 6                        # offset 9

  """

// These digests are from sha256sum.
const old_hash = "eb5ed4014133e0bcaf1e8ac109840e68234c2bafbe1180ce1cc3e30cd59c68ec"
const short_hash = "46a7f5b8a08aa72a42e873a05b295fb8c3b05b960342b4ed8e2aef4c119750ab"
const old_line = "old 15 {old_hash}\n"

const first_16 = "insert 00 01 02 03 04 05 06 07 08 09 0a 0b 0c 0d 0e 0f"

// A Windows editor saves an empty file as a byte-order mark.
const blank_scripts: List<Text> = [
  "",
  "\n",
  " \n",
  "\u{feff}",
  "\u{feff}\r\n",
  "\u{a0}\u{200b}",
  "\u{feff} \u{a0}\r\n",
]

fn untied(listed: [Operation]) -> List<u8> { patch_file.encode(Patch { operations: copy listed }) }

fn tied(listed: [Operation]) -> List<u8> {
  patch_file.encode(Patch { tie: Fingerprint.of("hello old world"), operations: copy listed })
}

fn counting(size: Size) -> List<u8> { List.filled_by(size, i => u8(i)) }

// Messages

// The digest is from sha256sum.
const checked = "handpatch: the new file has 15 bytes, SHA-256 347c1c7bf52182c9c5ebca13deb99877f375348e21ac60ac99363e92db520a73\n"

const unchecked = "handpatch: the copies weren't checked, as there's no --old file\n"

const checked_by_size =
  "handpatch: the copies were checked against the recorded size, as there's no --old file\n"

const not_changed = "handpatch: nothing was changed. "
  + "An editor that's still open has to be told to wait, as with `code --wait`\n"

fn past_short_file(line_number: Int) -> Text {
  "handpatch: line {line_number}: the copy reads past the end of the old file, which has 14 bytes\n"
}

fn short_is_wrong(line_number: Int) -> Text {
  "handpatch: line {line_number}: wrong old file: its size is 14, and its SHA-256 is {short_hash}\n"
}

// The machine

// The disk starts with the patch p, its old file, and one that's a byte too short for it.
fn with_tool(scene: fn()) {
  scenarios.run(
    main,
    autostart: false,
    settings: ["EDITOR=fake", "TMPDIR=drafts"],
    other_programs: fake_editor,
    () => {
      main_host().edit_disk(disk => {
        disk.folders["seen"] = true
        disk.folders["drafts"] = true
      })

      write_file("old", "hello old world")
      write_file("short", "hello old worl")
      write_file("p", untied(operations))
      scene()
    },
  )
}

// Stands in for the shell that runs the user's editor. It copies the script that it's given to
// seen/N, where N counts its runs from 1. Then it saves saves/N in the script's place, if there is
// one, and exits with 1 if there's a file named quit. It takes a second, as a person would.
fn fake_editor(_program: Str) -> u8 {
  {
    file = file_to_edit()
    run_number = io.list_names("seen").size + 1
    io.save("seen/{run_number}", io.read(file), durable: false)
    _ = tasks.sleep(1s)
    if io.exists("saves/{run_number}") {
      io.save(file, io.read("saves/{run_number}"), durable: false)
    }

    if io.exists("quit") { 1 } else { 0 }
  } catch e {
    panic("the fake editor failed: {e}")
  }
}

// This is how std/user tells the shell which file to edit.
fn file_to_edit() -> Path {
  argument = Env.get("APP_FILE") else panic("the editor was given no file")
  "{argument}"
}

// Whether p is still the patch that the disk started with.
fn is_unchanged() -> Bool { read_file_bytes("p") == untied(operations) }

// Returns what's in each file that's left in the temporary folder.
fn drafts() -> List<Text> {
  main_host()
    .edit_disk(disk => disk.files.filter_map((path, bytes) => if path.starts_with("drafts/") {
      bytes.utf8_lossy()
    } else {
      none
    }))
}

// Command lines and files

test "a wrong command line exits with 2, and changes nothing" with scenarios {
  with_tool(() => {
    wrong = each(
      "",
      "mend p",
      "edit",
      "edit p --out q",
      "compile -",
      "build p --out q",
      "diff short --out q",
      "diff short --old old",
    )
    refused = run_command(wrong, input: "copy 1 2")
    expect refused.exit_code == 2 and refused.stdout == ""
    expect is_unchanged() and read_file("q") is none
  })
}

test "a file that's missing or isn't a patch is reported" with scenarios {
  with_tool(() => {
    expect run_command(each("show x", "build p --old x --out new"))
      == CommandResult { exit_code: 2, stderr: "handpatch: \"x\": no such file or folder\n" }
    expect run_command("show old")
      == CommandResult { exit_code: 1, stderr: "handpatch: this isn't a patch\n" }
  })
}

test "an old file that can't be read is never taken for no old file" with scenarios {
  with_tool(() => {
    write_file("saves/1", "copy 1 2")
    expect run_command("{each("edit p", "compile saves/1 --out p", "diff short --out p")} --old x")
      == CommandResult { exit_code: 2, stderr: "handpatch: \"x\": no such file or folder\n" }
    expect is_unchanged() and read_file("seen/1") is none
  })
}

test "no command overwrites its inputs" with scenarios {
  with_tool(() => {
    expect run_command("{each("build", "compile", "diff")} p --old old --out {each("p", "./old")}")
      == CommandResult { exit_code: 2, stderr: "handpatch: --out would overwrite an input\n" }
    expect is_unchanged() and read_file("old") == "hello old world"
  })
}

// Checking against the old file

test "of several copies that read past the end, every command names the first" with scenarios {
  with_tool(() => {
    write_file("p", untied([:copy(0, 14), :copy(15, 0), :copy(0, 99)]))
    write_file("script", run_command("show p").stdout)
    command = each("show p", "edit p", "build p --out new", "compile script --out new")
    refused = run_command("{command} --old short")
    expect refused.exit_code == 1 and refused.stderr.starts_with(past_short_file(2))
  })
}

test "a tied patch is shown, built and left unedited with its own old file" with scenarios {
  with_tool(() => {
    write_file("p", tied(operations))
    expect run_command("show p --old old")
      == CommandResult { stdout: old_line + shown, stderr: checked }
    expect run_command("edit p --old old").stderr == not_changed + checked
    expect read_file("seen/1") == old_line + shown + script_writer.help
    expect run_command("build p --old old --out new") == CommandResult { stderr: checked }
    expect read_file("new") == "hello new world"
  })
}

test "every command refuses a wrong old file, and saves nothing" with scenarios {
  with_tool(() => {
    write_file("p", tied(operations))
    write_file("script", "# for 1.0\n{old_line}copy 9 6\n")
    expect run_command("show p --old short")
      == CommandResult { exit_code: 1, stdout: old_line + shown, stderr: short_is_wrong(1) }
    expect run_command("build p --old short --out new")
      == CommandResult { exit_code: 1, stderr: short_is_wrong(1) }
    expect run_command("compile script --old short --out new")
      == CommandResult { exit_code: 1, stderr: short_is_wrong(2) }

    edited = run_command("edit p --old short")
    expect edited.exit_code == 1 and edited.stderr.starts_with(short_is_wrong(1))
    expect drafts() == [old_line + shown + script_writer.help]
    expect read_file("new") is none and read_file_bytes("p") == tied(operations)
  })
}

test "saving a tied patch with no old file says what was checked" with scenarios {
  with_tool(() => {
    typed = "# for 1.0\n\nold  0xf {old_hash.upper_ascii()} # offset 9\n"
      + "copy 0 6 # offset 70\ninsert 6e6577\ncopy 9 6\n"
    expect run_command("compile - --out p", input: typed)
      == CommandResult { stdout: old_line + shown, stderr: checked_by_size }
    expect run_command("show p") == CommandResult { stdout: old_line + shown }

    write_file("p", untied([]))
    write_file("saves/1", old_line)
    expect run_command("edit p") == CommandResult {
      stdout: old_line + "# no operations\n",
      stderr: "handpatch: the patch is saved\n" + checked_by_size,
    }
  })
}

test "with no old file, every command refuses a copy past the recorded size" with scenarios {
  with_tool(() => {
    message = "the copy reads past the end of the old file, which has 15 bytes\n"
    expect run_command("compile - --out q", input: old_line + "copy 0 15\n# widened\ncopy 9 7\n")
      == CommandResult { exit_code: 1, stderr: "handpatch: line 4: {message}" }
    expect read_file("q") is none

    write_file("p", tied([:copy(9, 7)]))
    script = old_line + "copy 9 7                        # offset 0\n"
    expect run_command("show p")
      == CommandResult { exit_code: 1, stdout: script, stderr: "handpatch: line 2: {message}" }

    edited = run_command("edit p")
    expect edited.exit_code == 1 and edited.stderr.starts_with("handpatch: line 2: {message}")
    expect drafts() == [script + script_writer.help]
  })
}

// Inserts, and the lines that they take

test "two inserts in a row are kept apart, and the line between them counts" with scenarios {
  with_tool(() => {
    file = untied([:insert([0x0a]), :insert([]), :insert([0x0b]), :copy(9, 6)])
    script = """
      insert 0a                       # offset 0
      # a separate insert
      insert                          # offset 1
      # a separate insert
      insert 0b                       # offset 1
      copy 9 6                        # offset 2

      """

    write_file("p", file)
    expect run_command("show p --old short")
      == CommandResult { exit_code: 1, stdout: script, stderr: past_short_file(6) }
    expect run_command("build p --old short --out new").stderr == past_short_file(6)
    expect run_command("edit p").stderr == not_changed + unchecked
    expect run_command("compile - --out q", input: script).stdout == script
    expect read_file_bytes("p") == file and read_file_bytes("q") == file
  })
}

test "a long insert is typed on one line, and printed and opened on several" with scenarios {
  with_tool(() => {
    script = """
      copy 0 6                        # offset 0
      {first_16} # offset 6
      insert 10 11 12 13 14 15 16 17 18 19 1a 1b 1c 1d 1e 1f # offset 22
      insert 20 21 22 23 24 25 26 27  # offset 38
      copy 9 6                        # offset 46

      """

    typed = "copy 0 6\ninsert {codec.hex(counting(40))}\ncopy 9 6\n"
    compiled = run_command("compile - --out p --old old", input: typed)
    expect compiled.exit_code == 0 and compiled.stdout == script
    expect compiled.stderr.contains(
      "7a2afec765d0aa54b1fb72051955c8d9bd717e1806ac838762520a6ba33b7bea"
    )

    expect run_command("edit p")
      == CommandResult { stdout: script, stderr: not_changed + unchecked }
    expect read_file("seen/1") == script + script_writer.help
    expect read_file_bytes("p") == untied([:copy(0, 6), :insert(counting(40)), :copy(9, 6)])
  })
}

test "half a byte is refused on its own line, and reopens as it was typed" with scenarios {
  with_tool(() => {
    typed = "copy 0 6\n{first_16} 10 11\ninsert 10 1\ninsert 1 12\n"
    refused = run_command("compile - --out p", input: typed)
    expect refused.exit_code == 1 and refused.stdout == "" and refused.stderr.contains("line 3:")

    write_file("saves/1", typed)
    expect run_command("edit p", input: "y\nn\n").stderr.starts_with("handpatch: line 3:")
    expect read_file("seen/2") == typed and is_unchanged()
  })
}

test "a refusal for a patch file counts every line of a long insert" with scenarios {
  with_tool(() => {
    write_file("p", "HPATCH1\n\u{2}I$The quick brown fox jumps over a dogC\t\u{7}")
    refused = run_command("show p --old old")
    expect refused.exit_code == 1 and refused.stderr.contains("line 4:")
    expect refused.stdout == """
      insert 54 68 65 20 71 75 69 63 6b 20 62 72 6f 77 6e 20 # offset 0
      insert 66 6f 78 20 6a 75 6d 70 73 20 6f 76 65 72 20 61 # offset 16
      insert 20 64 6f 67              # offset 32
      copy 9 7                        # offset 36

      """

    typed = "insert {codec.hex(counting(33))}\ncopy 0 16\n"
    expect run_command("compile - --out p", input: typed).stdout == """
      {first_16} # offset 0
      insert 10 11 12 13 14 15 16 17 18 19 1a 1b 1c 1d 1e 1f # offset 16
      insert 20                       # offset 32
      copy 0 16                       # offset 33

      """
    expect run_command("build p --old old --out new")
      == CommandResult { exit_code: 1, stderr: refused.stderr }

    write_file("p", tied([:insert(counting(33)), :copy(0, 16)]))
    expect run_command(each("show p", "edit p")).stderr.starts_with("handpatch: line 5:")
  })
}
