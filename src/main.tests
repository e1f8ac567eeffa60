// These tests run the real main on a simulated machine.
import codec
import sha256
import tasks
import server/scenarios {
  main_host, CommandResult, check_all_or_nothing, read_file, read_file_bytes, run_command,
  write_file,
}
import ./patch { Fingerprint, Operation, Patch }

const operations: List<Operation> = [:copy(0, 6), :insert(['n', 'e', 'w']), :copy(9, 6)]

const shown = """
  copy 0 6                        # offset 0
  insert 6e 65 77                 # offset 6
  copy 9 6                        # offset 9

  """

// The digest is from sha256sum.
const checked = "handpatch: the new file has 15 bytes, SHA-256 347c1c7bf52182c9c5ebca13deb99877f375348e21ac60ac99363e92db520a73\n"

const unchecked = "handpatch: the copies weren't checked, as there's no --old file\n"

const not_changed = "handpatch: nothing was changed. "
  + "An editor that's still open has to be told to wait, as with `code --wait`\n"

// A Windows editor saves an empty file as a byte-order mark.
const blank_scripts: List<Text> = ["", "\n", " \n", "\u{feff}", "\u{feff}\r\n", "\u{a0}\u{200b}"]

fn untied(listed: [Operation]) -> List<u8> { patch_file.encode(Patch { operations: copy listed }) }

// This is how std/user tells the shell which file to edit.
fn file_to_edit() -> Path {
  argument = Env.get("APP_FILE") else panic("the editor was given no file")
  "{argument}"
}

// Stands in for the shell that runs the user's editor. It copies the script that it's given to
// seen/N, where N counts its runs from 1. Then it saves saves/N in the script's place, if there is
// one, and exits with 1 if there's a file named quit. It takes a second, as a person would.
fn fake_editor(_program: Str) -> u8 {
  {
    file = file_to_edit()
    run_number = io.list_names("seen").size + 1
    io.save("seen/{run_number}", io.read(file), durable: false)
    _ = tasks.sleep(1s)
    if io.exists("saves/{run_number}") {
      io.save(file, io.read("saves/{run_number}"), durable: false)
    }

    if io.exists("quit") { 1 } else { 0 }
  } catch e {
    panic("the fake editor failed: {e}")
  }
}

fn with_tool(scene: fn()) {
  scenarios.run(
    main,
    autostart: false,
    settings: ["EDITOR=fake", "TMPDIR=drafts"],
    other_programs: fake_editor,
    () => {
      main_host().edit_disk(disk => {
        disk.folders["seen"] = true
        disk.folders["drafts"] = true
      })

      write_file("old", "hello old world")
      write_file("short", "hello old worl")
      write_file("p", untied(operations))
      scene()
    },
  )
}

fn past_short_file(line_number: Int) -> Text {
  "handpatch: line {line_number}: the copy reads past the end of the old file, which has 14 bytes\n"
}

test "show prints the script, and checks it if there's an old file" with scenarios {
  with_tool(() => {
    expect run_command("show p") == CommandResult { stdout: shown }
    expect run_command("show p --old old") == CommandResult { stdout: shown, stderr: checked }
    expect run_command("show p --old short")
      == CommandResult { exit_code: 1, stdout: shown, stderr: past_short_file(3) }
  })
}

test "build saves the new file" with scenarios {
  with_tool(() => {
    expect run_command("build p --old old --out new") == CommandResult { stderr: checked }
    expect read_file("new") == "hello new world"
  })
}

test "build saves nothing if a copy reads past the end" with scenarios {
  with_tool(() => {
    expect run_command("build p --old short --out new")
      == CommandResult { exit_code: 1, stderr: past_short_file(3) }
    expect read_file("new") is none
  })
}

test "of several copies that read past the end, every command names the first" with scenarios {
  with_tool(() => {
    write_file("p", untied([:copy(0, 14), :copy(15, 0), :copy(0, 99)]))
    write_file("script", run_command("show p").stdout)
    command = each("show p", "edit p", "build p --out new", "compile script --out new")
    refused = run_command("{command} --old short")
    expect refused.exit_code == 1 and refused.stderr.starts_with(past_short_file(2))
  })
}

test "no command overwrites its inputs" with scenarios {
  with_tool(() => {
    expect run_command("{each("build", "compile", "diff")} p --old old --out {each("p", "./old")}")
      == CommandResult { exit_code: 2, stderr: "handpatch: --out would overwrite an input\n" }
  })
}

test "whatever fails, build saves the whole file or nothing" with scenarios {
  with_tool(() => check_all_or_nothing("build p --old old --out new"))
}

test "a file that's missing or isn't a patch is reported" with scenarios {
  with_tool(() => {
    expect run_command(each("show x", "build p --old x --out new"))
      == CommandResult { exit_code: 2, stderr: "handpatch: \"x\": no such file or folder\n" }
    expect run_command("show old")
      == CommandResult { exit_code: 1, stderr: "handpatch: this isn't a patch\n" }
  })
}

test "a wrong command line exits with 2, and changes nothing" with scenarios {
  with_tool(() => {
    wrong = each(
      "",
      "mend p",
      "edit",
      "edit p --out q",
      "compile -",
      "build p --out q",
      "diff short --out q",
      "diff short --old old",
    )
    refused = run_command(wrong, input: "copy 1 2")
    expect refused.exit_code == 2 and refused.stdout == ""
    expect is_unchanged() and read_file("q") is none
  })
}

test "an old file that can't be read is never taken for no old file" with scenarios {
  with_tool(() => {
    write_file("saves/1", "copy 1 2")
    expect run_command("{each("edit p", "compile saves/1 --out p", "diff short --out p")} --old x")
      == CommandResult { exit_code: 2, stderr: "handpatch: \"x\": no such file or folder\n" }
    expect is_unchanged() and read_file("seen/1") is none
  })
}

test "compile turns an unedited script into the same patch" with scenarios {
  with_tool(() => {
    write_file("script", shown)
    expect run_command("compile script --out q")
      == CommandResult { stdout: shown, stderr: unchecked }
    expect read_file_bytes("q") == read_file_bytes("p")
  })
}

test "compile ignores the offsets that were typed, and prints the true ones" with scenarios {
  with_tool(() => {
    typed = "copy 0 6 # offset 500\ninsert 6e6577 # offset -1\ncopy 9 6\n"
    expect run_command("compile - --old old --out q", input: typed)
      == CommandResult { stdout: shown, stderr: checked }
  })
}

test "compile names a copy's own line, counting blanks and comments" with scenarios {
  with_tool(() => {
    expect run_command("compile - --old short --out p", input: "# a note\n\ninsert ff\ncopy 14 1\n")
      == CommandResult { exit_code: 1, stderr: past_short_file(4) }
    expect is_unchanged()
  })
}

test "compile refuses a blank script, but an empty patch comes back from its own" with scenarios {
  with_tool(() => {
    expect run_command("compile - --out p", input: each(blank_scripts)) == CommandResult {
      exit_code: 1,
      stderr: "handpatch: the script is blank. For an empty patch, write just a comment\n",
    }

    expect is_unchanged()

    write_file("empty", untied([]))
    expect run_command("compile - --out p", input: run_command("show empty").stdout).exit_code == 0
    expect read_file_bytes("p") == read_file_bytes("empty")
  })
}

test "whatever fails, compile leaves the earlier patch or the whole new one" with scenarios {
  with_tool(() => check_all_or_nothing("compile - --out p", input: "copy 1 2\n"))
}

// These are small, so that copies often end near the end of the old file, on either side.
type Near = Int where 0 <= it <= 9
type Typed = copy(Near, Near) | insert(u8, Near) | comment

test "compile and build match a model" (lines: List<Typed>, typed_offset: Int) with scenarios {
  old_file = "hello old world".bytes
  var text = "# a heading\n", new_file = List<u8>(), comments = List<Text>(), bad_line: Int? = none
  var line_offset = 0
  for index, line in lines {
    previous = lines[..index].last_where(earlier => earlier is not :comment)
    is_joined = line is :insert(_, _) and lines.get(index - 1) is some(:insert(_, _))
    if line is not :comment and not is_joined {
      if line is :insert(_, _) and previous is some(:insert(_, _)) {
        comments.push(" a separate insert")
      }

      line_offset = new_file.size
      comments.push(" offset {line_offset}")
    }

    match line {
      :copy(start, length) => {
        text.add("copy {start} {length}")
        for at in start..start + length {
          if at < old_file.size {
            new_file.push(old_file[at])
          } else {
            bad_line = bad_line else (index + 2)
          }
        }
      }
      :insert(byte, count) => {
        text.add("insert {Int(byte).hex(2).repeat(count * 3)}")
        for _ in 0..count * 3 {
          if new_file.size == line_offset + 16 {
            line_offset = new_file.size
            comments.push(" offset {line_offset}")
          }

          new_file.push(byte)
        }
      }
      :comment => {}
    }

    text.add("# offset {typed_offset}\n")
  }

  with_tool(() => {
    compiled = run_command("compile - --old old --out q", input: text)
    if bad_line is some(line_number) {
      expect compiled.exit_code == 1 and read_file("q") is none
      expect compiled.stderr.starts_with("handpatch: line {line_number}: the copy reads past")
    } else {
      printed = compiled.stdout.lines().map(line => "{line.cut('#').1 else "missing"}")
      expect printed == if comments.is_empty() { [" no operations"] } else { comments }
      expect run_command("build q --old old --out new").exit_code == 0
      expect read_file_bytes("new") == new_file
      expect compiled.stderr.contains(" has {new_file.size.with_commas()} byte")
      expect compiled.stderr.ends_with("SHA-256 {codec.hex(sha256.sha256(new_file))}\n")
    }
  })
}

fn is_unchanged() -> Bool { read_file_bytes("p") == untied(operations) }

// Returns what's in each file that's left in the temporary folder.
fn drafts() -> List<Text> {
  main_host()
    .edit_disk(disk => disk.files.filter_map((path, bytes) => if path.starts_with("drafts/") {
      bytes.utf8_lossy()
    } else {
      none
    }))
}

// These digests are from sha256sum.
const old_hash = "eb5ed4014133e0bcaf1e8ac109840e68234c2bafbe1180ce1cc3e30cd59c68ec"
const short_hash = "46a7f5b8a08aa72a42e873a05b295fb8c3b05b960342b4ed8e2aef4c119750ab"
const old_line = "old 15 {old_hash}\n"

fn tied(listed: [Operation]) -> List<u8> {
  patch_file.encode(Patch { tie: Fingerprint.of("hello old world"), operations: copy listed })
}

fn short_is_wrong(line_number: Int) -> Text {
  "handpatch: line {line_number}: wrong old file: its size is 14, and its SHA-256 is {short_hash}\n"
}

test "a tied patch is shown, built and left unedited with its own old file" with scenarios {
  with_tool(() => {
    write_file("p", tied(operations))
    expect run_command("show p --old old")
      == CommandResult { stdout: old_line + shown, stderr: checked }
    expect run_command("edit p --old old").stderr == not_changed + checked
    expect read_file("seen/1") == old_line + shown + script_writer.help
    expect run_command("build p --old old --out new") == CommandResult { stderr: checked }
    expect read_file("new") == "hello new world"
  })
}

test "every command refuses a wrong old file, and saves nothing" with scenarios {
  with_tool(() => {
    write_file("p", tied(operations))
    write_file("script", "# for 1.0\n{old_line}copy 9 6\n")
    expect run_command("show p --old short")
      == CommandResult { exit_code: 1, stdout: old_line + shown, stderr: short_is_wrong(1) }
    expect run_command("build p --old short --out new")
      == CommandResult { exit_code: 1, stderr: short_is_wrong(1) }
    expect run_command("compile script --old short --out new")
      == CommandResult { exit_code: 1, stderr: short_is_wrong(2) }

    edited = run_command("edit p --old short")
    expect edited.exit_code == 1 and edited.stderr.starts_with(short_is_wrong(1))
    expect drafts() == [old_line + shown + script_writer.help]
    expect read_file("new") is none and read_file_bytes("p") == tied(operations)
  })
}

const checked_by_size =
  "handpatch: the copies were checked against the recorded size, as there's no --old file\n"

test "saving a tied patch with no old file says what was checked" with scenarios {
  with_tool(() => {
    typed = "# for 1.0\n\nold  0xf {old_hash.upper_ascii()} # offset 9\n"
      + "copy 0 6 # offset 70\ninsert 6e6577\ncopy 9 6\n"
    expect run_command("compile - --out p", input: typed)
      == CommandResult { stdout: old_line + shown, stderr: checked_by_size }
    expect run_command("show p") == CommandResult { stdout: old_line + shown }

    write_file("p", untied([]))
    write_file("saves/1", old_line)
    expect run_command("edit p") == CommandResult {
      stdout: old_line + "# no operations\n",
      stderr: "handpatch: the patch is saved\n" + checked_by_size,
    }
  })
}

test "with no old file, every command refuses a copy past the recorded size" with scenarios {
  with_tool(() => {
    message = "the copy reads past the end of the old file, which has 15 bytes\n"
    expect run_command("compile - --out q", input: old_line + "copy 0 15\n# widened\ncopy 9 7\n")
      == CommandResult { exit_code: 1, stderr: "handpatch: line 4: {message}" }
    expect read_file("q") is none

    write_file("p", tied([:copy(9, 7)]))
    script = old_line + "copy 9 7                        # offset 0\n"
    expect run_command("show p")
      == CommandResult { exit_code: 1, stdout: script, stderr: "handpatch: line 2: {message}" }

    edited = run_command("edit p")
    expect edited.exit_code == 1 and edited.stderr.starts_with("handpatch: line 2: {message}")
    expect drafts() == [script + script_writer.help]
  })
}

test "diff saves a patch that builds the new file, and only from the old one" with scenarios {
  with_tool(() => {
    write_file("old", "version=1.0.3;port=80;mode=a;log=off\n")
    write_file("new", "version=2.0.3;por_=80;mod_=a;log=off\n")
    write_file("other", "version=1.0.3;port=80;mode=a;log=all\n")
    script = """
      old 37 c8ec3c23073b28fae7cde7aa700701c4847585dc8dee9234737bf206339dbf1f
      copy 0 8                        # offset 0
      insert 32                       # offset 8
      copy 9 8                        # offset 9
      insert 5f 3d 38 30 3b 6d 6f 64 5f # offset 17
      copy 26 11                      # offset 26

      """

    report = "handpatch: the new file has 37 bytes, SHA-256 "
      + "9ee8af5bab7f6731f5eecca040cfb2eaa6bbc95899d1df46bdd0fe0f48b715ef\n"
    expect run_command("diff new --old old --out p")
      == CommandResult { stdout: script, stderr: report }

    refusal = "handpatch: line 1: wrong old file: its size is 37, and its SHA-256 is "
      + "6eb36714800464ba3f26de9a56a84075b03d4e2f9453e46758753e59487cb442\n"
    expect run_command("build p --old other --out built")
      == CommandResult { exit_code: 1, stderr: refusal }
    expect run_command("show p --old other")
      == CommandResult { exit_code: 1, stdout: script, stderr: refusal }
    expect read_file("built") is none

    expect run_command("build p --old old --out built") == CommandResult { stderr: report }
    expect read_file("built") == read_file("new")
    expect run_command("compile - --out q", input: script).exit_code == 0
    expect read_file_bytes("q") == read_file_bytes("p")
  })
}

test "diff of an empty new file is an empty patch that's still tied" with scenarios {
  with_tool(() => {
    write_file("new", "")
    expect run_command("diff new --old old --out p").stdout == old_line + "# no operations\n"
    expect read_file_bytes("p") == tied([])
  })
}

test "diff never takes a new file that can't be read for an empty one" with scenarios {
  with_tool(() => {
    expect run_command("diff x --old old --out p")
      == CommandResult { exit_code: 2, stderr: "handpatch: \"x\": no such file or folder\n" }
    expect is_unchanged()
  })
}

test "whatever fails, diff leaves the earlier patch or the whole new one" with scenarios {
  with_tool(() => check_all_or_nothing("diff short --old old --out p"))
}

test "two inserts in a row are kept apart, and the line between them counts" with scenarios {
  with_tool(() => {
    file = untied([:insert([0x0a]), :insert([]), :insert([0x0b]), :copy(9, 6)])
    script = """
      insert 0a                       # offset 0
      # a separate insert
      insert                          # offset 1
      # a separate insert
      insert 0b                       # offset 1
      copy 9 6                        # offset 2

      """

    write_file("p", file)
    expect run_command("show p --old short")
      == CommandResult { exit_code: 1, stdout: script, stderr: past_short_file(6) }
    expect run_command("build p --old short --out new").stderr == past_short_file(6)
    expect run_command("edit p").stderr == not_changed + unchecked
    expect run_command("compile - --out q", input: script).stdout == script
    expect read_file_bytes("p") == file and read_file_bytes("q") == file
  })
}

fn counting(size: Size) -> List<u8> { List.filled_by(size, i => u8(i)) }

const first_16 = "insert 00 01 02 03 04 05 06 07 08 09 0a 0b 0c 0d 0e 0f"

test "a long insert is typed on one line, and printed and opened on several" with scenarios {
  with_tool(() => {
    script = """
      copy 0 6                        # offset 0
      {first_16} # offset 6
      insert 10 11 12 13 14 15 16 17 18 19 1a 1b 1c 1d 1e 1f # offset 22
      insert 20 21 22 23 24 25 26 27  # offset 38
      copy 9 6                        # offset 46

      """

    typed = "copy 0 6\ninsert {codec.hex(counting(40))}\ncopy 9 6\n"
    compiled = run_command("compile - --out p --old old", input: typed)
    expect compiled.exit_code == 0 and compiled.stdout == script
    expect compiled.stderr.contains(
      "7a2afec765d0aa54b1fb72051955c8d9bd717e1806ac838762520a6ba33b7bea"
    )

    expect run_command("edit p")
      == CommandResult { stdout: script, stderr: not_changed + unchecked }
    expect read_file("seen/1") == script + script_writer.help
    expect read_file_bytes("p") == untied([:copy(0, 6), :insert(counting(40)), :copy(9, 6)])
  })
}

test "an insert's last line has 1 to 16 bytes, unless the insert is empty" with scenarios {
  with_tool(() => {
    from_20 = "20 21 22 23 24 25 26 27 28 29 2a 2b 2c 2d 2e 2f"
    from_40 = "40 41 42 43 44 45 46 47 48 49 4a 4b 4c 4d 4e 4f"
    from_50 = "50 51 52 53 54 55 56 57 58 59 5a 5b 5c 5d 5e 5f"
    typed = "{first_16}\ncopy 0 1\ninsert {from_20} 30\ncopy 1 1\n"
      + "insert {from_40} {from_50}\ncopy 2 1\ninsert\ncopy 3 1\n"
    script = """
      {first_16} # offset 0
      copy 0 1                        # offset 16
      insert {from_20} # offset 17
      insert 30                       # offset 33
      copy 1 1                        # offset 34
      insert {from_40} # offset 35
      insert {from_50} # offset 51
      copy 2 1                        # offset 67
      insert                          # offset 68
      copy 3 1                        # offset 68

      """

    expect run_command("compile - --out p", input: typed)
      == CommandResult { stdout: script, stderr: unchecked }
  })
}

test "uneven insert lines are saved as one insert, and laid out again" with scenarios {
  with_tool(() => {
    typed = "copy 0 6\r\ninsert 00 01 # offset 99\r\ninsert\r\n  insert 02\r\n"
      + "insert 030405060708090a0b0c0d0e0f101112 # the rest\r\ncopy 9 6\r\n"
    compiled = run_command("compile - --out p --old old", input: typed)
    expect compiled.exit_code == 0
    expect compiled.stdout == """
      copy 0 6                        # offset 0
      {first_16} # offset 6
      insert 10 11 12                 # offset 22
      copy 9 6                        # offset 25

      """
    expect compiled.stderr.contains(
      "a2b8eb65b0f93fffe03f4571726e59abb30b37fda74c61f09fd254fce36932d7"
    )
    expect read_file_bytes("p") == untied([:copy(0, 6), :insert(counting(19)), :copy(9, 6)])
  })
}

test "half a byte is refused on its own line, and reopens as it was typed" with scenarios {
  with_tool(() => {
    typed = "copy 0 6\n{first_16} 10 11\ninsert 10 1\ninsert 1 12\n"
    refused = run_command("compile - --out p", input: typed)
    expect refused.exit_code == 1 and refused.stdout == "" and refused.stderr.contains("line 3:")

    write_file("saves/1", typed)
    expect run_command("edit p", input: "y\nn\n").stderr.starts_with("handpatch: line 3:")
    expect read_file("seen/2") == typed and is_unchanged()
  })
}

test "a refusal for a patch file counts every line of a long insert" with scenarios {
  with_tool(() => {
    write_file("p", "HPATCH1\n\u{2}I$The quick brown fox jumps over a dogC\t\u{7}")
    refused = run_command("show p --old old")
    expect refused.exit_code == 1 and refused.stderr.contains("line 4:")
    expect refused.stdout == """
      insert 54 68 65 20 71 75 69 63 6b 20 62 72 6f 77 6e 20 # offset 0
      insert 66 6f 78 20 6a 75 6d 70 73 20 6f 76 65 72 20 61 # offset 16
      insert 20 64 6f 67              # offset 32
      copy 9 7                        # offset 36

      """

    typed = "insert {codec.hex(counting(33))}\ncopy 0 16\n"
    expect run_command("compile - --out p", input: typed).stdout == """
      {first_16} # offset 0
      insert 10 11 12 13 14 15 16 17 18 19 1a 1b 1c 1d 1e 1f # offset 16
      insert 20                       # offset 32
      copy 0 16                       # offset 33

      """
    expect run_command("build p --old old --out new")
      == CommandResult { exit_code: 1, stderr: refused.stderr }

    write_file("p", tied([:insert(counting(33)), :copy(0, 16)]))
    expect run_command(each("show p", "edit p")).stderr.starts_with("handpatch: line 5:")
  })
}

test "diff saves a long insert whole, and prints it on several lines" with scenarios {
  with_tool(() => {
    write_file("old", "version=1.0.3;log=off")
    write_file("new", "version=1.0.3;log=off;server=updates.example")
    made = run_command("diff new --old old --out p")
    expect made.exit_code == 0
    expect made.stdout == """
      old 21 01e26c106d4c43c6ca025efb03d0670df2d888b882d53f858192721dad77e0fa
      copy 0 21                       # offset 0
      insert 3b 73 65 72 76 65 72 3d 75 70 64 61 74 65 73 2e # offset 21
      insert 65 78 61 6d 70 6c 65     # offset 37

      """
    expect made.stderr.contains("079297eefe65ad1cbba93b6a37996470bf3a00ca0901fa4f009286922f6aa206")
    expect patch_file.decode(read_file_bytes("p") else []).operations
      == [:copy(0, 21), :insert(copy ";server=updates.example".bytes)]
  })
}

test "diff prints an insert of 32 bytes as two full lines" with scenarios {
  with_tool(() => {
    letters = "abcdefghijklmnopqrstuvwxyz012345"
    capitals = "ABCDEFGHIJKLMNOPQRSTUVWXYZ6789+"
    write_file("old", "{capitals}/{letters}-{letters}tail:x:in step.")
    write_file("new", "!{letters}tail:y:in step.{capitals}?{capitals}/")
    expect run_command("diff new --old old --out p").stdout == """
      old 112 5e104664491f7fe9f220b2e8effcda464b06e8ae83c688b0e1c8673843831691
      insert 21                       # offset 0
      copy 65 37                      # offset 1
      insert 79                       # offset 38
      copy 103 9                      # offset 39
      insert 41 42 43 44 45 46 47 48 49 4a 4b 4c 4d 4e 4f 50 # offset 48
      insert 51 52 53 54 55 56 57 58 59 5a 36 37 38 39 2b 3f # offset 64
      copy 0 32                       # offset 80

      """
  })
}

test "compile replaces a patch by an empty one" with scenarios {
  with_tool(() => {
    expect run_command("compile - --out p", input: "# insert 68 69\n")
      == CommandResult { stdout: "# no operations\n", stderr: unchecked }
    expect read_file_bytes("p") == untied([])
  })
}

const version_1 = "version=1.0.3;log=off"
const version_1_hash = "01e26c106d4c43c6ca025efb03d0670df2d888b882d53f858192721dad77e0fa"

test "diff takes one ordinary file as both inputs" with scenarios {
  with_tool(() => {
    write_file("old", version_1)
    made = run_command("diff old --old old --out p")
    expect made.exit_code == 0 and made.stderr.contains(version_1_hash)
    expect made.stdout == "old 21 {version_1_hash}\ncopy 0 21                       # offset 0\n"
  })
}
