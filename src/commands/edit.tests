// The simulated machine and its fake editor are in main.tests.
import tasks
import server/scenarios {
  CommandResult, HostProcess, becomes_true, check_all_or_nothing, main_host, read_file,
  read_file_bytes, run_command, start_command, write_file,
}

const emptied = "handpatch: the script was emptied, so the patch is unchanged\n"

// Starts an edit in which the editor will save this script, and returns while the editor is open.
fn open_editor(typed: Str) -> HostProcess {
  write_file("saves/1", typed)
  editing = start_command("edit p")
  expect becomes_true(1s, () => read_file("seen/1") is not none)
  editing
}

// What the user does on one visit to the editor.
type Visit = saves_good | saves_past_end | saves_mistake | empties | leaves_comments
type Visits = List<Visit> where it.size <= 5

// Each visit's text is different, so that one can't pass for another.
fn Visit.text(self, number: Int) -> Text {
  match self {
    :saves_good => "copy {number} 1 # offset 9\n"
    :saves_past_end => "\n".repeat(number) + "copy 14 1\n"
    :saves_mistake => "\n".repeat(number) + "paste\n"
    :empties => " ".repeat(number)
    :leaves_comments => "# copy {number} 1\n"
  }
}

// The disk may fail under this editor too, and then it exits with 1.
fn shortening_editor(_program: Str) -> u8 {
  io.save(file_to_edit(), "copy 1 2", durable: false) catch _ { return 1 }
  0
}

// Saving

test "edit shows the script in the editor, and an unedited one changes nothing" with scenarios {
  with_tool(() => {
    expect run_command("edit p --old old")
      == CommandResult { stdout: shown, stderr: not_changed + checked }
    expect read_file("seen/1") == shown + script_writer.help
    expect is_unchanged() and drafts().is_empty()
  })
}

test "an editor that ends lines with a bare CR changes nothing" with scenarios {
  with_tool(() => {
    write_file("saves/1", (shown + script_writer.help).replace("\n", "\r"))
    expect run_command("edit p --old old")
      == CommandResult { stdout: shown, stderr: not_changed + checked }
    expect is_unchanged()
  })
}

test "an edit is saved, and its offsets are worked out again" with scenarios {
  with_tool(() => {
    write_file("saves/1", shown.replace("copy 0 6", "copy 0 10").replace("6e 65 77", "21"))
    expect run_command("edit p") == CommandResult {
      stdout: "copy 0 10                       # offset 0\n"
        + "insert 21                       # offset 10\n"
        + "copy 9 6                        # offset 11\n",
      stderr: "handpatch: the patch is saved\n" + unchecked,
    }

    expect read_file_bytes("p") == untied([:copy(0, 10), :insert(['!']), :copy(9, 6)])
    expect drafts().is_empty()
  })
}

test "a patch that already reads past the end can be opened and mended" with scenarios {
  with_tool(() => {
    write_file("saves/1", "copy 9 5")
    expect run_command("edit p --old short").exit_code == 0
    expect read_file_bytes("p") == untied([:copy(9, 5)])
  })
}

test "typing the old line ties a patch, and deleting it unties it" with scenarios {
  with_tool(() => {
    write_file("saves/1", old_line + shown)
    expect run_command("edit p").exit_code == 0 and read_file_bytes("p") == tied(operations)
    write_file("saves/2", shown)
    expect run_command("edit p --old old").exit_code == 0 and is_unchanged()
  })
}

test "a patch with no operations can be left as it is, tied or untied" with scenarios {
  with_tool(() => {
    write_file("p", untied([]))
    expect run_command("edit p").exit_code == 0 and read_file_bytes("p") == untied([])
    write_file("saves/2", old_line)
    expect run_command("edit p").exit_code == 0 and read_file_bytes("p") == tied([])
    write_file("saves/3", script_writer.help)
    expect run_command("edit p").exit_code == 0 and read_file_bytes("p") == untied([])
    write_file("saves/4", "")
    expect run_command("edit p") == CommandResult { exit_code: 1, stderr: emptied }
    expect drafts().is_empty()
  })
}

test "edit needs an editor and a patch" with scenarios {
  with_tool(() => {
    expect run_command("EDITOR= edit p") == CommandResult {
      exit_code: 2,
      stderr: "handpatch: set VISUAL or EDITOR to your editor, or use show and compile\n",
    }

    expect run_command("edit x")
      == CommandResult { exit_code: 2, stderr: "handpatch: \"x\": no such file or folder\n" }
  })
}

// Refusing, and trying again

test "a refused edit names its line, leaves the patch alone and keeps the script" with scenarios {
  with_tool(() => {
    typed = "# a note\n{each("copy 0 15", "insert f")}\n"
    write_file("saves/1", typed)
    edited = run_command("edit p --old short")
    expect edited.exit_code == 1 and edited.stderr.starts_with("handpatch: line 2: ")
    expect is_unchanged() and drafts() == [typed]

    (_, some(rest)) = edited.stderr.cut_text("kept in ") else panic("no draft was named")
    expect read_file(rest.lines()[0]) == typed
  })
}

test "a refused script can be edited again, as it was typed" with scenarios {
  with_tool(() => {
    write_file("saves/1", "\ncopy 0 15 # offset 7")
    write_file("saves/2", "copy 0 14")
    edited = run_command("edit p --old short", input: each("\n", "y\n", "what?\n Yes \n"))
    expect edited.exit_code == 0 and edited.stderr.starts_with(past_short_file(2))
    expect read_file("seen/2") == "\ncopy 0 15 # offset 7"
    expect read_file_bytes("p") == untied([:copy(0, 14)])
    expect drafts().is_empty()
  })
}

test "after a wrong old file, another try can retie the patch" with scenarios {
  with_tool(() => {
    write_file("p", tied(operations))
    write_file("saves/2", "old 14 {short_hash}\ncopy 9 5\n")
    expect run_command("edit p --old short", input: "y\n").exit_code == 0 and drafts().is_empty()
    expect run_command("build p --old old --out new").exit_code == 1
    expect run_command("build p --old short --out new").exit_code == 0
    expect read_file("new") == " worl"
  })
}

test "giving up after two tries keeps just the latest script" with scenarios {
  with_tool(() => {
    write_file("saves/1", "first")
    write_file("saves/2", "second")
    expect run_command("edit p", input: each("y\nn\n", "y\n")).exit_code == 1
    expect read_file("seen/3") is none
    expect is_unchanged() and drafts() == ["second"]
  })
}

// Canceling

test "a blank script cancels an edit, and isn't kept" with scenarios {
  with_tool(() => {
    write_file("saves/1", each(blank_scripts))
    expect run_command("edit p") == CommandResult { exit_code: 1, stderr: emptied }
    expect is_unchanged() and drafts().is_empty()
  })
}

test "deleting every operation cancels an edit, and the script is kept" with scenarios {
  with_tool(() => {
    file = each(untied(operations), tied(operations))
    typed = each("", old_line) + each(script_writer.help, "# never mind")
    write_file("p", file)
    write_file("saves/1", typed)
    edited = run_command(each("edit p", "edit p --old old"), input: "y\n")
    expect edited.exit_code == 1 and edited.stdout == "" and edited.stderr.ends_with(emptied)
    expect read_file_bytes("p") == file and read_file("seen/2") is none
    expect drafts() == [typed] and edited.stderr.contains("your script is kept in drafts/")
  })
}

test "an editor that fails changes nothing, and what it saved is kept" with scenarios {
  with_tool(() => {
    write_file("quit", "")
    expect run_command("edit p") == CommandResult {
      exit_code: 1,
      stderr: "handpatch: the editor failed, so the patch is unchanged\n",
    }

    write_file("saves/2", "copy 1 2")
    edited = run_command("edit p")
    expect edited.exit_code == 1 and edited.stderr.contains("your script is kept in drafts/")
    expect is_unchanged() and drafts() == ["copy 1 2"]
  })
}

// All of those in one session

test "a session of several tries matches a model" (first: Visit, later: Visits) with scenarios {
  visits = [first] + later
  ending = visits.find_where(visit => visit is :saves_good | :empties | :leaves_comments)
  refusals = ending else visits.size
  with_tool(() => {
    for i, visit in visits { write_file("saves/{i + 1}", visit.text(i)) }
    edited = run_command("edit p --old short", input: "y\n".repeat(later.size) + "n\n")

    named = edited.stderr.lines()
      .filter_map(line => "{(try line.strip_prefix("handpatch: line ")).cut(':').0}")
    expect named == List.filled_by(refusals, i => "{i + 1}")
    for i in 0..min(refusals, later.size) { expect read_file("seen/{i + 2}") == visits[i].text(i) }

    if ending is some(last) and visits[last] is :saves_good {
      expect edited.exit_code == 0 and drafts().is_empty()
      expect edited.stdout == "copy {last} 1                        # offset 0\n"
      expect read_file_bytes("p") == untied([:copy(last, 1)])
    } else {
      expect edited.exit_code == 1 and edited.stdout == "" and is_unchanged()
      var kept = List<Text>()
      if refusals > 0 { kept.push(visits[refusals - 1].text(refusals - 1)) }
      if visits.get(refusals) is some(:leaves_comments) {
        kept.push(visits[refusals].text(refusals))
      }

      expect drafts().sorted() == kept.sorted()
    }
  })
}

// Other runs, signals and failing disks

test "of two edits at once, the later is refused and its script is kept" with scenarios {
  with_tool(() => {
    write_file("saves/1", "copy 1 1")
    write_file("saves/2", "copy 2 2")
    first = start_command("edit p")
    _ = tasks.sleep(500ms)
    second = start_command("edit p")
    expect first.wait_for_exit(1m) == 0 and second.wait_for_exit(1m) == 2
    expect read_file_bytes("p") == untied([:copy(1, 1)])
    expect drafts() == ["copy 2 2"]
  })
}

test "a patch that's removed during an edit stays removed, and the script is kept" with scenarios {
  with_tool(() => {
    editing = open_editor("copy 1 2")
    scenarios.remove_file("p")
    expect editing.wait_for_exit(1m) == 2
    expect read_file("p") is none and drafts() == ["copy 1 2"]
  })
}

test "an edit that's interrupted in the editor changes nothing" with scenarios {
  with_tool(() => {
    editing = open_editor("copy 1 2")
    editing.signal(each(:term, :hup, :kill))
    expect editing.wait_for_exit(1m) != 0
    expect is_unchanged()
  })
}

test "being killed at the question loses nothing" with scenarios {
  with_tool(() => {
    write_file("saves/1", "paste")
    editing = start_command("edit p")
    expect becomes_true(1m, () => editing.stderr().contains("edit it again?"))
    editing.signal(:kill)
    _ = editing.wait_for_exit(1s)
    expect is_unchanged() and drafts() == ["paste"]
  })
}

test "a script that's said to be kept survives a power loss" with scenarios {
  with_tool(() => {
    write_file("saves/1", "paste")
    editing = start_command("edit p")
    expect becomes_true(1m, () => editing.stderr().contains("your script is kept in"))
    main_host().edit_disk(disk => disk.restart(each(0..10)))
    expect is_unchanged() and drafts().has("paste")
  })
}

test "a refused script is printed if the disk has no room for it" with scenarios {
  with_tool(() => {
    editing = open_editor("paste")
    editing.close_input()
    main_host().edit_disk(disk => disk.syncs_before_failure = 0)
    expect editing.wait_for_exit(1m) == 1
    expect editing.stdout() == "paste\n"
  })
}

test "whichever sync fails, an edit is saved, kept or printed" with scenarios {
  with_tool(() => {
    editing = open_editor("copy 1 2")
    main_host().edit_disk(disk => disk.syncs_before_failure = each(0..4))
    if editing.wait_for_exit(1m) == 0 {
      expect read_file_bytes("p") == untied([:copy(1, 2)])
    } else {
      expect editing.stdout() == "copy 1 2\n"
    }
  })
}

test "whatever fails, edit leaves the earlier patch or the whole new one" with scenarios {
  scenarios.run(
    main,
    autostart: false,
    settings: ["EDITOR=fake"],
    other_programs: shortening_editor,
    () => {
      write_file("p", untied(operations))
      check_all_or_nothing("edit p", reads: ["show p"])
    },
  )
}
