// These tests run the real main on a simulated machine, with a scripted officer at the editor.
import tasks
import server/scenarios {
  set_disk_fault, start_command, wait_for, CommandResult, main_host, read_file, run_command,
  write_file,
}

const example: [u8] = embed "../example/office.json"

// The nth time that it's opened, this editor copies what it's shown to shown/n, and saves typed/n
// in its place, if there's one. It stays open for a second, and exits with 1 if there's a fails/n.
fn fake_editor(_name: Str) -> u8 {
  {
    file: Path = "{Env.get("APP_FILE") else panic("the editor is given a file")}"
    turn = io.list_names("shown").size + 1
    io.save("shown/{turn}", io.read(file))
    if io.exists("typed/{turn}") { io.save(file, io.read("typed/{turn}")) }
    _ = tasks.sleep(1s)
    if io.exists("fails/{turn}") { 1 } else { 0 }
  } catch e {
    panic("{e}")
  }
}

fn with_officer(
  typed: [Str],
  settings: [Str] = ["EDITOR=ed", "CABLEMARK_OFFICE=office.json"],
  scene: fn(),
) {
  scenarios.run(
    main,
    autostart: false,
    settings: settings,
    files: [("office.json", example)],
    other_programs: fake_editor,
    () => {
      main_host().run_function(() => {
        for folder in ["shown", "out"] {
          io.make_folders("./{folder}") catch e { panic("{e}") }
        }
      })

      for at, text in typed { write_file("typed/{at + 1}", text) }
      scene()
    },
  )
}

fn files_beside_cable() -> List<Text> {
  main_host().run_function(() => io.list_names("out") catch e { panic("{e}") })
}

fn failure(exit_code: Int, message: Str) -> CommandResult {
  CommandResult { exit_code, stderr: "cablemark: {message}\n" }
}

const secret_cable = "SECRET\n\n(S) a\n\nSECRET\n"

test "a new draft that passes is saved with its banner" with scenarios {
  with_officer(["\u{feff}(S) a\n"], () => {
    expect run_command("out/c") == CommandResult { stdout: "Saved out/c as SECRET\n" }
    expect read_file("shown/1") == "" and read_file("shown/2") is none
    expect read_file("out/c") == secret_cable
    expect files_beside_cable() == ["c"]
  })
}

test "a draft reopens with its errors until it passes" with scenarios {
  missing = "#>> ERROR: Begin this paragraph with a marking: (U), (C), (S) or (TS). <<#"
  too_low = `#>> ERROR: "NIGHTJAR" needs a paragraph marked at least (TS). <<#`
  banner = "#>> ERROR: The paragraphs add up to TOP SECRET//NOFORN. Mend them, or mend or delete this banner. <<#"
  second = "SECRET\n\n{missing}\n(U//NF) a\n\n{too_low}\n(TS) Nightjar\n"
  with_officer(
    ["SECRET\n\na\n\n(S) Nightjar\n", second, "{banner}\n\n(U//NF) a\n\n(TS) Nightjar\n"],
    () => {
      write_file("out/c", secret_cable)
      expect run_command("out/c") == CommandResult { stdout: "Saved out/c as TOP SECRET//NOFORN\n" }
      expect read_file("shown/1") == secret_cable
      expect read_file("shown/2") == "SECRET\n\n{missing}\na\n\n{too_low}\n(S) Nightjar\n"
      expect read_file("shown/3") == "{banner}\nSECRET\n\n(U//NF) a\n\n(TS) Nightjar\n"
      expect read_file("out/c")
        == "TOP SECRET//NOFORN\n\n(U//NF) a\n\n(TS) Nightjar\n\nTOP SECRET//NOFORN\n"
      expect files_beside_cable() == ["c"]
    },
  )
}

test "closing a reopened draft unchanged gives up" with scenarios {
  with_officer([], () => {
    write_file("out/c", "a")
    expect run_command("out/c") == failure(1, "not saved: the draft still has 1 error")
    expect read_file("shown/2") is not none and read_file("shown/3") is none
    expect read_file("out/c") == "a"
  })
}

test "an emptied draft leaves the cable alone" with scenarios {
  with_officer([" \n"], () => {
    write_file("out/c", secret_cable)
    expect run_command("out/c") == failure(1, "not saved: the draft is empty")
    expect read_file("out/c") == secret_cable
    expect files_beside_cable() == ["c"]
  })
}

test "an editor that fails saves nothing, and the officer is told where its file is"
    with scenarios {
  with_officer(["(S) a"], () => {
    write_file("fails/1", "")
    write_file("fails/2", "")
    outcome = run_command("out/c")
    [left] = files_beside_cable() else panic("one file is left")
    expect outcome
      == failure(1, "not saved: the editor exited with 1, and left its file as out/{left}")
    expect read_file("out/{left}") == "(S) a"
    expect run_command("out/c") == failure(1, "not saved: the editor exited with 1")
    expect read_file("out/c") is none
  })
}

test "the editor isn't opened unless the office's file and the cable can be read" with scenarios {
  with_officer([], settings: ["EDITOR=ed"], () => {
    write_file("bad.json", `{"caveats": [], "terms": [{"term": "a", "level": "X"}]}`)
    write_file("latin", [0xe9])
    expect run_command("out/c")
      == failure(2, "name the office's file with --office or CABLEMARK_OFFICE")
    expect run_command("out/c --office none") == failure(2, `"none": no such file or folder`)
    expect run_command("out/c --office bad.json")
      == failure(2, `the office's file is wrong: the level of "a" has to be U, C, S or TS`)
    expect run_command("latin --office office.json") == failure(2, `"latin": it isn't UTF-8 text`)
    expect read_file("shown/1") is none
  })
}

test "there has to be an editor" with scenarios {
  with_officer([], settings: [], () => {
    expect run_command("out/c --office office.json")
      == failure(2, "set VISUAL or EDITOR to your editor")
  })
}

fn kept_in(file: Str) -> Text {
  "cablemark: your text is in {file}. To go on with it, name that after --from\n"
}

test "an officer who gives up can go on later, and no earlier draft is overwritten" with scenarios {
  with_officer(["a", "#>> ERROR: x <<#\nb", "b", "(S) a"], () => {
    write_file("out/c.draft-1", "earlier")
    stderr = "cablemark: not saved: the draft still has 1 error\n" + kept_in("out/c.draft-2")
    expect run_command("out/c") == CommandResult { exit_code: 1, stderr }
    expect read_file("out/c.draft-1") == "earlier" and read_file("out/c.draft-2") == "b"
    expect read_file("out/c") is none

    expect run_command("out/c --from out/c.draft-2").exit_code == 0
    expect read_file("shown/4") == "b"
    expect read_file("out/c") == secret_cable
    expect files_beside_cable() == ["c", "c.draft-1", "c.draft-2"]
  })
}

test "an edit outlasts a later one that's emptied or whose editor fails" with scenarios {
  is_emptied = each(true, false)
  with_officer(["a"], () => {
    write_file(if is_emptied { "typed/2" } else { "fails/2" }, "")
    outcome = run_command("out/c")
    expect outcome.exit_code == 1 and outcome.stderr.ends_with(kept_in("out/c.draft-1"))
    expect read_file("out/c.draft-1") == "a"
  })
}

test "an edit outlasts a power cut while the draft is open again" with scenarios {
  with_officer(["a"], () => {
    _ = start_command("out/c")
    wait_for(10s, () => read_file("shown/2") is not none)
    main_host().power_loss()
    expect read_file("out/c.draft-1") == "a"
    expect read_file("out/c") is none
  })
}

test "when two officers edit one cable at once, neither loses any text" with scenarios {
  with_officer(["(S) a", "(U) b"], () => {
    write_file("out/c", "(U) old")
    first = start_command("out/c")
    _ = tasks.sleep(500ms)
    second = start_command("out/c")
    expect first.wait_for_exit(1m) == 0 and second.wait_for_exit(1m) == 1
    expect second.stderr()
      == "cablemark: not saved: someone else changed the cable. Add their changes to your text first\n"
        + kept_in("out/c.draft-1")
    expect read_file("out/c") == secret_cable
    expect read_file("out/c.draft-1") == "(U) b"
  })
}

test "text that a full disk won't take is printed" with scenarios {
  with_officer(["(S) a"], () => {
    write_file("out/c", "(U) old")
    process = start_command("out/c")
    _ = tasks.sleep(500ms)
    set_disk_fault(:full)
    expect process.wait_for_exit(1m) == 2
    expect process.stdout() == "(S) a\n"
    expect process.stderr().contains("your text is printed here")
    expect read_file("out/c") == "(U) old"
  })
}

test "a saved cable leaves no copy and exits with 0, though nobody reads the output"
    with scenarios {
  with_officer(["(S) a"], () => {
    process = start_command("out/c")
    process.close_output()
    expect process.wait_for_exit(1m) == 0
    expect read_file("out/c") == secret_cable
    expect files_beside_cable() == ["c"]
  })
}

test "text that neither the disk nor the output will take goes to standard error" with scenarios {
  with_officer(["(S) a"], () => {
    process = start_command("out/c")
    process.close_output()
    _ = tasks.sleep(500ms)
    set_disk_fault(:full)
    expect process.wait_for_exit(1m) == 2
    expect process.stderr().ends_with("\n(S) a\n")
  })
}

test "text that has no backup is printed before the draft reopens" with scenarios {
  with_officer(["a"], () => {
    // This leaves no room in a name for ".draft-1".
    process = start_command("out/{"c".repeat(250)}")
    wait_for(10s, () => read_file("shown/2") is not none)
    expect process.stdout() == "a\n"
  })
}

// This editor saves a draft with no marking, and mends it once it's reopened. It prints each edit
// that it has saved.
fn steady_editor(_name: Str) -> u8 {
  {
    file: Path = "{Env.get("APP_FILE") else panic("the editor is given a file")}"
    is_reopened = io.read_text(file).contains("ERROR")
    io.save(file, if is_reopened { "(S) a" } else { "unmarked" })
    io.write_stdout(if is_reopened { "[second edit]" } else { "[first edit]" })
    0
  } catch _ {
    1
  }
}

test "whatever fails, the cable is whole and an edit isn't lost" with scenarios {
  scenarios.run(
    main,
    autostart: false,
    settings: ["EDITOR=ed", "CABLEMARK_OFFICE=office.json"],
    files: [("office.json", example), ("out/c", "(U) old")],
    other_programs: steady_editor,
    () => {
      outcome = simulate(() => run_command("out/c"))
      main_host().power_loss()
      is_saved = read_file("out/c") == secret_cable
      expect is_saved or outcome.exit_code != 0 and read_file("out/c") == "(U) old"

      places = [outcome.stdout] + files_beside_cable().filter_map(name => read_file("out/{name}"))
      has_first = places.any(text => text.contains("unmarked"))
      has_second = places.any(text => text.contains("(S) a"))
      was_killed = outcome.exit_code is not 0..=2
      if outcome.stdout.contains("[second edit]") {
        // A kill in the instant after the editor closes can lose that one edit.
        expect has_second or has_first and was_killed
      } else if outcome.stdout.contains("[first edit]") {
        expect has_first or has_second or was_killed
      }
    },
  )
}

test "--office comes before CABLEMARK_OFFICE" with scenarios {
  with_officer(["(U) kite"], () => {
    write_file("strict.json", `{"caveats": [], "terms": [{"term": "kite", "level": "C"}]}`)
    expect run_command("out/c --office strict.json").exit_code == 1
    expect read_file("out/c") is none
    write_file("typed/3", "(U) kite")
    expect run_command("out/c").exit_code == 0
  })
}

test "a long cable is shown, reopened and saved in full" with scenarios {
  start = "(U) a\n\n".repeat(100)
  error = "#>> ERROR: Begin this paragraph with a marking: (U), (C), (S) or (TS). <<#"
  with_officer(["{start}z", "{start}{error}\n(S) z"], () => {
    write_file(each("out/c", "out/old"), start)
    from = if read_file("out/c") is none { " --from out/old" } else { "" }
    expect run_command("out/c{from}").exit_code == 0
    expect read_file("shown/1") == start
    expect read_file("shown/2") == "{start}{error}\nz"
    expect read_file("out/c") == "SECRET\n\n{start}(S) z\n\nSECRET\n"
  })
}
