// These tests run the real main on a simulated machine, with a scripted officer at the editor.
import tasks
import server/scenarios { CommandResult, main_host, read_file, run_command, write_file }

const example: [u8] = embed "../example/office.json"

// The nth time that it's opened, this editor copies what it's shown to shown/n, and saves typed/n
// in its place, if there's one. It stays open for a second, and exits with 1 if there's a fails/n.
fn fake_editor(_name: Str) -> u8 {
  {
    file: Path = "{Env.get("APP_FILE") else panic("the editor is given a file")}"
    turn = io.list_names("shown").size + 1
    io.save("shown/{turn}", io.read(file))
    if io.exists("typed/{turn}") { io.save(file, io.read("typed/{turn}")) }
    _ = tasks.sleep(1s)
    if io.exists("fails/{turn}") { 1 } else { 0 }
  } catch e {
    panic("{e}")
  }
}

fn with_officer(
  typed: [Str],
  settings: [Str] = ["EDITOR=ed", "CABLEMARK_OFFICE=office.json"],
  scene: fn(),
) {
  scenarios.run(
    main,
    autostart: false,
    settings: settings,
    files: [("office.json", example)],
    other_programs: fake_editor,
    () => {
      main_host().run_function(() => {
        for folder in ["shown", "out"] {
          io.make_folders("./{folder}") catch e { panic("{e}") }
        }
      })

      for at, text in typed { write_file("typed/{at + 1}", text) }
      scene()
    },
  )
}

fn files_beside_cable() -> List<Text> {
  main_host().run_function(() => io.list_names("out") catch e { panic("{e}") })
}

fn failure(exit_code: Int, message: Str) -> CommandResult {
  CommandResult { exit_code, stderr: "cablemark: {message}\n" }
}

const secret_cable = "SECRET\n\n(S) a\n\nSECRET\n"

test "a new draft that passes is saved with its banner" with scenarios {
  with_officer(["\u{feff}(S) a\n"], () => {
    expect run_command("out/c") == CommandResult { stdout: "Saved out/c as SECRET\n" }
    expect read_file("shown/1") == "" and read_file("shown/2") is none
    expect read_file("out/c") == secret_cable
    expect files_beside_cable() == ["c"]
  })
}

test "a draft reopens with its errors until it passes" with scenarios {
  missing = "#>> ERROR: Begin this paragraph with a marking: (U), (C), (S) or (TS). <<#"
  too_low = `#>> ERROR: "NIGHTJAR" needs a paragraph marked at least (TS). <<#`
  banner = "#>> ERROR: The paragraphs add up to TOP SECRET//NOFORN. Mend them, or mend or delete this banner. <<#"
  second = "SECRET\n\n{missing}\n(U//NF) a\n\n{too_low}\n(TS) Nightjar\n"
  with_officer(
    ["SECRET\n\na\n\n(S) Nightjar\n", second, "{banner}\n\n(U//NF) a\n\n(TS) Nightjar\n"],
    () => {
      write_file("out/c", secret_cable)
      expect run_command("out/c") == CommandResult { stdout: "Saved out/c as TOP SECRET//NOFORN\n" }
      expect read_file("shown/1") == secret_cable
      expect read_file("shown/2") == "SECRET\n\n{missing}\na\n\n{too_low}\n(S) Nightjar\n"
      expect read_file("shown/3") == "{banner}\nSECRET\n\n(U//NF) a\n\n(TS) Nightjar\n"
      expect read_file("out/c")
        == "TOP SECRET//NOFORN\n\n(U//NF) a\n\n(TS) Nightjar\n\nTOP SECRET//NOFORN\n"
      expect files_beside_cable() == ["c"]
    },
  )
}

test "closing a reopened draft unchanged gives up" with scenarios {
  with_officer([], () => {
    write_file("out/c", "a")
    expect run_command("out/c") == failure(1, "not saved: the draft still has 1 error")
    expect read_file("shown/2") is not none and read_file("shown/3") is none
    expect read_file("out/c") == "a"
  })
}

test "an emptied draft leaves the cable alone" with scenarios {
  with_officer([" \n"], () => {
    write_file("out/c", secret_cable)
    expect run_command("out/c") == failure(1, "not saved: the draft is empty")
    expect read_file("out/c") == secret_cable
    expect files_beside_cable() == ["c"]
  })
}

test "an editor that fails saves nothing, and the officer is told where its file is"
    with scenarios {
  with_officer(["(S) a"], () => {
    write_file("fails/1", "")
    write_file("fails/2", "")
    outcome = run_command("out/c")
    [left] = files_beside_cable() else panic("one file is left")
    expect outcome
      == failure(1, "not saved: the editor exited with 1, and left its file as out/{left}")
    expect read_file("out/{left}") == "(S) a"
    expect run_command("out/c") == failure(1, "not saved: the editor exited with 1")
    expect read_file("out/c") is none
  })
}

test "the editor isn't opened unless the office's file and the cable can be read" with scenarios {
  with_officer([], settings: ["EDITOR=ed"], () => {
    write_file("bad.json", `{"caveats": [], "terms": [{"term": "a", "level": "X"}]}`)
    write_file("latin", [0xe9])
    expect run_command("out/c")
      == failure(2, "name the office's file with --office or CABLEMARK_OFFICE")
    expect run_command("out/c --office none") == failure(2, `"none": no such file or folder`)
    expect run_command("out/c --office bad.json")
      == failure(2, `the office's file is wrong: the level of "a" has to be U, C, S or TS`)
    expect run_command("latin --office office.json") == failure(2, `"latin": it isn't UTF-8 text`)
    expect read_file("shown/1") is none
  })
}

test "there has to be an editor" with scenarios {
  with_officer([], settings: [], () => {
    expect run_command("out/c --office office.json")
      == failure(2, "set VISUAL or EDITOR to your editor")
  })
}
