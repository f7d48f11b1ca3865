// cablemark: opens a cable in the officer's editor, and saves it once its markings are right.
import cli
import exec
import file_changes { Snapshot }
import io
import settings
import system
import user
import ./backup { Backup }
import ./error_lines
import ./office { Office }
import ./output { print, print_unkept, tell }
import ./review
import ./session

// What's saved as the cable is the officer's last edit, which passed under the office that was
// loaded.
claim before Snapshot.replace_if_unchanged(_, _, contents) {
  last review.check(text, rules) returned :passed(cable)
    and contents == cable.text.bytes
    and session.is_last_edit(text)
    and last Office.parse returned loaded
    and identical(rules, loaded)
}

// That office comes from the whole of a file, which is the one after --office if there's one.
claim before Office.parse(contents) {
  last io.read(file) returned whole
    and contents == whole
    and any cli.read<Options>(_, _, _, _, _) returned options {
      if options.office is some(named) { file == named.path() }
    }
}

// Taking the errors out of a reopened draft gives back the officer's last edit.
claim before user.any_editor(shown, _, _) {
  user.any_editor never called or session.is_last_edit(error_lines.without_errors(shown))
}

// The cable is only replaced if it's still as it was before the editor first opened.
claim before file_changes.snapshot(_, _) { user.any_editor never called }

claim before Snapshot.replace_if_unchanged(seen, path, _) {
  last file_changes.snapshot(from, _) returned taken and from == path and identical(seen, taken)
}

// Each edit goes to the backup before it's checked, and the backup stays until the cable is saved.
claim before review.check(text, _) { last Backup.keep(_, kept) returned _ and kept == text }
claim before Backup.discard(_) { Snapshot.replace_if_unchanged returned _ }

// Nothing else is written, apart from the editor's file and the backup.
claim never uses files except [
  files.read,
  Snapshot.replace_if_unchanged,
  user.any_editor,
  Backup.keep,
  Backup.discard,
]

// Opens a cable in your editor (VISUAL or EDITOR), checks its portion markings, and saves it with
// the right banner. To give up, close a reopened draft without changing it.
data Options {
  cable: cli.File,
  office: cli.File?,  // the office's caveats and sensitive terms (default: $CABLEMARK_OFFICE)
  draft: cli.File?,   // start from this file's text in place of the cable's
}

Options is cli.Cli {
  cable as "CABLE", office as "--office FILE", draft as "--from FILE"
}

data NoOffice {}

fn load_office(options: Options) -> Office {
  file = options.office?.path() else settings.path("CABLEMARK_OFFICE") else fail NoOffice {}
  Office.parse(io.read(file))
}

fn starting_text(options: Options, before: Snapshot) -> Text {
  if options.draft is some(draft) { return io.read_text(draft.path()) }
  bytes = before.bytes else return ""
  bytes.utf8() else fail io.error(options.cable.path(), :not_utf8)
}

fn report(exit_code: u8, message: Str) -> u8 {
  tell(message)
  exit_code
}

fn describe(status: exec.ExitStatus) -> Text {
  match status {
    :exited(code) => "the editor exited with {code}"
    :killed(signal) => "the editor was killed by signal {signal}"
    else => "the editor couldn't be run"
  }
}

// The errors themselves aren't printed, since they quote sensitive terms, and output may be logged.
fn report_stop(stop: session.Stop) -> u8 {
  match stop {
    :emptied => report(1, "not saved: the draft is empty")
    :unchanged(count) =>
      report(1, "not saved: the draft still has {count.with_noun("error", "errors")}")
    :no_editor => report(2, "set VISUAL or EDITOR to your editor")
    :editor_failed(status, none) => report(1, "not saved: {describe(status)}")
    :editor_failed(status, some(file)) =>
      report(1, "not saved: {describe(status)}, and left its file as {file}")
  }
}

fn tell_where_text_is(kept: Backup) {
  if kept.failure is some(failure) {
    print_unkept(kept.text, failure)
  } else if kept.file is some(file) {
    tell("your text is in {file}. To go on with it, name that after --from")
  }
}

fn edit_cable(options: Options) -> u8 {
  claim if succeeds { (result == 0) == (Snapshot.replace_if_unchanged returned _) }

  // Console ends the program if its output is closed, which would cut the run short.
  claim never uses Console except [io.write_stdout]

  rules = load_office(options)
  path = options.cable.path()
  before = file_changes.snapshot(path)
  var kept = Backup.new(path, session.own_text(starting_text(options, before)))

  // The draft stays beside the cable, so that its text never reaches a shared temporary folder.
  folder: Path = "{options.cable.setting().parent_folder()}"
  {
    cable = session.edit_until_passed(edit kept, rules, folder)
    before.replace_if_unchanged(path, cable.text)
    print("Saved {options.cable.text()} as {cable.banner.banner_text()}")
  } catch e {
    exit_code = match e {
      session.Stop(stop) => report_stop(stop)
      io.Error { reason: :changed, .. } =>
        report(1, "not saved: someone else changed the cable. Add their changes to your text first")
      io.Error(failure) => report(2, "{failure}")
    }

    tell_where_text_is(kept)
    return exit_code
  }

  kept.discard() catch e { tell("a copy of the draft is left: {e}") }
  0
}

fn main() -> u8 {
  system.private_file_modes()
  options = cli.read<Options>("cablemark") catch e { return cli.report(e) }
  edit_cable(options) catch e {
    match e {
      NoOffice(_) => report(2, "name the office's file with --office or CABLEMARK_OFFICE")
      office.Invalid(invalid) => report(2, "the office's file is wrong: {invalid.reason}")
      settings.Invalid(invalid) => report(2, "{invalid}")
      io.Error(failure) => report(2, "{failure}")
    }
  }
}
