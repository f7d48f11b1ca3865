// Opens a draft in the officer's editor, again and again until it passes.
import exec
import user
import ./error_lines { Note }
import ./layout
import ./office { Office }
import ./review { Cable }

// Why a session ended with no cable.
pub type Stop = emptied | unchanged(List<Note>) | no_editor | editor_failed(exec.ExitStatus, Path?)

// Returns the officer's own text in a file. A byte order mark isn't part of it, and would hide what
// the first line begins with.
pub fn own_text(contents: Str) -> Text { error_lines.remove(contents.trim_prefix("\u{feff}")) }

fn open_editor(shown: Str, folder: Path) -> Text {
  match user.any_editor(shown, folder, ".txt") {
    :saved(edited) => own_text(edited)
    :no_editor => fail Stop.no_editor
    :failed(status) => fail Stop.editor_failed(status, none)
    :draft_left(file, status) => fail Stop.editor_failed(status, file)
  }
}

// The editor works on a temporary file in `folder`.
pub fn edit_until_passed(start: Str, office: Office, folder: Path) -> Cable {
  var text = open_editor(start, folder)
  loop {
    if layout.is_blank(text) { fail Stop.emptied }
    findings = match review.check(text, office) {
      :passed(cable) => return cable
      :refused(found) => found
    }

    notes = findings.map(found => Note { line: found.line, message: found.problem.message(office) })
    edited = open_editor(error_lines.insert(text, notes), folder)

    // This is how the officer gives up, and it keeps an editor that doesn't wait from looping.
    if edited == text { fail Stop.unchanged(notes) }
    text = edited
  }
}
