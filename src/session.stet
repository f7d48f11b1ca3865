// Opens a draft in the officer's editor, again and again until it passes.
import exec
import user
import ./backup { Backup }
import ./error_lines { Note }
import ./layout
import ./office { Office }
import ./output
import ./review { Cable }

// Why a session ended with no cable.
pub type Stop =
  | emptied
  | unchanged(error_count: Size)
  | no_editor
  | editor_failed(exec.ExitStatus, Path?)

// Returns the officer's own text in a file. A byte order mark isn't part of it, and would hide what
// the first line begins with.
pub fn own_text(contents: Str) -> Text { error_lines.remove(contents.trim_prefix("\u{feff}")) }

// Whether this is what the officer saved when the editor last closed, less the error lines.
pub spec fn is_last_edit(text: [u8]) -> Bool {
  last user.any_editor returned :saved(edited)
    and text == error_lines.without_errors(edited.trim_prefix("\u{feff}"))
}

fn open_editor(shown: Str, folder: Path, edit kept: Backup) {
  claim if succeeds { is_last_edit(kept.text) }

  text = match user.any_editor(shown, folder, ".txt") {
    :saved(edited) => own_text(edited)
    :no_editor => fail Stop.no_editor
    :failed(status) => fail Stop.editor_failed(status, none)
    :draft_left(file, status) => fail Stop.editor_failed(status, file)
  }

  if layout.is_blank(text) { fail Stop.emptied }
  kept.keep(text)
}

// Starts from the text in `kept`, and keeps each edit there. The editor works on a temporary file
// in `folder`.
pub fn edit_until_passed(edit kept: Backup, office: Office, folder: Path) -> Cable {
  // A draft never reopens while the last edit is only in memory.
  claim before open_editor(_, _, held) {
    open_editor never called
      or held.failure is none
      or any output.print(printed) returned _ { printed == held.text }
  }

  open_editor(kept.text, folder, edit kept)
  loop {
    invariant is_last_edit(kept.text)

    text = kept.text
    findings = match review.check(text, office) {
      :passed(cable) => return cable
      :refused(found) => found
    }

    notes = findings.map(found => Note { line: found.line, message: found.problem.message(office) })
    if kept.failure is some(failure) { output.print_unkept(text, failure) }
    open_editor(error_lines.insert(text, notes), folder, edit kept)

    // This is how the officer gives up, and it keeps an editor that doesn't wait from looping.
    if kept.text == text { fail Stop.unchanged(notes.size) }
  }
}
