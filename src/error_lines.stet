// Puts errors into a draft as marked comment lines, and takes them out again.
//
// An error line is marked at both ends. If the officer types before or after one, or the editor
// wraps it or joins it to the next line, it no longer counts as one. So it isn't removed along with
// the officer's words, and `has_mark` still keeps it out of a saved cable.

const opening = "#>> ERROR:"
const closing = "<<#"

// An error to show above a line, which is counted from 0.
pub data Note { line: Size, message: Text }

// Whether the line is an error line, or has a piece of one.
pub fn has_mark(line: Str) -> Bool { line.contains(opening) or line.contains(closing) }

fn is_error_line(line: Str) -> Bool {
  opened = line.trim().strip_prefix(opening) else return false
  message = opened.strip_suffix(closing) else return false

  // Otherwise it may be two error lines that were joined, with the officer's text between them.
  not message.has('<')
}

// A message may quote the draft, so it can hold anything.
fn error_line(message: Str, ends_with_cr: Bool) -> Text {
  var line = "{opening} "
  for c in message.chars {
    line.push_char(if c == '<' or c == '\n' or c.is_unsafe_to_print() { '?' } else { c })
  }

  line.add(" {closing}")
  if ends_with_cr { line.add("\r") }
  line
}

pub fn insert(text: Str, notes: [Note]) -> Text {
  lines = text.split('\n').list()
  var messages = List.filled(lines.size, List<Str>())
  for note in notes { messages[note.line].push(note.message) }

  uses_crlf = text.contains("\r\n")
  var shown = List<Text>()
  for at, line in lines {
    for message in messages[at] { shown.push(error_line(message, uses_crlf)) }
    shown.push(line)
  }

  shown.join("\n")
}

pub fn remove(text: Str) -> Text {
  text.split('\n').list().filter(line => not is_error_line(line)).join("\n")
}
