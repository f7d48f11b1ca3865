// Puts errors into a draft as marked comment lines, and takes them out again.
//
// An error line is marked at both ends. If the officer types before or after one, or the editor
// wraps it or joins it to the next line, it no longer counts as one. So it isn't removed along with
// the officer's words, and `has_mark` still keeps it out of a saved cable.

const opening = "#>> ERROR:"
const closing = "<<#"

// An error to show above a line, which is counted from 0.
pub data Note { line: Size, message: Text }

// Whether the line is an error line, or has a piece of one.
pub fn has_mark(line: Str) -> Bool {
  claim result == (line.contains("#>> ERROR:") or line.contains("<<#"))

  line.contains(opening) or line.contains(closing)
}

// With a < inside, it may be two error lines that were joined around the officer's text.
spec fn is_error(line: [u8]) -> Bool {
  trimmed = line.trim()
  trimmed.size >= opening.size + closing.size
    and trimmed.starts_with(opening)
    and trimmed.ends_with(closing)
    and not trimmed[opening.size..trimmed.size - closing.size].has('<')
}

pub spec fn has_no_errors(text: [u8]) -> Bool {
  every line in text.parts('\n') { not is_error(line) }
}

pub spec fn without_errors(text: [u8]) -> [u8] {
  text.parts('\n').filter(line => not is_error(line)).join("\n")
}

fn is_error_line(line: [u8]) -> Bool {
  claim result == is_error(line)

  opened = line.trim().strip_prefix(opening) else return false
  message = opened.strip_suffix(closing) else return false
  not message.has('<')
}

// A message may quote the draft, so it can hold anything.
fn harmless(message: Str) -> Text {
  claim not result.has('<') and not result.has('\n')

  var plain = ""
  for c in message.chars {
    plain.push_char(if c == '<' or c == '\n' or c.is_unsafe_to_print() { '?' } else { c })
  }

  plain
}

fn error_line(message: Str, ends_with_cr: Bool) -> Text {
  claim is_error(result) and not result.has('\n')

  line = "{opening} {harmless(message)} {closing}"
  if ends_with_cr { "{line}\r" } else { line }
}

pub proof fn lines_split_again(lines: [[u8]]) {
  require lines.size > 0, every line in lines { not line.has('\n') }
  claim lines.join("\n").parts('\n') == lines

  if lines.size > 1 { lines_split_again(lines[..lines.size - 1]) }
}

pub fn insert(text: Str, notes: [Note]) -> Text {
  proved require has_no_errors(text)

  // Taking the errors out again gives back exactly the text.
  claim without_errors(result) == text

  lines = text.split('\n').list()
  var messages = List.filled(lines.size, List<Str>())
  for note in notes { messages[note.line].push(note.message) }

  uses_crlf = text.contains("\r\n")
  var shown = List<Text>()
  for at, line in lines {
    invariant shown.filter(done => not is_error(done)) == lines[..at]

    for message in messages[at] { shown.push(error_line(message, uses_crlf)) }
    shown.push(line)
  }

  proof lines_split_again(shown)
  proof parts_rejoin(text, lines, "\n")
  prove shown.join("\n").parts('\n').filter(done => not is_error(done)) == lines
  prove lines.join("\n") == text
  shown.join("\n")
}

pub fn remove(text: Str) -> Text {
  claim result == without_errors(text)
  claim has_no_errors(result)

  kept = text.split('\n').list().filter(line => not is_error_line(line))
  prove kept == text.parts('\n').filter(line => not is_error(line))
  kept.join("\n")
}
