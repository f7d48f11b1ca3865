// Checks a draft against the office's rules, and makes a cable of one that passes.
import unicode
import ./error_lines
import ./layout { Layout, Span }
import ./markings { Marking, Mistake }
import ./office { Office }
import ./problems { Problem }

// A problem, and the line that it's shown above, counted from 0.
pub data Finding { line: Size, problem: Problem }

// A draft that has passed. Only `check` makes one.
pub type Cable { pub readonly banner: Marking, pub readonly text: Text }

pub type Verdict = passed(Cable) | refused(List<Finding>)

// A single letter in brackets that ends a word, as in "DOCUMENT(S)" or "section 3(C)".
fn is_suffix(before: Str, after_bracket: Str) -> Bool {
  before.char_list().last() is some(c)
    and (unicode.is_letter(c) or c.is_digit())
    and after_bracket.get(1) == ')'
}

// Finds a marking inside a line of text that the paragraph's own doesn't cover, such as the (S) in
// "(U) One. (S) Two." The banner would otherwise leave it out.
fn find_stray_marking(text: Str, own: Marking, office: Office) -> Text? {
  pieces = text.split('(').list()
  for at in 1..pieces.size {
    bracketed = "({pieces[at]}"
    if not markings.starts_like_portion(bracketed) or is_suffix(pieces[at - 1], pieces[at]) {
      continue
    }

    is_covered = own.covers(markings.parse_portion(bracketed, office.caveats).0) catch _ { false }
    if not is_covered {
      return bracketed.first_bytes(bracketed.bytes.find_or_end(')') + 1)
    }
  }

  none
}

// Adds the paragraph's problems to `findings`, and returns its marking if that's valid.
fn check_paragraph(
  lines: [Str],
  span: Span,
  office: Office,
  edit findings: List<Finding>,
) -> Marking? {
  var texts = copy lines[span.start..span.end]
  var marking: Marking? = none
  {
    (portion, rest) = markings.parse_portion(unicode.trim(texts[0]), office.caveats)
    marking = portion
    texts[0] = rest
  } catch mistake {
    findings.push(Finding { line: span.start, problem: :bad_marking(mistake) })
  }

  // A paragraph with no valid marking is told of its terms too, so that one edit can mend it.
  level = marking?.level else :unclassified
  for term in office.terms.found_in(texts.join("\n")) {
    if level.is_below(term.level) {
      findings.push(Finding { line: span.start, problem: :marked_too_low(term) })
    }
  }

  own = try marking
  for offset, text in texts {
    if find_stray_marking(text, own, office) is some(stray) {
      findings.push(Finding { line: span.start + offset, problem: :stray_marking(stray) })
    }
  }

  own
}

fn line_problem(line: Str, is_banner: Bool) -> Problem? {
  if error_lines.has_mark(line) { return :damaged_error_line }

  // This stands for bytes that weren't UTF-8, which may have been part of a sensitive term.
  if line.contains("\u{fffd}") { return :unreadable_character }
  if layout.is_like_banner(line) and not is_banner { return :misplaced_banner }
  none
}

// While the paragraphs have errors, mending them may still raise the banner that they need. So one
// that's higher is only wrong once `is_settled`.
fn banner_problem(line: Str, needed: Marking, is_settled: Bool, office: Office) -> Problem? {
  stated = markings.parse_banner(unicode.trim(line), office.caveats) catch mistake {
    return :bad_banner(mistake)
  }

  agrees = if is_settled { stated == needed } else { stated.covers(needed) }
  if agrees { none } else { :wrong_banner(needed) }
}

fn between_banners(body: [Str], banner: Marking, uses_crlf: Bool) -> Text {
  newline = if uses_crlf { "\r\n" } else { "\n" }
  edge = banner.banner_text()
  joined = body.join("\n")
  "{edge}{newline}{newline}{joined.trim_suffix("\r")}{newline}{newline}{edge}{newline}"
}

pub fn check(text: Str, office: Office) -> Verdict {
  lines = text.split('\n').list()
  draft = Layout.of(lines)
  if draft.paragraphs.is_empty() {
    return :refused([Finding { line: 0, problem: :no_paragraphs }])
  }

  var findings = List<Finding>(), portions = List<Marking>()
  for span in draft.paragraphs {
    if check_paragraph(lines, span, office, edit findings) is some(portion) {
      portions.push(portion)
    }
  }

  for at, line in lines {
    if line_problem(line, draft.banners.has(at)) is some(problem) {
      findings.push(Finding { line: at, problem })
    }
  }

  banner = markings.banner_for(portions, office.caveats)
  is_settled = findings.is_empty()
  for at in draft.banners {
    if banner_problem(lines[at], banner, is_settled, office) is some(problem) {
      findings.push(Finding { line: at, problem })
    }
  }

  if not findings.is_empty() { return :refused(findings) }
  body = lines[draft.paragraphs[0].start..draft.paragraphs[draft.paragraphs.size - 1].end]
  :passed(Cable { banner, text: between_banners(body, banner, text.contains("\r\n")) })
}
