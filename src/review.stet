// Checks a draft against the office's rules, and makes a cable of one that passes.
part saved_rules, proofs/review

import unicode
import ./error_lines
import ./frame { between_banners, body_of, has_banner, is_framed, lines_of }
import ./layout { Layout, Span }
import ./markings { CaveatName, Level, Marking, Mistake, marking_of }
import ./office { Office }
import ./problems { Problem }
import ./terms { Term }
import ./typos

// A problem, and the line that it's shown above, counted from 0.
pub data Finding { line: Size, problem: Problem }

// A draft that has passed. Only `check` makes one.
pub type Cable { pub readonly banner: Marking, pub readonly text: Text }

pub type Verdict = passed(Cable) | refused(List<Finding>)

// A single letter in brackets that ends a word, as in "DOCUMENT(S)" or "section 3(C)".
fn is_suffix(before: Str, after_bracket: Str) -> Bool {
  unicode.nfc(before).char_list().last() is some(c)
    and (unicode.is_letter(c) or c.is_digit())
    and after_bracket.get(1) == ')'
}

// Finds a marking inside a line of text that the paragraph's own doesn't cover, such as the (S) in
// "(U) One. (S) Two." The banner would otherwise leave it out.
fn find_stray_marking(text: Str, own: Marking, office: Office) -> Text? {
  pieces = text.split('(').list()
  for at in 1..pieces.size {
    bracketed = "({pieces[at]}"
    if not typos.starts_like_portion(bracketed, office.caveats)
        or is_suffix(pieces[at - 1], pieces[at]) {
      continue
    }

    is_covered = own.covers(markings.parse_portion(bracketed, office.caveats).0) catch _ { false }
    if not is_covered {
      return bracketed.first_bytes(bracketed.bytes.find_or_end(')') + 1)
    }
  }

  none
}

// Returns a paragraph's lines, less its marking if that's valid.
fn unmarked_lines(paragraph: [Str], office: Office) -> List<Str> {
  claim result.size == paragraph.size
  claim every at in 1..result.size { result[at] == paragraph[at] }
  claim if result.size > 0 {
    result[0] == paragraph[0] or unicode.trim(paragraph[0]).cut(')').1 == some(result[0])
  }

  first = paragraph.first() else return []
  var texts = copy paragraph
  (_, rest) = markings.parse_portion(unicode.trim(first), office.caveats) catch _ { return texts }
  texts[0] = rest
  texts
}

fn terms_in(paragraph: [Str], office: Office) -> List<Term> {
  office.terms.found_in(unmarked_lines(paragraph, office).join("\n"))
}

// Adds the paragraph's problems to `findings`, and returns its marking if that's valid.
fn check_paragraph(
  lines: [Str],
  span: Span,
  office: Office,
  edit findings: List<Finding>,
) -> Marking? {
  claim result == marking_of(lines[span.start], office.caveats)
  claim if result is some(own) { markings.are_listed(own.caveats, office.caveats) }
  claim if findings.is_empty() {
    (old findings).is_empty()
      and result is some(own)
      and every term in terms_in(lines[span.start..span.end], office) {
        not own.level.is_below(term.level)
      }
  }

  marking: Marking? = markings.parse_portion(
    unicode.trim(lines[span.start]),
    office.caveats,
  ).0 catch mistake {
    findings.push(Finding { line: span.start, problem: :bad_marking(mistake) })
    none
  }

  // A paragraph with no valid marking is told of its terms too, so that one edit can mend it.
  level = marking?.level else :unclassified
  for term in terms_in(lines[span.start..span.end], office) {
    if level.is_below(term.level) {
      findings.push(Finding { line: span.start, problem: :marked_too_low(term) })
    }
  }

  own = try marking
  texts = unmarked_lines(lines[span.start..span.end], office)
  if typos.starts_with_loose_caveat(texts[0], office.caveats) {
    findings.push(Finding { line: span.start, problem: :loose_caveat })
  }

  for (offset, label) in typos.find_unknown_markings(texts) {
    findings.push(Finding { line: span.start + offset, problem: :unknown_marking(label) })
  }

  for offset, text in texts {
    // `line_problem` reports a banner that's spelled correctly.
    if offset > 0
        and typos.resembles_banner(text, office.caveats)
        and not layout.is_like_banner(text) {
      findings.push(Finding { line: span.start + offset, problem: :misplaced_banner })
    }

    // Both forms are searched, since the (S) after a footnote's raised 2 looks like "2(S)" as seen.
    found = find_stray_marking(text, own, office)
      else find_stray_marking(typos.as_seen(text), own, office)
    if found is some(stray) {
      findings.push(Finding { line: span.start + offset, problem: :stray_marking(stray) })
    }
  }

  own
}

// Returns the markings that are valid.
fn check_paragraphs(
  lines: [Str],
  spans: [Span],
  office: Office,
  edit findings: List<Finding>,
) -> List<Marking> {
  proved require every span in spans { span.end <= lines.size }
  claim result == spans.filter_map(span => marking_of(lines[span.start], office.caveats))
  claim every portion in result { markings.are_listed(portion.caveats, office.caveats) }
  claim if findings.is_empty() {
    every span in spans {
      marking_of(lines[span.start], office.caveats) is some(own)
        and result.has(own)
        and every term in terms_in(lines[span.start..span.end], office) {
          not own.level.is_below(term.level)
        }
    }
  }

  var portions = List<Marking>()
  for span in spans {
    if check_paragraph(lines, span, office, edit findings) is some(portion) {
      portions.push(portion)
    }
  }

  portions
}

fn line_problem(line: Str, is_banner: Bool) -> Problem? {
  if error_lines.has_mark(line) { return :damaged_error_line }

  // This stands for bytes that weren't UTF-8, which may have been part of a sensitive term.
  if line.contains("\u{fffd}") { return :unreadable_character }
  if layout.find_control(line) is some(c) { return :control_character(c) }
  if layout.is_like_banner(line) and not is_banner { return :misplaced_banner }
  none
}

// While the paragraphs have errors, mending them may still raise the banner that they need. So one
// that's higher is only wrong once `is_settled`.
fn banner_problem(line: Str, needed: Marking, is_settled: Bool, office: Office) -> Problem? {
  claim if is_settled and result is none { states_banner(line, needed, office) }

  stated = markings.parse_banner(unicode.trim(line), office.caveats) catch mistake {
    return :bad_banner(mistake)
  }

  agrees = if is_settled { stated == needed } else { stated.covers(needed) }
  if agrees { none } else { :wrong_banner(needed) }
}

// The body's lines are saved as they are, so its last one needs an ending like the others'.
fn with_last_line_ended(text: Str) -> Text {
  claim result == text.trim_suffix("\r") + "\n" or result == text.trim_suffix("\r") + "\r\n"

  ending = if text.contains("\r\n") { "\r\n" } else { "\n" }
  "{text.trim_suffix("\r")}{ending}"
}

pub fn check(text: Str, office: Office) -> Verdict {
  // The cable is a body between two banners, and has no piece of an error line.
  claim if result is :passed(cable) {
    is_framed(cable.text, cable.banner.banner_text(), body_of(cable.text))
      and every line in lines_of(cable.text) { not error_lines.has_mark(line) }
  }

  // That body is all that the officer wrote, and a banner that they wrote agrees with it.
  claim if result is :passed(cable) {
    ended = with_last_line_ended(text)
    is_body_of(lines_of(ended), body_of(cable.text), cable.banner, office)
  }

  // Its markings and its banner are right.
  claim if result is :passed(cable) { is_all_marked(body_of(cable.text), cable.banner, office) }
  claim if result is :passed(cable) { is_sum_of(body_of(cable.text), cable.banner, office) }
  claim if result is :passed(cable) { has_no_term_too_low(body_of(cable.text), office) }

  check_lines(lines_of(with_last_line_ended(text)), office, text.contains("\r\n"))
}

fn check_lines(lines: [Str], office: Office, uses_crlf: Bool) -> Verdict {
  proved require every line in lines { not line.has('\n') }

  // Every paragraph has a valid marking, which the banner covers, and which is high enough for the
  // terms that were found in it.
  claim if result is :passed(cable) {
    every span in Layout.of(lines, office.caveats).paragraphs {
      marking_of(lines[span.start], office.caveats) is some(own)
        and cable.banner.covers(own)
        and every term in terms_in(lines[span.start..span.end], office) {
          not own.level.is_below(term.level)
        }
    }
  }

  // The banner comes from those markings and nothing else.
  claim if result is :passed(cable) {
    cable.banner == markings.banner_for(
      Layout.of(lines, office.caveats).paragraphs
        .filter_map(span => marking_of(lines[span.start], office.caveats)),
      office.caveats,
    )
  }

  claim if result is :passed(cable) { has_banner(cable.text, cable.banner) }
  claim if result is :passed(_) {
    every line in lines { not error_lines.has_mark(line) }
  }

  claim if result is :passed(cable) {
    is_framed(cable.text, cable.banner.banner_text(), body_of(cable.text))
      and every line in lines_of(cable.text) { not error_lines.has_mark(line) }
  }

  claim if result is :passed(cable) { is_body_of(lines, body_of(cable.text), cable.banner, office) }

  claim if result is :passed(cable) { is_all_marked(body_of(cable.text), cable.banner, office) }
  claim if result is :passed(cable) { is_sum_of(body_of(cable.text), cable.banner, office) }
  claim if result is :passed(cable) { has_no_term_too_low(body_of(cable.text), office) }

  draft = Layout.of(lines, office.caveats)
  if draft.paragraphs.is_empty() {
    return :refused([Finding { line: 0, problem: :no_paragraphs }])
  }

  var findings = List<Finding>()
  portions = check_paragraphs(lines, draft.paragraphs, office, edit findings)
  for at, line in lines {
    if line_problem(line, draft.banners.has(at)) is some(problem) {
      findings.push(Finding { line: at, problem })
    }
  }

  banner = markings.banner_for(portions, office.caveats)
  is_settled = findings.is_empty()
  for index, at in draft.banners {
    invariant if findings.is_empty() {
      is_settled
        and every done in draft.banners[..index] { states_banner(lines[done], banner, office) }
    }

    if banner_problem(lines[at], banner, is_settled, office) is some(problem) {
      findings.push(Finding { line: at, problem })
    }
  }

  if not findings.is_empty() { return :refused(findings) }
  body = lines[draft.paragraphs[0].start..draft.paragraphs[draft.paragraphs.size - 1].end]

  // The body's lines passed `line_problem`, and the banners add no mark of an error line.
  prove every line in lines { not error_lines.has_mark(line) }
  text = between_banners(body, banner, uses_crlf)

  // So what's known of the body is known of the saved text.
  prove body_of(text) == body and every line in lines_of(text) { not error_lines.has_mark(line) }
  prove every at in draft.banners { states_banner(lines[at], banner, office) }
  prove every at, line in lines {
    draft.paragraphs[0].start <= at < draft.paragraphs[draft.paragraphs.size - 1].end
      or layout.is_blank(line)
      or draft.banners.has(at)
  }

  prove is_copied_at(draft.paragraphs[0].start, lines, body, banner, office)
  proof all_are_marked(lines, draft.paragraphs, body, banner, office)
  proof terms_are_checked(lines, draft.paragraphs, body, office)
  proof banner_is_sum(lines, draft.paragraphs, body, portions, banner, office)
  :passed(Cable { banner, text })
}
