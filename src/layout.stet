// Finds the banners and the paragraphs among a draft's lines.
import unicode
import ./markings { Caveat }
import ./typos

// A run of lines, counted from 0. It stops before `end`.
pub data Span { start: Size, end: Size } where start < end

// `banners` has the lines that hold the top and the bottom banner, either of which may be missing.
pub data Layout { banners: List<Size>, paragraphs: List<Span> }

// A line that only looks blank counts too, since a reader takes it for the end of a paragraph.
pub fn is_blank(line: Str) -> Bool {
  for c in line.chars {
    if not c.is_space() and not unicode.is_default_ignorable(c) { return false }
  }

  true
}

pub fn is_like_banner(line: Str) -> Bool { markings.banner_level(unicode.trim(line)) is not none }

fn find_banners(lines: [Str]) -> List<Size> {
  first = lines.find_where(line => not is_blank(line)) else return []
  last = lines.find_last_where(line => not is_blank(line)) else return []
  var banners = List<Size>()
  if is_like_banner(lines[first]) { banners.push(first) }

  // Without a blank line above it, the word SECRET might be the end of the last sentence, and
  // replacing it would change what the officer wrote.
  if last > first and is_like_banner(lines[last]) and is_blank(lines[last - 1]) {
    banners.push(last)
  }

  banners
}

// A paragraph starts after a blank line, and at any line that begins with a portion marking.
pub fn Layout.of(lines: [Str], order: [Caveat]) -> Layout {
  claim every span in result.paragraphs { span.end <= lines.size }
  claim every at in result.banners { at < lines.size and is_like_banner(lines[at]) }

  // Text after a blank line can't shelter under the marking above it.
  claim every span in result.paragraphs {
    every at in span.start..span.end { not is_blank(lines[at]) }
  }

  // No line of text escapes the checks.
  claim every at, line in lines {
    is_blank(line)
      or result.banners.has(at)
      or any span in result.paragraphs { span.start <= at < span.end }
  }

  banners = find_banners(lines)
  var paragraphs = List<Span>()
  for at, line in lines {
    if is_blank(line) or banners.has(at) { continue }
    starts_anew = typos.may_start_paragraph(line, order)
    if not starts_anew and edit paragraphs.last() is some(above) and above.end == at {
      above.end = at + 1
    } else {
      paragraphs.push(Span { start: at, end: at + 1 })
    }
  }

  Layout { banners, paragraphs }
}
