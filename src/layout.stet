// Finds the banners and the paragraphs among a draft's lines.
import unicode
import ./markings { Caveat }
import ./typos

// A run of lines, counted from 0. It stops before `end`.
pub data Span { start: Size, end: Size } where start < end

// `banners` has the lines that hold the top and the bottom banner, either of which may be missing.
pub data Layout { banners: List<Size>, paragraphs: List<Span> }

// A line that only looks blank counts too, since a reader takes it for the end of a paragraph.
pub fn is_blank(line: Str) -> Bool {
  for c in line.chars {
    is_braille_blank = c == '\u{2800}'
    if not c.is_space() and not unicode.is_default_ignorable(c) and not is_braille_blank {
      return false
    }
  }

  true
}

// Finds a character that could show a line of text as several, or hide a part of it.
pub fn find_control(line: Str) -> Char? {
  if is_blank(line) { return none }
  for c in line.trim_suffix("\r").chars {
    if c != '\t' and c is '\u{0}'..='\u{1f}' | '\u{7f}'..='\u{9f}' | '\u{2028}' | '\u{2029}' {
      return c
    }
  }

  none
}

pub fn is_like_banner(line: Str) -> Bool { markings.banner_level(unicode.trim(line)) is not none }

fn find_banners(lines: [Str]) -> List<Size> {
  claim every at in result {
    at < lines.size
      and is_like_banner(lines[at])
      and (lines[..at].all(line => is_blank(line)) or lines[at + 1..].all(line => is_blank(line)))
  }

  first = lines.find_where(line => not is_blank(line)) else return []
  last = lines.find_last_where(line => not is_blank(line)) else return []
  var banners = List<Size>()
  if is_like_banner(lines[first]) { banners.push(first) }

  // Without a blank line above it, the word SECRET might be the end of the last sentence, and
  // replacing it would change what the officer wrote.
  if last > first and is_like_banner(lines[last]) and is_blank(lines[last - 1]) {
    banners.push(last)
  }

  banners
}

// A paragraph starts after a blank line, and at any line that begins with a portion marking.
pub fn Layout.of(lines: [Str], order: [Caveat]) -> Layout {
  claim every span in result.paragraphs { span.end <= lines.size }
  claim every at in result.banners { at < lines.size and is_like_banner(lines[at]) }

  // Text after a blank line can't shelter under the marking above it.
  claim every span in result.paragraphs {
    every at in span.start..span.end { not is_blank(lines[at]) }
  }

  // Nor can a line that looks like a marking.
  claim every span in result.paragraphs {
    every at in span.start + 1..span.end { not typos.may_start_paragraph(lines[at], order) }
  }

  // A paragraph isn't cut short, which could hide a term that's wrapped.
  claim every span in result.paragraphs {
    span.start == result.paragraphs[0].start
      or is_blank(lines[span.start - 1])
      or result.banners.has(span.start - 1)
      or typos.may_start_paragraph(lines[span.start], order)
  }

  claim every span in result.paragraphs {
    span.end == lines.size
      or is_blank(lines[span.end])
      or result.banners.has(span.end)
      or typos.may_start_paragraph(lines[span.end], order)
  }

  // The paragraphs all lie between the first one's start and the last one's end, and no banner
  // does.
  claim every span in result.paragraphs {
    result.paragraphs[0].start <= span.start
      and span.end <= result.paragraphs[result.paragraphs.size - 1].end
  }

  claim if not result.paragraphs.is_empty() {
    every at in result.banners {
      at < result.paragraphs[0].start or at >= result.paragraphs[result.paragraphs.size - 1].end
    }
  }

  // No line of text escapes the checks.
  claim every at, line in lines {
    is_blank(line)
      or result.banners.has(at)
      or any span in result.paragraphs { span.start <= at < span.end }
  }

  banners = find_banners(lines)
  var paragraphs = List<Span>()
  for at, line in lines {
    invariant every span in paragraphs {
      span.end <= at and not banners.has(span.start) and not banners.has(span.end - 1)
    }

    invariant every span in paragraphs {
      paragraphs[0].start <= span.start and span.end <= paragraphs[paragraphs.size - 1].end
    }

    invariant every span in paragraphs {
      span.start == paragraphs[0].start
        or is_blank(lines[span.start - 1])
        or banners.has(span.start - 1)
        or typos.may_start_paragraph(lines[span.start], order)
    }

    invariant if at > 0 and not is_blank(lines[at - 1]) and not banners.has(at - 1) {
      paragraphs.size > 0 and paragraphs[paragraphs.size - 1].end == at
    }

    invariant every index in 0..paragraphs.size - 1 { paragraphs[index].end < at }
    invariant every span in paragraphs {
      span.end == at
        or is_blank(lines[span.end])
        or banners.has(span.end)
        or typos.may_start_paragraph(lines[span.end], order)
    }

    if is_blank(line) or banners.has(at) { continue }
    starts_anew = typos.may_start_paragraph(line, order)
    if not starts_anew and edit paragraphs.last() is some(above) and above.end == at {
      above.end = at + 1
    } else {
      paragraphs.push(Span { start: at, end: at + 1 })
    }
  }

  // A banner has only blank lines on one side, so it can't have paragraphs on both.
  prove every span in paragraphs {
    every at in banners {
      if span.start < at { lines[at + 1..].all(line => is_blank(line)) }
    }
  }

  prove every span in paragraphs {
    every at in banners { span.end - 1 < at or at < paragraphs[0].start }
  }

  Layout { banners, paragraphs }
}
