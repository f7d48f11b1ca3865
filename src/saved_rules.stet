// What has to be true of a saved cable. These read the saved text itself, and not the draft's
// layout.
part of review

// Whether the line reads as just this banner.
fn states_banner(line: Str, banner: Marking, office: Office) -> Bool {
  (markings.parse_banner(unicode.trim(line), office.caveats) == banner) catch _ { false }
}

// Whether the body is the draft from `start` on, and all that's left out is blank or this banner.
spec fn is_copied_at(
  start: Int,
  draft: [Str],
  body: [Str],
  banner: Marking,
  office: Office,
) -> Bool {
  end = start + body.size
  0 <= start and end <= draft.size and draft[start..end] == body and every at, line in draft {
    start <= at < end or layout.is_blank(line) or states_banner(line, banner, office)
  }
}

spec fn is_body_of(draft: [Str], body: [Str], banner: Marking, office: Office) -> Bool {
  opaque
  any start in 0..draft.size { is_copied_at(start, draft, body, banner, office) }
}

spec fn ends_paragraph_above(line: Str, office: Office) -> Bool {
  layout.is_blank(line) or typos.may_start_paragraph(line, office.caveats)
}

spec fn starts_paragraph(body: [Str], at: Int, office: Office) -> Bool {
  0 <= at < body.size
    and not layout.is_blank(body[at])
    and (at == 0 or layout.is_blank(body[at - 1]) or ends_paragraph_above(body[at], office))
}

spec fn is_paragraph(body: [Str], start: Int, end: Int, office: Office) -> Bool {
  starts_paragraph(body, start, office)
    and start < end <= body.size
    and (end == body.size or ends_paragraph_above(body[end], office))
    and every at in start + 1..end { not ends_paragraph_above(body[at], office) }
}

// Every paragraph begins with a valid marking, and gets no less protection from the banner.
spec fn is_all_marked(body: [Str], banner: Marking, office: Office) -> Bool {
  opaque
  every at, line in body {
    if starts_paragraph(body, at, office) {
      marking_of(line, office.caveats) is some(own) and banner.covers(own)
    }
  }
}

spec fn is_level_used(level: Level, body: [Str], office: Office) -> Bool {
  any at, line in body {
    starts_paragraph(body, at, office)
      and marking_of(line, office.caveats) is some(own)
      and own.level == level
  }
}

spec fn is_caveat_used(name: CaveatName, body: [Str], office: Office) -> Bool {
  opaque
  any at, line in body {
    starts_paragraph(body, at, office)
      and marking_of(line, office.caveats) is some(own)
      and own.caveats.has(name)
  }
}

// The banner has some paragraph's level, and just the paragraphs' caveats, in the office's order.
spec fn is_sum_of(body: [Str], banner: Marking, office: Office) -> Bool {
  opaque
  is_level_used(banner.level, body, office)
    and banner.caveats == office.caveats
      .map(caveat => caveat.name)
      .filter(name => is_caveat_used(name, body, office))
}

spec fn is_marked_for_its_terms(paragraph: [Str], office: Office) -> Bool {
  paragraph.size > 0
    and marking_of(paragraph[0], office.caveats) is some(own)
    and if terms_in(paragraph, office) returns found {
      every term in found { not own.level.is_below(term.level) }
    }
}

spec fn has_no_term_too_low(body: [Str], office: Office) -> Bool {
  opaque
  every start in 0..body.size {
    every end in start + 1..=body.size {
      if is_paragraph(body, start, end, office) {
        is_marked_for_its_terms(body[start..end], office)
      }
    }
  }
}
