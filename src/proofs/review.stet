// Carries what was checked of the draft's paragraphs over to the body that's saved.
part of review

spec fn is_body_in(lines: [Str], spans: [Span], body: [Str]) -> Bool {
  spans.size > 0
    and (every span in spans { span.end <= lines.size })
    and spans[0].start < spans[spans.size - 1].end <= lines.size
    and body == lines[spans[0].start..spans[spans.size - 1].end]
}

proof fn starts_are_found(lines: [Str], spans: [Span], body: [Str], office: Office) {
  require Layout.of(lines, office.caveats).paragraphs == spans, is_body_in(lines, spans, body)
  claim every at in 0..body.size {
    if starts_paragraph(body, at, office) {
      any span in spans { span.start == spans[0].start + at }
    }
  }
}

proof fn ends_are_found(
  lines: [Str],
  spans: [Span],
  body: [Str],
  span: Span,
  end: Int,
  office: Office,
) {
  require Layout.of(lines, office.caveats).paragraphs == spans, is_body_in(lines, spans, body)
  require spans.has(span), is_paragraph(body, span.start - spans[0].start, end, office)
  claim span.end == spans[0].start + end
  claim lines[span.start..span.end] == body[span.start - spans[0].start..end]
}

proof fn terms_are_checked(lines: [Str], spans: [Span], body: [Str], office: Office) {
  require Layout.of(lines, office.caveats).paragraphs == spans, is_body_in(lines, spans, body)
  require every span in spans { is_marked_for_its_terms(lines[span.start..span.end], office) }
  claim has_no_term_too_low(body, office)

  starts_are_found(lines, spans, body, office)
  prove every span in spans {
    every end in 0..=body.size {
      if is_paragraph(body, span.start - spans[0].start, end, office) {
        is_marked_for_its_terms(body[span.start - spans[0].start..end], office)
      }
    }
  } by {
    if is_paragraph(body, span.start - spans[0].start, end, office) {
      ends_are_found(lines, spans, body, span, end, office)
    }
  }
}

proof fn banner_is_sum(
  lines: [Str],
  spans: [Span],
  body: [Str],
  portions: [Marking],
  banner: Marking,
  office: Office,
) {
  require Layout.of(lines, office.caveats).paragraphs == spans, is_body_in(lines, spans, body)
  require portions == spans.filter_map(span => marking_of(lines[span.start], office.caveats))
  require portions.size > 0, banner == markings.banner_for(portions, office.caveats)
  claim is_sum_of(body, banner, office)

  starts_are_found(lines, spans, body, office)
  prove every span in spans { body[span.start - spans[0].start] == lines[span.start] }
  prove every span in spans { starts_paragraph(body, span.start - spans[0].start, office) }
  prove every portion in portions {
    any at, line in body {
      starts_paragraph(body, at, office) and marking_of(line, office.caveats) == some(portion)
    }
  }

  prove every at, line in body {
    if starts_paragraph(body, at, office) and marking_of(line, office.caveats) is some(own) {
      portions.has(own)
    }
  }

  prove is_level_used(banner.level, body, office)
  prove every caveat in office.caveats {
    portions.any(portion => portion.caveats.has(caveat.name))
      == is_caveat_used(caveat.name, body, office)
  }

  filter_same(
    office.caveats.map(caveat => caveat.name),
    name => portions.any(portion => portion.caveats.has(name)),
    name => is_caveat_used(name, body, office),
  )
}

proof fn all_are_marked(lines: [Str], spans: [Span], body: [Str], banner: Marking, office: Office) {
  require Layout.of(lines, office.caveats).paragraphs == spans, is_body_in(lines, spans, body)
  require every span in spans {
    marking_of(lines[span.start], office.caveats) is some(own) and banner.covers(own)
  }

  claim is_all_marked(body, banner, office)

  starts_are_found(lines, spans, body, office)
}
