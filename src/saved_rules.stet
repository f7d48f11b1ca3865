// What has to be true of a saved cable. These read the saved text itself, and not the draft's
// layout.
part of review

// Whether the line reads as just this banner.
fn states_banner(line: Str, banner: Marking, office: Office) -> Bool {
  (markings.parse_banner(unicode.trim(line), office.caveats) == banner) catch _ { false }
}

// Whether the body is the draft from `start` on, and all that's left out is blank or this banner.
spec fn is_copied_at(
  start: Int,
  draft: [Str],
  body: [Str],
  banner: Marking,
  office: Office,
) -> Bool {
  end = start + body.size
  0 <= start and end <= draft.size and draft[start..end] == body and every at, line in draft {
    start <= at < end or layout.is_blank(line) or states_banner(line, banner, office)
  }
}

spec fn is_body_of(draft: [Str], body: [Str], banner: Marking, office: Office) -> Bool {
  any start in 0..draft.size { is_copied_at(start, draft, body, banner, office) }
}
