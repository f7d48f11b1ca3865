// Puts a banner above and below a cable's body.
import ./error_lines { has_mark }
import ./markings { Marking }

pub fn lines_of(text: Str) -> List<Str> {
  claim result == text.parts('\n')
  claim every line in result { not line.has('\n') }

  text.split('\n').list()
}

// The claims use this to read a saved cable: it's all but the first two lines and the last two.
pub fn body_of(cable: Str) -> List<Str> {
  lines = lines_of(cable)
  if lines.size < 5 { [] } else { copy lines[2..lines.size - 3] }
}

// Whether the text's first and last lines are this banner.
pub fn has_banner(text: Str, banner: Marking) -> Bool {
  edge = banner.banner_text()
  (text.starts_with("{edge}\n") and text.ends_with("\n{edge}\n"))
    or (text.starts_with("{edge}\r\n") and text.ends_with("\n{edge}\r\n"))
}

// Whether the text is just the body, with an empty line and the banner on either side.
pub spec fn is_framed(text: [u8], banner: [u8], body: [Str]) -> Bool {
  text.parts('\n') == [banner, ""] + body + ["", banner, ""]
    or text.parts('\n') == [banner + "\r", "\r"] + body + ["\r", banner + "\r", ""]
}

pub fn between_banners(body: [Str], banner: Marking, uses_crlf: Bool) -> Text {
  proved require body.size > 0, every line in body { not line.has('\n') }
  claim has_banner(result, banner)
  claim is_framed(result, banner.banner_text(), body)
  claim body_of(result) == body
  claim if every line in body { not has_mark(line) } {
    every line in lines_of(result) { not has_mark(line) }
  }

  cr = if uses_crlf { "\r" } else { "" }
  edge = "{banner.banner_text()}{cr}"
  top: List<Str> = [edge, cr]
  bottom: List<Str> = [cr, edge, ""]
  lines = top + body + bottom
  prove not edge.has('\n') and not edge.has('#')
  prove not has_mark(edge) and not has_mark(cr) and not has_mark("")
  proof error_lines.lines_split_again(lines)
  prove lines.join("\n").parts('\n') == lines
  lines.join("\n")
}
