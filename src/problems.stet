// What can be wrong with a draft, and how it's put to the officer.
import unicode
import ./markings { Marking, Mistake }
import ./office { Office }
import ./terms { Term }

pub type Problem =
  | bad_marking(Mistake)
  | marked_too_low(Term)
  | loose_caveat
  | stray_marking(Text)
  | unknown_marking(Text)
  | bad_banner(Mistake)
  | wrong_banner(Marking)
  | misplaced_banner
  | damaged_error_line
  | unreadable_character
  | control_character(Char)
  | no_paragraphs

// Keeps an error line short, however much of the draft it's about.
fn quoted(text: Str) -> Text { "\"{unicode.truncate(text, 30, "...")}\"" }

fn explain(mistake: Mistake, office: Office) -> Text {
  match mistake {
    :missing => "Begin this paragraph with a marking: (U), (C), (S) or (TS)."
    :unknown_level(word) | :unknown_caveat(word) if not word.is_ascii() =>
      "{quoted(word)} has a character that's invisible or not plain Latin. Retype it."
    :unknown_level(word) => "{quoted(word)} isn't a level. Use U, C, S or TS."
    :single_slash => "Put two slashes between the level and its caveats."
    :unknown_caveat(word) => {
      names = office.caveats.map(caveat => caveat.name)
      "{quoted(word)} isn't a caveat. The office has {if names.is_empty() { "none" } else { names.join("/") }}."
    }
  }
}

pub fn Problem.message(self, office: Office) -> Text {
  match self {
    :bad_marking(mistake) => explain(mistake, office)
    :marked_too_low(term) =>
      "\"{term.text}\" needs a paragraph marked at least ({term.level.short})."
    :loose_caveat => "Put the caveats inside the marking's brackets, after two slashes."
    :stray_marking(text) => "The paragraph's marking doesn't cover {quoted(text)} in the next line. Start a paragraph there, or reword it."
    :unknown_marking(label) => "{quoted(label)} isn't a valid marking. If the next line isn't a new paragraph, join it to the one above."
    :bad_banner(mistake) => "The banner is wrong. {explain(mistake, office)}"
    :wrong_banner(banner) =>
      "The paragraphs add up to {banner.banner_text()}. Mend them, or mend or delete this banner."
    :misplaced_banner => "A banner goes on the first line, or on the last after a blank one. Move or delete this, or join it to its sentence."
    :damaged_error_line => "The next line has part of an error line. Delete that part."
    :unreadable_character =>
      "The next line has a character that was lost. Retype it, and save as UTF-8."
    :control_character(c) => "The next line has the control character U+{Int(c).hex(4).upper_ascii()}. Delete it, and end lines with LF or CR LF."
    :no_paragraphs => "A cable needs at least one paragraph."
  }
}
