// Tells what's meant as a portion marking, even a mistyped one, from ordinary text in brackets.
// Taking a marking for text would leave its level and its caveats out of the banner.
import unicode
import ./markings { Caveat, Level }

fn is_separator(c: Char) -> Bool {
  is_dash = c is '-' | '\u{2010}'..='\u{2015}'
  is_dash or c.is_space() or c is '/' | '\\' | '|' | '_' | '.' | ',' | ';' | ':'
}

// Returns the text's words in capitals, each followed by a space, so that "s-nf" is "S NF ".
fn spaced_words(text: Str) -> Text {
  var words = ""
  for word in unicode.split_where(text, is_separator) {
    if not word.is_empty() { words.add("{word.upper_ascii()} ") }
  }

  words
}

fn starts_with_caveat(words: Str, order: [Caveat]) -> Bool {
  order.any(caveat => {
    words.starts_with(spaced_words(caveat.name))
      or caveat.short is some(short) and words.starts_with(spaced_words(short))
  })
}

// Whether the words are a level, alone or followed by one of the office's caveats.
fn spell_a_marking(words: Str, order: [Caveat]) -> Bool {
  for level in Level.all {
    for name in [level.short, level.title] {
      rest = words.strip_prefix(name) else continue
      if rest == " " or rest.starts_with(" ") and starts_with_caveat(rest[1..], order) {
        return true
      }
    }
  }

  false
}

// Whether `text` begins with a bracket that can hardly be anything but a marking.
pub fn starts_like_portion(text: Str, order: [Caveat]) -> Bool {
  opened = text.strip_prefix("(") else return false
  (inside, _) = opened.cut(')')

  // These are far likelier to be an item in a list, and a word in a sentence.
  if opened.starts_with("c)") or inside is "secret" | "confidential" | "unclassified" {
    return false
  }

  (head, after_slash) = inside.cut('/')
  if after_slash is some(tail) and tail.starts_with("/") {
    is_web_address = head.ends_with(":")
    if not is_web_address and head.words().count() <= 2 { return true }
  }

  spell_a_marking(spaced_words(head), order) or spell_a_marking(spaced_words(inside), order)
}
