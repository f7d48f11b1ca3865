// Tells what's meant as a portion marking, even a mistyped one, from ordinary text in brackets.
// Taking a marking for text would leave its level and its caveats out of the banner.
import unicode
import ./markings { Caveat, Level }

fn is_separator(c: Char) -> Bool {
  is_dash = c is '-' | '\u{2010}'..='\u{2015}'
  is_dash or c.is_space() or c is '/' | '\\' | '|' | '_' | '.' | ',' | ';' | ':'
}

// Returns the text's words in capitals, each followed by a space, so that "s-nf" is "S NF ".
fn spaced_words(text: Str) -> Text {
  var words = ""
  for word in unicode.split_where(text, is_separator) {
    if not word.is_empty() { words.add("{word.upper_ascii()} ") }
  }

  words
}

fn starts_with_caveat(words: Str, order: [Caveat]) -> Bool {
  order.any(caveat => {
    words.starts_with(spaced_words(caveat.name))
      or caveat.short is some(short) and words.starts_with(spaced_words(short))
  })
}

// Whether the words are a level, alone or followed by one of the office's caveats.
fn spell_a_marking(words: Str, order: [Caveat]) -> Bool {
  for level in Level.all {
    for name in [level.short, level.title] {
      rest = words.strip_prefix(name) else continue
      if rest == " " or rest.starts_with(" ") and starts_with_caveat(rest[1..], order) {
        return true
      }
    }
  }

  false
}

// Whether `text` begins with a bracket that can hardly be anything but a marking.
pub fn starts_like_portion(text: Str, order: [Caveat]) -> Bool {
  opened = text.strip_prefix("(") else return false
  (inside, _) = opened.cut(')')

  // These are far likelier to be an item in a list, and a word in a sentence.
  if opened.starts_with("c)") or inside is "secret" | "confidential" | "unclassified" {
    return false
  }

  (head, after_slash) = inside.cut('/')
  if after_slash is some(tail) and tail.starts_with("/") {
    is_web_address = head.ends_with(":")
    if not is_web_address and head.words().count() <= 2 { return true }
  }

  spell_a_marking(spaced_words(head), order) or spell_a_marking(spaced_words(inside), order)
}

// Returns the Latin capital that a Cyrillic or a Greek one looks like, or else `c`.
table as_latin(c: Char) -> Char {
  '\u{410}' or '\u{391}' => 'A'
  '\u{412}' or '\u{392}' => 'B'
  '\u{421}'              => 'C'
  '\u{415}' or '\u{395}' => 'E'
  '\u{41d}' or '\u{397}' => 'H'
  '\u{406}' or '\u{399}' => 'I'
  '\u{41a}' or '\u{39a}' => 'K'
  '\u{41c}' or '\u{39c}' => 'M'
  '\u{39d}'              => 'N'
  '\u{41e}' or '\u{39f}' => 'O'
  '\u{420}' or '\u{3a1}' => 'P'
  '\u{405}'              => 'S'
  '\u{422}' or '\u{3a4}' => 'T'
  '\u{425}' or '\u{3a7}' => 'X'
  else                   => c
}

// Returns the line as it looks on a screen, with no invisible, full-width or lookalike characters.
pub fn as_seen(line: Str) -> Text {
  if line.is_ascii() { return line }
  var seen = ""
  for c in unicode.nfkc(line).chars {
    if not unicode.is_default_ignorable(c) { seen.push_char(as_latin(c)) }
  }

  seen
}

// Returns what's in the bracket that the line begins with. That may be of the wrong kind, as in
// "[S]", or lack its first half, as in "S//NF)".
fn first_bracket(line: Str) -> Str? {
  if line.get(0) is some('(' | '[' | '{') {
    opened = line[1..]
    return opened[..opened.find_in(ascii_set(")]}")) else opened.size]
  }

  (word, some(_)) = line.cut(' ').0.cut(')') else return none
  is_list_item = word == "C"
  if is_list_item or word != word.upper_ascii() { none } else { word }
}

fn has_same_letters(word: Str, other: Str) -> Bool {
  word.bytes.all(byte => other.bytes.has(byte)) and other.bytes.all(byte => word.bytes.has(byte))
}

// A slip adds, drops or changes one letter, or swaps two neighbors.
fn is_within_one_slip(typed: [u8], meant: [u8]) -> Bool {
  var at = 0
  while at < typed.size and at < meant.size and typed[at] == meant[at] { at += 1 }
  if at == typed.size or at == meant.size { return (typed.size - meant.size).abs() <= 1 }

  is_swapped = typed.get(at + 1) == meant[at] and meant.get(at + 1) == typed[at]
  typed[at + 1..] == meant[at..]
    or typed[at..] == meant[at + 1..]
    or typed[at + 1..] == meant[at + 1..]
    or is_swapped and typed[at + 2..] == meant[at + 2..]
}

const unspaced_titles: List<Text> = Level.all.map(level => level.title.replace(" ", ""))

// Whether a word in capitals is a level's name, give or take a slip of the fingers.
fn resembles_level(word: Str) -> Bool {
  Level.all.any(level => has_same_letters(word, level.short))
    or unspaced_titles.any(title => is_within_one_slip(word, title))
}

// Returns what follows the letters, which may have spaces between them.
fn after_letters(text: Str, letters: Str) -> Str? {
  var rest = text
  for letter in letters.chars { rest = try rest.trim_start().strip_prefix("{letter}") }
  rest
}

// Whether a line is a banner but for its spacing, as "S E C R E T" and "SECRET NOFORN" are. One
// that ends with punctuation is taken for part of a sentence.
pub fn resembles_banner(line: Str, order: [Caveat]) -> Bool {
  if line.bytes.any(byte => byte is 'a'..='z') { return false }
  seen = as_seen(line)
  if unicode.trim(seen).char_list().last() is some(c) and is_separator(c) { return false }
  words = spaced_words(seen)
  unspaced_titles.any(title => {
    after_letters(words, title) is some(rest)
      and (rest == " " or rest.starts_with(" ") and starts_with_caveat(rest[1..], order))
  })
}

// As in "U.S.", "S. Korea" or "C-130".
fn starts_with_name(inside: Str) -> Bool {
  (_, rest) = unicode.split_prefix_where(inside, unicode.is_letter)
  rest.get(1) is some(next) and (rest.starts_with(".") or rest.starts_with("-") and next.is_digit())
}

fn resembles_marking(inside: Str, order: [Caveat]) -> Bool {
  if inside == "c" { return false }
  if starts_like_portion("({inside})", order) { return true }
  if inside.cut('/').1 is some(tail) and starts_with_caveat(spaced_words(tail), order) {
    return true
  }

  if starts_with_name(inside) { return false }

  spaced = spaced_words(inside)
  words = spaced.words().list()
  resembles_level(words.first_items(1).join(""))
    or resembles_level(words.first_items(2).join(""))
    or starts_with_caveat(spaced, order)
    or Level.all.any(
      level => spaced.strip_prefix(level.short) is some(rest) and starts_with_caveat(rest, order)
    )
}

// Whether the text after a marking begins with a caveat that was meant to be in it, as in "(S)//NF"
// or "(S) (NF)".
pub fn starts_with_loose_caveat(text: Str, order: [Caveat]) -> Bool {
  if starts_with_plain_word(text) { return false }
  seen = as_seen(text)
  (opening, rest) = unicode.split_prefix_where(unicode.trim(seen), c => c is '/' | '(' | '[' | '{')
  inside = rest[..rest.find_in(ascii_set(")]}")) else rest.size]
  opening.contains("//")
    or not opening.is_empty() and starts_with_caveat(spaced_words(inside), order)
}

// Most lines do, and needn't be normalized.
fn starts_with_plain_word(line: Str) -> Bool {
  (word, _) = line.trim_start().cut(' ')
  not word.is_empty() and word.bytes.all(byte => byte.is_letter())
}

// Whether a line may be meant as a new paragraph. This suspects more than `starts_like_portion`,
// since an officer can mend a false alarm here just by moving a line break.
pub fn may_start_paragraph(line: Str, order: [Caveat]) -> Bool {
  claim if markings.marking_of(line, order) is not none { result }

  if markings.marking_of(line, order) is not none { return true }
  if starts_with_plain_word(line) { return false }
  seen = as_seen(line)
  text = unicode.trim(seen)
  (word, _) = text.cut(' ')
  if word.has(')') and word.contains("//") and not word.contains("://") { return true }
  if word.contains("//") and spell_a_marking(spaced_words(word), order) {
    return markings.banner_level(word) is none
  }

  first_bracket(text) is some(inside) and resembles_marking(inside, order)
}

// Returns the label of a line that has the shape of a marked paragraph: a word or two of capitals
// in brackets, and then a new sentence.
fn leading_label(line: Str) -> Text? {
  if starts_with_plain_word(line) { return none }
  seen = as_seen(line)
  (opening, some(rest)) = unicode.trim(seen).cut(')') else return none
  label = try (if opening == "C" { opening } else { opening.strip_prefix("(") })
  is_capitals = label.char_list().all(c => c == ' ' or unicode.is_upper(c))
  if not (label == "c" or is_capitals and label.words().count() is 1..=2) { return none }

  goes_on = unicode.trim(rest).char_list().first() is some(c)
    and (unicode.is_lower(c) or c is '.' | ',' | ';')
  if goes_on { none } else { label }
}

// The letters that stand as "(a)" does anywhere in the lines, or as "a)" does at the start of one.
// A level isn't counted, or "DOCUMENT(S)" would make a list item of (T).
fn list_letters(lines: [Str]) -> Set<Int> {
  var letters = Set<Int>()
  for line in lines {
    for piece in line.trim_start().split('(') {
      if piece.get(1) == ')' and Level.from_short(piece[..1]) is none {
        _ = letters.add(Int(piece[0]))
      }
    }
  }

  letters
}

// Finds each line after a paragraph's first that begins with a marking that nobody knows, such as
// "(D) Two." or "(SBU) Two.", and returns its position and its label. A letter is an item in a list
// instead, if the paragraph has the letter before it or after it too.
pub fn find_unknown_markings(paragraph: [Str]) -> List<(Size, Text)> {
  var found = List<(Size, Text)>()
  for at in 1..paragraph.size {
    if leading_label(paragraph[at]) is some(label) { found.push((at, label)) }
  }

  if found.is_empty() { return found }
  letters = list_letters(paragraph)
  found.filter(((_, label)) => {
    label.size != 1 or not (letters.has(Int(label[0]) - 1) or letters.has(Int(label[0]) + 1))
  })
}
