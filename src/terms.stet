// Finds the office's sensitive terms in a paragraph. A term is matched as whole words, whatever
// their case and accents, and whatever spaces, line breaks or punctuation stand between them.
import text_search
import unicode
import extra/multi_search
import ./markings { Level }

pub data Term { text: Text, level: Level }

// What's between two letters. A reader may take a doubtful gap for either of the others.
type Gap = joined | doubtful | divided

// A text's letters and digits, without case or accents. `gaps` has what's before each of their
// bytes, and then what's after the last.
data Spelling { letters: Text, gaps: List<Gap> }

data Entry { term: Term, gaps: List<Gap> }

// The searcher looks for letters alone. For each of its needles, `entries` has the terms with those
// letters.
pub type TermList { entries: List<List<Entry>>, searcher: multi_search.Searcher }

pub type BadList = has_no_words(Text) | too_large

const soft_hyphen: Char = '\u{ad}'
const zero_width_space: Char = '\u{200b}'

fn is_hyphen(c: Char) -> Bool { c == soft_hyphen or c is '-' | '\u{2010}' | '\u{2011}' }

fn is_accent(c: Char) -> Bool { c is '\u{300}'..='\u{36f}' }

// These scripts put no spaces between words, so a word may start or end at any of their characters.
fn is_unspaced(c: Char) -> Bool {
  unicode.script(c) is :han | :hiragana | :katakana | :thai | :lao | :khmer | :myanmar
}

fn is_in_word(c: Char) -> Bool {
  unicode.is_letter(c)
    or unicode.is_digit(c)
    or unicode.category(c) is :nonspacing_mark | :spacing_mark
}

// This comes before normalizing, which would turn a symbol such as ™ into letters of the word that
// it follows. An invisible character becomes a zero-width space, which folding keeps.
fn symbols_to_spaces(text: Str) -> Text {
  var plain = ""
  for c in text.chars {
    if not unicode.is_default_ignorable(c) {
      plain.push_char(if is_in_word(c) { c } else { ' ' })
    } else if c != soft_hyphen {
      plain.push_char(zero_width_space)
    }
  }

  plain
}

// Joins the lines. A hyphen that ends one becomes a zero-width space, as it may be inside a word.
fn unwrapped(text: Str) -> Text {
  var joined = ""
  for line in text.split('\n') {
    (start, hyphens) = unicode.split_suffix_where(unicode.trim(line), is_hyphen)
    joined.add(start)
    joined.push_char(if hyphens.char_count() == 1 { zero_width_space } else { ' ' })
  }

  joined
}

fn Spelling.of(text: Str) -> Spelling {
  var letters = "", gaps = List<Gap>(), gap = Gap.divided
  normal = unicode.fold_full(unicode.nfkd(symbols_to_spaces(unwrapped(text))))

  // This folds the letters that normalizing leaves whole, such as ø and ł, but composes й again.
  for c in unicode.nfd(text_search.fold(normal)).chars {
    if is_accent(c) { continue }
    if c == zero_width_space {
      if gap == :joined { gap = :doubtful }
    } else if not is_in_word(c) {
      gap = :divided
    } else {
      stands_alone = is_unspaced(c)
      letters.push_char(c)
      gaps.push(if stands_alone { :divided } else { gap })
      gaps.grow_to(letters.size, :joined)
      gap = if stands_alone { :divided } else { :joined }
    }
  }

  gaps.push(:divided)
  Spelling { letters, gaps }
}

// Whether the same letters can be read as the same words.
fn can_read_alike(gaps: [Gap], others: [Gap]) -> Bool {
  for at, gap in gaps {
    if gap != others[at] and gap != :doubtful and others[at] != :doubtful { return false }
  }

  true
}

// A term that's listed twice, however it's spelled, needs the higher of its levels.
pub fn TermList.new(listed: [Term]) -> TermList {
  var by_letters = Map<Text, List<Entry>>()
  for term in listed {
    spelling = Spelling.of(term.text)
    if spelling.letters.is_empty() { fail BadList.has_no_words(term.text) }
    edit entries = by_letters.get_or_insert(spelling.letters, [])
    if edit entries.first_where(entry => entry.gaps == spelling.gaps) is some(kept) {
      if kept.term.level.is_below(term.level) { kept.term = term }
    } else {
      entries.push(Entry { term, gaps: spelling.gaps })
    }
  }

  needles = by_letters.keys()
  searcher = multi_search.compile(
    needles.map(needle => needle.bytes),
    :overlapping,
    ignore_case: false,
  ) else fail BadList.too_large
  TermList { entries: by_letters.values(), searcher }
}

// Returns each term that's in the text, once, including those that overlap another.
pub fn TermList.found_in(self, text: Str) -> List<Term> {
  spelling = Spelling.of(text)
  var found = Set<(Int, Int)>()
  @searcher.each_end(spelling.letters, (end, needle) => {
    gaps = spelling.gaps[end - Int(@searcher.needle_size(needle))..=end]
    for at, entry in @entries[needle] {
      if can_read_alike(entry.gaps, gaps) { _ = found.add((needle, at)) }
    }
  })

  found.keys().map(((needle, at)) => @entries[needle][at].term)
}
