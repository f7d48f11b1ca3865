// Finds the office's sensitive terms in a paragraph. A term is matched as whole words, whatever
// their case and accents, and whatever spaces, line breaks or punctuation stand between them.
import unicode
import extra/multi_search
import ./markings { Level }

pub data Term { text: Text, level: Level }

// The searcher's needles are the terms' search forms, in the same order.
pub type TermList { terms: List<Term>, searcher: multi_search.Searcher }

pub type BadList = has_no_words(Text) | too_large

fn is_ignored(c: Char) -> Bool {
  is_accent = c is '\u{300}'..='\u{36f}'
  is_accent or unicode.is_default_ignorable(c)
}

// These scripts put no spaces between words, so a word may start or end at any of their characters.
fn is_unspaced(c: Char) -> Bool {
  unicode.script(c) is :han | :hiragana | :katakana | :thai | :lao | :khmer | :myanmar
}

fn is_in_word(c: Char) -> Bool {
  unicode.is_letter(c)
    or unicode.is_digit(c)
    or unicode.category(c) is :nonspacing_mark | :spacing_mark
}

fn end_word(edit form: Text) {
  if not form.ends_with(" ") { form.push(' ') }
}

// This comes before normalizing, which would turn a symbol such as ™ into letters of the word that
// it follows.
fn symbols_to_spaces(text: Str) -> Text {
  var plain = ""
  for c in text.chars {
    plain.push_char(if is_in_word(c) or is_ignored(c) { c } else { ' ' })
  }

  plain
}

// Returns the text's words with one space around each, so that "Blue-Héron!" is " blue heron ".
// One such form is inside another just where whole words match.
fn search_form(text: Str) -> Text {
  var form = " "
  for c in unicode.fold_full(unicode.nfkd(symbols_to_spaces(text))).chars {
    if is_ignored(c) { continue }
    if not is_in_word(c) {
      end_word(edit form)
    } else if is_unspaced(c) {
      end_word(edit form)
      form.push_char(c)
      end_word(edit form)
    } else {
      form.push_char(c)
    }
  }

  end_word(edit form)
  form
}

// A term that's listed twice, however it's spelled, needs the higher of its levels.
pub fn TermList.new(listed: [Term]) -> TermList {
  var by_form = Map<Text, Term>()
  for term in listed {
    form = search_form(term.text)
    if form.is_blank() { fail BadList.has_no_words(term.text) }
    edit kept = by_form.get_or_insert(form, term)
    if kept.level.is_below(term.level) { kept = term }
  }

  forms = by_form.keys()
  searcher = multi_search.compile(forms.map(form => form.bytes), :overlapping, ignore_case: false)
    else fail BadList.too_large
  TermList { terms: by_form.values(), searcher }
}

// Returns each term that's in the text, once, including those that overlap another.
pub fn TermList.found_in(self, text: Str) -> List<Term> {
  var found = Set<Int>()
  @searcher.each_end(search_form(text), (_, index) => { _ = found.add(index) })
  found.keys().map(index => @terms[index])
}
