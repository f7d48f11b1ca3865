// Levels and caveats, how they're written in a portion marking and in a banner, and how the
// paragraphs' markings add up to the banner.
import unicode

// The levels, from the lowest to the highest.
pub table Level | short: Str | title: Str {
  unclassified  | "U"        | "UNCLASSIFIED"
  confidential  | "C"        | "CONFIDENTIAL"
  secret        | "S"        | "SECRET"
  top_secret    | "TS"       | "TOP SECRET"
}

pub fn Level.from_short(short: Str) -> Level? {
  for level in Level.all {
    if level.short == short { return level }
  }

  none
}

pub fn Level.is_below(self, other: Level) -> Bool { Int(self) < Int(other) }

claim Level.unclassified.is_below(:confidential)
  and Level.confidential.is_below(:secret)
  and Level.secret.is_below(:top_secret)

claim Level.all.map(level => level.short) == ["U", "C", "S", "TS"]

claim Level.all.map(level => level.title)
  == ["UNCLASSIFIED", "CONFIDENTIAL", "SECRET", "TOP SECRET"]

// Other characters, such as a slash or a bracket, could keep a marking from reading back.
pub fn is_caveat_name(name: Str) -> Bool {
  not name.is_empty()
    and name == name.trim()
    and name.bytes.all(byte => byte is 'A'..='Z' | '0'..='9' | ' ' | ',' | '-')
}

pub type CaveatName = Text where is_caveat_name(it)

// A control caveat of the office's. A banner prints its `name`, and either name may be typed.
pub data Caveat { name: CaveatName, short: CaveatName? = none }

fn Caveat.is_called(self, word: Str) -> Bool {
  @name == word or @short is some(short) and short == word
}

// `caveats` has full names, in the office's order, so markings that mean the same are equal.
pub data Marking { level: Level, caveats: List<CaveatName> = [] }

pub type Mistake = missing | unknown_level(Text) | unknown_caveat(Text) | single_slash

// Whether text that's marked `other` may be handled under this marking.
pub fn Marking.covers(self, other: Marking) -> Bool {
  claim result
    == (Int(@level) >= Int(other.level) and every name in other.caveats { @caveats.has(name) })

  not @level.is_below(other.level) and other.caveats.all(name => @caveats.has(name))
}

pub fn Marking.banner_text(self) -> Text {
  claim not result.has('\n') and not result.has('#')
  claim if @caveats.is_empty() { result == @level.title }
  claim if not @caveats.is_empty() { result == @level.title + "//" + @caveats.join("/") }

  if @caveats.is_empty() { @level.title } else { "{@level.title}//{@caveats.join("/")}" }
}

pub spec fn are_listed(names: [CaveatName], order: [Caveat]) -> Bool {
  every name in names {
    any caveat in order { caveat.name == name }
  }
}

// Returns the banner for paragraphs with these markings.
pub fn banner_for(portions: [Marking], order: [Caveat]) -> Marking {
  // Its level is the highest of theirs.
  claim every portion in portions { not result.level.is_below(portion.level) }
  claim portions.is_empty() or any portion in portions { portion.level == result.level }

  // It has just the office's caveats that some paragraph has, in the office's order.
  claim result.caveats == order
    .map(caveat => caveat.name)
    .filter(name => portions.any(portion => portion.caveats.has(name)))

  // No paragraph gets less protection from the banner than its own marking asks for.
  claim every portion in portions {
    if are_listed(portion.caveats, order) { result.covers(portion) }
  }

  var level = Level.unclassified
  for at, portion in portions {
    invariant level == :unclassified or any done in portions[..at] { done.level == level }

    if level.is_below(portion.level) { level = portion.level }
  }

  names = order.map(caveat => caveat.name)
  Marking {
    level,
    caveats: names.filter(name => portions.any(portion => portion.caveats.has(name))),
  }
}

spec fn is_name_of(word: [u8], caveat: Caveat) -> Bool {
  word == caveat.name or caveat.short is some(short) and word == short
}

// The words that stand for caveats in a marking or a banner, such as NF and OC in "S//NF/OC".
spec fn caveat_words(after_slash: [u8]) -> [[u8]] {
  if after_slash.is_empty() { [] } else { after_slash[1..].parts('/') }
}

// Whether a level is followed by nothing, or by two slashes and only the office's caveats.
spec fn has_valid_caveats(written: [u8], order: [Caveat]) -> Bool {
  after_slash = written.cut('/').1 else return true
  after_slash.starts_with("/") and every word in caveat_words(after_slash) {
    any caveat in order { is_name_of(word, caveat) }
  }
}

// The full name of every caveat that's written after a level, in the office's order.
spec fn caveats_in(written: [u8], order: [Caveat]) -> [CaveatName] {
  after_slash = written.cut('/').1 else return []
  order
    .filter(caveat => caveat_words(after_slash).any(word => is_name_of(word, caveat)))
    .map(caveat => caveat.name)
}

// Reads the caveats that follow the level in a text such as "S//NF/OC".
fn parse_caveats(written: Str, order: [Caveat]) -> List<CaveatName> {
  claim succeeds == has_valid_caveats(written, order)
  claim if succeeds { result == caveats_in(written, order) }
  claim if succeeds { are_listed(result, order) }

  after_slash = written.cut('/').1 else return []
  listed = after_slash.strip_prefix("/") else fail Mistake.single_slash
  words = listed.split('/').list()
  for word in words {
    if not order.any(caveat => caveat.is_called(word)) { fail Mistake.unknown_caveat(word) }
  }

  order.filter(caveat => words.any(word => caveat.is_called(word))).map(caveat => caveat.name)
}

// Reads the portion marking that `text` begins with, such as "(S//NF)". Also returns the text
// after it.
pub fn parse_portion(text: Str, order: [Caveat]) -> (Marking, Str) {
  claim if succeeds { are_listed(result.0.caveats, order) }
  claim if succeeds {
    text.starts_with("({result.0.level.short})") or text.starts_with("({result.0.level.short}//")
  }

  // It accepts just the valid markings, and no caveat that's written in one is lost.
  claim succeeds
    == (text.starts_with("(")
      and text[1..].cut(')') is (inside, some(_))
      and Level.all.any(level => level.short == inside.cut('/').0)
      and has_valid_caveats(inside, order))
  claim if succeeds { result.0.caveats == caveats_in(text[1..].cut(')').0, order) }
  claim if succeeds { text[1..].cut(')').1 == some(result.1) }

  opened = text.strip_prefix("(") else fail Mistake.missing
  (inside, some(rest)) = opened.cut(')') else fail Mistake.missing
  (short, _) = inside.cut('/')
  level = Level.from_short(short) else fail Mistake.unknown_level(short)
  (Marking { level, caveats: parse_caveats(inside, order) }, rest)
}

// Returns the valid marking that a line begins with, after any indent.
pub fn marking_of(line: Str, order: [Caveat]) -> Marking? {
  parse_portion(unicode.trim(line), order).0 catch _ { none }
}

// Returns the level of a line that's meant as a banner, even if its caveats are wrong.
pub fn banner_level(line: Str) -> Level? {
  (title, _) = line.cut('/')
  for level in Level.all {
    if level.title == title { return level }
  }

  none
}

// Reads a banner, such as "SECRET//NOFORN".
pub fn parse_banner(line: Str, order: [Caveat]) -> Marking {
  claim succeeds == (banner_level(line) is not none and has_valid_caveats(line, order))
  claim if succeeds { result.level.title == line.cut('/').0 }
  claim if succeeds { result.caveats == caveats_in(line, order) }

  (title, _) = line.cut('/')
  level = banner_level(line) else fail Mistake.unknown_level(title)
  Marking { level, caveats: parse_caveats(line, order) }
}
