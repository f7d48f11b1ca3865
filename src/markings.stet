// Levels and caveats, how they're written in a portion marking and in a banner, and how the
// paragraphs' markings add up to the banner.

// The levels, from the lowest to the highest.
pub table Level | short: Str | title: Str {
  unclassified  | "U"        | "UNCLASSIFIED"
  confidential  | "C"        | "CONFIDENTIAL"
  secret        | "S"        | "SECRET"
  top_secret    | "TS"       | "TOP SECRET"
}

pub fn Level.from_short(short: Str) -> Level? {
  for level in Level.all {
    if level.short == short { return level }
  }

  none
}

pub fn Level.is_below(self, other: Level) -> Bool { Int(self) < Int(other) }

claim Level.unclassified.is_below(:confidential)
  and Level.confidential.is_below(:secret)
  and Level.secret.is_below(:top_secret)

// A control caveat of the office's. A banner prints its `name`, and either name may be typed.
pub data Caveat { name: Text, short: Text? = none }

fn Caveat.is_called(self, word: Str) -> Bool {
  @name == word or @short is some(short) and short == word
}

// `caveats` has full names, in the office's order, so markings that mean the same are equal.
pub data Marking { level: Level, caveats: List<Text> = [] }

pub type Mistake = missing | unknown_level(Text) | unknown_caveat(Text) | single_slash

// Whether text that's marked `other` may be handled under this marking.
pub fn Marking.covers(self, other: Marking) -> Bool {
  not @level.is_below(other.level) and other.caveats.all(name => @caveats.has(name))
}

pub fn Marking.banner_text(self) -> Text {
  if @caveats.is_empty() { @level.title } else { "{@level.title}//{@caveats.join("/")}" }
}

pub spec fn are_listed(names: [Text], order: [Caveat]) -> Bool {
  every name in names {
    any caveat in order { caveat.name == name }
  }
}

// Returns the banner for paragraphs with these markings.
pub fn banner_for(portions: [Marking], order: [Caveat]) -> Marking {
  // Its level is the highest of theirs.
  claim every portion in portions { not result.level.is_below(portion.level) }
  claim portions.is_empty() or any portion in portions { portion.level == result.level }

  // It has just the office's caveats that some paragraph has, in the office's order.
  claim result.caveats == order
    .map(caveat => caveat.name)
    .filter(name => portions.any(portion => portion.caveats.has(name)))

  // No paragraph gets less protection from the banner than its own marking asks for.
  claim every portion in portions {
    if are_listed(portion.caveats, order) { result.covers(portion) }
  }

  var level = Level.unclassified
  for at, portion in portions {
    invariant level == :unclassified or any done in portions[..at] { done.level == level }

    if level.is_below(portion.level) { level = portion.level }
  }

  names = order.map(caveat => caveat.name)
  Marking {
    level,
    caveats: names.filter(name => portions.any(portion => portion.caveats.has(name))),
  }
}

// Reads what follows a level's first slash, such as "/NF/OC". With no slash, there are no caveats.
fn parse_caveats(after_slash: Str?, order: [Caveat]) -> List<Text> {
  claim if succeeds { are_listed(result, order) }

  written = after_slash else return []
  listed = written.strip_prefix("/") else fail Mistake.single_slash
  words = listed.split('/').list()
  for word in words {
    if not order.any(caveat => caveat.is_called(word)) { fail Mistake.unknown_caveat(word) }
  }

  order.filter(caveat => words.any(word => caveat.is_called(word))).map(caveat => caveat.name)
}

// Reads the portion marking that `text` begins with, such as "(S//NF)". Also returns the text
// after it.
pub fn parse_portion(text: Str, order: [Caveat]) -> (Marking, Str) {
  claim if succeeds { are_listed(result.0.caveats, order) }
  claim if succeeds {
    text.starts_with("({result.0.level.short})") or text.starts_with("({result.0.level.short}//")
  }

  opened = text.strip_prefix("(") else fail Mistake.missing
  (inside, some(rest)) = opened.cut(')') else fail Mistake.missing
  (short, after_slash) = inside.cut('/')
  level = Level.from_short(short) else fail Mistake.unknown_level(short)
  (Marking { level, caveats: parse_caveats(after_slash, order) }, rest)
}

// Returns the level of a line that's meant as a banner, even if its caveats are wrong.
pub fn banner_level(line: Str) -> Level? {
  (title, _) = line.cut('/')
  for level in Level.all {
    if level.title == title { return level }
  }

  none
}

// Reads a banner, such as "SECRET//NOFORN".
pub fn parse_banner(line: Str, order: [Caveat]) -> Marking {
  (title, after_slash) = line.cut('/')
  level = banner_level(line) else fail Mistake.unknown_level(title)
  Marking { level, caveats: parse_caveats(after_slash, order) }
}
