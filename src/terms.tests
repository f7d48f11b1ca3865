fn found(listed: [Str], text: Str) -> List<Text> {
  terms = TermList.new(listed.map(each_text => Term { text: each_text, level: :secret }))
  terms.found_in(text).map(term => term.text)
}

test "a term is found however it's typed" {
  text = each(
    "Blue Heron",
    "the BLUE HERON's nest",
    "(blue\r\n   heron)",
    "blue-heron",
    "_blue_heron_",
    "Blue\u{a0}H\u{e9}ron",
    "blue he\u{301}r\u{ad}o\u{200b}n",
    "\u{ff22}lue heron",
    "Blue Heron\u{2122}",
    "在Blue Heron附近",
  )
  expect found(["Blue Heron"], text) == ["Blue Heron"]
  expect found(["Straße", "夜鷹"], "STRASSE 作戦夜鷹は") == ["Straße", "夜鷹"]
}

test "a term is found when a line's end or an invisible character divides it" {
  text = each("NIGHT-\nJAR", "night\u{ad}\r\n  jar", "Project\u{200b}Nightjar")
  expect found(["NIGHTJAR"], text) == ["NIGHTJAR"]
  expect found(["Blue Heron"], each("Blue\u{200b}Heron", "Blue\u{200e}Heron", "Blue-\nHer-\non"))
    == ["Blue Heron"]
}

test "a term is found with or without marks that aren't separate accents" {
  (marked, plain) = each(
    ("Łódź", "LODZ"),
    ("Андрей", "Андреи"),
    ("Tromsø", "Tromso"),
    ("Đà Nẵng", "Da Nang"),
    ("Diyarbakır", "DIYARBAKIR"),
    ("O\u{2bc}Brien", "O'Brien"),
    ("\u{635}\u{64e}\u{642}\u{652}\u{631}", "\u{635}\u{642}\u{631}"),
  )
  expect found([marked], plain) == [marked]
  expect found([plain], marked) == [plain]
}

test "part of a word isn't a term" {
  expect found(["ace", "unit 7"], "Peace, aces and unit 77") == []
  expect found([], "anything") == []
}

test "a term doesn't hide another that overlaps it" {
  expect found(["a b c", "b", "c d"], "a b c d b") == ["b", "a b c", "c d"]
}

test "a term that's listed twice needs the higher level" {
  listed = [
    Term { text: "kite", level: :confidential },
    Term { text: "KITE", level: :top_secret },
    Term { text: "Kite", level: :secret },
  ]
  expect TermList.new(listed).found_in("kite") == [listed[1]]
}

test "a term that could never be found is refused" {
  expect found([each("", " ", "--")], "") fails :has_no_words(_)
}

table Word | text: Str {
  a        | "a"
  b        | "b"
  ab       | "ab"
}

table Divider | text: Str {
  space       | " "
  line        | "\n  "
  comma       | ", "
}

test "the search finds what comparing word by word does" (
  phrases: List<(Word, List<Word>)>,
  words: List<(Word, Divider)>,
) {
  var listed = List<Text>(), expected = Set<Text>()
  plain = words.map(((word, _)) => word)
  for (first, rest) in phrases {
    phrase = [first] + rest.first_items(2)
    text = phrase.map(word => word.text).join(" ")
    listed.push(text)
    for at in 0..plain.size {
      if plain[at..].first_items(phrase.size) == phrase { _ = expected.add(text) }
    }
  }

  paragraph = words.map(((word, gap)) => word.text.upper_ascii() + gap.text).join("")
  expect found(listed.map(text => text[..]), paragraph).sorted() == expected.keys().sorted()
}

test "a long term is matched in full, and many terms are all found" {
  long = "word ".repeat(100)
  expect found(["{long}one", "{long}two"], "{long}two") == ["{long}two"]
  many = List.filled_by(500, n => "project {n}")
  expect found(many.map(text => text[..]), many.join(", ")) == many
}

test "a term needs the highest level that it's listed at" (listed: List<(Word, Level)>) {
  terms = TermList.new(listed.map(((word, level)) => Term { text: word.text, level }))
  for word in Word.all {
    highest = listed.filter(entry => entry.0 == word).map(entry => Int(entry.1)).max()
    expect terms.found_in(word.text).map(term => Int(term.level)).first() == highest
  }
}

// What may follow a letter, and how a reader may take it.
table Joint   | text: Str  | may_join: Bool | may_divide: Bool {
  nothing     | ""         | true           | false
  soft_hyphen | "\u{ad}"   | true           | false
  space       | " "        | false          | true
  line        | "\n"       | false          | true
  hyphen      | "-"        | false          | true
  dash        | " -\n"     | false          | true
  hyphenated  | "-\r\n  "  | true           | true
  soft_broken | "\u{ad}\n" | true           | true
  zero_width  | "\u{200b}" | true           | true
}

type Letters = List<(Bool, Joint)> where it.size <= 7

// Every way to read the letters as words, with a space around each word.
fn readings(letters: Letters) -> List<Text> {
  var all: List<Text> = [" "]
  for (is_a, joint) in letters {
    letter = if is_a { "a" } else { "b" }
    var longer = List<Text>()
    for start in all {
      if joint.may_join { longer.push("{start}{letter}") }
      if joint.may_divide { longer.push("{start}{letter} ") }
    }

    all = longer
  }

  all.map(reading => "{reading} ")
}

test "a term is found just if some way of reading the text has it" (letters: Letters) {
  listed: List<Str> = ["a", "aa", "ab", "a b", "b a", "aab", "a ab", "ab a", "a a a"]
  text = letters.map(((is_a, joint)) => "{if is_a { "a" } else { "b" }}{joint.text}").join("")
  all = readings(letters)
  expected = listed.filter(term => all.any(reading => reading.contains(" {term} ")))
  expect found(listed, text).sorted() == expected.sorted().map(term => "{term}")
}
