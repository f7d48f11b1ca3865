import ./terms { Term }

const example: [u8] = embed "../example/office.json"
const heron = Term { text: "Blue Heron", level: :secret }
const nightjar = Term { text: "NIGHTJAR", level: :top_secret }

fn problems_in(text: Str) -> List<(Int, Problem)> {
  :refused(findings) = check(text, Office.parse(example)) else return []
  findings.map(finding => (Int(finding.line), finding.problem))
}

fn saved(text: Str) -> Text? {
  :passed(cable) = check(text, Office.parse(example)) else return none
  cable.text
}

test "every paragraph needs a valid marking" {
  expect problems_in("(U) a\nb\n\n  (S//NF) c\n") == []
  expect problems_in("a\n\n(U) b\n(S//XX) c\n\n(R) d") == [
    (0, :bad_marking(:missing)),
    (3, :bad_marking(:unknown_caveat("XX"))),
    (5, :bad_marking(:unknown_level("R"))),
  ]
}

test "text after a line that only looks blank needs its own marking" {
  gap = each("\u{200b}", " \u{feff}\r", "\u{200e}\u{ad}")
  expect problems_in("(U) a\n{gap}\nb") == [(2, :bad_marking(:missing))]
  expect problems_in("(U) a\n{gap}\n(U) b") == []
}

test "a paragraph can't hide behind a line break that isn't LF" {
  expect saved(each("(U) a\r\rb", "(U) a\u{2029}b", "(U) a\r\r\nb", "(U) a\n\u{0}\nb")) is none
  expect problems_in("(U) a\nb\u{2029}c") == [(1, :control_character('\u{2029}'))]
  expect problems_in("(U) a\tb\r\n\u{c}\r\n(U) c") == []
}

test "a paragraph can't be marked below its terms" {
  expect problems_in("(S) Blue Heron\n\n(TS) Blue Heron, NIGHTJAR\n\n(U) Blue\n\n(U) Heron") == []
  expect problems_in("(U) a\n\n(C) Meet blue\nheron at the safe house about Nightjar.")
    == [(2, :marked_too_low(heron)), (2, :marked_too_low(nightjar))]
  expect problems_in("(TS) a\n(S) NIGHTJAR") == [(1, :marked_too_low(nightjar))]
}

test "an unmarked paragraph is told of its terms too" {
  expect problems_in("NIGHTJAR") == [(0, :bad_marking(:missing)), (0, :marked_too_low(nightjar))]
}

test "a marking inside a paragraph has to be covered by the paragraph's" {
  expect problems_in("(U) One. (S) Two.") == [(0, :stray_marking("(S)"))]
  expect problems_in("(U)(S) One.") == [(0, :stray_marking("(S)"))]
  expect problems_in("(S) One.\n2. (C//NF) Two.") == [(1, :stray_marking("(C//NF)"))]
  expect problems_in("(S) One(S/NF) two") == [(0, :stray_marking("(S/NF)"))]
  expect problems_in("(S//NF) See (U) Trade and (C//NF) Tariffs.") == []
  expect problems_in("(U) THE DOCUMENT(S) IN SECTION 3(C) (SEE BELOW)") == []
}

test "a mistyped marking doesn't pass as part of the paragraph above" {
  expect problems_in("(U) a\n(s) b") == [(1, :bad_marking(:unknown_level("s")))]
  expect problems_in("(U) a (SECRET) b") == [(0, :stray_marking("(SECRET)"))]
  expect problems_in("(U) The attaché(s) will\n(a) go,\n(b) see and\n(c) report.") == []
}

test "a plural (s) may follow an accent that's a character of its own" {
  expect problems_in("(U) The attache\u{301}(s) will go.") == []
}

test "a marking with a wrong separator or level is refused, wherever it stands" {
  word = each("S NF", "S-NF", "SS", "Secret")
  marking = if word == "SS" { "(SS//NF)" } else { "({word})" }
  expect problems_in("(U) One.\n{marking} Two.") == [(1, :bad_marking(:unknown_level(word)))]
  expect problems_in("(U) One. {marking} Two.") == [(0, :stray_marking(marking))]
}

test "a line that may be a new paragraph has to be marked, though its words are text in mid-line" {
  opening = each("(secret)", "(NF)", "(SOC)", "[S]")
  expect problems_in("(U) One.\n{opening} Two.") is [(1, :bad_marking(_))]
  expect problems_in("(U) One {opening}\nTwo.") == []
}

test "a paragraph with an unknown marking doesn't pass as part of the one above" {
  marking = each("(D)", "(TD)", "(SBU)", "(NATO SECRET)", "(c)", "C)", "S//NF")
  expect problems_in("(U) One.\n{marking} Two.") is [(1, _)]
  expect problems_in("(C) One.\n(D) Two.") == [(1, :unknown_marking("D"))]
  expect problems_in("(U) THE DOCUMENT(S).\n(T) TWO.") == [(1, :unknown_marking("T"))]
}

test "a list, or a sentence that's wrapped before a bracket, stays one paragraph" {
  text = each(
    "REF: (A) STATE 1\n(B) STATE 2",
    "Steps:\n(A) Go.\n(B) See.",
    "Steps:\n(a) Go.\n(b) See.\n(c) Report.",
    "Steps:\nA) Go.\nB) See.\nC) Report.",
    "Steps:\n(1) Go.\n(2) See.",
    "The agency\n(IAEA) said so.",
    "We met the agency\n(IAEA). It agreed.",
    "See paragraph\n(c) of the act.",
    "WE MET.\n(SEE THE ANNEX) THEY AGREED.",
  )
  expect problems_in("(U) {text}") == []
}

test "a caveat that's just outside its marking isn't taken for text" {
  expect saved(each("(S)//NF One.", "(S)(NF) One.", "(S) (NOFORN) One.", "(S//OC)/NF One.")) is none
  expect problems_in("(S)//NOFRON One.") == [(0, :loose_caveat)]
  expect problems_in(each("(U) /s/ Smith", "(U) (Ocean) trade", "(U) NOFORN is a caveat.")) == []
}

test "a marking that only looks valid isn't taken for text" {
  marking = each("(\u{421})", "(\u{422}S)", "(\u{200b}S)", "\u{ff08}S//NF\u{ff09}")
  expect problems_in("(U) One.\n{marking} Two.") is [(1, :bad_marking(_))]
  expect problems_in("(U) One. {marking} Two.") is [(0, :stray_marking(_))]
  expect problems_in("(U) One.\u{b2}(S) Two.") == [(0, :stray_marking("(S)"))]
}

test "a line that can't be saved as it is, is refused" {
  expect problems_in("(S) THIS IS\nSECRET") == [(1, :misplaced_banner)]
  expect problems_in("(S//NF) a\nSECRET//NOFORN") == [(1, :misplaced_banner)]
  expect problems_in("(U) a\nTOP SECRET\n(U) b") == [(1, :misplaced_banner)]
  expect problems_in("(S) #>> ERROR: a <<#\nb") == [(0, :damaged_error_line)]
  expect problems_in("(U) Blue H\u{fffd}ron") == [(0, :unreadable_character)]
}

test "a mistyped banner under the last paragraph isn't saved as its text" {
  line = each("SECRET //NOFORN", "SECRET NOFORN", "S E C R E T", "TOP\u{a0}SECRET")
  expect problems_in("(U) a\n{line}") == [(1, :misplaced_banner)]
}

test "a sentence may be wrapped before the name of a level" {
  line = each("SECRET.", "SECRET,", "secret", "SECRET OCEAN TALKS", "SECRETARY", "TOP")
  expect problems_in("(U) IT IS THE\n{line}") == []
}

test "a banner that's missing or written another way is corrected" {
  body = "  (S//NF) a  \nb\n\n\n(U//OC) c"
  top = each("", "\n", "SECRET//NF/OC\n", "  SECRET//NOFORN/ORCON \n\n\n")
  bottom = each("", "\n\n", "\n\nSECRET//ORCON/NOFORN", "\n\nSECRET//NF/OC/NF\n\n")
  expect saved(top + body + bottom) == "SECRET//ORCON/NOFORN\n\n{body}\n\nSECRET//ORCON/NOFORN\n"
}

test "a draft with CR LF keeps it" {
  expect saved(each("(C) a\r\nb", "(C) a\r\nb\r\n"))
    == "CONFIDENTIAL\r\n\r\n(C) a\r\nb\r\n\r\nCONFIDENTIAL\r\n"
}

test "each line keeps its own ending" {
  expect saved("(C) a\r\nb\nc\n") == "CONFIDENTIAL\r\n\r\n(C) a\r\nb\nc\n\r\nCONFIDENTIAL\r\n"
  expect saved("(C) a\nb\r") == "CONFIDENTIAL\n\n(C) a\nb\n\nCONFIDENTIAL\n"
}

test "the end of a long cable, paragraph or line is checked and saved like its start" {
  filler = each("(U) a\n\n", "(U) a\n", "a\n", "a (see b) ").repeat(500)
  start = "(U) a\n{filler}(U) z"
  last = start.count("\n")
  expect saved("{start}\n(S//NF) z") == "SECRET//NOFORN\n\n{start}\n(S//NF) z\n\nSECRET//NOFORN\n"
  expect problems_in("{start}\n\nz") == [(last + 2, :bad_marking(:missing))]
  expect problems_in("{start} (S) z") == [(last, :stray_marking("(S)"))]
  expect problems_in("{start} \u{fffd}") == [(last, :unreadable_character)]
  expect problems_in("{start} Nightjar").map(((_, problem)) => problem)
    == [:marked_too_low(nightjar)]
}

test "a banner that disagrees with the paragraphs is refused" {
  needed = Marking { level: :secret, caveats: ["NOFORN"] }
  wrong = each("SECRET", "CONFIDENTIAL//NOFORN", "TOP SECRET//NOFORN", "SECRET//NF/OC")
  expect problems_in("{wrong}\n(S//NF) a\n\nSECRET//NOFORN") == [(0, :wrong_banner(needed))]
  expect problems_in("SECRET//NOFORN\n(S//NF) a\n\n{wrong}") == [(3, :wrong_banner(needed))]
  expect problems_in("SECRET//XX\n(S) a") == [(0, :bad_banner(:unknown_caveat("XX")))]
}

test "the officer isn't told to lower a banner while a paragraph may yet need it" {
  expect problems_in("SECRET\n(U) Blue Heron") == [(1, :marked_too_low(heron))]
  expect problems_in("UNCLASSIFIED\n(S) a\n\nb")
    == [(3, :bad_marking(:missing)), (0, :wrong_banner(Marking { level: :secret }))]
}

test "a cable needs a paragraph" {
  expect problems_in(each("", "\n", "SECRET", "SECRET\n\nSECRET\n")) == [(0, :no_paragraphs)]
}

// The model below works from these numbers, and reads no text.
table Opening | text: Str      | rank: Int | has_orcon: Bool | has_noforn: Bool {
  u           | "(U) "         | 0         | false           | false
  u_nf        | "(U//NOFORN) " | 0         | false           | true
  c_oc        | "(C//OC) "     | 1         | true            | false
  s           | " (S) "        | 2         | false           | false
  s_both      | "(S//NF/OC)\n" | 2         | true            | true
  ts          | "(TS) "        | 3         | false           | false
  invalid     | "(S//XX) "     | -1        | false           | false
}

table Sentence | text: Str          | rank: Int {
  plain        | "All is quiet."    | 0
  wrapped      | "All is\nquiet."   | 0
  house        | "A safe house."    | 1
  heron        | "See Blue\nHeron." | 2
}

test "a cable is what a plain model gives, and passes again unchanged" (
  first: (Opening, Sentence),
  rest: List<(Opening, Sentence)>,
  gap: Bool,
) {
  all = [first] + rest.first_items(3)
  body = all
    .map(((opening, sentence)) => opening.text + sentence.text)
    .join(if gap { "\n\n" } else { "\n" })
  if all.any(((opening, sentence)) => opening.rank < sentence.rank) {
    expect saved(body) is none
    return
  }

  highest = all.map(((opening, _)) => opening.rank).max() else panic("there's a paragraph")
  level = ["UNCLASSIFIED", "CONFIDENTIAL", "SECRET", "TOP SECRET"][highest]
  caveats = match (
    all.any(each_one => each_one.0.has_orcon),
    all.any(each_one => each_one.0.has_noforn),
  ) {
    (true, true) => "//ORCON/NOFORN"
    (true, false) => "//ORCON"
    (false, true) => "//NOFORN"
    (false, false) => ""
  }

  cable = "{level}{caveats}\n\n{body}\n\n{level}{caveats}\n"
  expect saved(body) == cable
  expect saved(cable) == cable
}

table Scrap   | text: Str {
  newline     | "\n"
  crlf        | "\r\n"
  low         | "(U)"
  high        | "(S//NF)"
  open        | "(TS/"
  close       | ")"
  banner      | "SECRET"
  accent      | "\u{e9}"
  space       | "\u{a0}"
  error_start | "#>> ERROR:"
  error_end   | "<<#"
}

test "any jumble is either saved under a high enough banner, or has errors that come out again" (
  scraps: List<Scrap>,
) {
  rules = Office.parse(example)
  text = error_lines.remove(scraps.map(scrap => scrap.text).join(""))
  match check(text, rules) {
    :passed(cable) => {
      expect not cable.text.contains("#") and not cable.text.contains("(TS")
      expect cable.text.starts_with("SECRET//NOFORN") == text.contains("(S//NF)")
      expect saved(cable.text) is not none
    }
    :refused(findings) => {
      notes = findings.map(found => error_lines.Note {
        line: found.line,
        message: found.problem.message(rules),
      })

      expect not notes.is_empty()
      expect error_lines.remove(error_lines.insert(text, notes)) == text
    }
  }
}

// What may stand between two pieces of text. `breaks` counts the lines that it ends, for a reader
// whose software follows Unicode. The others all take up no ink.
table Spacer          | text: Str  | breaks: Int {
  lf                  | "\n"       | 1
  cr                  | "\r"       | 1
  vertical_tab        | "\u{b}"    | 1
  form_feed           | "\u{c}"    | 2
  next_line           | "\u{85}"   | 1
  line_separator      | "\u{2028}" | 1
  paragraph_separator | "\u{2029}" | 2
  space               | " "        | 0
  tab                 | "\t"       | 0
  null                | "\u{0}"    | 0
  end_of_file         | "\u{1a}"   | 0
  zero_width_space    | "\u{200b}" | 0
  braille_blank       | "\u{2800}" | 0
}

test "text that a reader sees after a blank line is never saved without a marking" {
  spacers = [each(Spacer.all), each(Spacer.all), each(Spacer.all)]
  gap = spacers.map(spacer => spacer.text).join("")
  breaks = spacers.sum(spacer => spacer.breaks) - gap.count("\r\n")
  if breaks >= 2 { expect saved("(U) a{gap}b") is none }
  if spacers.all(spacer => spacer is :lf | :space | :tab) {
    expect saved("(U) a{gap}(U) b") is not none
  }
}

table Disguise | plain: Str | lookalike: Str {
  cyrillic_c   | "C"        | "\u{421}"
  cyrillic_s   | "S"        | "\u{405}"
  cyrillic_t   | "T"        | "\u{422}"
  cyrillic_o   | "O"        | "\u{41e}"
  greek_n      | "N"        | "\u{39d}"
  greek_t      | "T"        | "\u{3a4}"
  wide_s       | "S"        | "\u{ff33}"
  wide_open    | "("        | "\u{ff08}"
  wide_close   | ")"        | "\u{ff09}"
  wide_slash   | "/"        | "\u{ff0f}"
  after_open   | "("        | "(\u{200b}"
  before_close | ")"        | "\u{200e})"
}

test "a marking is never left out of the banner, whichever lookalikes it's typed with" {
  var marking: Text = each("(C)", "(S)", "(TS)", "(U//NF)", "(C//OC/NF)")
  for disguise in [each(Disguise.all), each(Disguise.all)] {
    marking = marking.replace(disguise.plain, disguise.lookalike)
  }

  for gap in [" ", "\n", "\n2. ", "\n\n"] {
    if saved("(U) One.{gap}{marking} Two.") is some(cable) {
      expect not cable.starts_with("UNCLASSIFIED\n")
    }
  }
}

test "no slip in a level's letters lets a paragraph pass under the marking above it" {
  level = each("C", "S", "TS")
  var slips: List<Text> = [level.lower_ascii()]
  for key in "ABCDEFGHIJKLMNOPQRSTUVWXYZ".chars {
    for at in 0..=level.size {
      slips.push("{level[..at]}{key}{level[at..]}")
      if at < level.size { slips.push("{level[..at]}{key}{level[at + 1..]}") }
    }
  }

  sentence = each(" Two.", "Two.", " 2 came.", " \"Two.\"", "\nTwo.")
  passed = slips.filter(slip => {
    marking_of("({slip})", []) is none and saved("(U) One.\n({slip}){sentence}") is not none
  })

  expect passed == []
}

test "no caveat drops out of the banner, wherever the marking's bracket is closed" {
  marking = each("(U//NF", "(S//OC/NF", "(TS//EXDIS/NOFORN")
  for at in 1..=marking.size {
    for (close, end) in [(")", ""), (") ", ""), (")", ")"), (")(", ")"), (") [", "]")] {
      if saved("{marking[..at]}{close}{marking[at..]}{end} One.") is some(cable) {
        expect cable.lines()[0].contains("NOFORN")
      }
    }
  }
}

test "a cable is never saved with a higher banner inside it, however that's spaced" {
  title = each("CONFIDENTIAL", "SECRET", "TOP SECRET")
  spaced_out = title.replace(" ", "").char_list().map(c => "{c}").join(" ")
  for level in [title, spaced_out, title.replace(" ", "  "), "{title}\u{200b}"] {
    for caveats in ["", "//NF", " //NOFORN", " // NOFORN", " NOFORN", "-OC/NF", ", EXDIS"] {
      expect saved("(U) a\n{level}{caveats}") is none
      expect saved("(U) a\n  {level}{caveats}\r\n(U) b") is none
    }
  }
}
