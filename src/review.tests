import ./terms { Term }

const example: [u8] = embed "../example/office.json"
const heron = Term { text: "Blue Heron", level: :secret }
const nightjar = Term { text: "NIGHTJAR", level: :top_secret }

fn problems_in(text: Str) -> List<(Int, Problem)> {
  check(text, Office.parse(example)).map(finding => (Int(finding.line), finding.problem))
}

test "every paragraph needs a valid marking" {
  expect problems_in("(U) a\nb\n\n  (S//NF) c\n") == []
  expect problems_in("a\n\n(U) b\n(S//XX) c\n\n(R) d") == [
    (0, :bad_marking(:missing)),
    (3, :bad_marking(:unknown_caveat("XX"))),
    (5, :bad_marking(:unknown_level("R"))),
  ]
}

test "a paragraph can't be marked below its terms" {
  expect problems_in("(S) Blue Heron\n\n(TS) Blue Heron, NIGHTJAR\n\n(U) Blue\n\n(U) Heron") == []
  expect problems_in("(U) a\n\n(C) Meet blue\nheron at the safe house about Nightjar.")
    == [(2, :marked_too_low(heron)), (2, :marked_too_low(nightjar))]
  expect problems_in("(TS) a\n(S) NIGHTJAR") == [(1, :marked_too_low(nightjar))]
}

test "an unmarked paragraph is told of its terms too" {
  expect problems_in("NIGHTJAR") == [(0, :bad_marking(:missing)), (0, :marked_too_low(nightjar))]
}

test "a marking inside a paragraph has to be covered by the paragraph's" {
  expect problems_in("(U) One. (S) Two.") == [(0, :stray_marking("(S)"))]
  expect problems_in("(U)(S) One.") == [(0, :stray_marking("(S)"))]
  expect problems_in("(S) One.\n2. (C//NF) Two.") == [(1, :stray_marking("(C//NF)"))]
  expect problems_in("(S) One(S/NF) two") == [(0, :stray_marking("(S/NF)"))]
  expect problems_in("(S//NF) See (U) Trade and (C//NF) Tariffs.") == []
  expect problems_in("(U) THE DOCUMENT(S) IN SECTION 3(C) (SEE BELOW)") == []
}

test "a line that can't be saved as it is, is refused" {
  expect problems_in("(S) THIS IS\nSECRET") == [(1, :misplaced_banner)]
  expect problems_in("(U) a\nTOP SECRET\n(U) b") == [(1, :misplaced_banner)]
  expect problems_in("(S) #>> ERROR: a <<#\nb") == [(0, :damaged_error_line)]
  expect problems_in("(U) Blue H\u{fffd}ron") == [(0, :unreadable_character)]
}
