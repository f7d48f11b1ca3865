const example: [u8] = embed "../example/office.json"

fn refusal(caveats: Str = "", terms: Str = "") -> Text {
  _ = Office.parse("\{\"caveats\": [{caveats}], \"terms\": [{terms}]}") catch e { return e.reason }
  "accepted"
}

test "the example office is read" {
  office = Office.parse(example)
  expect office.caveats.map(caveat => caveat.name) == ["ORCON", "NOFORN", "EXDIS"]
  expect office.caveats[1].short == "NF"
  expect office.terms.found_in("nightjar") == [Term { text: "NIGHTJAR", level: :top_secret }]
}

test "a list may be empty, but not missing or misspelled" {
  expect refusal() == "accepted"
  text = each(
    "",
    `{"caveats": []}`,
    `{"caveats": [], "terms": [], "term": []}`,
    `{"caveats": [], "terms": [], "terms": []}`,
  )
  expect Office.parse(text) fails Invalid { .. }
}

test "caveats that couldn't be told apart or read back are refused" {
  expect refusal(caveats: `{"name": "REL TO USA, GBR"}, {"name": "X-1", "short": "X-1"}`)
    == "accepted"
  expect refusal(caveats: `{"name": "NF"}, {"name": "NOFORN", "short": "NF"}`)
    == "two caveats are called NF"
  name = each("", "nf", "A/B", "A)", " A", "A\\nB")
  expect refusal(caveats: "\{\"name\": \"{name}\"}").contains("has to be made of capitals")
}

test "a term needs words and a known level" {
  expect refusal(terms: `{"term": "kite", "level": "X"}`)
    == `the level of "kite" has to be U, C, S or TS`
  expect refusal(terms: `{"term": "?", "level": "S"}`) == `the term "?" has no letters or digits`
}

test "every caveat and term of a large office is read" {
  numbers = List.filled_by(300, n => n)
  shorts = ["U", "C", "S", "TS"]
  caveats = numbers.map(n => "\{\"name\": \"NAME {n}\", \"short\": \"N{n}\"}").join(",")
  listed = numbers.map(n => "\{\"term\": \"kite {n}\", \"level\": \"{shorts[n % 4]}\"}").join(",")
  office = Office.parse("\{\"caveats\": [{caveats}], \"terms\": [{listed}]}")
  expect office.caveats == numbers.map(n => Caveat { name: "NAME {n}", short: "N{n}" })
  for n in numbers {
    expect office.terms.found_in("kite {n}") == [Term { text: "kite {n}", level: Level.all[n % 4] }]
  }
}
