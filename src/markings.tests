const order: List<Caveat> = [
  Caveat { name: "ORCON", short: "OC" },
  Caveat { name: "NOFORN", short: "NF" },
  Caveat { name: "EXDIS" },
]

fn banner_of(portions: [Str]) -> Text {
  banner_for(portions.map(text => parse_portion(text, order).0), order).banner_text()
}

test "a portion marking is read, and the text after it is returned" {
  expect parse_portion("(U) Hello (there)", order)
    == (Marking { level: :unclassified }, " Hello (there)")
  expect parse_portion("(TS//NF/EXDIS/ORCON/NOFORN)", order).0
    == Marking { level: :top_secret, caveats: ["ORCON", "NOFORN", "EXDIS"] }
}

test "a wrong portion marking is refused" {
  expect parse_portion(each("", "Hello", "1. (S) Hello", "(S Hello", "[S]"), order) fails :missing
  expect parse_portion("(s)", order) fails :unknown_level("s")
  expect parse_portion("()", order) fails :unknown_level("")
  expect parse_portion("(SECRET)", order) fails :unknown_level("SECRET")
  expect parse_portion("(S/NF)", order) fails :single_slash
  expect parse_portion("(S//nf)", order) fails :unknown_caveat("nf")
  expect parse_portion(each("(S//)", "(S//NF/)", "(S//NF//OC)"), order) fails :unknown_caveat("")
}

test "the banner has the highest level, and every caveat once, in the office's order" {
  expect banner_of(["(U)"]) == "UNCLASSIFIED"
  expect banner_of(["(U)", "(C)", "(U)"]) == "CONFIDENTIAL"
  expect banner_of(["(U//EXDIS)", "(S//NF)", "(C//NF/OC)"]) == "SECRET//ORCON/NOFORN/EXDIS"
  expect banner_of(["(TS)", "(S//NF)"]) == "TOP SECRET//NOFORN"
}

test "a banner reads back as it's printed" (level: Level, first: Bool, second: Bool) {
  var marking = Marking { level }
  if first { marking.caveats.push("ORCON") }
  if second { marking.caveats.push("EXDIS") }
  expect parse_banner(marking.banner_text(), order) == marking
}

test "a banner is told apart from ordinary text" {
  expect banner_level(each("SECRET", "SECRET/NF", "SECRET//BOGUS")) == :secret
  expect banner_level(each("", "secret", "SECRETARY", "SECRET TALKS")) is none
}

test "a marking covers those with no higher level and no other caveat" {
  marking = parse_portion("(S//NF)", order).0
  expect marking.covers(parse_portion(each("(U)", "(C//NF)", "(S//NOFORN)"), order).0)
  expect not marking.covers(parse_portion(each("(TS)", "(TS//NF)", "(U//OC)"), order).0)
}

test "no caveat is lost or moved, however many there are" (picks: List<u8>) {
  many = List.filled_by(256, n => Caveat { name: "NAME {255 - n}", short: "N{255 - n}" })
  numbers = each(picks.map(pick => Int(pick)) + [7], List.filled_by(256, n => n))
  written = numbers.map(n => if n % 2 == 0 { "N{n}" } else { "NAME {n}" }).join("/")
  names = Set.of(numbers).keys().sorted().reversed().map(n => "NAME {n}").join("/")
  marking = parse_portion("(S//{written}) a", many).0
  expect banner_for([marking], many).banner_text() == "SECRET//{names}"
  expect parse_banner("SECRET//{written}", many) == marking
}
