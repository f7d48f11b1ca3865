const order: List<Caveat> = [
  Caveat { name: "ORCON", short: "OC" },
  Caveat { name: "NOFORN", short: "NF" },
  Caveat { name: "REL TO USA, GBR" },
]

test "a mistyped marking is told apart from ordinary text" {
  expect starts_like_portion(each("(U)", "(TS) a", "(S/NF) a", "(C//BOGUS"), order)
  expect starts_like_portion(
    each("(s) a", "(ts) a", "(c//nf) a", "(SECRET) a", "( S ) a", "(S //NF)", "(S"),
    order,
  )
  expect not starts_like_portion(each("", "(", "(See above)", "(c) third", "(secret)", "S)"), order)
}

test "a level is noticed in any case, and before a caveat whatever divides them" {
  level = each("S", "ts", "Secret", "Top Secret", "TOP-SECRET")
  rest = each("", ".", " NF", "-NF", "\u{2013}nf", ", NOFORN", "\\\\OC/NF", " REL TO USA, GBR")
  expect starts_like_portion("({level}{rest}) a", order)
}

test "two slashes show a marking whatever its level" {
  expect starts_like_portion(each("(SS//NF)", "(//NF)", "(TOP SECERT//XX)"), order)
}

test "names and remarks in brackets are ordinary text" {
  inside = each(
    "U.S.",
    "S. Korea",
    "C-130",
    "SECRET SERVICE",
    "SOC",
    "S OCEAN",
    "\u{b0}C",
    "and/or",
    "see https://example.org",
    "see the S//NF annex",
  )
  expect not starts_like_portion("({inside}) a", order)
}
