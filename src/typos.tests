const order: List<Caveat> = [
  Caveat { name: "ORCON", short: "OC" },
  Caveat { name: "NOFORN", short: "NF" },
  Caveat { name: "REL TO USA, GBR" },
]

test "a mistyped marking is told apart from ordinary text" {
  expect starts_like_portion(each("(U)", "(TS) a", "(S/NF) a", "(C//BOGUS"), order)
  expect starts_like_portion(
    each("(s) a", "(ts) a", "(c//nf) a", "(SECRET) a", "( S ) a", "(S //NF)", "(S"),
    order,
  )
  expect not starts_like_portion(each("", "(", "(See above)", "(c) third", "(secret)", "S)"), order)
}

test "a level is noticed in any case, and before a caveat whatever divides them" {
  level = each("S", "ts", "Secret", "Top Secret", "TOP-SECRET")
  rest = each("", ".", " NF", "-NF", "\u{2013}nf", ", NOFORN", "\\\\OC/NF", " REL TO USA, GBR")
  expect starts_like_portion("({level}{rest}) a", order)
}

test "two slashes show a marking whatever its level" {
  expect starts_like_portion(each("(SS//NF)", "(//NF)", "(TOP SECERT//XX)"), order)
}

test "names and remarks in brackets are ordinary text" {
  inside = each(
    "U.S.",
    "S. Korea",
    "C-130",
    "SECRET SERVICE",
    "SOC",
    "S OCEAN",
    "\u{b0}C",
    "and/or",
    "see https://example.org",
    "see the S//NF annex",
  )
  expect not starts_like_portion("({inside}) a", order)
}

test "a line that only resembles a marking may start a paragraph" {
  opening = each(
    "(secret)",
    "(Secert)",
    "(Top Secrte)",
    "(CONFIDENTAL)",
    "(SS)",
    "(ST)",
    "(T S)",
    "(SS/NF)",
    "(S NOFRON)",
    "(SNF)",
    "(NF)",
    "(S",
    "TS)",
    "[S]",
    "\{C}",
    "\u{ff08}\u{ff33}\u{ff09}",
    "\u{200b}(\u{200b}S)",
  )
  expect may_start_paragraph("{each("", " \t")}{opening} Two.", order)
}

test "a marking with a caveat is noticed after any one slip" {
  marking = each("(U//NF)", "(C//OC/NF)", "(S//NOFORN)", "(TS//NF)")
  for at in 0..marking.size {
    (before, after) = (marking[..at], marking[at + 1..])
    var slips: List<Text> = [before + after]
    if not after.is_empty() {
      slips.push(before + after[..1] + marking[at..at + 1] + after[1..])
    }

    for key in " -/?.09X()".chars {
      slips.push("{before}{key}{after}")
      if at > 0 { slips.push("{before}{key}{marking[at..]}") }
    }

    expect slips.filter(slip => not may_start_paragraph("{slip} Two.", order)) == []
  }
}

test "a list item, a name or a remark doesn't start a paragraph" {
  opening = each(
    "",
    "()",
    "(a)",
    "(c)",
    "(B)",
    "(1)",
    "C)",
    "(U.S.)",
    "(S. Korea)",
    "(C-130)",
    "(UN)",
    "(NATO)",
    "(Secretary Jones)",
    "(see above)",
    "(top of page 2)",
    "[sic]",
    "DOCUMENT(S)",
    "secret)",
    "https://example.org)",
  )
  expect not may_start_paragraph("{opening} and so on", order)
}

test "a level's title is recognized after one slip, but not after two" {
  expect resembles_level(each("SECRET", "SECRE", "SECRETS", "ECRET", "SECCRET", "SEKRET", "SECRTE"))
  expect not resembles_level(each("", "SECR", "SECRETLY", "SEKRED", "ESCRTE"))
}
