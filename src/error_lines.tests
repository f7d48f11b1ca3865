test "each error goes above its line" {
  notes = [
    Note { line: 2, message: "b" },
    Note { line: 0, message: "a" },
    Note { line: 2, message: "c" },
  ]
  expect insert("x\n\ny", notes) == "#>> ERROR: a <<#\nx\n\n#>> ERROR: b <<#\n#>> ERROR: c <<#\ny"
}

test "an error line ends as the draft's lines do" {
  expect insert("x\r\n", [Note { line: 0, message: "a" }]) == "#>> ERROR: a <<#\r\nx\r\n"
}

test "a message can't break out of its line" {
  expect insert("", [Note { line: 0, message: "a <<#\nb\r" }]) == "#>> ERROR: a ??#?b? <<#\n"
}

test "an error line is removed even if the editor indented it" {
  expect remove("x\n  #>> ERROR: a <<# \r\ny\n") == "x\ny\n"
}

test "an error line that got mixed with the officer's text is left in, and noticed" {
  line = each(
    "(S) #>> ERROR: a <<#",
    "#>> ERROR: a <<# mine",
    "#>> ERROR: a <<# mine #>> ERROR: b <<#",
    "#>> ERROR: the first half",
    "the second half <<#",
  )
  expect remove(line) == line
  expect has_mark(line)
}

test "the officer's own comments are just text" {
  text = "# one\n#> two\nERROR: three\n"
  expect remove(text) == text
  expect not has_mark(text)
}

test "removing the error lines gives back the text" (lines: List<Text>, errors: List<(u8, Text)>) {
  text = remove(lines.join("\n"))
  line_count = text.split('\n').count()
  notes = errors.map(((at, message)) => Note { line: Int(at) % line_count, message })
  shown = insert(text, notes)
  expect shown.split('\n').count() == line_count + notes.size
  expect remove(shown) == text
}
