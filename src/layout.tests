fn layout_of(text: Str) -> Layout { Layout.of(text.split('\n').list(), []) }

fn paragraphs_of(text: Str) -> List<(Int, Int)> {
  layout_of(text).paragraphs.map(span => (Int(span.start), Int(span.end)))
}

test "blank lines divide paragraphs" {
  expect paragraphs_of("\n(U) a\nb\n\n\nc\n") == [(1, 3), (5, 6)]
  expect paragraphs_of("(U) a\r\n \t\r\nb\r\n\u{a0}\r\nc") == [(0, 1), (2, 3), (4, 5)]
  expect paragraphs_of(each("", "\n", " \n\t")) == []
}

test "a line that begins with a marking starts a paragraph" {
  expect paragraphs_of("(U) a\n  (S) b\n(see c)\n(S/NF) d") == [(0, 1), (1, 3), (3, 4)]
}

test "the first and the last line may be banners" {
  text = "\n  SECRET\n(S) a\n\nSECRET//BOGUS\r\n\n"
  expect layout_of(text).banners == [1, 4]
  expect paragraphs_of(text) == [(2, 3)]
  expect layout_of("(S) a\n\nSECRET").banners == [2]
  expect layout_of("SECRET").banners == [0]
}

test "a line that may be part of the body isn't taken for a banner" {
  expect layout_of(each("(S) THIS IS\nSECRET", "(S) a\n\nSECRET\n\n(S) b", "SECRET TALKS")).banners
    == []
}
