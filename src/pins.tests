fn found(list: Str, texts: [Text]) -> List<Size> {
  find(exclusions.parse(list), texts.map(text => copy text.bytes))
}

test "the first line with the text is pinned, whatever blanks either ends with" {
  line = each("*.o", "*.o \t", "*.o\r")
  expect found("a.o\n{line}\n*.o\nb", ["b", each("*.o", "*.o ", "*.o\x0b\r")]) == [3, 1]
}

test "any difference besides final blanks counts, even if the line would match the same paths" {
  text = each("a", "/A", " /a", "/a/", "./a", "/?", "/a\n")
  expect found("/a\n", ["/a", text]) fails BadPin.no_such_line(_)
}

test "a byte-order mark is part of a line's text" {
  expect found("\u{feff}a\na", ["a", "\u{feff}a"]) == [1, 0]
  expect found("\u{feff}a", ["a"]) fails BadPin.no_such_line(_)
}

test "a blank text is refused, even if a line is blank too" {
  expect found("a\n\n \n", [each("", " ", "\t\r")]) fails BadPin.blank(_)
}
