fn globs(line: [u8]) -> List<Text> { Pattern { line }.globs().map(glob => glob.utf8_lossy()) }

test "every line is kept as it was written" {
  lines = parse(each("# old\r\n\n*.o \n", "# old\r\n\n*.o ")).map(each => each.line.utf8_lossy())
  expect lines == ["# old\r", "", "*.o "]
  expect parse("") == []
}

test "a zero byte is refused, since it would cut the pattern short in C" {
  expect parse("a\n*\0.o\n") fails InvalidLine { number: 2, problem: :zero_byte }
}

test "a line that's cut off in a range is refused, apart from final blanks and slashes" {
  line = each("*[0-", "# [a-", "\u{feff}./[a-") + each("", " \t\r", "//", "/ ", " / /")
  expect parse("a\n{line}\n[b-\n") fails InvalidLine { number: 2, problem: :cut_off_range }
}

test "a pattern matches at any depth, unless it starts at the top" {
  expect globs("a/b") == ["a/b", "*/a/b"]
  expect globs(".cache") == [".cache", "*/.cache"]
  expect globs("*.o") == ["*.o"]
  expect globs(each("/a", "./a", "/a/", "/a//")) == ["/a"]
  expect globs(each("/", ".", "./")) == ["/"]
}

test "blanks count at the start of a line, and not at its end" {
  expect globs(each("/a \t", "/a\x0b\x0c", "/a\r")) == ["/a"]
  expect globs(" a") == [" a", "*/ a"]
  expect globs(each("", " ", "\r")) == []
}

test "a final slash limits a pattern to folders" {
  expect Pattern { line: "cache/\r" }.is_for_folders()
  expect not Pattern { line: "cache/*" }.is_for_folders()
}

test "a lone backslash at the end is a plain character, unless there's a wildcard" {
  expect globs(each(`/a\`, `/a\\`)) == [`/a\\`]
  expect globs(`/\*\`) == [`/\*\\`]
  expect globs(`/a*\`) == [`/a*\`]
}

test "a line with a byte-order mark is tried both without it and with it" {
  expect globs("\u{feff}/a ") == ["/a", "\u{feff}/a", "*/\u{feff}/a"]
}

test "a line's flaw is the first that fits, once its final blanks are gone" {
  expect Pattern { line: each("\u{feff}a", "\u{feff}./a/", "\u{feff}/") }.flaw() == :byte_order_mark
  expect Pattern { line: each("./a", "./a/", "./", ".", ". \r") }.flaw() == :dot_slash
  expect Pattern { line: each("a/", "a/ \r", "//", "/*/", "*//", "?/", `a\/`) }.flaw()
    == :final_slash
  expect Pattern { line: each("a", ".a", "../a", " ./a", "a/.", "a/*", "") }.flaw() is none
}

test "a slash after nothing but stars matches the top" {
  line = each("/", "*/", "**/ ", `\/`, `*\/`)
  expect Pattern { line: line.bytes }.flaw() is none and globs(line) == ["/"]
}
