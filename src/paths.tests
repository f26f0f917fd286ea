fn file(path: [u8]) -> Entry { Entry { path, is_folder: false } }
fn folder(path: [u8]) -> Entry { Entry { path, is_folder: true } }

test "every spelling of a path gives the same one" {
  written = each("/a/b", "a/b", "./a/b", "//a//b", "/a/./b", "/a/b\n", "/a/b\r\n", "\u{feff}/a/b")
  expect parse(written, :newline) == [file("/a/b")]
}

test "the top can be written in several ways" {
  expect parse(each("/", ".", "./"), :newline) == [folder("/")]
}

test "a final slash marks a folder, and empty lines are skipped" {
  expect parse("/a/\n\n\r\n/b\n", :newline) == [folder("/a"), file("/b")]
  expect parse("", each(Separator.all)) == []
}

test "a name keeps its spaces, dots and bytes" {
  expect parse("/ a /...\n", :newline) == [file("/ a /...")]
  expect parse(['/', 0xff], :newline) == [file(['/', 0xff])]
}

test "between zero bytes, a name can have line breaks" {
  expect parse("/a\nb\0/Icon\r\0", :zero) == [file("/a\nb"), file("/Icon\r")]
}

test "a path that could be misread is refused, with its place" {
  expect parse("/a\n\n/b/../c\n", :newline) fails InvalidPath { number: 3, problem: :parent_name }
  expect parse("/a\0/b\0", :newline) fails InvalidPath { number: 1, problem: :zero_byte }
  expect parse("/a\n/b\n", :zero) fails InvalidPath { number: 1, problem: :unterminated }
}
