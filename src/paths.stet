// Reads a list of paths. A path is bytes, since a file's name needn't be UTF-8.

// A path in its one spelling: it starts with a slash, and has no empty name and no ".". So a
// protected path is found in the listing however either of them was written.
pub data Entry { path: List<u8>, is_folder: Bool }

// What ends each path of a list.
pub table Separator | byte: u8 | noun: Str {
  newline           | '\n'     | "line"
  zero              | 0        | "path"
}

pub table Problem | message: Str {
  zero_byte       | "a path can't have a zero byte (for a listing from find -print0, pass -0)"
  parent_name     | "a path can't have \"..\" in it"
  unterminated    | "with -0, each path has to end with a zero byte"
}

pub data InvalidPath { number: Int, problem: Problem }

const byte_order_mark: [u8] = "\u{feff}".bytes

// Removes what a Windows editor adds to a line.
pub fn line_content(line: [u8]) -> [u8] {
  unmarked = line.strip_prefix(byte_order_mark) else line
  unmarked.strip_suffix("\r") else unmarked
}

pub fn parse(list: [u8], separator: Separator) -> List<Entry> {
  var entries = List<Entry>(), number = 0
  for record in list.split(separator.byte) {
    number += 1
    written = if separator is :newline { line_content(record) } else { record }
    if written.is_empty() { continue }
    entries.push(parse_entry(written) catch problem { fail InvalidPath { number, problem } })
  }

  if separator is :zero and list.last() is some(last) and last != 0 {
    fail InvalidPath { number, problem: :unterminated }
  }

  entries
}

fn parse_entry(written: [u8]) -> Entry {
  if written.has(0) { fail Problem.zero_byte }

  var path = List<u8>()
  for name in written.split('/') {
    // Where ".." leads depends on links, which a listing doesn't show.
    if name == ".." { fail Problem.parent_name }
    if name.is_empty() or name == "." { continue }
    path.push('/')
    path.extend(name)
  }

  if path.is_empty() { return Entry { path: ['/'], is_folder: true } }
  Entry { path, is_folder: written.ends_with("/") }
}
