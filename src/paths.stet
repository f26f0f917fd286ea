// Reads a list of paths. A path is bytes, since a file's name needn't be UTF-8.

// A path in its one spelling: it starts with a slash, and has no empty name and no ".". So a
// protected path is found in the listing however either of them was written.
pub type Entry { pub readonly path: List<u8>, pub readonly is_folder: Bool }
  claim @path.first() == '/'

// Whether a path's first `size` bytes are the top, a folder above the path, or the path itself.
pub spec fn is_cut(path: [u8], size: Int) -> Bool {
  1 <= size <= path.size and (size == 1 or size == path.size or path[size] == '/')
}

// Whether a path is `folder` itself, or is anywhere below it.
pub spec fn is_within(path: [u8], folder: [u8]) -> Bool {
  is_cut(path, folder.size) and path[..folder.size] == folder
}

// Each name after a slash, leaving out those that lead nowhere.
spec fn joined(names: [[u8]]) -> [u8] {
  last = names.last() else return []
  before = joined(names[..names.size - 1])
  if last.size == 0 or last == "." { before } else { before + ['/'] + last }
}

// Whether an entry is the path that was written.
spec fn stands_for(entry: Entry, written: [u8]) -> Bool {
  path = joined(written.parts('/'))
  entry.path == (if path.size == 0 { ['/'] } else { path })
    and entry.is_folder == (path.size == 0 or written.last() == '/')
}

spec fn stand_for(entries: [Entry], written: [[u8]]) -> Bool {
  entries.size == written.size and every at, entry in entries { stands_for(entry, written[at]) }
}

// The paths of a list as they were written, without the empty ones.
spec fn written_paths(records: [[u8]], separator: Separator) -> [[u8]] {
  last = records.last() else return []
  before = written_paths(records[..records.size - 1], separator)
  written = if separator is :newline { content(last) } else { last }
  if written.size == 0 { before } else { before + [written] }
}

// Whether a file is these paths, in this order, and no others.
pub spec fn is_list_of(list: [u8], separator: Separator, entries: [Entry]) -> Bool {
  stand_for(entries, written_paths(list.parts(separator.byte), separator))
}

spec fn content(line: [u8]) -> [u8] {
  unmarked = if line.size >= 3 and line[..3] == [0xef, 0xbb, 0xbf] { line[3..] } else { line }
  if unmarked.last() == '\r' { unmarked[..unmarked.size - 1] } else { unmarked }
}

// What ends each path of a list.
pub table Separator | byte: u8 | noun: Str {
  newline           | '\n'     | "line"
  zero              | 0        | "path"
}

pub table Problem | message: Str {
  zero_byte       | "a path can't have a zero byte (for a listing from find -print0, pass -0)"
  parent_name     | "a path can't have \"..\" in it"
  unterminated    | "with -0, each path has to end with a zero byte"
}

pub data InvalidPath { number: Int, problem: Problem }

pub const byte_order_mark: [u8] = "\u{feff}".bytes

// Removes what a Windows editor adds to a line.
fn line_content(line: [u8]) -> [u8] {
  claim result == content(line)

  unmarked = line.strip_prefix(byte_order_mark) else line
  unmarked.strip_suffix("\r") else unmarked
}

pub fn parse(list: [u8], separator: Separator) -> List<Entry> {
  claim if succeeds { is_list_of(list, separator, result) }

  spec records = list.parts(separator.byte)
  var entries = List<Entry>(), number = 0
  for record in list.split(separator.byte) {
    invariant 0 <= number <= records.size and _rest.remaining() == records[number..]
    invariant stand_for(entries, written_paths(records[..number], separator))

    number += 1
    written = if separator is :newline { line_content(record) } else { record }
    if written.is_empty() { continue }
    entries.push(parse_entry(written) catch problem { fail InvalidPath { number, problem } })
  }

  if separator is :zero and list.last() is some(last) and last != 0 {
    fail InvalidPath { number, problem: :unterminated }
  }

  entries
}

fn parse_entry(written: [u8]) -> Entry {
  claim fails == (written.has(0) or any name in written.parts('/') { name == ".." })
  claim if succeeds { stands_for(result, written) }

  if written.has(0) { fail Problem.zero_byte }

  var path = List<u8>()
  spec names = written.parts('/')
  for name in written.split('/') {
    invariant _rest.remaining().size <= names.size
    invariant _rest.remaining() == names[names.size - _rest.remaining().size..]
    invariant path == joined(names[..names.size - _rest.remaining().size])

    // Where ".." leads depends on links, which a listing doesn't show.
    if name == ".." { fail Problem.parent_name }
    if name.is_empty() or name == "." { continue }
    path.push('/')
    path.extend(name)
  }

  if path.is_empty() { return Entry { path: ['/'], is_folder: true } }
  Entry { path, is_folder: written.ends_with("/") }
}
