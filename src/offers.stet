// Spells the narrower lines that a set-aside pattern can offer. NOTES.md has the rules.
import ./brackets
import ./exclusions { Pattern, blanks }

// A pattern, cut at a slash or a star. If `start` matches a folder's path and a slash, then the
// pattern matches whatever `rest` does inside that folder.
pub data Split { start: List<u8>, rest: List<u8> }

// Returns each way to cut a pattern, with the shortest rest first.
pub fn splits(pattern: Pattern) -> List<Split> {
  written = pattern.text()
  text = concat([if written.first() is some('/' | '*') { "" } else { "*/" }, written])
  var found = List<Split>(), at = 0
  while at < text.size {
    match text[at] {
      '/' => found.push(Split { start: text[..at + 1], rest: text[at + 1..] })
      '*' => found.push(Split { start: text[..at + 1], rest: text[at..] })
      '\\' => at += 1
      '[' => at = brackets.closing(text, at) else at
      else => {}
    }

    at += 1
  }

  found.reverse()
  found
}

// Returns the line that excludes just this path, with all that's below it.
pub fn whole(path: [u8]) -> Pattern {
  // tar would trim a final blank, even after a backslash.
  if path.last() is some(last) and blanks.has(last) {
    return Pattern(concat([escaped(path[..path.size - 1]), ['[', last, ']']]))
  }

  Pattern(escaped(path))
}

// Returns the line that excludes what `rest` matches inside this folder.
pub fn inside(folder: [u8], rest: [u8]) -> Pattern { Pattern(concat([escaped(folder), "/", rest])) }

fn escaped(path: [u8]) -> List<u8> {
  var text = List<u8>()
  for byte in path {
    if byte is '\\' | '*' | '?' | '[' { text.push('\\') }
    text.push(byte)
  }

  text
}
