// Spells the narrower lines that a set-aside pattern can offer. NOTES.md has the rules.
import ./exclusions { Pattern, blanks }

// A pattern, cut at a slash or a star. If `start` matches a folder's path and a slash, then the
// pattern matches whatever `rest` does inside that folder.
pub data Split { start: List<u8>, rest: List<u8> }

// Returns each way to cut a pattern, with the shortest rest first.
pub fn splits(pattern: Pattern) -> List<Split> {
  written = pattern.text()
  text = concat([if written.first() is some('/' | '*') { "" } else { "*/" }, written])
  var found = List<Split>(), at = 0
  while at < text.size {
    match text[at] {
      '/' => found.push(Split { start: text[..at + 1], rest: text[at + 1..] })
      '*' => found.push(Split { start: text[..at + 1], rest: text[at..] })
      '\\' => at += 1
      '[' => at = closing_bracket(text, at) else at
      else => {}
    }

    at += 1
  }

  found.reverse()
  found
}

// Returns where the bracket at `opening` is closed. If it never is, it's a plain character.
fn closing_bracket(text: [u8], opening: Size) -> Size? {
  first = if text.get(opening + 1) is some('!' | '^') { opening + 2 } else { opening + 1 }
  var at = first
  while at < text.size {
    if text[at] == ']' and at > first { return at }
    at += if text[at] == '\\' { 2 } else { class_size(text[at..]) else 1 }
  }

  none
}

// Returns the size of the [:alpha:], [=a=] or [.a.] that the text starts with, if it does.
fn class_size(text: [u8]) -> Size? {
  ['[', mark, ..] = text else return none
  name_size = match mark {
    ':' => try text[2..].find_where(byte => byte is not 'a'..='z')
    '=' => text.decode_char(2)?.1 else 1
    '.' => try text[2..].find_bytes(".]")
    else => return none
  }

  end = try text.slice(2 + name_size, 4 + name_size)
  if end == [mark, ']'] { 4 + name_size } else { none }
}

// Returns the line that excludes just this path, with all that's below it.
pub fn whole(path: [u8]) -> Pattern {
  // tar would trim a final blank, even after a backslash.
  if path.last() is some(last) and blanks.has(last) {
    return Pattern(concat([escaped(path[..path.size - 1]), ['[', last, ']']]))
  }

  Pattern(escaped(path))
}

// Returns the line that excludes what `rest` matches inside this folder.
pub fn inside(folder: [u8], rest: [u8]) -> Pattern { Pattern(concat([escaped(folder), "/", rest])) }

fn escaped(path: [u8]) -> List<u8> {
  var text = List<u8>()
  for byte in path {
    if byte is '\\' | '*' | '?' | '[' { text.push('\\') }
    text.push(byte)
  }

  text
}
