// Finds where a pattern's brackets end. An item is a character, an escape or a class inside them.
import ./characters

// Returns where the bracket at `opening` is closed. If it never is, it's a plain character.
pub fn closing(text: [u8], opening: Size) -> Size? {
  first = first_item(text, opening)
  var at = first
  while at < text.size {
    if text[at] == ']' and at > first { return at }
    at += item_size(text[at..])
  }

  none
}

// Whether the text ends with a dash inside a bracket that's never closed. fnmatch takes the zero
// byte after it for the end of a range, and reads on into what an earlier pattern left in memory.
pub fn is_cut_off(text: [u8]) -> Bool {
  if not text.ends_with("-") { return false }

  // There may be several readings, so these have each position that any of them comes to.
  var outside = Set.of<Size>([0]), inside = Set<Size>()
  for at, byte in text {
    if outside.has(at) {
      match byte {
        '[' => inside.extend(item_ends(text, first_item(text, at)))
        '\\' => _ = outside.add(at + 2)
        else => _ = outside.add(at + 1)
      }
    }

    if inside.has(at) {
      if byte == ']' { _ = outside.add(at + 1) } else { inside.extend(item_ends(text, at)) }
    }
  }

  inside.has(text.size)
}

// Returns each place where fnmatch may go on from an item. Which one it takes depends on the name
// that it's matching.
fn item_ends(text: [u8], at: Size) -> List<Size> {
  end = at + item_size(text[at..])
  var ends: List<Size> = [end]
  if text[at..end] is ['[', ':' | '=', ..] {
    // To fnmatch, no class has a z in its name, so its [ is a plain character.
    if text[at + 1] == ':' and text[at..end].has('z') { ends.push(at + 1) }
  } else if text[end..] is ['-', '\\' | '[', ..] {
    // For a letter beyond Latin-1, it takes just one character as the end of a range.
    ends.push(end + 2)
  }

  ends
}

fn first_item(text: [u8], opening: Size) -> Size {
  if text.get(opening + 1) is some('!' | '^') { opening + 2 } else { opening + 1 }
}

fn item_size(text: [u8]) -> Size {
  if text.starts_with(`\`) { 2 } else { class_size(text) else 1 }
}

// Returns the size of the [:alpha:], [=a=] or [.a.] that the text starts with, if it does.
fn class_size(text: [u8]) -> Size? {
  ['[', mark, ..] = text else return none
  name_size = match mark {
    ':' => try text[2..].find_where(byte => byte is not 'a'..='z')
    '=' => characters.first_size(text[2..]) else 1
    '.' => try text[2..].find_bytes(".]")
    else => return none
  }

  end = try text.slice(2 + name_size, 4 + name_size)
  if end == [mark, ']'] { 4 + name_size } else { none }
}
