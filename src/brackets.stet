// Finds where a pattern's brackets end. An item is a character, an escape or a class inside them.

// Returns where the bracket at `opening` is closed. If it never is, it's a plain character.
pub fn closing(text: [u8], opening: Size) -> Size? {
  first = first_item(text, opening)
  var at = first
  while at < text.size {
    if text[at] == ']' and at > first { return at }
    at += item_size(text[at..])
  }

  none
}

fn first_item(text: [u8], opening: Size) -> Size {
  if text.get(opening + 1) is some('!' | '^') { opening + 2 } else { opening + 1 }
}

fn item_size(text: [u8]) -> Size {
  if text.starts_with(`\`) { 2 } else { class_size(text) else 1 }
}

// Returns the size of the [:alpha:], [=a=] or [.a.] that the text starts with, if it does.
fn class_size(text: [u8]) -> Size? {
  ['[', mark, ..] = text else return none
  name_size = match mark {
    ':' => try text[2..].find_where(byte => byte is not 'a'..='z')
    '=' => text.decode_char(2)?.1 else 1
    '.' => try text[2..].find_bytes(".]")
    else => return none
  }

  end = try text.slice(2 + name_size, 4 + name_size)
  if end == [mark, ']'] { 4 + name_size } else { none }
}
