// Reads characters as glibc does in C.UTF-8. It keeps to the first definition of UTF-8, which went
// on past U+10FFFF, to 31 bits in six bytes. Names in old encodings can have such bytes by chance.

// Returns the size of the character that the bytes start with, if they start with one.
pub fn first_size(bytes: [u8]) -> Size? {
  if bytes.decode_char(0) is some((_, size)) { return size }

  // A lower second byte would spell a character that has a shorter form.
  size = match bytes {
    [0xf4..=0xf7, ..] => 4
    [0xf8, 0x88..=0xbf, ..] | [0xf9..=0xfb, ..] => 5
    [0xfc, 0x84..=0xbf, ..] | [0xfd, ..] => 6
    else => return none
  }

  rest = try bytes.slice(1, size)
  if rest.all(byte => byte is 0x80..=0xbf) { size } else { none }
}

// Whether every byte is part of a character. If not, fnmatch matches them all as single bytes.
pub fn is_text(bytes: [u8]) -> Bool {
  if bytes.utf8() is not none { return true }  // This is only for speed.

  var at = 0
  while at < bytes.size { at += first_size(bytes[at..]) else return false }
  true
}
