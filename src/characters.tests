import ./libc { Libc }

// This glob only matches if the é is read as one character, and so all that follows it is too.
const probe: [u8] = "[é]x*".bytes

test "bytes are text exactly if fnmatch reads them as characters" {
  (more, end) = (each(0..=5), each("", "a", "é"))
  var names = List<List<u8>>()
  for first in 0x7f..=0xff {
    for second in 0x7f..=0xc0 {
      names.push(concat(["éx", [u8(first), u8(second)], List.filled(more, u8(0x80)), end]))
    }
  }

  expect Libc.fnmatch([probe], names)
    == :ok(names.map(name => i32(if is_text(name) { 0 } else { 1 })))
}

test "a character takes from one byte to six" {
  expect first_size("ab") == 1 and first_size("éa") == 2 and first_size("😀a") == 4
  expect first_size([0xf4, 0x90, 0x80, 0x80, 0x80]) == 4
  expect first_size([0xfd, 0xbf, 0xbf, 0xbf, 0xbf, 0xbf, 'a']) == 6
  expect first_size([]) is none and first_size([0xe9]) is none
}
