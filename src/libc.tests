// These tests call the real C library.

fn answer(glob: [u8], path: [u8]) -> Libc.fnmatch { Libc.fnmatch([glob], [path]) }

test "the answers come path by path" {
  expect Libc.fnmatch([copy "*.o".bytes, copy "b*".bytes], [copy "a.o".bytes, copy "c".bytes])
    == :ok([0, 1, 1, 1])

  expect Libc.fnmatch([], []) == :ok([])
}

test "a wildcard matches a whole UTF-8 character" {
  expect answer(each("caf?", "caf[éè]", "caf[[:alpha:]]"), "café") == :ok([0])
  expect answer("caf[è]", "café") == :ok([1])
}

test "a name that isn't UTF-8 is matched by its bytes" {
  expect answer("a?", ['a', 0xff]) == :ok([0])
  expect answer(['*', 0xfe], ['a', 0xff]) == :ok([1])
}

test "a zero byte is refused" {
  expect answer("a\0b", "a") is :failed(_)
  expect answer("a", "a\0b") is :failed(_)
}
