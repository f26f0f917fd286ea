// These tests call the real C library.
import tasks

fn answer(glob: [u8], path: [u8]) -> Libc.fnmatch { Libc.fnmatch([glob], [path]) }

test "the answers come path by path" {
  expect Libc.fnmatch([copy "*.o".bytes, copy "b*".bytes], [copy "a.o".bytes, copy "c".bytes])
    == :ok([0, 1, 1, 1])

  expect Libc.fnmatch([], []) == :ok([])
}

test "a wildcard matches a whole UTF-8 character" {
  expect answer(each("caf?", "caf[éè]", "caf[[:alpha:]]"), "café") == :ok([0])
  expect answer("caf[è]", "café") == :ok([1])
}

test "a name that isn't UTF-8 is matched by its bytes" {
  expect answer("a?", ['a', 0xff]) == :ok([0])
  expect answer(['*', 0xfe], ['a', 0xff]) == :ok([1])
}

test "a zero byte is refused" {
  expect answer("a\0b", "a") is :failed(_)
  expect answer("a", "a\0b") is :failed(_)
}

// The C code changes its thread's locale between questions, and keeps to "C" for ASCII.
test "calls that run at once, and mix ASCII with other names, each get their own answers" {
  globs: List<List<u8>> = ["?", "[é]", "[!a]", "a"]
  names: List<List<u8>> = ["a", "é", [0xff]]
  rows: List<List<i32>> = [[0, 1, 1, 0], [0, 0, 0, 1], [0, 1, 0, 1]]
  calls = List.filled_by(8, call => List.filled_by(2000, at => (call + at * at + at / 7) % 3))
  answers = tasks.map(calls, call => Libc.fnmatch(globs, call.map(at => names[at])))
  for at, call in calls { expect answers[at] == :ok(call.flat_map(name => rows[name])) }
}
