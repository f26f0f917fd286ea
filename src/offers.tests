import random
import ./libc { Libc }

fn cuts(line: Str) -> List<Text> {
  splits(Pattern(copy line.bytes))
    .map(split => "{split.start.utf8_lossy()} {split.rest.utf8_lossy()}")
}

test "a pattern is cut after a slash, or on both sides of a star" {
  expect cuts("/a/*.o") == ["/a/* *.o", "/a/ *.o", "/ a/*.o"]
  expect cuts(each("*.o", "*.o \t\r")) == ["* *.o"]
}

test "a pattern that matches at any depth starts with a star and a slash" {
  expect cuts("cache") == ["*/ cache", "* */cache"]
}

test "a pattern isn't cut where it's escaped or in brackets" {
  hidden = each(
    `\*`,
    `\/a`,
    "[*/]",
    "[]/]",
    "[!]/]",
    "[^]/]",
    `[\]/]`,
    "[[:alpha:]/]",
    "[[=é=]/]",
    "[[.].]/]",
  )

  expect cuts("/{hidden}") == ["/ {hidden}"]
}

test "a pattern is cut after an escape or brackets that have ended, or a bracket that never does" {
  before = each(`\\`, `\[`, "[a]", "[[]", "[[:]", "[[:A:]", "[[=ab=]", "[")
  expect cuts("/{before}/b") == ["/{before}/ b", "/ {before}/b"]
  expect cuts(`/\[/]`) == [`/\[/ ]`, `/ \[/]`]
  expect cuts("/[[:A:]/]") == ["/[[:A:]/ ]", "/ [[:A:]/]"]
}

test "a new line escapes the branch's path, and not the rest" {
  expect whole(`/a[1]/why?*\`).line == `/a\[1]/why\?\*\\`.bytes
  expect inside("/my [old] ", "*.py[co]").line == `/my \[old] /*.py[co]`.bytes
}

test "only the last of a branch's final blanks goes in brackets" {
  blank = each(" ", "\t", "\r", "\x0b", "\x0c")
  expect whole("/a {blank}").text() == "/a [{blank}]"
}

table Fragment | bytes: [u8] {
  letter       | "a"
  accented     | "é"
  not_utf8     | [0xff]
  backslash    | `\`
  star         | "*"
  question     | "?"
  opening      | "["
  closing      | "]"
  space        | " "
}

fn path_of(name: (Fragment, Fragment?)) -> List<u8> {
  concat(["/", name.0.bytes, name.1?.bytes else []])
}

test "fnmatch finds a new line in its own branch, and in no other" (
  own: (Fragment, Fragment?),
  other: (Fragment, Fragment?),
) {
  (branch, rival) = (path_of(own), path_of(other))
  expect whole(branch).flaw() is none and inside(branch, "*").flaw() is none

  codes: List<i32> = [0, if own == other { 0 } else { 1 }]
  expect Libc.fnmatch(whole(branch).globs(), [branch, rival]) == :ok(codes)
  expect Libc.fnmatch(inside(branch, "*").globs(), [branch + "/a", rival + "/a"]) == :ok(codes)
}

test "a line that's accepted offers none that's cut off in a range" (seed: u64) {
  var rng = random.new(seed)
  pieces = ["[", "]", "*", "/", `\`, "a-", "[:z:]"]
  for _ in 0..100 {
    line = List.filled_by(7, _ => pieces[rng.below(pieces.size)]).join("") + "-"
    accepted = exclusions.parse(line) catch _ { continue }
    offered = splits(accepted[0]).map(split => inside("/[a-", split.rest)) + [whole("/[a-")]
    expect exclusions.parse(exclusions.render(offered)) == offered
  }
}
