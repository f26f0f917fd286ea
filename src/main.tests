// These tests run the real main and the real fnmatch, on a disk in memory.
import system { FakeDisk, FakeEnv, FakeLog, FakeStdout }
import ./libc { Libc }

with Env = FakeEnv.new(),
  Fs, Disk, FileInfo, FileControl = FakeDisk.new(),
  Log = FakeLog.new(),
  Stdout, Console = FakeStdout.new()

const inputs: List<Text> = ["list", "listing", "protected"]

fn disk_with(list: [u8], listing: [u8], protected: [u8]) -> Map<Text, List<u8>> {
  Map.of_pairs([("list", copy list), ("listing", copy listing), ("protected", copy protected)])
}

test "the exit code is 0 if nothing precious is at risk" {
  Fs.files = disk_with("/tmp\n/tmp/*\n", "/tmp/a\n/b\n", "/b\n")
  Env.arguments = inputs
  expect main() == 0 and Log.lines == []
  expect Stdout.out.starts_with("The proposed list has 1 of 2 patterns: 0 set aside, 1 dropped.\n")
}

test "it's 1 if a pattern is dangerous, or a protected path isn't in the listing" {
  Fs.files = disk_with("/tmp\n", "/tmp/a\n", each("/tmp/a\n", "/typo\n"))
  Env.arguments = inputs
  expect main() == 1 and Log.lines == []
}

test "with -0, a listed name can have a line break" {
  Fs.files = disk_with("*.o\n", "/a/b\nc.o\0", "/a\n")
  Env.arguments = inputs + ["-0"]
  expect main() == 1 and Stdout.out.contains("    catches /a/b\\x0ac.o\n")
}

test "input that can't be understood is an error that names its place" {
  (file, contents, message) = each(
    ("list", "a\n\0", "list: line 2: a pattern can't have a zero byte"),
    ("protected", "../a", "protected: line 1: a path can't have \"..\" in it"),
    (
      "listing",
      "/a\0",
      "listing: line 1: a path can't have a zero byte (for a listing from find -print0, pass -0)",
    ),
  )

  Fs.files = disk_with("", "", "")
  Fs.files[file] = copy contents.bytes
  Env.arguments = inputs
  expect main() == 2 and Stdout.out == "" and Log.lines == ["prune-exclusions: {message}"]
}

test "a missing file is an error, and not an empty list" {
  file = inputs[each(0..3)]
  Fs.files = disk_with("", "", "")
  Fs.files.swap_remove(file)
  Env.arguments = inputs
  expect main() == 2 and Stdout.out == ""
  expect Log.lines == ["prune-exclusions: {file}: no such file or folder"]
}

test "an odd answer from fnmatch is an error, with no report and no list" {
  Fs.files = disk_with("/a\n", "/a\n", "")
  Env.arguments = inputs + ["-o", "new"]
  Libc.fnmatch.answer_next(:ok([1, -1]))
  expect main() == 2 and Stdout.out == "" and not Fs.files.has("new")
  expect Log.lines == [
    "prune-exclusions: fnmatch returned -1, which is neither match nor no match, for the pattern on line 1 and the path /a",
  ]
}

test "the proposed list is the old one, less the lines that were dropped or set aside" {
  Fs.files =
    disk_with("# Junk\r\n/tmp/*\n/tmp/ \r\n\n*.db\n/mnt", "/tmp/\n/tmp/a\n/b.db\n", "/b.db")
  Env.arguments = inputs + ["--out", "new"]
  expect main() == 1 and Fs.files["new"] == "# Junk\r\n/tmp/ \r\n\n/mnt\n".bytes
}

test "an input is never overwritten" {
  Fs.files = disk_with("/a\n/a\n", "/a\n/b\n", "/b\n")
  Env.arguments = inputs + ["-o", inputs[each(0..3)]]
  expect main() == 2 and Stdout.out == "" and Log.lines[0].contains("is one of the inputs")
  expect Fs.files == disk_with("/a\n/a\n", "/a\n/b\n", "/b\n")
}

// What follows is a slow model of the spec and of README.md's pattern rules. It shares nothing with
// the program, not even fnmatch. Few names are used, so that patterns and paths often meet.
table Name | text: Str {
  a        | "a"
  b        | "b"
  ab       | "ab"
}

table Piece | text: Str {
  a         | "a"
  b         | "b"
  slash     | "/"
  star      | "*"
  question  | "?"
}

type DrawnPath = (Name, Name?, Name?)
type DrawnPattern = (Piece, Piece?, Piece?, Piece?)

fn path_text(drawn: DrawnPath) -> Text {
  "/{drawn.0.text}" + [drawn.1, drawn.2].filter_map(name => "/{(try name).text}").join("")
}

fn pattern_text(drawn: DrawnPattern) -> Text {
  "{drawn.0.text}" + [drawn.1, drawn.2, drawn.3].filter_map(piece => "{(try piece).text}").join("")
}

fn wildcard_match(glob: Str, text: Str) -> Bool {
  if glob.is_empty() { return text.is_empty() }
  if glob[0] == '*' and wildcard_match(glob[1..], text) { return true }
  if text.is_empty() { return false }
  if glob[0] == '*' { return wildcard_match(glob, text[1..]) }
  (glob[0] == '?' or glob[0] == text[0]) and wildcard_match(glob[1..], text[1..])
}

fn model_matches(pattern: Str, path: Str, is_folder: Bool) -> Bool {
  if pattern.ends_with("/") and not is_folder { return false }
  var glob = pattern
  while glob.size > 1 and glob.ends_with("/") { glob = glob[..glob.size - 1] }
  for start in 0..path.size {
    if (start == 0 or path[start - 1] == '/') and wildcard_match(glob, path[start..]) {
      return true
    }
  }

  false
}

data Machine { listed: List<Text>, protected: List<Text> }

fn Machine.excludes(self, pattern: Str, path: Str) -> Bool {
  for end in 0..path.size {
    if path[end] == '/' and model_matches(pattern, path[..max(end, 1)], true) { return true }
  }

  has_contents = (@listed + @protected).any(other => other.starts_with("{path}/"))
  model_matches(pattern, path, has_contents or not @listed.has(path))
}

fn Machine.is_protected(self, path: Str) -> Bool {
  @protected.any(named => path == named or path.starts_with("{named}/"))
}

fn Machine.is_dangerous(self, pattern: Str) -> Bool {
  (@listed + @protected).any(path => @is_protected(path) and @excludes(pattern, path))
}

fn Machine.skipped(self, list: [Text]) -> List<Text> {
  @listed.filter(path => list.any(pattern => @excludes(pattern, path)))
}

// Returns the lines under a title of the report, without their first indent.
fn section_lines(report: Str, title: Str) -> List<Text> {
  section = report.split_text("\n\n").first_where(each => each.starts_with(title)) else return []
  section.lines()[1..].map(line => "{line[2..]}")
}

// Returns the pattern in "line 3: PATTERN", which may have a count after it.
fn named_pattern(line: Str) -> Text {
  after = line.cut_text(": ").1 else panic("the line names a pattern")
  "{after.cut(' ').0}"
}

test "the list and the report agree with the model" (
  drawn_list: List<DrawnPattern>,
  drawn_listing: List<DrawnPath>,
  drawn_protected: (DrawnPath?, DrawnPath?),
) {
  list = drawn_list.map(drawn => pattern_text(drawn))
  machine = Machine {
    listed: Set.of(drawn_listing.map(drawn => path_text(drawn))).keys(),
    protected: [drawn_protected.0, drawn_protected.1].filter_map(drawn => path_text(try drawn)),
  }

  Fs.files = disk_with(list.join("\n"), machine.listed.join("\n"), machine.protected.join("\n"))
  Env.arguments = inputs + ["-o", "new"]
  expect main() != 2
  report = Stdout.out.utf8_lossy()
  proposed = Fs.files["new"].utf8_lossy().lines().map(line => "{line}")

  expect not proposed.any(pattern => machine.is_dangerous(pattern))
  harmless = list.filter(pattern => not machine.is_dangerous(pattern))
  still_skipped = machine.skipped(proposed)
  expect still_skipped == machine.skipped(harmless)

  changed = machine.skipped(list).filter(path => not still_skipped.has(path))
  expect section_lines(report, "Now saved").map(line => "{line.cut(' ').0}").sorted()
    == changed.sorted()

  set_aside = section_lines(report, "Set aside").filter(line => line.starts_with("line"))
  expect set_aside.map(line => named_pattern(line))
    == list.filter(pattern => machine.is_dangerous(pattern))

  unmatched = harmless.filter(pattern => machine.skipped([pattern]).is_empty())
  expect proposed.filter(pattern => unmatched.has(pattern)) == unmatched
  expect section_lines(report, "Kept for review").map(line => named_pattern(line)) == unmatched

  explanations = section_lines(report, "Dropped")
    .join("\n")
    .split_text("\nline")
    .filter(each => not each.is_empty())
  expect explanations.size == harmless.size - proposed.size
  for explanation in explanations {
    named = explanation.lines().map(line => named_pattern(line))
    expect named[1..].all(pattern => proposed.has(pattern))
    expect Set.of(machine.skipped(named[1..])).has_all(Set.of(machine.skipped(named[..1])))
  }
}
