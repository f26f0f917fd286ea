// These tests run the real main and the real fnmatch, on a disk in memory.
import glue
import system { FakeDisk, FakeEnv, FakeLog, FakeStdout }
import ./libc { Libc }
import ./model { DrawnLine, DrawnPath, Ending, Line, Machine, Outcome }

with Env = FakeEnv.new(),
  Fs, Disk, FileInfo, FileControl = FakeDisk.new(),
  Log = FakeLog.new(),
  Stdout, Console = FakeStdout.new()

const inputs: List<Text> = ["list", "listing", "protected"]

fn disk_with(list: [u8], listing: [u8], protected: [u8]) -> Map<Text, List<u8>> {
  Map.of_pairs([("list", copy list), ("listing", copy listing), ("protected", copy protected)])
}

test "the exit code is 0 if nothing precious is at risk" {
  Fs.files = disk_with("/tmp\n/tmp/*\n", "/tmp/a\n/b\n", "/b\n")
  Env.arguments = inputs
  expect main() == 0 and Log.lines == []
  expect Stdout.out.starts_with("The proposed list has 1 of 2 patterns: 0 set aside, 1 dropped.\n")
}

test "it's 1 if a pattern is dangerous, or a protected path isn't in the listing" {
  Fs.files = disk_with("/tmp\n", "/tmp/a\n", each("/tmp/a\n", "/typo\n"))
  Env.arguments = inputs
  expect main() == 1 and Log.lines == []
}

test "with -0, a listed name can have a line break" {
  Fs.files = disk_with("*.o\n", "/a/b\nc.o\0", "/a\n")
  Env.arguments = inputs + ["-0"]
  expect main() == 1 and Stdout.out.contains("    catches /a/b\\x0ac.o\n")
}

test "input that can't be understood is an error that names its place" {
  (file, contents, message) = each(
    ("list", "a\n\0", "list: line 2: a pattern can't have a zero byte"),
    ("protected", "../a", "protected: line 1: a path can't have \"..\" in it"),
    (
      "listing",
      "/a\0",
      "listing: line 1: a path can't have a zero byte (for a listing from find -print0, pass -0)",
    ),
  )

  Fs.files = disk_with("", "", "")
  Fs.files[file] = copy contents.bytes
  Env.arguments = inputs
  expect main() == 2 and Stdout.out == "" and Log.lines == ["prune-exclusions: {message}"]
}

test "a missing file is an error, and not an empty list" {
  file = inputs[each(0..3)]
  Fs.files = disk_with("", "", "")
  Fs.files.swap_remove(file)
  Env.arguments = inputs
  expect main() == 2 and Stdout.out == ""
  expect Log.lines == ["prune-exclusions: {file}: no such file or folder"]
}

test "an odd answer from fnmatch is an error, with no report and no list" {
  Fs.files = disk_with("/a\n", "/a\n", "")
  Env.arguments = inputs + ["-o", "new"]
  Libc.fnmatch.answer_next(:ok([1, -1]))
  expect main() == 2 and Stdout.out == "" and not Fs.files.has("new")
  expect Log.lines == [
    "prune-exclusions: fnmatch returned -1, which is neither match nor no match, for the pattern on line 1 and the path /a",
  ]
}

test "so is no answer, and the list from an earlier run is left as it was" {
  (answer, message): (Libc.fnmatch, Str) = each(
    (:ok([0]), "fnmatch didn't give one answer for each question"),
    (:failed(glue.LibraryError { message: "no locale" }), "couldn't ask fnmatch: no locale"),
    (:malformed, "the call to fnmatch was interrupted"),
  )

  Fs.files = disk_with("/a\n", "/a\n", "")
  Fs.files["new"] = "earlier\n"
  Env.arguments = inputs + ["-o", "new"]
  Libc.fnmatch.answer_next(answer)
  expect main() == 2 and Stdout.out == "" and Fs.files["new"] == "earlier\n".bytes
  expect Log.lines == ["prune-exclusions: {message}"]
}

test "the proposed list is the old one, less the lines that were dropped or set aside" {
  Fs.files = disk_with("# Junk\r\n/tmp/*\n/tmp \r\n\n*.db\n/mnt", "/tmp/\n/tmp/a\n/b.db\n", "/b.db")
  Env.arguments = inputs + ["--out", "new"]
  expect main() == 1 and Fs.files["new"] == "# Junk\r\n/tmp \r\n\n/mnt\n".bytes
}

test "an input is never overwritten" {
  Fs.files = disk_with("/a\n/a\n", "/a\n/b\n", "/b\n")
  Env.arguments = inputs + ["-o", inputs[each(0..3)]]
  expect main() == 2 and Stdout.out == "" and Log.lines[0].contains("is one of the inputs")
  expect Fs.files == disk_with("/a\n/a\n", "/a\n/b\n", "/b\n")
}

test "nor is the report's place, and the message says so even if it's an input too" {
  Fs.files = disk_with("*.o\n", "/a.o\n/b.c\n", "/b.c\n")
  Fs.files["/dev/stdout"] = []
  before = Fs.files
  Env.arguments = [each("list", "/dev/stdout"), "listing", "protected", "-o", "/dev/stdout"]
  expect main() == 2 and Stdout.out == "" and Fs.files == before
  expect Log.lines[0].contains("is where the report goes")
}

test "a full disk is an error, with no report and no part of a list" {
  Fs.files = disk_with("/a\n/b\n", "/a\n", "")
  Fs.files["new"] = "earlier\n"
  Fs.free_bytes = each(0, 3)
  before = Fs.files
  Env.arguments = inputs + ["-o", "new"]
  expect main() == 2 and Stdout.out == "" and Fs.files == before
}

test "whichever call the disk fails, the inputs are unchanged, and the list is old or right" {
  Fs.files = disk_with("/a\n/b\n", "/a\n/b\n", "/b\n")
  Fs.files["new"] = "earlier\n"
  failing = each(0..=60)
  Fs.failing_calls = [failing]
  Env.arguments = inputs + ["-o", "new"]
  exit_code = main()
  expect failing < 60 or not Fs.failing_calls.is_empty()  // Or else some calls aren't tried.
  for name, contents in disk_with("/a\n/b\n", "/a\n/b\n", "/b\n") {
    expect Fs.files[name] == contents
  }

  if exit_code == 2 {
    expect Stdout.out == "" and Log.lines.size == 1
    expect Fs.files["new"].utf8() is some("earlier\n" | "/a\n")
  } else {
    expect exit_code == 1 and Fs.files["new"] == "/a\n".bytes
  }
}

test "a report that can't be printed is an error" {
  Fs.files = disk_with("/a\n", "/a\n", "")
  Env.arguments = inputs
  Stdout.lost = true
  expect main() == 2 and Log.lines[0].starts_with("prune-exclusions: the report is incomplete")
}

test "a line that works in tar isn't dropped for one that doesn't" {
  Fs.files = disk_with(
    "*.pyc\n__pycache__/\n__pycache__\n",
    "/src/m.py\n/src/__pycache__/\n/src/__pycache__/m.pyc\n",
    "/src/m.py\n",
  )

  Env.arguments = inputs + ["-o", "new"]
  expect main() == 0 and Fs.files["new"] == "__pycache__/\n__pycache__\n".bytes
  expect Stdout.out.utf8_lossy() == """
    The proposed list has 2 of 3 patterns: 0 set aside, 1 dropped.
    It changes the fate of 0 of 3 listed paths.

    Dropped, because kept patterns exclude the same paths:
      line 1: *.pyc  (1 path)
        covered by line 3: __pycache__

    Kept:
      line 3: __pycache__  (2 paths)

    Kept for review, because they match nothing today:
      line 2: __pycache__/
        has no effect in tar: it ends with a slash

    """
}

test "a line with no effect in tar is kept for review, with the first reason that fits" {
  Fs.files = disk_with(
    "\u{feff}*.log\n# was /var/tmp/\n./var/cache/\n/var/cache\n./var/log\n/var/log/*\n/var/tmp/ \n",
    "/etc/passwd\n/var/cache/a.deb\n/var/log/x.log\n/var/tmp/t\n",
    "/etc\n",
  )

  Env.arguments = inputs
  expect main() == 0
  expect Stdout.out.utf8_lossy() == """
    The proposed list has 6 of 6 patterns: 0 set aside, 0 dropped.
    It changes the fate of 0 of 4 listed paths.

    Kept:
      line 4: /var/cache  (1 path)
      line 6: /var/log/*  (1 path)

    Kept for review, because they match nothing today:
      line 1: *.log
        has no effect in tar: it starts with a byte-order mark
      line 3: ./var/cache/
        has no effect in tar: it starts with ./
      line 5: ./var/log
        has no effect in tar: it starts with ./
      line 7: /var/tmp/
        has no effect in tar: it ends with a slash

    """
}

test "it's set aside if it would catch a protected path once mended, and that changes no fate" {
  Fs.files = disk_with(
    "mail/\n*.db\n./srv\n",
    "/home/ann/mail/1.eml\n/home/ann/mail/index.db\n/home/bob/mail/2.eml\n/srv/x.db\n",
    "/home/ann/mail\n",
  )

  Env.arguments = inputs
  expect main() == 1
  expect Stdout.out.utf8_lossy() == """
    The proposed list has 1 of 3 patterns: 2 set aside, 0 dropped.
    It changes the fate of 2 of 4 listed paths.

    Set aside, because they catch protected paths:
      line 1: mail/  (0 paths)
        has no effect in tar: it ends with a slash
        catches /home/ann/mail
      line 2: *.db  (2 paths)
        catches /home/ann/mail/index.db

    Kept for review, because they match nothing today:
      line 3: ./srv
        has no effect in tar: it starts with ./

    Now saved, because only dangerous patterns excluded them:
      /home/ann/mail/index.db  (protected, was excluded by line 2)
      /srv/x.db  (was excluded by line 2)

    """
}

test "a protected list with no path in it needs attention, and the list is still pruned" {
  Fs.files = disk_with(
    "\u{feff}# old list\n*.doc\n/docs/*.doc\n",
    "/docs/q.doc\n/docs/r.txt\n",
    each("\n", "", "\u{feff}\r\n"),
  )

  Env.arguments = inputs + ["-o", "new"]
  expect main() == 1 and Fs.files["new"] == "\u{feff}# old list\n*.doc\n".bytes
  expect Stdout.out.utf8_lossy() == """
    The proposed list has 1 of 2 patterns: 0 set aside, 1 dropped.
    It changes the fate of 0 of 2 listed paths.
    Nothing is protected, so no pattern was checked for danger.

    Dropped, because kept patterns exclude the same paths:
      line 3: /docs/*.doc  (1 path)
        covered by line 2: *.doc

    Kept:
      line 2: *.doc  (1 path)

    """
}

test "so does a protected folder that's listed with nothing inside" {
  Fs.files = disk_with("*.db\n", "/srv/x.db\n/home/\n", "/home\n")
  Env.arguments = inputs + ["-o", "new"]
  expect main() == 1 and Fs.files["new"] == "*.db\n".bytes
}

test "such folders are named once each, in the listing's order" {
  Fs.files = disk_with(
    "*.db\n",
    "/srv/\n/srv/x.db\n/mnt/photos\n/home/\n/etc/\n/etc/empty/\n/etc/passwd\n",
    "/home\n/etc\n/mnt/photos/\n/root\n/home/\n",
  )

  Env.arguments = inputs
  expect main() == 1
  expect Stdout.out.utf8_lossy() == """
    The proposed list has 1 of 1 pattern: 0 set aside, 0 dropped.
    It changes the fate of 0 of 7 listed paths.

    Protected, but not in the listing (check the spelling):
      /root

    Protected, but listed with nothing inside (check the listing):
      /mnt/photos
      /home

    Kept:
      line 1: *.db  (1 path)

    """
}

test "a protected file, or an empty folder inside a protected one, needs no attention" {
  Fs.files = disk_with("*.o\n", "/etc/\n/etc/empty/\n/vault.key\n/src/a.o\n", "/etc\n/vault.key\n")
  Env.arguments = inputs + ["-o", "/dev/null"]
  expect main() == 0
  expect Stdout.out.utf8_lossy() == """
    The proposed list has 1 of 1 pattern: 0 set aside, 0 dropped.
    It changes the fate of 0 of 4 listed paths.

    Kept:
      line 1: *.o  (1 path)

    """
}

// Returns the lines under a title of the report, without their first indent.
fn section_lines(report: Str, title: Str) -> List<Text> {
  section = report.split_text("\n\n").first_where(each => each.starts_with(title)) else return []
  section.lines()[1..].map(line => "{line[2..]}")
}

// Returns the line of the list that's named as in "line 3: PATTERN".
fn named_line(list: [Line], text: Str) -> Line {
  number = text.cut(':').0.cut_last(' ').1?.to_int() else panic("the text names a line")
  list[number - 1]
}

// Returns the lines of the list that a file was made from.
fn lines_in(file: [u8], list: [Line]) -> List<Line> {
  file.split_inclusive('\n').map(written => {
    copy list.first_where(line => model.list_file([line]) == written) else panic("it's a new line")
  })
}

test "the list and the report agree with the model" (
  drawn_list: List<DrawnLine>,
  listing: List<DrawnPath>,
  ending: Ending,
  drawn_protected: (DrawnPath?, DrawnPath?),
) {
  list = drawn_list.map(drawn => drawn.line())
  protected = [drawn_protected.0, drawn_protected.1].filter_map(path => path)
  machine = Machine.new(listing, ending, protected)
  Fs.files = disk_with(
    model.list_file(list),
    model.file_of(listing, ending),
    model.file_of(protected, :newline),
  )

  Env.arguments = inputs + ["-o", "new"]
  if ending is :zero { Env.arguments.push("-0") }
  exit_code = main()
  report = Stdout.out.utf8_lossy()
  expect Outcome { exit_code, report, proposed: Fs.files["new"] } == machine.outcome(list)

  // The rest is what the spec asks of any answer, however the patterns were chosen.
  proposed = lines_in(Fs.files["new"], list)

  expect not proposed.any(line => machine.is_dangerous(line))
  harmless = list.filter(line => not machine.is_dangerous(line))
  still_skipped = machine.skipped(proposed)
  expect still_skipped == machine.skipped(harmless)

  changed = machine.skipped(list).filter(path => not still_skipped.has(path))
  expect section_lines(report, "Now saved").map(line => "{line.cut(' ').0}").sorted()
    == changed.map(path => model.shown_path(path)).sorted()

  set_aside = section_lines(report, "Set aside").filter(line => line.starts_with("line"))
  expect set_aside.map(text => named_line(list, text))
    == list.filter(line => machine.is_dangerous(line))

  unmatched = harmless.filter(line => machine.skipped([line]).is_empty())
  expect proposed.filter(line => unmatched.has(line)) == unmatched
  for_review = section_lines(report, "Kept for review").filter(line => line.starts_with("line"))
  expect for_review.map(text => named_line(list, text))
    == unmatched.filter(line => not line.is_comment())

  explanations = section_lines(report, "Dropped")
    .join("\n")
    .split_text("\nline")
    .filter(each => not each.is_empty())
  expect explanations.size == harmless.size - proposed.size
  for explanation in explanations {
    named = explanation.lines().map(text => named_line(list, text))
    expect named[1..].all(line => proposed.has(line))
    expect Set.of(machine.skipped(named[1..])).has_all(Set.of(machine.skipped(named[..1])))
  }
}
