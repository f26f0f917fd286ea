// These tests run the real main and the real fnmatch, on a disk in memory.
import random
import system { FakeDisk, FakeEnv, FakeLog, FakeStdout }
import ./model { DrawnLine, DrawnPath, Ending, Line, Machine, Margin, Outcome }

with Env = FakeEnv.new(),
  Fs, Disk, FileInfo, FileControl = FakeDisk.new(),
  Log = FakeLog.new(),
  Stdout, Console = FakeStdout.new()

pub const inputs: List<Text> = ["list", "listing", "protected"]

pub data Run {
  exit_code: u8,
  report: Text,
  errors: List<Text>,
  proposed: List<u8>?,  // the file named "new", if there's one after the run
}

// Runs the program on three inputs with these contents.
pub fn run_program(list: [u8], listing: [u8], protected: [u8], options: [Text] = []) -> Run {
  var disk = disk_of(list, listing, protected)
  run_on(edit disk, inputs + options)
}

pub fn disk_of(list: [u8], listing: [u8], protected: [u8]) -> FakeDisk {
  var disk = FakeDisk.new()
  disk.files = disk_with(list, listing, protected)
  disk
}

pub fn run_on(edit disk: FakeDisk, arguments: [Text], is_output_lost: Bool = false) -> Run {
  with Env = FakeEnv.new(),
      Fs, Disk, FileInfo, FileControl = edit disk,
      Log = FakeLog.new(),
      Stdout, Console = FakeStdout.new() {
    Env.arguments = arguments
    Stdout.lost = is_output_lost
    exit_code = main()
    Run {
      exit_code,
      report: Stdout.out.utf8_lossy(),
      errors: Log.lines,
      proposed: Fs.files.get("new"),
    }
  }
}

fn disk_with(list: [u8], listing: [u8], protected: [u8]) -> Map<Text, List<u8>> {
  Map.of_pairs([("list", copy list), ("listing", copy listing), ("protected", copy protected)])
}

test "with --keep, a line stays though another covers it, and the pin only lasts for that run" {
  Fs.files = disk_with(
    "*.pyc\n__pycache__\n*.deb\n/var/cache\n",
    "/srv/a/__pycache__/\n/srv/a/__pycache__/m.pyc\n/srv/a/__pycache__/n.pyc\n"
      + "/srv/a/m.py\n/var/cache/x.deb\n/var/cache/y.db\n/etc/passwd\n",
    "/etc/passwd\n",
  )

  Env.arguments = inputs + ["--keep", "*.pyc", "-o", "new"]
  expect main() == 0
  expect Stdout.out.utf8_lossy() == """
    The proposed list has 3 of 4 patterns: 0 set aside, 1 dropped.
    It changes the fate of 0 of 7 listed paths.

    Dropped, because kept patterns exclude the same paths:
      line 3: *.deb  (1 path)
        covered by line 4: /var/cache

    Kept:
      line 1: *.pyc  (2 paths, pinned)
      line 2: __pycache__  (3 paths)
      line 4: /var/cache  (2 paths)

    """

  expect Fs.files["new"] == "*.pyc\n__pycache__\n/var/cache\n".bytes

  Stdout.out.clear()
  Env.arguments = ["new", "listing", "protected"]
  expect main() == 0
  expect Stdout.out.utf8_lossy() == """
    The proposed list has 2 of 3 patterns: 0 set aside, 1 dropped.
    It changes the fate of 0 of 7 listed paths.

    Dropped, because kept patterns exclude the same paths:
      line 1: *.pyc  (2 paths)
        covered by line 2: __pycache__

    Kept:
      line 2: __pycache__  (3 paths)
      line 3: /var/cache  (2 paths)

    """
}

test "a line that pinned ones cover together is dropped" {
  Fs.files = disk_with(
    "/srv/a/*.o\n/srv/*/*.o\n*.o\n/srv/b/*.o\n",
    "/srv/a/1.o\n/srv/a/2.o\n/srv/b/3.o\n/etc/passwd\n",
    "/etc/passwd\n",
  )

  Env.arguments = inputs + ["--keep", "/srv/b/*.o", "--keep", "/srv/a/*.o"]
  expect main() == 0
  expect Stdout.out.utf8_lossy() == """
    The proposed list has 2 of 4 patterns: 0 set aside, 2 dropped.
    It changes the fate of 0 of 4 listed paths.

    Dropped, because kept patterns exclude the same paths:
      line 2: /srv/*/*.o  (3 paths)
        covered by line 1: /srv/a/*.o
        covered by line 4: /srv/b/*.o
      line 3: *.o  (3 paths)
        covered by line 1: /srv/a/*.o
        covered by line 4: /srv/b/*.o

    Kept:
      line 1: /srv/a/*.o  (2 paths, pinned)
      line 4: /srv/b/*.o  (1 path, pinned)

    """
}

test "only the first copy of a line is pinned, however often it's named" {
  Fs.files = disk_with(
    "*.log  \n/var/log\n*.log\n/var/log/a.log\n",
    "/var/log/a.log\n/var/log/b.log\n/var/log/wtmp\n/etc/passwd\n",
    "/etc/passwd\n",
  )

  Env.arguments = inputs + ["--keep", "*.log", "--keep", "/var/log ", "--keep", "*.log"]
  expect main() == 0
  expect Stdout.out.utf8_lossy() == """
    The proposed list has 2 of 4 patterns: 0 set aside, 2 dropped.
    It changes the fate of 0 of 4 listed paths.

    Dropped, because kept patterns exclude the same paths:
      line 3: *.log  (2 paths)
        covered by line 1: *.log
      line 4: /var/log/a.log  (1 path)
        covered by line 1: *.log

    Kept:
      line 1: *.log  (2 paths, pinned)
      line 2: /var/log  (3 paths, pinned)

    """
}

test "pinned lines aren't preferred as cover, or marked when they're kept for review" {
  Fs.files = disk_with(
    "/var/log\n*.log\n/var/log/a.log\n# old disks\n/mnt/old\ncache/\n",
    "/var/log/a.log\n/var/log/b.log\n/var/log/wtmp\n/srv/cache/x\n/etc/passwd\n",
    "/etc/passwd\n",
  )

  Env.arguments =
    inputs + ["--keep", "*.log", "--keep", "/mnt/old", "--keep", "cache/", "--keep", "# old disks"]
  expect main() == 0
  expect Stdout.out.utf8_lossy() == """
    The proposed list has 4 of 5 patterns: 0 set aside, 1 dropped.
    It changes the fate of 0 of 5 listed paths.

    Dropped, because kept patterns exclude the same paths:
      line 3: /var/log/a.log  (1 path)
        covered by line 1: /var/log

    Kept:
      line 1: /var/log  (3 paths)
      line 2: *.log  (2 paths, pinned)

    Kept for review, because they match nothing today:
      line 5: /mnt/old
      line 6: cache/
        has no effect in tar: it ends with a slash

    """
}

test "a line can be pinned with --narrow and -0" {
  Fs.files = disk_with(
    "*.deb\n/var/cache\n*.db\n",
    "/var/cache/a.deb\0/var/cache/b.db\0/home/ann/books.db\0/srv/x.db\0",
    "/home/ann\n",
  )

  Env.arguments = inputs + ["--keep", "*.deb", "--narrow", "-0"]
  expect main() == 1
  expect Stdout.out.utf8_lossy() == """
    The proposed list has 2 of 3 patterns: 1 set aside, 0 dropped.
    It changes the fate of 1 of 4 listed paths.
    It also has 1 new line.

    Set aside, because they catch protected paths:
      line 3: *.db  (3 paths)
        catches /home/ann/books.db
        replaced by /srv/*.db  (1 path)

    Kept:
      line 1: *.deb  (1 path, pinned)
      line 2: /var/cache  (2 paths)

    Now saved, because only dangerous patterns excluded them:
      /home/ann/books.db  (protected, was excluded by line 3)

    """
}

test "a --keep that's blank or names no line is an error, with no report and no list" {
  (text, message) = each(
    ("pycache", "--keep 'pycache': no line of list has that text"),
    ("a\\*\nb", `--keep 'a\*\x0ab': no line of list has that text`),
    (" ", "--keep ' ': the pattern can't be blank"),
    ("", "--keep '': the pattern can't be blank"),
  )

  Fs.files =
    disk_with("*.pyc\n\n__pycache__\n", "/srv/a/__pycache__/m.pyc\n/etc/passwd\n", "/etc/passwd\n")
  Env.arguments = inputs + ["--keep", "*.pyc", "--keep", text, "-o", "new"]
  expect main() == 2 and Stdout.out == "" and not Fs.files.has("new")
  expect Log.lines == ["prune-exclusions: {message}"]
}

test "a line that looks like an option can be pinned, and is saved as it was written" {
  text = each("-o", "--", "--help", "-*")
  Fs.files = disk_with("/a\n{text} \r\n", "/a/{text}\n/a/x\n/b\n", "/b\n")
  Env.arguments = inputs + ["--keep", text, "-o", "new"]
  expect main() == 0 and Fs.files["new"] == Fs.files["list"]
}

test "pinning a dangerous line changes nothing, so the protected file is still saved" {
  (options, list): (List<Text>, Str) = each(([], ""), (["--narrow"], "/srv/*.db\n"))
  Fs.files = disk_with("*.db\n", "/home/ann/books.db\n/srv/x.db\n", "/home/ann\n")
  Env.arguments = inputs + options
  expect main() == 1
  unpinned = Stdout.out.utf8_lossy()

  Stdout.out.clear()
  Env.arguments = inputs + options + ["--keep", "*.db", "-o", "new"]
  expect main() == 1 and Stdout.out.utf8_lossy() == unpinned and Fs.files["new"] == list.bytes
}

test "each copy of a line is shown under its own number, with the lines that cover it" {
  Fs.files = disk_with(
    ".cache\n/home/u0/.cache\n.cache \n/home/u1/.cache\n.cache\n/home/u0/.cache\n",
    "/home/u0/.cache/0\n/home/u1/.cache/1\n/home/u0/.cache/2\n/etc/passwd\n",
    "/etc/passwd\n",
  )

  Env.arguments = inputs + ["--keep", "/home/u0/.cache", "--keep", "/home/u1/.cache"]
  expect main() == 0
  expect Stdout.out.utf8_lossy() == """
    The proposed list has 2 of 6 patterns: 0 set aside, 4 dropped.
    It changes the fate of 0 of 4 listed paths.

    Dropped, because kept patterns exclude the same paths:
      line 1: .cache  (3 paths)
        covered by line 2: /home/u0/.cache
        covered by line 4: /home/u1/.cache
      line 3: .cache  (3 paths)
        covered by line 2: /home/u0/.cache
        covered by line 4: /home/u1/.cache
      line 5: .cache  (3 paths)
        covered by line 2: /home/u0/.cache
        covered by line 4: /home/u1/.cache
      line 6: /home/u0/.cache  (2 paths)
        covered by line 2: /home/u0/.cache

    Kept:
      line 2: /home/u0/.cache  (2 paths, pinned)
      line 4: /home/u1/.cache  (1 path, pinned)

    """
}

test "each copy of a dangerous line is set aside and named, and the first is narrowed" {
  Fs.files = disk_with(
    "*.db\n*.tmp\n*.db\n\u{feff}*.tmp\n*.tmp\n/mnt/old\n/mnt/old\n",
    "/home/ann/books.db\n/srv/x.db\n/var/cache/1.tmp\n/var/cache/2.tmp\n",
    "/home/ann\n",
  )

  Env.arguments = inputs + ["--narrow"]
  expect main() == 1
  expect Stdout.out.utf8_lossy() == """
    The proposed list has 4 of 7 patterns: 2 set aside, 1 dropped.
    It changes the fate of 1 of 4 listed paths.
    It also has 1 new line.

    Set aside, because they catch protected paths:
      line 1: *.db  (2 paths)
        catches /home/ann/books.db
        replaced by /srv/*.db  (1 path)
      line 3: *.db  (2 paths)
        catches /home/ann/books.db

    Dropped, because kept patterns exclude the same paths:
      line 5: *.tmp  (2 paths)
        covered by line 2: *.tmp

    Kept:
      line 2: *.tmp  (2 paths)

    Kept for review, because they match nothing today:
      line 4: *.tmp
        has no effect in tar: it starts with a byte-order mark
      line 6: /mnt/old
      line 7: /mnt/old

    Now saved, because only dangerous patterns excluded them:
      /home/ann/books.db  (protected, was excluded by lines 1, 3)

    """
}

// Returns the lines under a title of the report, without their first indent.
fn section_lines(report: Str, title: Str) -> List<Text> {
  section = report.split_text("\n\n").first_where(each => each.starts_with(title)) else return []
  section.lines()[1..].map(line => "{line[2..]}")
}

// Returns the line of the list that's named as in "line 3: PATTERN".
fn named_line(list: [Line], text: Str) -> Line {
  number = text.cut(':').0.cut_last(' ').1?.to_int() else panic("the text names a line")
  list[number - 1]
}

// Returns the lines of the list that a file was made from.
fn lines_in(file: [u8], list: [Line]) -> List<Line> {
  file.split_inclusive('\n').map(written => {
    copy list.first_where(line => model.list_file([line]) == written) else panic("it's a new line")
  })
}

// Runs the program on drawn inputs, and expects just what the model gives.
fn compare_with_model(
  list: [Line],
  listing: [DrawnPath],
  ending: Ending,
  protected: [DrawnPath],
  narrows: Bool,
  keep: [Line] = [],
) {
  Fs.files = disk_with(
    model.list_file(list),
    model.file_of(listing, ending),
    model.file_of(protected, :newline),
  )

  Env.arguments = inputs + ["-o", "new"]
  if ending is :zero { Env.arguments.push("-0") }
  if narrows { Env.arguments.push("--narrow") }
  for line in keep {
    text = concat([line.start.text, line.pattern, line.margin.text])
    Env.arguments += ["--keep", system.decode_file_name(text)]
  }

  exit_code = main()
  expect Outcome { exit_code, report: Stdout.out.utf8_lossy(), proposed: Fs.files["new"] }
    == Machine.new(listing, ending, protected).outcome(list, narrows, keep)
}

test "the list and the report agree with the model" (
  drawn_list: List<DrawnLine>,
  listing: List<DrawnPath>,
  ending: Ending,
  drawn_protected: (DrawnPath?, DrawnPath?),
) {
  list = drawn_list.map(drawn => drawn.line())
  protected = [drawn_protected.0, drawn_protected.1].filter_map(path => path)
  compare_with_model(list, listing, ending, protected, narrows: false)
  machine = Machine.new(listing, ending, protected)
  report = Stdout.out.utf8_lossy()

  // The rest is what the spec asks of any answer, however the patterns were chosen.
  proposed = lines_in(Fs.files["new"], list)

  expect not proposed.any(line => machine.is_dangerous(line))
  harmless = list.filter(line => not machine.is_dangerous(line))
  still_skipped = machine.skipped(proposed)
  expect still_skipped == machine.skipped(harmless)

  changed = machine.skipped(list).filter(path => not still_skipped.has(path))
  expect section_lines(report, "Now saved").map(line => "{line.cut(' ').0}").sorted()
    == changed.map(path => model.shown_path(path)).sorted()

  set_aside = section_lines(report, "Set aside").filter(line => line.starts_with("line"))
  expect set_aside.map(text => named_line(list, text))
    == list.filter(line => machine.is_dangerous(line))

  unmatched = harmless.filter(line => machine.skipped([line]).is_empty())
  expect proposed.filter(line => unmatched.has(line)) == unmatched
  for_review = section_lines(report, "Kept for review").filter(line => line.starts_with("line"))
  expect for_review.map(text => named_line(list, text))
    == unmatched.filter(line => not line.is_comment())

  explanations = section_lines(report, "Dropped")
    .join("\n")
    .split_text("\nline")
    .filter(each => not each.is_empty())
  expect explanations.size == harmless.size - proposed.size
  for explanation in explanations {
    named = explanation.lines().map(text => named_line(list, text))
    expect named[1..].all(line => proposed.has(line))
    expect Set.of(machine.skipped(named[1..])).has_all(Set.of(machine.skipped(named[..1])))
  }
}

test "so they do with --narrow" (
  drawn_list: List<DrawnLine>,
  listing: List<DrawnPath>,
  ending: Ending,
  drawn_protected: (DrawnPath?, DrawnPath?),
) {
  protected = [drawn_protected.0, drawn_protected.1].filter_map(path => path)
  compare_with_model(
    drawn_list.map(drawn => drawn.line()),
    listing,
    ending,
    protected,
    narrows: true,
  )
}

// Drawn lines and paths are too much alike for this, so these come from a seed.
test "and where several dangerous lines compete for the same branches" (seed: u64) {
  var rng = random.new(seed)
  list = List.filled_by(8, _ => model.broad_line(edit rng))
  listing = List.filled_by(16, _ => model.random_path(edit rng))
  compare_with_model(list, listing, :zero, listing[..4], narrows: true)
}

test "they agree with the model when lines of any kind are pinned" (
  drawn_list: List<(DrawnLine, Bool)>,
  listing: List<DrawnPath>,
  ending: Ending,
  protected: DrawnPath,
  narrows: Bool,
) {
  list = drawn_list.map(((drawn, _)) => drawn.line())
  named = drawn_list.filter(((_, is_named)) => is_named).map(((drawn, _)) => drawn.line())
  keep = named.filter(line => not line.pattern.is_empty())
  compare_with_model(list, listing, ending, [protected], narrows, keep)
}

test "and where pinned lines overlap others, and are named in any order" (
  seed: u64,
  narrows: Bool,
) {
  var rng = random.new(seed)
  list = List.filled_by(12, _ => model.broad_line(edit rng))
  listing = List.filled_by(16, _ => model.random_path(edit rng))
  keep = List.filled_by(1 + rng.below(5), _ => list[rng.below(list.size)])
  compare_with_model(list, listing, :zero, listing[..1], narrows, keep)
}

test "and where a few lines have many copies, with any blanks or mark" (seed: u64, narrows: Bool) {
  var rng = random.new(seed)
  few = List.filled_by(4, _ => model.broad_line(edit rng))
  list = List.filled_by(12, _ => Line {
    start: if rng.below(6) == 0 { :byte_order_mark } else { :plain },
    pattern: few[rng.below(few.size)].pattern,
    margin: Margin.all[rng.below(Margin.all.size)],
  })

  listing = List.filled_by(16, _ => model.random_path(edit rng))
  keep = List.filled_by(rng.below(4), _ => list[rng.below(list.size)])
  compare_with_model(list, listing, :zero, listing[..1], narrows, keep)
}
