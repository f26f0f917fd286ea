// These tests run the real main and the real fnmatch, on a disk in memory.
import random
import system { FakeDisk, FakeEnv, FakeLog, FakeStdout }
import ./model { DrawnLine, DrawnPath, Ending, Line, Machine, Margin, Outcome }

with Env = FakeEnv.new(),
  Fs, Disk, FileInfo, FileControl = FakeDisk.new(),
  Log = FakeLog.new(),
  Stdout, Console = FakeStdout.new()

pub const inputs: List<Text> = ["list", "listing", "protected"]

pub data Run {
  exit_code: u8,
  report: Text,
  errors: List<Text>,
  proposed: List<u8>?,  // the file named "new", if there's one after the run
}

// Runs the program on three inputs with these contents.
pub fn run_program(list: [u8], listing: [u8], protected: [u8], options: [Text] = []) -> Run {
  var disk = disk_of(list, listing, protected)
  run_on(edit disk, inputs + options)
}

pub fn disk_of(list: [u8], listing: [u8], protected: [u8]) -> FakeDisk {
  var disk = FakeDisk.new()
  disk.files = disk_with(list, listing, protected)
  disk
}

pub fn run_on(edit disk: FakeDisk, arguments: [Text], is_output_lost: Bool = false) -> Run {
  with Env = FakeEnv.new(),
      Fs, Disk, FileInfo, FileControl = edit disk,
      Log = FakeLog.new(),
      Stdout, Console = FakeStdout.new() {
    Env.arguments = arguments
    Stdout.lost = is_output_lost
    exit_code = main()
    Run {
      exit_code,
      report: Stdout.out.utf8_lossy(),
      errors: Log.lines,
      proposed: Fs.files.get("new"),
    }
  }
}

fn disk_with(list: [u8], listing: [u8], protected: [u8]) -> Map<Text, List<u8>> {
  Map.of_pairs([("list", copy list), ("listing", copy listing), ("protected", copy protected)])
}

// Returns the lines under a title of the report, without their first indent.
fn section_lines(report: Str, title: Str) -> List<Text> {
  section = report.split_text("\n\n").first_where(each => each.starts_with(title)) else return []
  section.lines()[1..].map(line => "{line[2..]}")
}

// Returns the line of the list that's named as in "line 3: PATTERN".
fn named_line(list: [Line], text: Str) -> Line {
  number = text.cut(':').0.cut_last(' ').1?.to_int() else panic("the text names a line")
  list[number - 1]
}

// Returns the lines of the list that a file was made from.
fn lines_in(file: [u8], list: [Line]) -> List<Line> {
  file.split_inclusive('\n').map(written => {
    copy list.first_where(line => model.list_file([line]) == written) else panic("it's a new line")
  })
}

// Runs the program on drawn inputs, and expects just what the model gives.
fn compare_with_model(
  list: [Line],
  listing: [DrawnPath],
  ending: Ending,
  protected: [DrawnPath],
  narrows: Bool,
  keep: [Line] = [],
) {
  Fs.files = disk_with(
    model.list_file(list),
    model.file_of(listing, ending),
    model.file_of(protected, :newline),
  )

  Env.arguments = inputs + ["-o", "new"]
  if ending is :zero { Env.arguments.push("-0") }
  if narrows { Env.arguments.push("--narrow") }
  for line in keep {
    text = concat([line.start.text, line.pattern, line.margin.text])
    Env.arguments += ["--keep", system.decode_file_name(text)]
  }

  exit_code = main()
  expect Outcome { exit_code, report: Stdout.out.utf8_lossy(), proposed: Fs.files["new"] }
    == Machine.new(listing, ending, protected).outcome(list, narrows, keep)
}

test "the list and the report agree with the model" (
  drawn_list: List<DrawnLine>,
  listing: List<DrawnPath>,
  ending: Ending,
  drawn_protected: (DrawnPath?, DrawnPath?),
) {
  list = drawn_list.map(drawn => drawn.line())
  protected = [drawn_protected.0, drawn_protected.1].filter_map(path => path)
  compare_with_model(list, listing, ending, protected, narrows: false)
  machine = Machine.new(listing, ending, protected)
  report = Stdout.out.utf8_lossy()

  // The rest is what the spec asks of any answer, however the patterns were chosen.
  proposed = lines_in(Fs.files["new"], list)

  expect not proposed.any(line => machine.is_dangerous(line))
  harmless = list.filter(line => not machine.is_dangerous(line))
  still_skipped = machine.skipped(proposed)
  expect still_skipped == machine.skipped(harmless)

  changed = machine.skipped(list).filter(path => not still_skipped.has(path))
  expect section_lines(report, "Now saved").map(line => "{line.cut(' ').0}").sorted()
    == changed.map(path => model.shown_path(path)).sorted()

  set_aside = section_lines(report, "Set aside").filter(line => line.starts_with("line"))
  expect set_aside.map(text => named_line(list, text))
    == list.filter(line => machine.is_dangerous(line))

  unmatched = harmless.filter(line => machine.skipped([line]).is_empty())
  expect proposed.filter(line => unmatched.has(line)) == unmatched
  for_review = section_lines(report, "Kept for review").filter(line => line.starts_with("line"))
  expect for_review.map(text => named_line(list, text))
    == unmatched.filter(line => not line.is_comment())

  explanations = section_lines(report, "Dropped")
    .join("\n")
    .split_text("\nline")
    .filter(each => not each.is_empty())
  expect explanations.size == harmless.size - proposed.size
  for explanation in explanations {
    named = explanation.lines().map(text => named_line(list, text))
    expect named[1..].all(line => proposed.has(line))
    expect Set.of(machine.skipped(named[1..])).has_all(Set.of(machine.skipped(named[..1])))
  }
}

test "so they do with --narrow" (
  drawn_list: List<DrawnLine>,
  listing: List<DrawnPath>,
  ending: Ending,
  drawn_protected: (DrawnPath?, DrawnPath?),
) {
  protected = [drawn_protected.0, drawn_protected.1].filter_map(path => path)
  compare_with_model(
    drawn_list.map(drawn => drawn.line()),
    listing,
    ending,
    protected,
    narrows: true,
  )
}

// Drawn lines and paths are too much alike for this, so these come from a seed.
test "and where several dangerous lines compete for the same branches" (seed: u64) {
  var rng = random.new(seed)
  list = List.filled_by(8, _ => model.broad_line(edit rng))
  listing = List.filled_by(16, _ => model.random_path(edit rng))
  compare_with_model(list, listing, :zero, listing[..4], narrows: true)
}

test "they agree with the model when lines of any kind are pinned" (
  drawn_list: List<(DrawnLine, Bool)>,
  listing: List<DrawnPath>,
  ending: Ending,
  protected: DrawnPath,
  narrows: Bool,
) {
  list = drawn_list.map(((drawn, _)) => drawn.line())
  named = drawn_list.filter(((_, is_named)) => is_named).map(((drawn, _)) => drawn.line())
  keep = named.filter(line => not line.pattern.is_empty())
  compare_with_model(list, listing, ending, [protected], narrows, keep)
}

test "and where pinned lines overlap others, and are named in any order" (
  seed: u64,
  narrows: Bool,
) {
  var rng = random.new(seed)
  list = List.filled_by(12, _ => model.broad_line(edit rng))
  listing = List.filled_by(16, _ => model.random_path(edit rng))
  keep = List.filled_by(1 + rng.below(5), _ => list[rng.below(list.size)])
  compare_with_model(list, listing, :zero, listing[..1], narrows, keep)
}

test "and where a few lines have many copies, with any blanks or mark" (seed: u64, narrows: Bool) {
  var rng = random.new(seed)
  few = List.filled_by(4, _ => model.broad_line(edit rng))
  list = List.filled_by(12, _ => Line {
    start: if rng.below(6) == 0 { :byte_order_mark } else { :plain },
    pattern: few[rng.below(few.size)].pattern,
    margin: Margin.all[rng.below(Margin.all.size)],
  })

  listing = List.filled_by(16, _ => model.random_path(edit rng))
  keep = List.filled_by(rng.below(4), _ => list[rng.below(list.size)])
  compare_with_model(list, listing, :zero, listing[..1], narrows, keep)
}
