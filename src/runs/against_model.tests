// Runs on drawn inputs, compared with the slow model in model.tests.
import random
import system
import ../main { run_program }
import ../model { DrawnLine, DrawnPath, Ending, Line, Machine, Margin, Outcome }

// Returns the lines under a title of the report, without their first indent.
fn section_lines(report: Str, title: Str) -> List<Text> {
  section = report.split_text("\n\n").first_where(each => each.starts_with(title)) else return []
  section.lines()[1..].map(line => "{line[2..]}")
}

// Returns the line of the list that's named as in "line 3: PATTERN".
fn named_line(list: [Line], text: Str) -> Line {
  number = text.cut(':').0.cut_last(' ').1?.to_int() else panic("the text names a line")
  list[number - 1]
}

// Returns the lines of the list that a file was made from.
fn lines_in(file: [u8], list: [Line]) -> List<Line> {
  file.split_inclusive('\n').map(written => {
    copy list.first_where(line => model.list_file([line]) == written) else panic("it's a new line")
  })
}

// Runs the program on drawn inputs, and expects just what the model gives.
fn compare_with_model(
  list: [Line],
  listing: [DrawnPath],
  ending: Ending,
  protected: [DrawnPath],
  narrows: Bool,
  keep: [Line] = [],
) -> Outcome {
  var options: List<Text> = ["-o", "new"]
  if ending is :zero { options.push("-0") }
  if narrows { options.push("--narrow") }
  for line in keep {
    text = concat([line.start.text, line.pattern, line.margin.text])
    options += ["--keep", system.decode_file_name(text)]
  }

  run = run_program(
    model.list_file(list),
    model.file_of(listing, ending),
    model.file_of(protected, :newline),
    options,
  )

  proposed = run.proposed else panic("the list was written")
  outcome = Outcome { exit_code: run.exit_code, report: run.report, proposed }
  expect outcome == Machine.new(listing, ending, protected).outcome(list, narrows, keep)
  outcome
}

test "a plain run agrees with the model, and with the spec" (
  drawn_list: List<DrawnLine>,
  listing: List<DrawnPath>,
  ending: Ending,
  drawn_protected: (DrawnPath?, DrawnPath?),
) {
  list = drawn_list.map(drawn => drawn.line())
  protected = [drawn_protected.0, drawn_protected.1].filter_map(path => path)
  outcome = compare_with_model(list, listing, ending, protected, narrows: false)
  machine = Machine.new(listing, ending, protected)
  report = outcome.report

  // The rest is what the spec asks of any answer, however the patterns were chosen.
  proposed = lines_in(outcome.proposed, list)

  expect not proposed.any(line => machine.is_dangerous(line))
  harmless = list.filter(line => not machine.is_dangerous(line))
  still_skipped = machine.skipped(proposed)
  expect still_skipped == machine.skipped(harmless)

  changed = machine.skipped(list).filter(path => not still_skipped.has(path))
  expect section_lines(report, "Now saved").map(line => "{line.cut(' ').0}").sorted()
    == changed.map(path => model.shown_path(path)).sorted()

  set_aside = section_lines(report, "Set aside").filter(line => line.starts_with("line"))
  expect set_aside.map(text => named_line(list, text))
    == list.filter(line => machine.is_dangerous(line))

  unmatched = harmless.filter(line => machine.skipped([line]).is_empty())
  expect proposed.filter(line => unmatched.has(line)) == unmatched
  for_review = section_lines(report, "Kept for review").filter(line => line.starts_with("line"))
  expect for_review.map(text => named_line(list, text))
    == unmatched.filter(line => not line.is_comment())

  explanations = section_lines(report, "Dropped")
    .join("\n")
    .split_text("\nline")
    .filter(each => not each.is_empty())
  expect explanations.size == harmless.size - proposed.size
  for explanation in explanations {
    named = explanation.lines().map(text => named_line(list, text))
    expect named[1..].all(line => proposed.has(line))
    expect Set.of(machine.skipped(named[1..])).has_all(Set.of(machine.skipped(named[..1])))
  }
}

test "a run with --narrow agrees with the model" (
  drawn_list: List<DrawnLine>,
  listing: List<DrawnPath>,
  ending: Ending,
  drawn_protected: (DrawnPath?, DrawnPath?),
) {
  protected = [drawn_protected.0, drawn_protected.1].filter_map(path => path)
  _ = compare_with_model(
    drawn_list.map(drawn => drawn.line()),
    listing,
    ending,
    protected,
    narrows: true,
  )
}

// Drawn lines and paths are too much alike for this, so these come from a seed.
test "a run agrees with the model where dangerous lines compete for the same branches" (seed: u64) {
  var rng = random.new(seed)
  list = List.filled_by(8, _ => model.broad_line(edit rng))
  listing = List.filled_by(16, _ => model.random_path(edit rng))
  _ = compare_with_model(list, listing, :zero, listing[..4], narrows: true)
}

test "a run agrees with the model when lines of any kind are pinned" (
  drawn_list: List<(DrawnLine, Bool)>,
  listing: List<DrawnPath>,
  ending: Ending,
  protected: DrawnPath,
  narrows: Bool,
) {
  list = drawn_list.map(((drawn, _)) => drawn.line())
  named = drawn_list.filter(((_, is_named)) => is_named).map(((drawn, _)) => drawn.line())
  keep = named.filter(line => not line.pattern.is_empty())
  _ = compare_with_model(list, listing, ending, [protected], narrows, keep)
}

test "a run agrees with the model where pinned lines overlap others, and are named in any order" (
  seed: u64,
  narrows: Bool,
) {
  var rng = random.new(seed)
  list = List.filled_by(12, _ => model.broad_line(edit rng))
  listing = List.filled_by(16, _ => model.random_path(edit rng))
  keep = List.filled_by(1 + rng.below(5), _ => list[rng.below(list.size)])
  _ = compare_with_model(list, listing, :zero, listing[..1], narrows, keep)
}

test "a run agrees with the model where a few lines have many copies, with any blanks or mark" (
  seed: u64,
  narrows: Bool,
) {
  var rng = random.new(seed)
  few = List.filled_by(4, _ => model.broad_line(edit rng))
  list = List.filled_by(12, _ => Line {
    start: if rng.below(6) == 0 { :byte_order_mark } else { :plain },
    pattern: few[rng.below(few.size)].pattern,
    margin: Margin.all[rng.below(Margin.all.size)],
  })

  listing = List.filled_by(16, _ => model.random_path(edit rng))
  keep = List.filled_by(rng.below(4), _ => list[rng.below(list.size)])
  _ = compare_with_model(list, listing, :zero, listing[..1], narrows, keep)
}
