// Writes the report that the operator reads.
import ./completeness { hollow_folders, missing_paths, protects_nothing }
import ./exclusions { LineIndex, Pattern }
import ./plan { Plan, Verdict }
import ./tree { Tree }

// How many catches are shown under a dangerous pattern. The list of changed files is never cut.
const max_catches = 10

// "Now saved" names every copy of a line beside each path, which can come to gigabytes. So the
// report is made in pieces, each with this many of those paths at most.
const paths_per_piece = 1000

const nothing_protected = "Nothing is protected, so no pattern was checked for danger.\n"

pub data Report { patterns: read List<Pattern>, tree: read Tree, plan: read Plan }

pub fn Report.piece_count(self) -> Size { 1 + @plan.now_saved.size.ceil_div(paths_per_piece) }

pub fn Report.piece(self, at: Size) -> Text {
  require at < @piece_count()

  if at == 0 { return @first_piece() }
  text =
    @now_saved_lines(@plan.now_saved[(at - 1) * paths_per_piece..].first_items(paths_per_piece))
  if at > 1 { return text }
  section("Now saved, because only dangerous patterns excluded them", text)
}

// Returns all that comes before "Now saved".
fn Report.first_piece(self) -> Text {
  counts = @plan.reach.excluded_counts(@tree.listed())
  catches = @plan.reach.answer_for_lines(@plan.dangerous_lines(), line => @catches(line))
  var set_aside = "", dropped = "", kept = "", unmatched = ""
  for line, verdict in @plan.verdicts {
    mark = if verdict is :kept and @plan.pinned.has(line) { ", pinned" } else { "" }
    heading = "  {@label(line)}  ({counts[line].with_noun("path")}{mark})\n{@flaw_line(line)}"
    match verdict {
      :dangerous => set_aside += heading + catches[line] + @pick_lines(line)
      :dropped(others) =>
        dropped += heading + others.map(other => "    covered by {@label(other)}\n").join("")
      :kept => kept += heading
      :unmatched => if not @is_comment(line) { unmatched += "  {@label(line)}\n{@flaw_line(line)}" }
    }
  }

  missing = @path_lines(missing_paths(@tree))
  hollow = @path_lines(hollow_folders(@tree))
  @summary()
    + (if protects_nothing(@tree) { nothing_protected } else { "" })
    + section("Set aside, because they catch protected paths", set_aside)
    + section("Protected, but not in the listing (check the spelling)", missing)
    + section("Protected, but listed with nothing inside (check the listing)", hollow)
    + section("Dropped, because kept patterns exclude the same paths", dropped)
    + section("Kept", kept)
    + section("Kept for review, because they match nothing today", unmatched)
}

// Whether something precious was at risk, or may still be.
pub fn Report.needs_attention(self) -> Bool {
  claim result == (@plan.verdicts.has(:dangerous) or not completeness.is_complete(@tree))

  @plan.verdicts.has(:dangerous)
    or protects_nothing(@tree)
    or not missing_paths(@tree).is_empty()
    or not hollow_folders(@tree).is_empty()
}

fn section(title: Str, text: Str) -> Text {
  if text.is_empty() { "" } else { "\n{title}:\n{text}" }
}

fn Report.label(self, line: LineIndex) -> Text {
  "line {line + 1}: {printable(@patterns[line].text())}"
}

fn Report.flaw_line(self, line: LineIndex) -> Text {
  flaw = @patterns[line].flaw() else return ""
  "    has no effect in tar: {flaw.reason}\n"
}

// A line that starts with # and matches something is reported like any other pattern.
fn Report.is_comment(self, line: LineIndex) -> Bool {
  @plan.verdicts[line] is :unmatched and @patterns[line].is_blank_or_comment()
}

fn Report.summary(self) -> Text {
  var verdicts = List<Verdict>()
  for line, verdict in @plan.verdicts {
    if not @is_comment(line) { verdicts.push(verdict) }
  }

  staying = verdicts.count(verdict => verdict.stays())
  dangerous = verdicts.count(verdict => verdict is :dangerous)
  dropped = verdicts.count(verdict => verdict is :dropped(_))
  listed = @tree.nodes.count(node => node.presence is :listed)
  "The proposed list has {staying.with_commas()} of {verdicts.size.with_noun("pattern")}: "
    + "{dangerous.with_commas()} set aside, {dropped.with_commas()} dropped.\n"
    + "It changes the fate of {@plan.now_saved.size.with_commas()} of {listed.with_noun("listed path")}.\n"
    + if @plan.picks.is_empty() {
      ""
    } else {
      "It also has {@plan.picks.size.with_noun("new line")}.\n"
    }
}

fn Report.is_caught(self, at: Size, line: LineIndex) -> Bool {
  @plan.protection[at] and @plan.reach.is_caught_by(at, line)
}

// Names the protected paths that a pattern catches. A folder stands for all that's in it.
fn Report.catches(self, line: LineIndex) -> Text {
  var text = "", count = 0
  for at, node in @tree.nodes {
    if not @is_caught(at, line) { continue }
    if node.parent is some(parent) and @is_caught(parent, line) { continue }
    count += 1
    if count > max_catches { continue }

    var top = at
    while @tree.nodes[top].parent is some(above) and @plan.reach.is_caught_by(above, line) {
      top = above
    }

    through = if top == at {
      ""
    } else {
      "  (through the folder {printable(@tree.nodes[top].path)})"
    }

    text += "    catches {printable(node.path)}{through}\n"
  }

  if count > max_catches {
    text += "    and {(count - max_catches).with_commas()} more\n"
  }

  text
}

fn Report.pick_lines(self, line: LineIndex) -> Text {
  var text = ""
  for pick in @plan.picks_for(line) {
    count = pick.excluded.size.with_noun("path")
    text += "    replaced by {printable(pick.pattern.text())}  ({count})\n"
  }

  text
}

fn Report.path_lines(self, nodes: [Size]) -> Text {
  nodes.map(at => "  {printable(@tree.nodes[at].path)}\n").join("")
}

fn Report.now_saved_lines(self, nodes: [Size]) -> Text {
  causes = @plan.reach.describe_excluders(nodes, line_numbers)
  var text = ""
  for each, at in nodes {
    mark = if @plan.protection[at] { "protected, " } else { "" }
    text += "  {printable(@tree.nodes[at].path)}  ({mark}was excluded by {causes[each].value})\n"
  }

  text
}

fn line_numbers(lines: [LineIndex]) -> Text {
  noun = if lines.size == 1 { "line" } else { "lines" }
  "{noun} {lines.map(line => "{line + 1}").join(", ")}"
}

// Writes control characters and bytes that aren't UTF-8 as \xNN, so that a file's name can't forge
// a line of the report. A backslash before an x is written that way too, so no two names look
// alike.
pub fn printable(name: [u8]) -> Text {
  claim not result.bytes.has('\n')

  var text = "", at = 0
  while at < name.size {
    if name.decode_char(at) is some((char, size))
        and not char.is_unsafe_to_print()
        and not name[at..].starts_with(`\x`) {
      text.push_char(char)
      at += size
    } else {
      text += `\x` + Int(name[at]).hex(2)
      at += 1
    }
  }

  text
}
