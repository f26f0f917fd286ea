// A slow model of the spec and of README.md's pattern rules, and the inputs that are drawn for it.
// It shares no code with the program, and does its own matching.
import random
import ./libc { Libc }

// Few names are used, so that patterns and paths often meet.
pub table Name | bytes: [u8] {
  a            | "a"
  b            | "b"
  ab           | "ab"
  accented     | "é"
  hashed       | "#a"
  not_utf8     | [0xff]
  past_unicode | [0xf5, 0xa1, 0xb0, 0xa1]
  two_lines    | "a\nb"
  here         | "."
}

pub table Spelling | start: Str | between: Str {
  absolute         | "/"        | "/"
  relative         | ""         | "/"
  dotted           | "./"       | "/./"
  doubled          | "//"       | "//"
}

// What ends each path of the listing.
pub table Ending | bytes: [u8] {
  newline        | "\n"
  windows        | "\r\n"
  zero           | "\0"
}

pub data DrawnPath { names: (Name, Name?, Name?), spelling: Spelling, has_final_slash: Bool }

pub fn random_path(edit rng: random.Rng) -> DrawnPath {
  names = List.filled_by(1 + rng.below(3), _ => Name.all[rng.below(Name.all.size)])
  DrawnPath {
    names: (names[0], names.get(1), names.get(2)),
    spelling: :absolute,
    has_final_slash: false,
  }
}

// Only a zero byte can end a path that has a line break.
fn DrawnPath.name_list(self, ending: Ending) -> List<Name> {
  [some(@names.0), @names.1, @names.2]
    .filter_map(name => name)
    .map(name => if name is :two_lines and ending is not :zero { Name.a } else { name })
}

pub fn file_of(paths: [DrawnPath], ending: Ending) -> List<u8> {
  paths.flat_map(path => concat([
    path.spelling.start,
    path.name_list(ending).map(name => copy name.bytes).join(path.spelling.between),
    if path.has_final_slash { "/" } else { "" },
    ending.bytes,
  ]))
}

pub table Piece | bytes: [u8] {
  a             | "a"
  b             | "b"
  slash         | "/"
  star          | "*"
  question      | "?"
  accented      | "é"
  not_utf8      | [0xff]
  hash          | "#"
  dot           | "."
  dot_slash     | "./"
}

pub table Margin | text: Str {
  bare           | ""
  blanks         | " \t"
  windows        | "\r"
}

pub table Start   | text: Str {
  plain           | ""
  byte_order_mark | "\u{feff}"
}

pub data DrawnLine { start: Start, pieces: (Piece?, Piece?, Piece?, Piece?), margin: Margin }

pub data Line { start: Start, pattern: List<u8>, margin: Margin }

pub fn DrawnLine.line(self) -> Line {
  pieces = [@pieces.0, @pieces.1, @pieces.2, @pieces.3].filter_map(piece => piece)
  Line { start: @start, pattern: pieces.flat_map(piece => copy piece.bytes), margin: @margin }
}

// Returns a line that's likely to match, and so to be set aside.
pub fn broad_line(edit rng: random.Rng) -> Line {
  shapes = ["N", "*N", "N*", "*N*", "/*/N", "N/*", "?/N", "/*N*/?", "*N*/*"]
  name = Name.all[rng.below(Name.all.size)].bytes.replace("\n", "?")
  pattern = shapes[rng.below(shapes.size)].bytes.replace("N", name)
  Line { start: :plain, pattern, margin: :bare }
}

pub fn Line.is_comment(self) -> Bool { @pattern.first() is none | some('#') }

// Why tar does nothing with the line, if that's so.
fn Line.reason(self) -> Text? {
  if @start is :byte_order_mark { return "it starts with a byte-order mark" }
  if @pattern == ".".bytes or @pattern.starts_with("./") { return "it starts with ./" }
  if @pattern.strip_suffix("/") is some(before) and before.any(byte => byte != '*') {
    return "it ends with a slash"
  }

  none
}

pub fn list_file(lines: [Line]) -> List<u8> {
  lines.flat_map(line => concat([line.start.text, line.pattern, line.margin.text, "\n"]))
}

fn wildcard_match(glob: [Char], text: [Char]) -> Bool {
  if glob.is_empty() { return text.is_empty() }
  if glob[0] == '*' and wildcard_match(glob[1..], text) { return true }
  if text.is_empty() { return false }
  if glob[0] == '*' { return wildcard_match(glob, text[1..]) }
  (glob[0] == '?' or glob[0] == text[0]) and wildcard_match(glob[1..], text[1..])
}

// A path is its names, so the top has none.
pub type Place = List<Name>

fn spelled(path: [Name]) -> List<u8> { concat(["/", path.map(name => copy name.bytes).join("/")]) }

// The folders above a path, from the top down, and then the path.
fn way_to(path: [Name]) -> List<Place> { List.filled_by(path.size + 1, n => copy path[..n]) }

// How the report writes a name or a pattern.
fn shown(bytes: [u8]) -> Text {
  bytes
    .replace(Name.past_unicode.bytes, `\xf5\xa1\xb0\xa1`)
    .replace([0xff], `\xff`)
    .replace("\n", `\x0a`)
    .utf8_lossy()
}

pub fn shown_path(path: [Name]) -> Text { shown(spelled(path)) }

pub data Machine {
  listed: List<Place>,
  protected: List<Place>,
  slashed: List<Place>,      // the top, and the paths that were written with a final slash
  always_tries_bytes: Bool,  // whether this version of glibc lets ?? match é
}

fn places(paths: [DrawnPath], ending: Ending) -> List<Place> {
  Set.of(paths.map(path => path.name_list(ending).filter(name => name is not :here))).keys()
}

pub fn Machine.new(listing: [DrawnPath], ending: Ending, protected: [DrawnPath]) -> Machine {
  Machine {
    listed: places(listing, ending),
    protected: places(protected, :newline),
    slashed: [Place()]
      + places(listing.filter(path => path.has_final_slash), ending)
      + places(protected.filter(path => path.has_final_slash), :newline),
    always_tries_bytes: Libc.fnmatch([copy "??".bytes], [copy "é".bytes]) == :ok([0]),
  }
}

fn Machine.is_folder(self, path: [Name]) -> Bool {
  @slashed.has(path)
    or not @listed.has(path)
    or (@listed + @protected).any(other => other != path and other.starts_with(path))
}

// To glibc, the name that's past Unicode is one character, so a real one stands in for it.
fn characters(bytes: [u8]) -> List<Char>? {
  bytes.replace(Name.past_unicode.bytes, "😀").utf8()?.char_list()
}

fn Machine.glob_matches(self, glob: [u8], text: [u8]) -> Bool {
  by_bytes = wildcard_match(glob.map(byte => Char(byte)), text.map(byte => Char(byte)))
  (some(glob_chars), some(chars)) = (characters(glob), characters(text)) else return by_bytes
  wildcard_match(glob_chars, chars) or (by_bytes and @always_tries_bytes)
}

fn Machine.matches(self, line: Line, path: [Name]) -> Bool {
  (pattern, text) = (line.pattern, spelled(path))
  if pattern == ".".bytes { return path.is_empty() }
  if pattern.ends_with("/") and not @is_folder(path) { return false }

  var glob = if pattern.starts_with("./") { pattern[1..] } else { pattern[..] }
  while glob.size > 1 and glob.ends_with("/") { glob = glob[..glob.size - 1] }
  for start in 0..text.size {
    if (start == 0 or text[start - 1] == '/') and @glob_matches(glob, text[start..]) { return true }
  }

  false
}

// Whether the line excludes the path, or would once it's mended.
fn Machine.catches(self, line: Line, path: [Name]) -> Bool {
  way_to(path).any(above => @matches(line, above))
}

fn Machine.excludes(self, line: Line, path: [Name]) -> Bool {
  line.reason() is none and @catches(line, path)
}

fn Machine.is_protected(self, path: [Name]) -> Bool {
  @protected.any(named => path.starts_with(named))
}

pub fn Machine.is_dangerous(self, line: Line) -> Bool {
  (@listed + @protected).any(path => @is_protected(path) and @catches(line, path))
}

pub fn Machine.skipped(self, list: [Line]) -> List<Place> {
  @listed.filter(path => list.any(line => @excludes(line, path)))
}

// Chooses among some lines, by their positions, as NOTES.md says.
fn Machine.cover(
  self,
  list: [Line],
  choices: [Size],
  paths: [Place],
  pinned: [Size] = [],
) -> List<Size> {
  var picked = copy pinned
  loop {
    left = @left_over(list, picked, paths)
    best = choices.min_by(at => (@left_over(list, [at], left).size, at)) else break
    if @left_over(list, [best], left) == left { break }
    picked.push(best)
  }

  picked.sort()
  for at in picked.reversed() {
    others = picked.filter(other => other != at)
    if not pinned.has(at) and @left_over(list, others, paths).is_empty() { picked = others }
  }

  picked
}

fn Machine.left_over(self, list: [Line], picked: [Size], paths: [Place]) -> List<Place> {
  paths.filter(path => not picked.any(at => @excludes(list[at], path)))
}

// Every path that's named, and the folders above it, in the order that they first come up.
fn Machine.known(self) -> List<Place> {
  Set.of((@listed + @protected).flat_map(path => way_to(path))).keys()
}

fn Machine.is_clear(self, path: [Name]) -> Bool {
  not @is_protected(path) and not @protected.any(named => named.starts_with(path))
}

fn Machine.branches(self) -> List<Place> {
  @known().filter(path => {
    not path.is_empty() and @is_clear(path) and not @is_clear(path[..path.size - 1])
  })
}

// The new lines that a set-aside one offers for a branch. No drawn name needs an escape.
fn Machine.offers(self, line: Line, branch: [Name]) -> List<List<u8>> {
  if line.reason() is not none or branch.has(:two_lines) { return [] }
  if @excludes(line, branch) { return [spelled(branch)] }

  is_tied = line.pattern.starts_with("/") or line.pattern.starts_with("*")
  text = concat([if is_tied { "" } else { "*/" }, line.pattern])
  folder = concat([spelled(branch), "/"])
  var offered = List<List<u8>>()
  for at, byte in text {
    if not @glob_matches(text[..at + 1], folder) { continue }
    if byte == '/' { offered.push(concat([folder, text[at + 1..]])) }
    if byte == '*' { offered.push(concat([folder, text[at..]])) }
  }

  offered.sorted_by(offer => offer.size)
}

data NewLine { origin: Size, line: Line }

// Picks from the offers for all the branches at once, and tries each on the whole listing.
fn Machine.picks(self, list: [Line], dangerous: [Size], still_skipped: [Place]) -> List<NewLine> {
  var offered = List<NewLine>()
  for origin in dangerous {
    for pattern in @branches().flat_map(branch => @offers(list[origin], branch)) {
      line = Line { start: :plain, pattern, margin: :bare }
      if @skipped([line]).all(path => @excludes(list[origin], path)) {
        offered.push(NewLine { origin, line })
      }
    }
  }

  lines = offered.map(offer => offer.line)
  wanted = @skipped(lines).filter(path => not still_skipped.has(path))
  @cover(lines, positions(lines), wanted).map(at => offered[at])
}

fn replacing(picks: [NewLine], origin: Size) -> List<Line> {
  picks.filter(pick => pick.origin == origin).map(pick => pick.line)
}

fn Machine.pick_lines(self, lines: [Line]) -> Text {
  lines
    .map(line => {
      "    replaced by {shown(line.pattern)}  ({@skipped([line]).size.with_noun("path")})\n"
    })
    .join("")
}

fn Machine.catch_lines(self, line: Line) -> Text {
  caught = @known().filter(path => @is_protected(path) and @catches(line, path))
  tops = caught.filter(path => not caught.any(above => above != path and path.starts_with(above)))
  lines = tops.first_items(10).map(path => {
    way = way_to(path)
    first = way.first_where(above => @matches(line, above)) else panic("the line excludes it")
    through = if first == path { "" } else { "  (through the folder {shown_path(first)})" }
    "    catches {shown_path(path)}{through}\n"
  })

  lines.join("") + if tops.size > 10 { "    and {tops.size - 10} more\n" } else { "" }
}

fn Machine.saved_line(self, list: [Line], path: [Name]) -> Text {
  numbers = positions(list).filter(at => @excludes(list[at], path)).map(at => "{at + 1}")
  mark = if @is_protected(path) { "protected, " } else { "" }
  noun = if numbers.size == 1 { "line" } else { "lines" }
  "  {shown_path(path)}  ({mark}was excluded by {noun} {numbers.join(", ")})\n"
}

fn positions(list: [Line]) -> List<Size> { List.filled_by(list.size, at => Size(at)) }

fn label(list: [Line], at: Size) -> Text { "line {at + 1}: {shown(list[at].pattern)}" }

fn Machine.heading(self, list: [Line], at: Size, mark: Str = "") -> Text {
  "  {label(list, at)}  ({@skipped([list[at]]).size.with_noun("path")}{mark})\n" + note(list[at])
}

fn note(line: Line) -> Text {
  if line.reason() is some(reason) { "    has no effect in tar: {reason}\n" } else { "" }
}

fn section(title: Str, lines: [Text]) -> Text {
  if lines.is_empty() { "" } else { "\n{title}:\n{lines.join("")}" }
}

pub data Outcome { exit_code: u8, report: Text, proposed: List<u8> }

// All that a run should give.
pub fn Machine.outcome(self, list: [Line], narrows: Bool, keep: [Line]) -> Outcome {
  pinned = keep.filter_map(
    named => list.find_where(line => line.start == named.start and line.pattern == named.pattern)
  )
  dangerous = positions(list).filter(at => @is_dangerous(list[at]))
  harmless = positions(list).filter(at => not dangerous.has(at))
  unmatched = harmless.filter(at => @skipped([list[at]]).is_empty())
  still_skipped = @skipped(harmless.map(at => list[at]))
  kept = @cover(
    list,
    harmless,
    still_skipped,
    harmless.filter(at => pinned.has(at) and not unmatched.has(at)),
  )
  dropped = harmless.filter(at => not kept.has(at) and not unmatched.has(at))
  for_review = unmatched.filter(at => not list[at].is_comment())
  skipped = @skipped(list)
  picks = if narrows { @picks(list, dangerous, still_skipped) } else { List<NewLine>() }
  proposed = positions(list).flat_map(at => {
    if kept.has(at) or unmatched.has(at) { copy list[at..at + 1] } else { replacing(picks, at) }
  })

  now_skipped = @skipped(proposed)
  saved = @known().filter(path => skipped.has(path) != now_skipped.has(path))
  missing = @known().filter(path => {
    @protected.has(path) and not @listed.any(listed => listed.starts_with(path))
  })

  hollow = @listed.filter(path => {
    @protected.has(path)
      and @slashed.has(path)
      and not @listed.any(other => other != path and other.starts_with(path))
  })

  staying = kept.size + for_review.size
  total = staying + dangerous.size + dropped.size
  report = "The proposed list has {staying} of {total.with_noun("pattern")}: "
    + "{dangerous.size} set aside, {dropped.size} dropped.\n"
    + "It changes the fate of {saved.size} of {@listed.size.with_noun("listed path")}.\n"
    + (if picks.is_empty() { "" } else { "It also has {picks.size.with_noun("new line")}.\n" })
    + (if @protected.is_empty() {
      "Nothing is protected, so no pattern was checked for danger.\n"
    } else {
      ""
    })
    + section("Set aside, because they catch protected paths", dangerous.map(at => {
      @heading(list, at) + @catch_lines(list[at]) + @pick_lines(replacing(picks, at))
    }))
    + section(
      "Protected, but not in the listing (check the spelling)",
      missing.map(path => "  {shown_path(path)}\n"),
    )
    + section(
      "Protected, but listed with nothing inside (check the listing)",
      hollow.map(path => "  {shown_path(path)}\n"),
    )
    + section("Dropped, because kept patterns exclude the same paths", dropped.map(at => {
      others = @cover(list, kept, @skipped([list[at]]))
      @heading(list, at) + others.map(other => "    covered by {label(list, other)}\n").join("")
    }))
    + section(
      "Kept",
      kept.map(at => @heading(list, at, if pinned.has(at) { ", pinned" } else { "" })),
    )
    + section(
      "Kept for review, because they match nothing today",
      for_review.map(at => "  {label(list, at)}\n" + note(list[at])),
    )
    + section(
      "Now saved, because only dangerous patterns excluded them",
      saved.map(path => @saved_line(list, path)),
    )

  is_checked = not @protected.is_empty() and missing.is_empty() and hollow.is_empty()
  Outcome {
    exit_code: if is_checked and dangerous.is_empty() { 0 } else { 1 },
    report,
    proposed: list_file(proposed),
  }
}
