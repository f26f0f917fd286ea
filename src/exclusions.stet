// Reads the exclusion list, and says what each line asks of fnmatch. README.md has the rules.
import ./brackets
import ./paths

// A line of the list. Blank lines and comments are patterns too, which normally match nothing.
// GNU tar has no comments, so a line such as #*# has to be checked like any other.
pub type Pattern { pub readonly line: List<u8> }
  claim not @line.has('\n')

// Where a line is in its list, counting from 0. In every module, a `pattern` is a Pattern, and
// these positions are called lines.
pub type LineIndex = Size

pub fn Pattern.new(take line: List<u8>) -> Pattern {
  require not line.has('\n')

  Pattern { line }
}

// A file's lines, without their line breaks. The last line needn't have one.
pub spec fn lines_of(list: [u8]) -> [[u8]] {
  if list.size == 0 { return [] }
  (if list.last() == '\n' { list[..list.size - 1] } else { list }).parts('\n')
}

// Whether a file is these patterns, in this order, and nothing else.
pub spec fn is_list_of(list: [u8], patterns: [Pattern]) -> Bool {
  lines_of(list) == patterns.map(pattern => pattern.line)
}

// What tar trims from the end of a line. `trim_end` would leave a vertical tab.
pub const blanks = ascii_set(" \t\r\x0b\x0c")

const blanks_and_slashes = ascii_set(" \t\r\x0b\x0c/")

pub table Problem | message: Str {
  zero_byte       | "a pattern can't have a zero byte"
  cut_off_range   | "its range is cut off, as it ends with - inside a [ that's never closed"
}

pub data InvalidLine { number: Int, problem: Problem }

pub fn parse(list: [u8]) -> List<Pattern> {
  claim if succeeds { is_list_of(list, result) }

  var patterns = List<Pattern>()
  if list.is_empty() { return patterns }

  spec lines = lines_of(list)
  for line in (list.strip_suffix("\n") else list).split('\n') {
    invariant patterns.map(pattern => pattern.line) + _rest.remaining() == lines

    if problem_with(line) is some(problem) {
      fail InvalidLine { number: patterns.size + 1, problem }
    }

    patterns.push(Pattern { line })
  }

  patterns
}

fn problem_with(line: [u8]) -> Problem? {
  if line.has(0) { return :zero_byte }
  if brackets.is_cut_off(line.trim_end_chars(blanks_and_slashes)) { return :cut_off_range }
  none
}

// Returns a list with just these lines, each as it was written.
pub fn render(patterns: [Pattern]) -> List<u8> {
  claim is_list_of(result, patterns)

  var list = List<u8>()
  for pattern in patterns {
    proof one_more_line(list, pattern.line)
    list.extend(pattern.line)
    list.push('\n')
  }

  list
}

proof fn one_more_line(list: [u8], line: [u8]) {
  require list.size == 0 or list.last() == '\n', not line.has('\n')
  claim lines_of(list + line + ['\n']) == lines_of(list) + [line]

  if list.size > 0 { parts_join(list[..list.size - 1], '\n', line) }
}

// All that tar reads of the line. What the pattern means comes from this alone.
pub fn Pattern.trimmed(self) -> [u8] { @line.trim_end_chars(blanks) }

pub fn Pattern.text(self) -> [u8] {
  @trimmed().strip_prefix(paths.byte_order_mark) else @trimmed()
}

pub fn Pattern.is_blank_or_comment(self) -> Bool { @text().is_empty() or @text().starts_with("#") }

pub fn Pattern.is_for_folders(self) -> Bool { @text().ends_with("/") }

// Why a line has no effect in tar.
pub table Flaw    | reason: Str {
  byte_order_mark | "it starts with a byte-order mark"
  dot_slash       | "it starts with ./"
  final_slash     | "it ends with a slash"
}

pub fn Pattern.flaw(self) -> Flaw? {
  if @trimmed().starts_with(paths.byte_order_mark) { return :byte_order_mark }
  if starts_with_dot_slash(@text()) { return :dot_slash }
  if @is_for_folders() and not is_just_the_top(@text()) { return :final_slash }
  none
}

fn starts_with_dot_slash(text: [u8]) -> Bool { text == "." or text.starts_with("./") }

// The one path that ends with a slash is /, which a slash after nothing but stars matches. tar
// takes an escaped slash as a slash.
fn is_just_the_top(text: [u8]) -> Bool {
  rest = text.trim_start_chars("*")
  rest == "/" or rest == `\/`
}

// The pattern matches a path if fnmatch, with no flags, says that one of these does. A line with a
// flaw is read as it would be once it's mended.
pub fn Pattern.globs(self) -> List<List<u8>> {
  if @flaw() is not some(:byte_order_mark) { return globs_for(@text()) }

  // To tar the mark is part of the pattern, which could then catch a name that has one too.
  globs_for(@text()) + globs_for(@trimmed())
}

fn globs_for(text: [u8]) -> List<List<u8>> {
  if text.is_empty() { return [] }

  // Paths have lost their leading dot and their final slash, so the pattern does too.
  var glob = if starts_with_dot_slash(text) { text[1..] } else { text }
  while glob.ends_with("/") { glob = glob[..glob.size - 1] }
  if glob.is_empty() or is_just_the_top(text) { return [['/']] }

  // fnmatch matches nothing with a lone backslash at the end. tar takes it as a plain character,
  // unless the pattern has a wildcard.
  whole = if is_plain_with_final_backslash(glob) { concat([glob, `\`]) } else { copy glob }

  // The second glob matches the part of a path after any slash, which a leading star does already.
  if glob[0] is '/' | '*' { [whole] } else { [whole, concat(["*/", whole])] }
}

fn is_plain_with_final_backslash(glob: [u8]) -> Bool {
  var is_escaping = false
  for byte in glob {
    if not is_escaping and byte is '*' | '?' | '[' { return false }
    is_escaping = not is_escaping and byte == '\\'
  }

  is_escaping
}
