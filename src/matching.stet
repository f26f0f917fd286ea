// Asks fnmatch which patterns match which paths.
part proofs/matching

import tasks
import ./characters { is_text }
import ./exclusions { LineIndex, Pattern }
import ./libc { Libc }
import ./line_set { LineSet, union }
import ./tree { Node, Tree }

// A call into C carries about this many questions, and this many calls run at once.
const answers_per_call = 250_000
pub const max_calls = 8

pub type MatchError = odd_answer(OddAnswer) | wrong_count | library_failed(Text) | interrupted

pub data OddAnswer { code: i32, line: LineIndex, path: List<u8> }

// Makes an error name the line that a glob or a new line came from, which is in `origins`.
pub fn MatchError.traced_to(take self, origins: [LineIndex]) -> MatchError {
  :odd_answer(odd) = self else return self
  :odd_answer(OddAnswer { ..odd, line: origins[odd.line] })
}

// One of a pattern's globs.
data Question { glob: List<u8>, line: LineIndex, is_for_folders: Bool }

// A path, or its tail, that the globs are tried on.
data Subject { text: List<u8>, is_folder: Bool }

// fnmatch as a proof sees it: the globs and texts that match. Claims are about every Fnmatch that
// agrees with the answers, so they only hold if each question that matters was asked.
pub spec data Fnmatch { hits: List<(List<u8>, List<u8>)> }

spec fn Fnmatch.says(self, glob: [u8], text: [u8]) -> Bool {
  any hit in @hits { hit.0 == glob and hit.1 == text }
}

pub spec fn Fnmatch.agrees(self) -> Bool {
  every Libc.fnmatch(globs, texts) returned answer {
    if answer is :ok(codes) { @gives(globs, texts, codes) }
  }
}

spec fn Fnmatch.gives(self, globs: [List<u8>], texts: [List<u8>], codes: [i32]) -> Bool {
  every row, text in texts {
    every column, glob in globs {
      (codes.get(row * globs.size + column) == 0) == @says(glob, text)
    }
  }
}

// Whether every call so far answered each of its questions, with match or no match.
pub spec fn has_only_plain_answers() -> Bool {
  every Libc.fnmatch(globs, texts) returned answer {
    answer is :ok(codes)
      and codes.size == texts.size * globs.size
      and every code in codes { code == 0 or code == 1 }
  }
}

spec fn Fnmatch.matches_text(self, pattern: Pattern, text: [u8], is_folder: Bool) -> Bool {
  (is_folder or not pattern.is_for_folders()) and any glob in pattern.globs() { @says(glob, text) }
}

// Whether a pattern matches this very path.
pub spec fn Fnmatch.matches(self, pattern: Pattern, path: [u8], is_folder: Bool) -> Bool {
  opaque
  @matches_text(pattern, path, is_folder)
    or (text_tail(path) is some(tail) and @matches_text(pattern, tail, is_folder))
}

// Whether a pattern matches a node, or any folder above it.
pub spec fn Fnmatch.catches(self, pattern: Pattern, tree: Tree, at: Size) -> Bool {
  opaque
  any above in tree.lineage(at) {
    @matches(pattern, tree.nodes[above].path, tree.nodes[above].is_folder)
  }
}

// Whether `found` has, for each node, just those of the lines that catch it.
pub spec fn Fnmatch.has_catchers(
  self,
  found: [LineSet],
  patterns: [Pattern],
  lines: [LineIndex],
  tree: Tree,
) -> Bool {
  found.size == tree.nodes.size and every at in 0..tree.nodes.size {
    every line: LineIndex {
      found[at].items.has(line)
        == (lines.has(line) and line < patterns.size and @catches(patterns[line], tree, at))
    }
  }
}

// Returns, for each node, those of the lines that catch it. The list's other lines cost nothing.
pub fn catchers(patterns: [Pattern], lines: [LineIndex], tree: Tree) -> List<LineSet> {
  claim succeeds == has_only_plain_answers()
  claim if succeeds { result.size == tree.nodes.size }
  claim every fnmatch: Fnmatch {
    if succeeds and fnmatch.agrees() { fnmatch.has_catchers(result, patterns, lines, tree) }
  }

  passed_down(tree, matches(patterns, lines, tree.nodes))
}

// Returns, for each node, the lines that were found for it or for a folder above it.
fn passed_down(tree: Tree, found: [List<LineIndex>]) -> List<LineSet> {
  require found.size == tree.nodes.size
  claim result.size == tree.nodes.size
  claim every at in 0..tree.nodes.size {
    every line: LineIndex {
      result[at].items.has(line) == any above in tree.lineage(at) { found[above].has(line) }
    }
  }

  var sets = List<LineSet>()
  for at, node in tree.nodes {
    inherited = if node.parent is some(parent) { sets[parent] } else { LineSet([]) }
    sets.push(inherited.plus(found[at]))
  }

  sets
}

// Returns, for each node, those of the lines that match its own path.
fn matches(patterns: [Pattern], lines: [LineIndex], nodes: [Node]) -> List<List<LineIndex>> {
  claim succeeds == has_only_plain_answers()
  claim every fnmatch: Fnmatch {
    if succeeds and fnmatch.agrees() { fnmatch.explains(result, patterns, lines, nodes) }
  }

  questions = questions_for(patterns, lines)
  prove every fnmatch: Fnmatch {
    every line: LineIndex {
      every node: Node {
        fnmatch.finds_node(questions, line, node)
          == (lines.has(line)
            and line < patterns.size
            and fnmatch.matches(patterns[line], node.path, node.is_folder))
      }
    }
  }

  batches = nodes.chunks(max(1, answers_per_call / max(1, questions.size))).list()
  var all = List<List<LineIndex>>()
  results = tasks.map(batches, max_tasks: max_calls, batch => match_batch(questions, batch))
  prove every fnmatch: Fnmatch {
    if fnmatch.agrees() {
      every at, batch in batches { fnmatch.explains(results[at], patterns, lines, batch) }
    }
  }

  spec answered = results
  for done, found in take results {
    invariant every fnmatch: Fnmatch {
      if every at, batch in batches { fnmatch.explains(answered[at], patterns, lines, batch) } {
        fnmatch.explains(all, patterns, lines, batches[..done].flat_map(batch => batch))
      }
    }

    all.append(found)
  }

  all
}

// Returns the positions of the globs that match the whole of a text.
pub fn globs_matching(globs: [List<u8>], text: [u8]) -> List<Size> {
  claim succeeds == has_only_plain_answers()

  if globs.is_empty() { return [] }
  questions = List.filled_by(globs.size, at => {
    Question { glob: globs[at], line: at, is_for_folders: false }
  })

  ask(questions, [Subject { text, is_folder: false }])[0]
}

fn questions_for(patterns: [Pattern], lines: [LineIndex]) -> List<Question> {
  claim are_for(result, patterns, lines)

  var questions = List<Question>()
  for line in lines {
    pattern = patterns[line]
    for glob in pattern.globs() {
      questions.push(Question { glob, line, is_for_folders: pattern.is_for_folders() })
    }
  }

  questions
}

spec fn starts_text_names(path: [u8], at: Int) -> Bool {
  1 <= at < path.size and path[at - 1] == '/' and is_text(path[at..])
}

spec fn is_tail_start(path: [u8], at: Int) -> Bool {
  not is_text(path)
    and starts_text_names(path, at)
    and every earlier in 1..at { not starts_text_names(path, earlier) }
}

// fnmatch goes by bytes if any part of a path isn't text, and then caf? doesn't match café. So the
// names below the last such part are asked about again, by themselves. Returns those, if any.
fn text_tail(path: [u8]) -> [u8]? {
  claim if result is some(tail) {
    is_tail_start(path, path.size - tail.size) and tail == path[path.size - tail.size..]
  } else {
    every at in 1..path.size { not is_tail_start(path, at) }
  }

  if is_text(path) { return none }
  for at in 1..path.size {
    if path[at - 1] == '/' and is_text(path[at..]) { return path[at..] }
  }

  none
}

fn match_batch(questions: [Question], nodes: [Node]) -> List<List<LineIndex>> {
  claim succeeds == has_only_plain_answers()
  claim if succeeds { result.size == nodes.size }
  claim every fnmatch: Fnmatch {
    if succeeds and fnmatch.agrees() {
      every at, node in nodes {
        every line: LineIndex {
          result[at].has(line) == fnmatch.finds_node(questions, line, node)
        }
      }
    }
  }

  var found =
    ask(questions, nodes.map(node => Subject { text: node.path, is_folder: node.is_folder }))
  var tails = List<Subject>(), owners = List<Size>()
  for at, node in nodes {
    invariant owners.size == tails.size and every each, owner in owners {
      owner < at
        and text_tail(nodes[owner].path) == tails[each].text
        and tails[each].is_folder == nodes[owner].is_folder
    }

    invariant every done in 0..at { text_tail(nodes[done].path) is none or owners.has(done) }

    tail = text_tail(node.path) else continue
    tails.push(Subject { text: tail, is_folder: node.is_folder })
    owners.push(at)
  }

  if not tails.is_empty() { add_to_owners(edit found, owners, ask(questions, tails)) }
  found
}

fn add_to_owners(edit found: List<List<LineIndex>>, owners: [Size], more: [List<LineIndex>]) {
  require owners.size == more.size
  claim found.size == (old found).size
  claim every at in 0..found.size {
    every line: LineIndex {
      found[at].has(line)
        == ((old found)[at].has(line)
          or any each, owner in owners { owner == at and more[each].has(line) })
    }
  }

  for each, owner in owners { found[owner] = union(found[owner], more[each]) }
}

fn ask(questions: [Question], subjects: [Subject]) -> List<List<LineIndex>> {
  claim if succeeds {
    last Libc.fnmatch returned :ok(codes) and every code in codes { code == 0 or code == 1 }
  }

  claim succeeds == has_only_plain_answers()
  claim if succeeds { result.size == subjects.size }
  claim every fnmatch: Fnmatch {
    if succeeds and fnmatch.agrees() {
      every at, subject in subjects {
        every line: LineIndex {
          result[at].has(line) == fnmatch.finds(questions, line, subject.text, subject.is_folder)
        }
      }
    }
  }

  globs = questions.map(question => question.glob)
  codes = match Libc.fnmatch(globs, subjects.map(subject => subject.text)) {
    :ok(answers) => answers
    :failed(e) => fail MatchError.library_failed(e.message)
    :timed_out | :canceled | :malformed => fail MatchError.interrupted
  }

  if codes.size != subjects.size * questions.size { fail MatchError.wrong_count }
  if codes.find_where(code => code != libc.match_code and code != libc.no_match_code) is some(at) {
    (question, subject) = (questions[at % questions.size], subjects[at / questions.size])
    fail MatchError.odd_answer(OddAnswer {
      code: codes[at],
      line: question.line,
      path: subject.text,
    })
  }

  var found = List<List<LineIndex>>()
  for at, subject in subjects {
    found.push(
      matched(questions, codes[at * questions.size..][..questions.size], subject.is_folder)
    )
  }

  found
}

fn matched(questions: [Question], codes: [i32], is_folder: Bool) -> List<LineIndex> {
  require codes.size == questions.size
  claim every line: LineIndex {
    result.has(line) == any at, question in questions {
      question.line == line and (is_folder or not question.is_for_folders) and codes[at] == 0
    }
  }

  var lines = List<LineIndex>()
  for at, question in questions {
    if codes[at] == libc.match_code and (is_folder or not question.is_for_folders) {
      // A pattern's questions are side by side, so only the last one found can be the same.
      if lines.last() != question.line { lines.push(question.line) }
    }
  }

  lines
}
