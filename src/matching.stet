// Asks fnmatch which patterns match which paths.
import tasks
import ./exclusions { Pattern }
import ./libc { Libc }
import ./tree { Node, union }

// A call into C carries about this many questions, and this many calls run at once.
const answers_per_call = 250_000
const max_calls = 8

pub type MatchError = odd_answer(OddAnswer) | wrong_count | library_failed(Text) | interrupted

pub data OddAnswer { code: i32, pattern: Size, path: List<u8> }

// One of a pattern's globs.
data Question { glob: List<u8>, pattern: Size, is_for_folders: Bool }

// A path, or its tail, that the globs are tried on.
data Subject { text: List<u8>, is_folder: Bool }

// Returns, for each node, the positions of the patterns that match its own path.
pub fn matches(patterns: [Pattern], nodes: [Node]) -> List<List<Size>> {
  var questions = List<Question>()
  for at, pattern in patterns {
    for glob in pattern.globs() {
      questions.push(Question { glob, pattern: at, is_for_folders: pattern.is_for_folders() })
    }
  }

  batches = nodes.chunks(max(1, answers_per_call / max(1, questions.size))).list()
  var all = List<List<Size>>()
  results = tasks.map(batches, max_tasks: max_calls, batch => match_batch(questions, batch))
  for found in take results { all.append(found) }

  all
}

// fnmatch goes by bytes if any part of a path isn't UTF-8, and then caf? doesn't match café. So the
// names below the last such part are asked about again, by themselves. Returns those, if any.
fn utf8_tail(path: [u8]) -> [u8]? {
  if path.utf8() is not none { return none }
  for at in 1..path.size {
    if path[at - 1] == '/' and path[at..].utf8() is not none { return path[at..] }
  }

  none
}

fn match_batch(questions: [Question], nodes: [Node]) -> List<List<Size>> {
  var found =
    ask(questions, nodes.map(node => Subject { text: node.path, is_folder: node.is_folder }))
  var tails = List<Subject>(), owners = List<Size>()
  for at, node in nodes {
    tail = utf8_tail(node.path) else continue
    tails.push(Subject { text: tail, is_folder: node.is_folder })
    owners.push(at)
  }

  if tails.is_empty() { return found }
  for at, patterns in ask(questions, tails) {
    found[owners[at]] = union(found[owners[at]], patterns)
  }

  found
}

fn ask(questions: [Question], subjects: [Subject]) -> List<List<Size>> {
  claim if succeeds {
    last Libc.fnmatch returned :ok(codes) and every code in codes { code == 0 or code == 1 }
  }

  globs = questions.map(question => question.glob)
  codes = match Libc.fnmatch(globs, subjects.map(subject => subject.text)) {
    :ok(answers) => answers
    :failed(e) => fail MatchError.library_failed(e.message)
    :timed_out | :canceled | :malformed => fail MatchError.interrupted
  }

  if codes.size != subjects.size * questions.size { fail MatchError.wrong_count }
  if codes.find_where(code => code != libc.match_code and code != libc.no_match_code) is some(at) {
    (question, subject) = (questions[at % questions.size], subjects[at / questions.size])
    fail MatchError.odd_answer(OddAnswer {
      code: codes[at],
      pattern: question.pattern,
      path: subject.text,
    })
  }

  var found = List<List<Size>>()
  for at, subject in subjects {
    found.push(
      matched(questions, codes[at * questions.size..][..questions.size], subject.is_folder)
    )
  }

  found
}

fn matched(questions: [Question], codes: [i32], is_folder: Bool) -> List<Size> {
  var patterns = List<Size>()
  for at, question in questions {
    if codes[at] == libc.match_code and (is_folder or not question.is_for_folders) {
      patterns.push_unique(question.pattern)
    }
  }

  patterns
}
