// Asks fnmatch which patterns match which paths.
import tasks
import ./exclusions { Pattern }
import ./libc { Libc }
import ./tree { Node }

// A call into C carries about this many questions, and this many calls run at once.
const answers_per_call = 250_000
const max_calls = 8

pub type MatchError = odd_answer(OddAnswer) | wrong_count | library_failed(Text) | interrupted

pub data OddAnswer { code: i32, pattern: Size, path: List<u8> }

// One of a pattern's globs.
data Question { glob: List<u8>, pattern: Size, is_for_folders: Bool }

// Returns, for each node, the positions of the patterns that match its own path.
pub fn matches(patterns: [Pattern], nodes: [Node]) -> List<List<Size>> {
  var questions = List<Question>()
  for at, pattern in patterns {
    for glob in pattern.globs() {
      questions.push(Question { glob, pattern: at, is_for_folders: pattern.is_for_folders() })
    }
  }

  batches = nodes.chunks(max(1, answers_per_call / max(1, questions.size))).list()
  var all = List<List<Size>>()
  for found in take tasks.map(batches, max_tasks: max_calls, batch => ask(questions, batch)) {
    all.append(found)
  }

  all
}

fn ask(questions: [Question], nodes: [Node]) -> List<List<Size>> {
  claim if succeeds {
    last Libc.fnmatch returned :ok(codes) and every code in codes { code == 0 or code == 1 }
  }

  globs = questions.map(question => question.glob)
  codes = match Libc.fnmatch(globs, nodes.map(node => node.path)) {
    :ok(answers) => answers
    :failed(e) => fail MatchError.library_failed(e.message)
    :timed_out | :canceled | :malformed => fail MatchError.interrupted
  }

  if codes.size != nodes.size * questions.size { fail MatchError.wrong_count }
  if codes.find_where(code => code != libc.match_code and code != libc.no_match_code) is some(at) {
    (question, node) = (questions[at % questions.size], nodes[at / questions.size])
    fail MatchError.odd_answer(OddAnswer {
      code: codes[at],
      pattern: question.pattern,
      path: node.path,
    })
  }

  var found = List<List<Size>>()
  for at, node in nodes {
    found.push(matched(questions, codes[at * questions.size..][..questions.size], node.is_folder))
  }

  found
}

fn matched(questions: [Question], codes: [i32], is_folder: Bool) -> List<Size> {
  var patterns = List<Size>()
  for at, question in questions {
    if codes[at] == libc.match_code and (is_folder or not question.is_for_folders) {
      patterns.push_unique(question.pattern)
    }
  }

  patterns
}
