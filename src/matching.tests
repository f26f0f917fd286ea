import glue
import random
import ./helpers { tree_of }
import ./paths

fn match_all(patterns: [Pattern], nodes: [Node]) -> List<List<LineIndex>> {
  matches(patterns, List.filled_by(patterns.size, line => LineIndex(line)), nodes)
}

fn paths_matched(pattern: Str, listing: Str) -> List<Text> {
  tree = tree_of(listing)
  found = match_all(exclusions.parse(pattern), tree.nodes)
  var matched_paths = List<Text>()
  for at, node in tree.nodes {
    if found[at] == [0] { matched_paths.push(node.path.utf8_lossy()) }
  }

  matched_paths
}

test "a name matches at any depth, and only whole" {
  expect paths_matched("tmp", "/tmp\n/a/tmp/b\n/a/tmp2\n/a/xtmp") == ["/tmp", "/a/tmp"]
  expect paths_matched("a/b", "/a/b\n/x/a/b\n/xa/b") == ["/a/b", "/x/a/b"]
}

test "a leading slash ties a pattern to the top" {
  expect paths_matched("/tmp", "/tmp\n/a/tmp") == ["/tmp"]
}

test "wildcards match slashes and leading dots" {
  expect paths_matched("/a/*.o", "/a/b/c.o\n/a/.o\n/b.o") == ["/a/b/c.o", "/a/.o"]
}

test "a final slash matches only folders" {
  expect paths_matched("core/", "/a/core\n/b/core/x\n/c/core/") == ["/b/core", "/c/core"]
}

test "a backslash escapes, and a bracket that isn't closed is a plain character" {
  expect paths_matched(`a\*`, "/a*\n/ab") == ["/a*"]
  expect paths_matched("a[", "/a[\n/a") == ["/a["]
}

test "a pattern is found once, though both its globs match" {
  expect paths_matched("?*b", "/a/ab") == ["/a/ab"]
}

test "a name is matched by its characters, even in a folder whose name isn't UTF-8" {
  tree = Tree.new(paths.parse(concat(["/a/", [0xff], "/é/café"]), :newline), [])
  found = match_all(exclusions.parse("caf?\n*caf[é]\n?/caf?\n/?/caf?\n/caf?\n?caf?"), tree.nodes)
  expect found.last() == [0, 1, 2]
}

test "a pattern that matches a folder catches what's in it, and counts once" {
  found = passed_down(tree_of("/a/b\n/c"), [[], [1], [0, 1], []])
  expect found.map(set => copy set.items.value) == [[], [1], [0, 1], []]
}

// Asks fnmatch as tar does: about the whole path, and about what follows each of its slashes.
fn matches_in_tar(pattern: Pattern, path: [u8]) -> Bool {
  var texts: List<List<u8>> = [path]
  for at, byte in path {
    if byte == '/' { texts.push(copy path[at + 1..]) }
  }

  Libc.fnmatch([pattern.line], texts) is :ok(codes) and codes.has(0)
}

// Returns bytes that start like a character of UTF-8, with each range's ends among them.
fn nearly_utf8(edit rng: random.Rng) -> List<u8> {
  after: List<u8> = ['a', 0x80, 0x83, 0x84, 0x87, 0x88, 0x8f, 0x90, 0x9f, 0xa0, 0xbf, 0xc0]
  [u8(0xbf + rng.below(0x41))] + List.filled_by(rng.below(7), _ => after[rng.below(after.size)])
}

test "whatever bytes are in a path, it's matched as in tar" (seed: u64) {
  var rng = random.new(seed)
  patterns = exclusions.parse("?\n?/?\n[é]\n[é]/*\n*/[! -~]\n*[!é]/[é]")
  for _ in 0..20 {
    names =
      List.filled_by(3, _ => if rng.below(4) == 0 { copy "é".bytes } else { nearly_utf8(edit rng) })
    nodes = Tree.new(paths.parse(concat(["/home/", names.join("/")]), :newline), []).nodes
    for at, found in match_all(patterns, nodes) {
      for each, pattern in patterns {
        expect found.has(each) == matches_in_tar(pattern, nodes[at].path)
      }
    }
  }
}

test "answers from several calls stay with their paths" {
  list = List.filled_by(500, n => "/{n}").join("\n")
  found = match_all(exclusions.parse(list), tree_of("{list}\n/500").nodes)
  expect Libc.fnmatch.calls.size == 2
  expect found.size == 502 and found[0] == [] and found[501] == []
  for n in 0..500 { expect found[n + 1] == [n] }
}

test "an answer besides match or no match is an error, even for a path that wouldn't count" {
  code: i32 = each(-1, -2, 2)
  Libc.fnmatch.answer_next(:ok([1, 1, 0, code]))
  expect paths_matched("/a\n/b/", "/a") fails MatchError.odd_answer(OddAnswer {
    code,
    line: 1,
    path: "/a",
  })
}

test "an answer that's missing is an error" {
  Libc.fnmatch.answer_next(each(:ok([1]), :failed(glue.LibraryError { message: "no" }), :malformed))
  expect paths_matched("/a", "/a") fails MatchError
}

// Returns what a line matches when it follows one that's made of this letter. If fnmatch read past
// the end of the line, it would find the letter there, and then the end of some brackets.
fn matches_after(letter: Str, line: Pattern, tree: Tree) -> List<Bool> {
  before = Pattern(concat(["*", letter.repeat(60), "]*"]))
  match_all([before, line], tree.nodes).map(found => found.has(1))
}

const bracket_pieces: List<Text> = [
  "",
  "[",
  "]",
  "!",
  "-",
  `\`,
  `a-\`,
  "a-",
  "[:digit:]",
  "[:z:]",
  "[=é=]",
  "[.a.]",
]

test "what an accepted line matches doesn't depend on the line before it" {
  tree = tree_of("/д/\n/aд/\n/zд/\n/[д/\n/]д/\n/дд/")
  start = bracket_pieces[each(0..bracket_pieces.size)]
  for second in bracket_pieces {
    for third in bracket_pieces {
      for end in ["", "-", "]-", "]a-", "-/", "- ", `-\`, "-["] {
        text = "*[{start}{second}{third}{end}"
        lines = exclusions.parse(text) catch _ { continue }
        expect (text, matches_after("д", lines[0], tree))
          == (text, matches_after("ж", lines[0], tree))
      }
    }
  }
}
