import glue
import ./helpers { tree_of }
import ./paths
import ./tree { Tree }

fn paths_matched(pattern: Str, listing: Str) -> List<Text> {
  tree = tree_of(listing)
  found = matches(exclusions.parse(pattern), tree.nodes)
  var matched_paths = List<Text>()
  for at, node in tree.nodes {
    if found[at] == [0] { matched_paths.push(node.path.utf8_lossy()) }
  }

  matched_paths
}

test "a name matches at any depth, and only whole" {
  expect paths_matched("tmp", "/tmp\n/a/tmp/b\n/a/tmp2\n/a/xtmp") == ["/tmp", "/a/tmp"]
  expect paths_matched("a/b", "/a/b\n/x/a/b\n/xa/b") == ["/a/b", "/x/a/b"]
}

test "a leading slash ties a pattern to the top" {
  expect paths_matched("/tmp", "/tmp\n/a/tmp") == ["/tmp"]
}

test "wildcards match slashes and leading dots" {
  expect paths_matched("/a/*.o", "/a/b/c.o\n/a/.o\n/b.o") == ["/a/b/c.o", "/a/.o"]
}

test "a final slash matches only folders" {
  expect paths_matched("core/", "/a/core\n/b/core/x\n/c/core/") == ["/b/core", "/c/core"]
}

test "a backslash escapes, and a bracket that isn't closed is a plain character" {
  expect paths_matched(`a\*`, "/a*\n/ab") == ["/a*"]
  expect paths_matched("a[", "/a[\n/a") == ["/a["]
}

test "a pattern is found once, though both its globs match" {
  expect paths_matched("?*b", "/a/ab") == ["/a/ab"]
}

test "a name is matched by its characters, even in a folder whose name isn't UTF-8" {
  tree = Tree.new(paths.parse(concat(["/a/", [0xff], "/é/café"]), :newline), [])
  found = matches(exclusions.parse("caf?\n*caf[é]\n?/caf?\n/?/caf?\n/caf?\n?caf?"), tree.nodes)
  expect found.last() == [0, 1, 2]
}

test "answers from several calls stay with their paths" {
  list = List.filled_by(500, n => "/{n}").join("\n")
  found = matches(exclusions.parse(list), tree_of("{list}\n/500").nodes)
  expect Libc.fnmatch.calls.size == 2
  expect found.size == 502 and found[0] == [] and found[501] == []
  for n in 0..500 { expect found[n + 1] == [n] }
}

test "an answer besides match or no match is an error, even for a path that wouldn't count" {
  code: i32 = each(-1, -2, 2)
  Libc.fnmatch.answer_next(:ok([1, 1, 0, code]))
  expect paths_matched("/a\n/b/", "/a") fails MatchError.odd_answer(OddAnswer {
    code,
    pattern: 1,
    path: "/a",
  })
}

test "so is an answer that's missing" {
  Libc.fnmatch.answer_next(each(:ok([1]), :failed(glue.LibraryError { message: "no" }), :malformed))
  expect paths_matched("/a", "/a") fails MatchError
}

// Returns what a line matches when it follows one that's made of this letter. If fnmatch read past
// the end of the line, it would find the letter there, and then the end of some brackets.
fn matches_after(letter: Str, line: Pattern, tree: Tree) -> List<Bool> {
  before = Pattern(concat(["*", letter.repeat(60), "]*"]))
  matches([before, line], tree.nodes).map(found => found.has(1))
}

const bracket_pieces: List<Text> = [
  "",
  "[",
  "]",
  "!",
  "-",
  `\`,
  `a-\`,
  "a-",
  "[:digit:]",
  "[:z:]",
  "[=é=]",
  "[.a.]",
]

test "what an accepted line matches doesn't depend on the line before it" {
  tree = tree_of("/д/\n/aд/\n/zд/\n/[д/\n/]д/\n/дд/")
  start = bracket_pieces[each(0..bracket_pieces.size)]
  for second in bracket_pieces {
    for third in bracket_pieces {
      for end in ["", "-", "]-", "]a-", "-/", "- ", `-\`, "-["] {
        text = "*[{start}{second}{third}{end}"
        lines = exclusions.parse(text) catch _ { continue }
        expect (text, matches_after("д", lines[0], tree))
          == (text, matches_after("ж", lines[0], tree))
      }
    }
  }
}
