import ./helpers
import ./libc { Libc }
import ./matching { MatchError, OddAnswer }
import ./paths
import ./proposal { Proposal }
import ./report { printable }

// Returns each pick as its old line's number and its text, and then the paths that are now saved.
fn narrowed(list: Str, listing: [u8], protected: Str) -> (List<Text>, List<Text>) {
  patterns = exclusions.parse(list)
  var made =
    Proposal.new(patterns, paths.parse(listing, :newline), paths.parse(protected, :newline))
  narrow(edit made.plan, patterns, made.tree)
  (
    made.plan.picks.map(pick => "{pick.origin + 1} {printable(pick.pattern.line)}"),
    made.plan.now_saved.map(at => printable(made.tree.nodes[at].path)),
  )
}

test "a line is narrowed to each branch that needs it" {
  expect narrowed("*.o", "/a/key.o\n/b/c/x.o\n/d/y\n/z.o", "/a")
    == (["1 /b/*.o", "1 /z.o"], ["/a/key.o"])
}

test "what a kept line excludes needs no pick" {
  expect narrowed("*.o\n/b", "/a/key.o\n/b/x.o", "/a") == ([], ["/a/key.o"])
}

test "a tie goes to the earlier line, and then to the shorter offer" {
  expect narrowed("x\n/*/x", "/a/x\n/b/x", "/a").0 == ["1 /b/x"]
  expect narrowed("*.o\n*/x.*", "/a/x.o\n/b/x.o", "/a").0 == ["1 /b/*.o"]
  expect narrowed("x\n/?", "/a/x\n/b/x", "/a").0 == ["1 /b/x"]
  expect narrowed("**.o", "/a/x.o\n/b/x.o", "/a").0 == ["1 /b/*.o"]
}

test "a pick that later picks cover is let go" {
  listing = "/a/xyz\n/b/xy1\n/b/xy2\n/b/xz1\n/b/xz2\n/b/y\n/b/z"
  expect narrowed("*x*\n*y*\n*z*", listing, "/a").0 == ["2 /b/*y*", "3 /b/*z*"]
}

test "a slash that's matched by ? or by brackets isn't cut at, so those files are saved" {
  expect narrowed(each("/??x", "/?[/]x", `/?\/x`), "/a/x\n/b/x", "/a") == ([], ["/a/x", "/b/x"])
}

test "a listed folder above a protected path is saved, and gets no offer" {
  expect narrowed("/a\n*.o", "/a\n/a/key.o\n/a/b/x", "/a/key.o") == (["1 /a/b"], ["/a", "/a/key.o"])
}

test "an offer isn't picked if it excludes a listed path that its old line didn't" {
  listing = concat(["/cafe/key.o\n/café/x.o\n/café/", [0xff], ".o"])
  expect narrowed("/caf?/*.o", listing, "/cafe") == ([], ["/cafe/key.o", "/café/x.o"])

  // That's so even if another line does exclude the path.
  expect narrowed("/caf?/*.o\n*.o", listing, "/cafe") == (["2 /café/*.o"], ["/cafe/key.o"])
}

fn narrow_with_answers(answers: [List<i32>]) {
  var made = helpers.proposal_for("# first\n*.o", "/a.o\n/b/x.o", "/a.o")
  for codes in answers { Libc.fnmatch.answer_next(:ok(codes)) }
  narrow(edit made.plan, exclusions.parse("# first\n*.o"), made.tree)
}

test "an odd answer about a cut or an offer is an error that names the old line" {
  expect narrow_with_answers([[-1]]) fails MatchError.odd_answer(OddAnswer {
    code: -1,
    line: 1,
    path: "/b/",
  })

  expect narrow_with_answers([[0], [1, 1, -1]]) fails MatchError.odd_answer(OddAnswer {
    code: -1,
    line: 1,
    path: "/b/x.o",
  })
}
