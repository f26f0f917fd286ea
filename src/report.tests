import codec
import ./helpers { proposal_for }

fn report_on(list: Str, listing: Str, protected: Str = "") -> Text {
  proposal = proposal_for(list, listing, protected)
  patterns = exclusions.parse(list)
  report = Report { patterns, tree: proposal.tree, plan: proposal.plan }
  List.filled_by(report.piece_count(), at => report.piece(at)).join("")
}

test "each section says what happened, and why" {
  report = report_on(
    "# Added in a hurry\n*.o\n/a\n/b\n\n/home\n*.db\n/mnt\n",
    "/a/x.o\n/a/y\n/b/x.o\n/b/y.db\n/home/ann/books.db\n/home/bo/notes\n/etc/hosts\n",
    "/home/ann/books.db\n/srv/typo\n",
  )

  expect report == """
    The proposed list has 3 of 6 patterns: 2 set aside, 1 dropped.
    It changes the fate of 2 of 7 listed paths.

    Set aside, because they catch protected paths:
      line 6: /home  (2 paths)
        catches /home/ann/books.db  (through the folder /home)
      line 7: *.db  (2 paths)
        catches /home/ann/books.db

    Protected, but not in the listing (check the spelling):
      /srv/typo

    Dropped, because kept patterns exclude the same paths:
      line 2: *.o  (2 paths)
        covered by line 3: /a
        covered by line 4: /b

    Kept:
      line 3: /a  (2 paths)
      line 4: /b  (2 paths)

    Kept for review, because they match nothing today:
      line 8: /mnt

    Now saved, because only dangerous patterns excluded them:
      /home/ann/books.db  (protected, was excluded by lines 6, 7)
      /home/bo/notes  (was excluded by line 6)

    """
}

test "empty sections are left out" {
  expect report_on("", "") == """
    The proposed list has 0 of 0 patterns: 0 set aside, 0 dropped.
    It changes the fate of 0 of 0 listed paths.
    Nothing is protected, so no pattern was checked for danger.

    """
}

test "a line that only looks like a comment is exposed" {
  expect report_on("#*#", "/#draft#", "/#draft#")
    .contains("line 1: #*#  (1 path)\n    catches /#draft#\n")
}

test "a comment with a flaw is only reported if it would catch something" {
  comment = each("\u{feff}#*", "#*/")
  expect report_on("{comment}\n\u{feff}", "/#a/b\n/c", "/c") == report_on("", "/#a/b\n/c", "/c")
  expect report_on(comment, "/#a/b", "/#a/b").contains("  (0 paths)\n    has no effect in tar: ")
}

test "a caught folder is named once, and not for each file in it" {
  expect report_on("b", "/a/b/1\n/a/b/2", "/a").contains("(2 paths)\n    catches /a/b\n\n")
}

test "a long list of catches is cut, and the changed files never are" {
  report = report_on("*.o", List.filled_by(12, n => "/a/{n}.o").join("\n"), "/a")
  expect report.contains("    catches /a/9.o\n    and 2 more\n")
  expect report.count("(protected, was excluded by line 1)") == 12
}

expect printable("café \\*") == `café \*`
expect printable("a\nb\x1b\u{202e}") == `a\x0ab\x1b\xe2\x80\xae`
expect printable([0xff, '\\', 'x', 'f', 'f']) == `\xff\x5cxff`

table Fragment | bytes: [u8] {
  backslash    | `\`
  x            | "x"
  digits       | "0a"
  line_break   | "\n"
  lead_byte    | [0xc3]
  trail_byte   | [0xa9]
}

fn unescaped(text: Str) -> List<u8> {
  parts = text.split_text(`\x`).list()
  concat([parts[0]]) + parts[1..].flat_map(part => {
    concat([codec.from_hex(part[..2]) else panic("an escape has two digits"), part[2..]])
  })
}

test "a name can be read back from the report, so no two look alike" (
  fragments: List<Fragment>,
  rest: List<u8>,
) {
  name = fragments.flat_map(fragment => copy fragment.bytes) + rest
  expect unescaped(printable(name)) == name
}

test "no path is lost or repeated where one piece ends and the next begins" {
  paths = List.filled_by(paths_per_piece * each(1, 2) + each(-1, 0, 1), n => "/a/{n}")
  report = report_on("/a/*", paths.join("\n"), "/a/0")
  (_, some(saved)) = report.cut_text("excluded them:\n") else panic("paths are now saved")
  expect saved.lines().map(line => "{line.trim().cut(' ').0}") == paths
}
