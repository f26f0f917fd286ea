# Notes

## Open questions about the spec
- **May a line be refused though its last bracket looks closed?** The ticket refuses a final `-` inside
  a `[` that's never closed. But fnmatch can misread a range that ends with `\` or `[`, or a class with a
  `z` in its name, and then `*[a-\\]0-` is as unsteady as `*[0-`. Rule 14 wins, so a line that ends with
  `-` is also refused if such a reading leaves a bracket open.

## Rules that must always hold
1. The proposed list never excludes a protected file, not even by excluding a folder above it, whatever
   bytes are in its path.
2. Every other file keeps its old fate, unless only dangerous patterns excluded it.
3. The report names every file whose fate in tar changed, and no other, however the lines are spelled,
   and with `--narrow` too. README.md gives the one limit, a name that starts with a byte-order mark.
4. A pattern is set aside exactly if it catches something protected, or would once it's mended.
   Otherwise one that matches nothing today, or has no effect in tar, stays in the list.
5. Each dropped pattern is shown with surviving patterns that exclude everything it did.
6. If fnmatch answers anything but match or no match, I get an error and no list.
7. My three input files are never changed.
8. Exit 0 means that something is protected, and that the listing has each protected path, and
   something inside each protected folder.
9. Exit 0 means that I got the whole report. The list is never written where the report goes.
10. A new line never excludes anything protected, even a file that isn't listed yet, nor any listed
    path that its old line didn't exclude.
11. `--narrow` doesn't change which of my own lines are kept, dropped or set aside, or the exit code.
12. A pinned line is never dropped, however much the other lines cover. It stays in the proposed list,
    unchanged and in its place, unless rule 4 sets it aside.
13. Each line under "Kept" that isn't pinned excludes a listed path that no other kept line does.
14. In a list that's accepted, what a line matches never depends on the other lines or their order.
15. More copies of a line cost about as little time and memory as lines that match nothing. A copy has
    the text of an earlier line, apart from final blanks, and is reported under its own line number.

## Other rules
- Each greedy pick is the pattern that excludes the most listed paths that are left. A tie goes to
  the earliest line.
- A pick that the other picks turn out to cover is dropped too, trying the last line first.
- A listed folder has a fate to keep, like a file. A folder that's only implied by its contents doesn't.
- A protected path that isn't in the listing is taken to be possibly a folder, so `name/` catches it.
- A protected folder with nothing inside is named once, in the listing's order. `.` counts as `/`, so
  as ending with a slash.
- Matching is by UTF-8 characters whatever the user's locale. It's by bytes where the pattern, or the
  part of the path that it's tried on, isn't UTF-8. Some versions of glibc also accept a match by bytes
  anywhere, so that `caf??` matches `café`, as it then does in tar. UTF-8 here is glibc's, which goes on
  past U+10FFFF, so `?` matches `\xf4\x90\x80\x80`. The report still writes such bytes as `\xNN`.
- A lone backslash at the end of a pattern is a plain character, as in tar. If the pattern has a
  wildcard too, it matches nothing.
- A line of paths loses a leading byte-order mark and a final carriage return. A path read with `-0`
  doesn't. The report shows a pattern without its mark.
- An input may be a pipe, but it's an error to give one pipe as two inputs.
- A zero byte in a line is an error, and so is a `-0` listing that doesn't end with one.
- Blanks and slashes after a range that's cut off may come in any order, so `*[0- /` is refused too.
- Blank lines and comments stay in the proposed list, and the report doesn't count them, even after
  a byte-order mark or with a final slash.
- The report shows ten catches at most under a dangerous pattern. "Now saved" is never cut.
- The report writes control characters, bytes that aren't UTF-8, and a backslash before an x as `\xNN`.
- The proposed list is written even when the exit code is 1.
- Any name that leads to /dev/null is allowed for `-o`, so `-o /dev/stdout > /dev/null` is too.
- `-o /dev/tty` is refused whenever the report goes to a terminal.

## Other rules, with `--keep`
- The argument after `--keep` is its pattern, even if it starts with a dash. It's compared by bytes.
- A pinned line that catches something protected is set aside and narrowed as if it weren't pinned.
- A byte-order mark is part of a line's text. So `--keep '*.log'` passes over a marked `*.log`, and pins
  a later one that works. If there's none, that's an error.
- If several patterns are blank or name no line, the error names the first, written as in the report.
- "Covered by" chooses among all the kept lines, with no preference for pinned ones.
- Only a line under "Kept" is marked as pinned. A pinned comment that matches nothing is neither shown
  nor counted.

## Other rules, with `--narrow`
- A path is *clear* if it's neither protected nor above a protected path. A *branch* is a clear path,
  listed or implied by the listing, whose parent isn't clear.
- Each set-aside line that has an effect in tar makes offers for each branch with no line break in its
  path. If it excludes the branch itself, it offers just the branch's path.
- Otherwise it's taken without final blanks, and with `*/` in front unless it starts with `/` or `*`.
  Wherever the text up to and including a slash or a star matches the branch's path plus a slash, it
  offers that path, a slash, and the text after the slash, or from the star on. A slash or a star that's
  escaped or in brackets doesn't count. A `[` that's never closed is a plain character.
- In a new line, the branch's path has a backslash before each `\`, `*`, `?` and `[`. A final blank goes
  in brackets. A carriage return is a blank, and not a line break.
- Offers are picked as my own lines are, to cover the listed paths that no kept line excludes. They go
  in order of their old line, then of where the listing first shows their branch, then shortest first.
- The picks stand where their old line stood, each ending with a plain newline.
- The report names every pick under its old line, with all the listed paths that it excludes counted,
  and says on its third line how many there are, if any. Its first line counts only my own patterns.
