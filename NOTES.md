# Notes

## Rules that must always hold
Comments in src/ cite these by number.

1. The proposed list never excludes a protected file, not even by excluding a folder above it, whatever
   bytes are in its path.
2. Every other file keeps its old fate, unless only dangerous patterns excluded it.
3. The report names every file whose fate in tar changed, and no other, however the lines are spelled,
   and with `--narrow` too. README.md gives the one limit, a name that starts with a byte-order mark.
4. A pattern is set aside exactly if it catches something protected, or would once it's mended.
   Otherwise one that matches nothing today, or has no effect in tar, stays in the list.
5. Each dropped pattern is shown with surviving patterns that exclude everything it did.
6. If fnmatch answers anything but match or no match, I get an error and no list.
7. My three input files are never changed.
8. Exit 0 means that something is protected, and that the listing has each protected path, and
   something inside each protected folder.
9. Exit 0 means that I got the whole report. The list is never written where the report goes.
10. A new line never excludes anything protected, even a file that isn't listed yet, nor any listed
    path that its old line didn't exclude.
11. The same lines of mine are kept, dropped and set aside with `--narrow` as without it, and the exit
    code is the same.
12. A pinned line stays in the proposed list, unchanged and in its place, however much the other lines
    cover. But one that's dangerous is set aside, and narrowed, as if it weren't pinned.
13. Each line under "Kept" that isn't pinned excludes a listed path that no other kept line does.
14. In a list that's accepted, what a line matches never depends on the other lines or their order. So a
    line that's cut off in a range is refused, even a comment. That's one that ends with `-` inside a `[`
    that's never closed, apart from final blanks and slashes in any order, as `*[0- /` does.
    - A `]` doesn't close it if it's escaped, comes first in the brackets, or ends something like
      `[:digit:]`.
    - fnmatch can misread a range that ends with `\` or `[`, or a class with a `z` in its name. The line
      is refused if such a reading leaves a bracket open too, as in `*[a-\\]0-`.
15. More copies of a line cost about as little time and memory as lines that match nothing. A copy has
    the text of an earlier line, apart from final blanks, and is reported under its own line number.

## Other rules

### Reading the inputs
- A line of paths loses a leading byte-order mark and a final carriage return. A path read with `-0`
  doesn't.
- A zero byte in a line is an error, and so is a `-0` listing that doesn't end with one.
- An input may be a pipe, but it's an error to give one pipe as two inputs.
- A protected path that isn't in the listing is taken to be possibly a folder, so `name/` catches it.
- The path `.` counts as `/`, so as ending with a slash.

### Matching
- Matching is by UTF-8 characters whatever the user's locale. It's by bytes where the pattern, or the
  part of the path that it's tried on, isn't UTF-8. Some versions of glibc also accept a match by bytes
  anywhere, so that `caf??` matches `café`, as it then does in tar. UTF-8 here is glibc's, which goes on
  past U+10FFFF, so `?` matches `\xf4\x90\x80\x80`.
- A lone backslash at the end of a pattern is a plain character, as in tar. If the pattern has a
  wildcard too, it matches nothing.
- After nothing but stars, a final `/` or `\/` does have an effect in tar: it matches `/` itself.

### Choosing the lines
- A listed folder has a fate to keep, like a file. A folder that's only implied by its contents doesn't.
- Each greedy pick is the pattern that excludes the most listed paths that are left, and a tie goes to
  the earliest line. A pick that the others turn out to cover is dropped too, trying the last line
  first. The "covered by" lines are picked in the same way, from all the kept lines.

### The report and the proposed list
- Blank lines and comments stay in the proposed list. The report neither shows nor counts them, even
  if they're pinned, follow a byte-order mark or end with a slash.
- The report shows ten catches at most under a dangerous pattern. "Now saved" is never cut.
- A protected folder with nothing inside is named once, in the listing's order.
- The report writes control characters, bytes that aren't standard UTF-8, and a backslash before an x
  as `\xNN`. It shows a pattern without its byte-order mark.
- The proposed list is written even when the exit code is 1.
- `-o` may be any name that leads to /dev/null, even if that's an input or the report goes there.
- `-o /dev/tty` is refused whenever the report goes to a terminal.

### `--keep`
- The argument after `--keep` is its pattern, even if it starts with a dash. It's compared by bytes,
  apart from final blanks on either side. So `--keep '*.log'` passes over a `*.log` that has a byte-order
  mark, and pins a later one that works.
- A pattern that's blank or names no line is an error. The message names the first such pattern,
  written as in the report.
- Only a line under "Kept" is marked as pinned. One that matches nothing is kept for review.

### `--narrow`
- A path is *clear* if it's neither protected nor above a protected path. A *branch* is a clear path,
  listed or implied by the listing, whose parent isn't clear.
- Each set-aside line that has an effect in tar makes offers for each branch with no line break in its
  path. If it excludes the branch itself, it offers just the branch's path.
- Otherwise it's taken without final blanks, and with `*/` in front unless it starts with `/` or `*`.
  Wherever the text up to and including a slash or a star matches the branch's path plus a slash, it
  offers that path, a slash, and the text after the slash, or from the star on. A slash or a star that's
  escaped or in brackets doesn't count. A `[` that's never closed is a plain character.
- In a new line, the branch's path has a backslash before each `\`, `*`, `?` and `[`. A final blank goes
  in brackets. A carriage return is a blank, and not a line break. The line ends with a plain newline.
- Offers are picked as my own lines are, to cover the listed paths that no kept line excludes. They go
  in order of their old line, then of where the listing first shows their branch, then shortest first.
- The report names every pick under its old line, with all the listed paths that it excludes counted,
  and says on its third line how many there are, if any. Its first line counts only my own patterns.
