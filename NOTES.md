# Notes

## Open questions about the spec
- **May `\/` and `*\/` count as `/` and `*/`?** They end with a slash, so by the owner's rule they'd
  have no effect. But tar matches `/` with them and saves nothing, so rule 1 wins and they do count.
- **What if a file's name starts with a byte-order mark?** A line that starts with one does exclude
  such a file in tar. For rule 1, the line is set aside if that file is protected. It still counts 0
  paths, as the owner asked, so "Now saved" can be wrong about that file.

## Rules that must always hold
1. The proposed list never excludes a protected file, not even by excluding a folder above it.
2. Every other file keeps its old fate, unless only dangerous patterns excluded it.
3. The report names every file whose fate in tar changed, and no other, however the lines are spelled.
4. A pattern is set aside exactly if it catches something protected, or would once it's mended.
   Otherwise one that matches nothing today, or has no effect in tar, stays in the list.
5. Each dropped pattern is shown with surviving patterns that exclude everything it did.
6. If fnmatch answers anything but match or no match, I get an error and no list.
7. My three input files are never changed.
8. Exit 0 means that something is protected, and that the listing has each protected path, and
   something inside each protected folder.
9. Exit 0 means that I got the whole report. The list is never written where the report goes.

## Other rules
- Each greedy pick is the pattern that excludes the most listed paths that are left. A tie goes to
  the earliest line.
- A pick that the other picks turn out to cover is dropped too, trying the last line first.
- A listed folder has a fate to keep, like a file. A folder that's only implied by its contents doesn't.
- A protected path that isn't in the listing is taken to be possibly a folder, so `name/` catches it.
- A protected folder with nothing inside is named once, in the listing's order. `.` counts as `/`, so
  as ending with a slash.
- Matching is by UTF-8 characters whatever the user's locale. It's by bytes where the pattern, or the
  part of the path that it's tried on, isn't UTF-8. Some versions of glibc also accept a match by bytes
  anywhere, so that `caf??` matches `café`, as it then does in tar.
- A lone backslash at the end of a pattern is a plain character, as in tar. If the pattern has a
  wildcard too, it matches nothing.
- A line of paths loses a leading byte-order mark and a final carriage return. A path read with `-0`
  doesn't. The report shows a pattern without its mark.
- An input may be a pipe, but it's an error to give one pipe as two inputs.
- A zero byte in a line is an error, and so is a `-0` listing that doesn't end with one.
- Blank lines and comments stay in the proposed list, and the report doesn't count them, even after
  a byte-order mark or with a final slash.
- The report shows ten catches at most under a dangerous pattern. "Now saved" is never cut.
- The report writes control characters, bytes that aren't UTF-8, and a backslash before an x as `\xNN`.
- The proposed list is written even when the exit code is 1.
- Any name that leads to /dev/null is allowed for `-o`, so `-o /dev/stdout > /dev/null` is too.
- `-o /dev/tty` is refused whenever the report goes to a terminal.
