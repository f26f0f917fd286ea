# Notes

## Open questions about the spec
- **Which backup tool reads the list?** The spec leaves slashes to the builder. Patterns are read
  as GNU tar reads them, where `*` crosses slashes. That is the wider of the usual readings, so a
  mistake tends toward saving a file. With rsync or restic, a dropped pattern may have been needed,
  and then more is backed up than before. That can happen with tar too, where `cache/`, `./cache`
  and a line after a byte-order mark match nothing. Here they do match, so of `/var/cache/` and then
  `/var/cache`, the one that works in tar is dropped, and the report shows no change. If it's tar, they
  could be read its way, and would then be kept for review.
- **Which locale does the backup run in?** Taken as C.UTF-8. In en_US.UTF-8, tar's `[а-я].doc` excludes
  `я.doc` and `[a-z].doc` excludes `é.doc`. Here neither matches, so a pattern with a range can stay
  in the list and catch a protected file. The locale could be an option.
- **Does the backup start at `/`?** Taken as yes, which is the safe side. tar then excludes everything
  for a pattern that matches `/`, such as `?`. If it starts lower down, such a pattern may be set aside
  for nothing, and "Now saved" names files that were always saved.
- **Should inputs that look incomplete need attention?** They're taken at their word. With an empty
  protected list, or a protected folder that's listed without its contents, the exit code can be 0.
- **Should a final carriage return be part of a listed name?** Taken as no, for lists made on Windows.
  So without `-0`, `Icon?` isn't seen to catch a Mac's `Icon\r`, even in a protected folder.
- **May `-o` name the place where the report goes?** It isn't refused. `-o /dev/stdout` prints the list
  and then the report, and `-o new > new` loses the report. The report could go to standard error then.
- **May a protected path be a folder?** Taken as yes: it protects everything below it.
- **What if a protected path isn't in the listing?** It may be misspelled, and then the real file
  has no protection. The path is still checked, the report names it, and the exit code is 1.

## Rules that must always hold
1. The proposed list never excludes a protected file, not even by excluding a folder above it.
2. Every other file keeps its old fate, unless only dangerous patterns excluded it.
3. The report names every file whose fate changed, and no other.
4. A pattern is set aside only if it catches something protected, and one that matches nothing
   today stays in the list.
5. Each dropped pattern is shown with surviving patterns that exclude everything it did.
6. If fnmatch answers anything but match or no match, I get an error and no list.
7. My three input files are never changed.

## Other rules
- Each greedy pick is the pattern that excludes the most listed paths that are left. A tie goes to
  the earliest line.
- A pick that the other picks turn out to cover is dropped too, trying the last line first.
- A listed folder has a fate to keep, like a file. A folder that's only implied by its contents doesn't.
- `/` is a folder above every path, so a pattern that matches it, such as `?`, excludes everything.
- A protected path that isn't in the listing is taken to be possibly a folder, so `name/` catches it.
- Matching is by UTF-8 characters whatever the user's locale. It's by bytes where the pattern, or the
  part of the path that it's tried on, isn't UTF-8. Some versions of glibc also accept a match by bytes
  anywhere, so that `caf??` matches `café`, as it then does in tar.
- A lone backslash at the end of a pattern is a plain character, as in tar. If the pattern has a
  wildcard too, it matches nothing.
- A line loses a leading byte-order mark and a final carriage return. A path read with `-0` doesn't.
- An input may be a pipe, but it's an error to give one pipe as two inputs.
- A zero byte in a line is an error, and so is a `-0` listing that doesn't end with one.
- Blank lines and comments stay in the proposed list, and the report doesn't count them.
- The report shows ten catches at most under a dangerous pattern. "Now saved" is never cut.
- The report writes control characters, bytes that aren't UTF-8, and a backslash before an x as `\xNN`.
- The proposed list is written even when the exit code is 1.
