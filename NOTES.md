# Notes

## Open questions about the spec
- **Which backup tool reads the list?** The spec leaves slashes to the builder. Patterns are read
  as GNU tar reads them, where `*` crosses slashes. That is the wider of the usual readings, so a
  mistake tends toward saving a file. With rsync or restic, a dropped pattern may have been needed,
  and then more is backed up than before.
- **May a protected path be a folder?** Taken as yes: it protects everything below it.
- **What if a protected path isn't in the listing?** It may be misspelled, and then the real file
  has no protection. The path is still checked, the report names it, and the exit code is 1.

## Rules that must always hold
1. The proposed list never excludes a protected file, not even by excluding a folder above it.
2. Every other file keeps its old fate, unless only dangerous patterns excluded it.
3. The report names every file whose fate changed, and no other.
4. A pattern is set aside only if it catches something protected, and one that matches nothing
   today stays in the list.
5. Each dropped pattern is shown with surviving patterns that exclude everything it did.
6. If fnmatch answers anything but match or no match, I get an error and no list.
7. My three input files are never changed.
