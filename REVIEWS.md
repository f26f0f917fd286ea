# Reviews

## 2027-01-06, of c0664fc

One bug, and it's about time. No wrong report or list was found, beyond the gaps below.

### What was tried
- About 13,800 runs on random trees, compared with GNU tar 1.34 and a separate greedy cover, all with
  `-0` and `-o`, most with pins, and half with `--narrow`. They had ranges, classes, escapes, repeated
  lines, and names that aren't ASCII or UTF-8. None differed.
- `--keep` with texts that look like options, and with blanks, commas and a byte-order mark. The
  proposed list fed back in. Empty inputs, and listings that are cut short.
- `-o` as a link, a hard link, a pipe, a descriptor, a full disk and each input. A closed or full output.
- Three million paths, paths 2,000 folders deep, 10,000 pins, 30,000 protected files, and narrowing
  500 copies of a line to 20,000 branches. Each took under 15 seconds.

### Bug: it takes minutes when a repeated line is dropped for many kept ones
200 users each have a line for their cache, and a job has added `.cache` 100 times. She pins the 200:

    python3 -c 'for u in range(200): print(f"/home/u{u}/.cache")' > dirs
    python3 -c 'for n in range(1000000): print(f"/home/u{n%200}/.cache/{n}")' > listing
    echo /etc/passwd | tee -a listing > protected
    { cat dirs; yes .cache | head -100; } > exclusions
    tmp/main exclusions listing protected $(sed 's/^/--keep=/' dirs)

**The right answer** is the report in about 15 seconds. README.md says that time grows with
patterns × paths, gives under 20 seconds for 500 patterns and a million paths, and says that pinning 200
added nothing. Its one exception is for thousands of kept lines that exclude the same paths. Here there
are 200, and no two share a path. test/overlap.py counts a line that's repeated 730 times as real input.

**The program took 326 seconds,** on four cores. It took 14 without the pins, and 8 with the pins and one
copy of `.cache`.

It doesn't need `--keep`. With half of each cache's files ending in `.tmp`, and 100 copies of `*.tmp` in
place of `.cache`, it took 113 seconds with no option. With one copy it took 6.

### Gaps that could hurt, for the owner to decide
Each was seen. README.md or NOTES.md allows for each, except for links, which neither mentioned.

1. **A protected path that's a link protects only the link.** /home/ann is a link to /data/ann, which
   holds books.db, and the listing comes from README.md's `find`. With `/home/ann` protected, `*.db` is
   kept, the exit code is 0, and tar leaves out books.db. Protecting `/home/ann/` gives exit 1.
2. **A listing that lacks part of a protected folder passes.** With `/home/ann` protected, `*.db` stays
   with exit 0 if the listing is cut off at `/home/ann/books.d`, with no final newline. With `-0`, that
   cut is refused. It also stays if a disk at `/home/ann/disk/` is listed empty, or if plain `find -xdev`
   lists a protected `/home` empty and neither file gives it a final slash.
3. **Without `-0`, an odd name hides a catch.** With a protected folder that holds `a\nb.db`, `*.db` is
   kept with exit 0, and tar leaves the file out. `Icon?` likewise passes with `Icon\r`.
4. **An input that's piped in can be overwritten.** `cat list | tmp/main /dev/stdin listing protected
   -o list` replaces the original, which `--narrow` needs again later.
5. **A pin can cost the line that guards tomorrow's files.** With `*.pyc` and `/srv`, and only
   /srv/b.pyc listed there, pinning `*.pyc` drops `/srv`. The ticket asks for that, and the report shows it.

The two open questions in NOTES.md behave as it says, and neither is silent. A pinned line that's
dangerous is set aside with exit 1, though the report doesn't say that it was pinned. `--keep '*.log'`
fails with "no line … has that text" for a line with a byte-order mark, which the report shows as `*.log`.
