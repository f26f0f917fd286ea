# Reviews

## 2027-01-06, of c0664fc

One bug, and it's about time. No wrong report or list was found, beyond the gaps below.

### What was tried
- About 13,800 runs on random trees, compared with GNU tar 1.34 and a separate greedy cover, all with
  `-0` and `-o`, most with pins, and half with `--narrow`. They had ranges, classes, escapes, repeated
  lines, and names that aren't ASCII or UTF-8. None differed.
- `--keep` with texts that look like options, and with blanks, commas and a byte-order mark. The
  proposed list fed back in. Empty inputs, and listings that are cut short.
- `-o` as a link, a hard link, a pipe, a descriptor, a full disk and each input. A closed or full output.
- Three million paths, paths 2,000 folders deep, 10,000 pins, 30,000 protected files, and narrowing
  500 copies of a line to 20,000 branches. Each took under 15 seconds.

### Bug: it takes minutes when a repeated line is dropped for many kept ones
200 users each have a line for their cache, and a job has added `.cache` 100 times. She pins the 200:

    python3 -c 'for u in range(200): print(f"/home/u{u}/.cache")' > dirs
    python3 -c 'for n in range(1000000): print(f"/home/u{n%200}/.cache/{n}")' > listing
    echo /etc/passwd | tee -a listing > protected
    { cat dirs; yes .cache | head -100; } > exclusions
    tmp/main exclusions listing protected $(sed 's/^/--keep=/' dirs)

**The right answer** is the report in about 15 seconds. README.md says that time grows with
patterns × paths, gives under 20 seconds for 500 patterns and a million paths, and says that pinning 200
added nothing. Its one exception is for thousands of kept lines that exclude the same paths. Here there
are 200, and no two share a path. test/overlap.py counts a line that's repeated 730 times as real input.

**The program took 326 seconds,** on four cores. It took 14 without the pins, and 8 with the pins and one
copy of `.cache`.

It doesn't need `--keep`. With half of each cache's files ending in `.tmp`, and 100 copies of `*.tmp` in
place of `.cache`, it took 113 seconds with no option. With one copy it took 6.

### Gaps that could hurt, for the owner to decide
Each was seen. README.md or NOTES.md allows for each, except for links, which neither mentioned.

1. **A protected path that's a link protects only the link.** /home/ann is a link to /data/ann, which
   holds books.db, and the listing comes from README.md's `find`. With `/home/ann` protected, `*.db` is
   kept, the exit code is 0, and tar leaves out books.db. Protecting `/home/ann/` gives exit 1.
2. **A listing that lacks part of a protected folder passes.** With `/home/ann` protected, `*.db` stays
   with exit 0 if the listing is cut off at `/home/ann/books.d`, with no final newline. With `-0`, that
   cut is refused. It also stays if a disk at `/home/ann/disk/` is listed empty, or if plain `find -xdev`
   lists a protected `/home` empty and neither file gives it a final slash.
3. **Without `-0`, an odd name hides a catch.** With a protected folder that holds `a\nb.db`, `*.db` is
   kept with exit 0, and tar leaves the file out. `Icon?` likewise passes with `Icon\r`.
4. **An input that's piped in can be overwritten.** `cat list | tmp/main /dev/stdin listing protected
   -o list` replaces the original, which `--narrow` needs again later.
5. **A pin can cost the line that guards tomorrow's files.** With `*.pyc` and `/srv`, and only
   /srv/b.pyc listed there, pinning `*.pyc` drops `/srv`. The ticket asks for that, and the report shows it.

The two open questions in NOTES.md behave as it says, and neither is silent. A pinned line that's
dangerous is set aside with exit 1, though the report doesn't say that it was pinned. `--keep '*.log'`
fails with "no line … has that text" for a line with a byte-order mark, which the report shows as `*.log`.

## 2027-01-06, a second review, of 99e172b

Four more bugs. The first and third lose a protected file with exit 0, but need rare input. The second is
the likeliest to be met. The code is as the first review saw it, so its bug stands too.

### What was tried
- 4,000 random trees against GNU tar 1.34 on glibc 2.36, in full and `--listed-incremental` backups, with
  `--narrow`. They had broken brackets, `[[=e=]]`, `[[.a.]]`, `**`, CRLF lists, shuffled listings with each
  path twice, and names that are nearly UTF-8. 68 differed: 3 by bug 1, and the rest by a name as in bug 3.
- The released program under signals, Ctrl-Z, nohup and limits on resources. It was also run through a
  link, without its folder, with no environment, with an input replaced mid-run, and three at once with
  one `-o`. The list was always whole or untouched.
- A million paths of 600 bytes (under 10 seconds), and narrowing 500 lines to 999,500 new ones (26 seconds).

### Bug 1: with a line that's cut off in a range, the proposed list loses a protected file

    printf '%s\n' /srv '*.bak[[:alnum:]]' '*/srv/a.o' '*[0-' > exclusions
    printf '%s\n' /home/док /srv/a.o > listing
    echo /home > protected
    tmp/main exclusions listing protected -o proposed

**The right answer** is a list with which tar still saves /home/док, or else an error. SPEC.md says that
the proposed list must never exclude a protected file.

**The program** drops line 3, keeps `*[0-` as matching nothing, says that no fate changes, and exits with 0.
On such a tree, tar saved home/док with the old list, and **left it out with the proposed one.**

In both tar and the program, what `*[0-` matches changes with the line before it. README.md's proofs
suppose that fnmatch always gives the same answer, but it names no line for which that fails.

It goes the other way too. Take the lines `*.bak[[:alnum:]]`, `*[0-` and `кэш`, list /etc/a.bak1 and
/srv/кэш, and protect /etc. `кэш` is dropped as "covered by line 2: `*[0-`". tar then saves /srv/кэш,
which isn't under "Now saved".

### Bug 2: one repeated line takes minutes and 12 GB

    python3 -c 'for n in range(400000): print(f"/var/cache/p{n%200}/{n}.tmp")' > listing
    echo /etc/passwd | tee -a listing > protected
    yes '*.tmp' | head -730 > exclusions
    tmp/main exclusions listing protected

**The right answer** is the report in seconds. This is under a third of the patterns × paths for which
README.md gives 20 seconds and 300 MB, and test/overlap.py counts 730 copies of a line as real input.
With `*.bak` in place of the 729 later copies, it took 6 seconds and 150 MB.

**The program took 123 seconds and 12.5 GB,** for a listing of 11 MB. 730 copies of `/var/cache/*` took
76 seconds and 8.8 GB on half the paths. At those rates a million paths need 31 to 44 GB, which wasn't run.
README.md does say that memory grows with the patterns that match each path, but allows for no such time.
Unlike the first review's bug, just one line is kept.

### Bug 3: a catch is missed where a folder and its file have names in old encodings
The folder is `café` in Latin-1, and the file has two Chinese characters in GB2312:

    echo '?.db' > exclusions
    printf '/home/caf\351/\365\241\260\241.db\n' > listing
    echo /home > protected
    tmp/main exclusions listing protected

**The right answer** is to set `?.db` aside and exit with 1, since tar leaves that file out (rules 1 and 4).
The program does so if the folder is `cafe`.

**The program** keeps the line as matching nothing, and exits with 0, with `-0` too. The random trees showed
the same with the bytes `\xf4\x90\x80\x80` in a name, and patterns such as `**/[! -~]`.

### Bug 4: it panics if the process that runs fnmatch is killed

    seq -f '*.x%g' 500 > exclusions
    seq -f /srv/%.0f 1000000 > listing
    echo /srv/1 > protected
    (ulimit -t 3; tmp/main exclusions listing protected)

**The right answer** is a message and exit 2, which README.md gives for an answer that's missing.

**The program** prints a panic and its trace, and exits with 101. It writes no report or list. `kill -9` on
its child does the same. Under `ulimit -f 100`, even two paths panic, with "too many open files".

### More gaps that could hurt, for the owner to decide
Each was seen.

1. **A listing from `find .` is taken to start at `/`.** Made in /srv, with `./mail` protected, it lets
   `/srv/mail` stay as matching nothing, with exit 0. tar then leaves out the mail.
2. **A listing with escaped names hides a catch.** `tar -v` in the C locale writes `café` as `caf\303\251`.
   With that as the listing, the line `café` stays with exit 0, though the folder is in a protected one.
3. **`--narrow` writes a line against a protected folder that's misspelled.** Protecting `/home/anne` and
   `/home/bob` turns `*.db` into `/home/ann/*.db`. The misspelling is reported, but the exit code is 1 either way.
4. **A range of letters beyond Latin-1 isn't what it seems, even in C.UTF-8.** `[!а-я]*` matches `док`.
   The program agrees with tar, but README.md warns only of other locales.
5. **A real pattern that starts with `#` can go unreviewed.** `#recycle/`, which has no effect, is neither
   shown nor counted, though a `#recycle` folder is listed. Nor is `#*#` on a day when it matches nothing.
6. **README.md's time is for ASCII names.** 500 patterns and a million paths took 22 seconds under
   /home/jose, 76 under /home/josé, and 126 with Russian names throughout.
