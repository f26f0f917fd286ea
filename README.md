# prune-exclusions

This program tidies the list of exclusions that you give to GNU tar with `--exclude-from`. You hand it
that list, a listing of the machine's files, and the paths that must always be saved. It sets aside each
line that catches something precious, drops the lines whose work others already do, and proposes a
shorter list. Its report explains each change, and it leaves your three files as they are.

It runs on Linux, with glibc and its C.UTF-8 locale. To build it, you need Stet and a C compiler. If you
move it to another machine, take the whole of `out/`.

    stet release -o out/prune-exclusions
    export PATH="$PWD/out:$PATH"

## Pruning a list

These commands make a small machine to practice on, a list of exclusions, and a list that protects
Ann's files.

    $ mkdir -p /tmp/demo/home/ann /tmp/demo/srv/cache && cd /tmp/demo
    $ touch home/ann/books.db srv/x.db srv/cache/a.deb srv/cache/b.db
    $ printf '%s\n' '*.deb' /tmp/demo/srv/cache '*.db' /mnt/old > exclusions
    $ echo /tmp/demo/home/ann > protected

**First, list the folders that you back up,** by their absolute paths. This command copes with any name,
and ends each folder, or link to a folder, with a slash. Use `-xdev` only if the backup skips other disks.

    $ find /tmp/demo/home /tmp/demo/srv -xdev -xtype d -printf '%p/\0' -o -print0 > listing

**Next, run the program and read its report.** Here it exits with 1, because a line was set aside.

    $ prune-exclusions exclusions listing protected -0 -o proposed
    The proposed list has 2 of 4 patterns: 1 set aside, 1 dropped.
    It changes the fate of 2 of 8 listed paths.

    Set aside, because they catch protected paths:
      line 3: *.db  (3 paths)
        catches /tmp/demo/home/ann/books.db

    Dropped, because kept patterns exclude the same paths:
      line 1: *.deb  (1 path)
        covered by line 2: /tmp/demo/srv/cache

    Kept:
      line 2: /tmp/demo/srv/cache  (3 paths)

    Kept for review, because they match nothing today:
      line 4: /mnt/old

    Now saved, because only dangerous patterns excluded them:
      /tmp/demo/home/ann/books.db  (protected, was excluded by line 3)
      /tmp/demo/srv/x.db  (was excluded by line 3)
    $ cat proposed
    /tmp/demo/srv/cache
    /mnt/old

**Last, give tar the proposed list,** with the same absolute paths, in the C.UTF-8 locale. Ann's books
are now in the backup, and the cache is still left out.

    $ LC_ALL=C.UTF-8 tar -cPf backup.tar --exclude-from=proposed /tmp/demo/home /tmp/demo/srv
    $ tar -tPf backup.tar
    /tmp/demo/home/
    /tmp/demo/home/ann/
    /tmp/demo/home/ann/books.db
    /tmp/demo/srv/
    /tmp/demo/srv/x.db

## Options and exit codes

    prune-exclusions EXCLUSIONS LISTING PROTECTED [-o FILE] [-0] [--narrow] [--keep PATTERN]...

- `-o` writes the proposed list. It can't name an input or the place where the report goes.
- `-0` says that each path of the listing ends with a zero byte, and not with a newline.
- `--keep '*.deb'` pins the first line with that text, so that it stays for tomorrow's files. Pinned
  lines are picked first, so a line that they cover is dropped. A dangerous line is set aside even so.
- `--narrow` replaces a dangerous line with narrower ones that avoid everything protected. It writes
  only those that today's listing needs.

Here the last two options keep `*.deb`, and leave srv/x.db out of the backup again.

    $ prune-exclusions exclusions listing protected -0 -o proposed --keep '*.deb' --narrow > report
    $ cat proposed
    *.deb
    /tmp/demo/srv/cache
    /tmp/demo/srv/*.db
    /mnt/old

The exit code is 0 if all is well, and 2 after an error. It's 1 if a line was set aside, if nothing is
protected, if a protected path isn't in the listing, or if one that ends with a slash in either file has
nothing listed below it.

## The three files

In **the listing**, a path is a folder if it ends with a slash or has something listed below it.
**The protected list** has a path on each line, with no wildcards or comments, and a folder protects all
that's in it. In both files, `a/b`, `./a/b` and `/a/b` are the same path, and `..` is refused.

**The exclusions** have a pattern on each line. They're read as tar reads them, and matched by glibc's
`fnmatch`, which runs in a sandbox. NOTES.md has the finer rules.

- A pattern matches a whole path, or the part after any slash. So `cache` matches at any depth, and
  `/cache` only at the top. One that matches a folder excludes everything below it.
- `*`, `?` and `[…]` match slashes and leading dots too. Case matters, and final blanks don't.
- No line negates another. One that starts with `#` is a comment only as long as it matches nothing.
- A line that's cut off in a range, such as `*[0-`, is an error, since what it matches in tar changes
  with the line before it.
- A line has no effect in tar if it starts with a byte-order mark or `./`, is just `.`, or ends with a
  slash. It's kept for review, unless it would catch a protected path once mended. So `./cache` is
  checked as `/cache`, and `cache/` as folders of that name.

## Limits

**Only what's listed is checked.** Each of these can hide a catch, with exit 0.

- A file that the listing leaves out isn't checked, even in a protected folder. `-xdev` lists another
  disk as an empty folder, which is reported only if the protected list names that folder.
- A listing from `find .` is taken to start at `/`. Escaped names, as from `tar -v`, are taken literally.
- Without `-0`, a listing that's cut short isn't noticed. A name also can't have a line break, and loses
  a final carriage return, so `Icon?` isn't seen to catch a Mac's `Icon\r`.
- Links aren't followed, so protecting one protects only the link. With the `find` command above, a
  protected link to a folder is reported as "listed with nothing inside". Protect what `realpath` prints
  in its place, and see that the listing and the backup have it. A link to a file, a link inside a
  protected folder, and any link in a listing that's made in another way go unnoticed. On a loop of
  links, `find` complains and exits with 1, but still lists the link.

**The answer is for today's files.**

- Tomorrow, a dropped line may be missed, or a kept one may catch a new protected file. So run the
  program again now and then.
- The proposed list doesn't record pins, so give them on every run. Keep your original list too, since
  only its `*.db` can be narrowed again when a `.db` file turns up in a new place.
- `--narrow` can write a line against a folder whose name is misspelled in the protected list. The
  misspelling is reported, but the exit code is 1 either way.
- The proposed list may not be the shortest possible.

**Patterns can mislead.**

- The report holds only for GNU tar, given absolute paths from `/` down. A pattern that matches `/`,
  such as `?`, counts as excluding everything, which isn't so for a backup that starts lower down.
- Outside the C.UTF-8 locale, a range such as `[a-z]` can match more letters, so tar may exclude a
  protected file. A range of letters beyond Latin-1 can mislead even in C.UTF-8: `/[!а-я]*` matches `/док`.
- A line such as `#recycle/` passes for a comment, and isn't shown unless it's dangerous.
- In tar, a line that starts with a byte-order mark does exclude a name that starts with one. The line
  is set aside if that file is protected, but it counts 0 paths, so "Now saved" can be wrong about it.

**A run can go wrong.**

- The checks on `-o` miss a link that's made just before the save. They can't see past a pipe, so `-o`
  can overwrite a file that you `cat` in, or `tee` the report to. Nothing stops your shell from sending
  the report into an input, and in `-o new > new` it empties that file before the run is refused.
- If the process that runs fnmatch is killed, the program panics, with exit 101 and nothing written.

**Large lists take time.**

- Time grows with patterns × paths, and memory with the paths and how many patterns match each. On four
  cores, 500 patterns and a million paths took about 300 MB, and under 20 seconds on one machine and
  35 on another.
- Pinning 200 of them added nothing. Narrowing four added about a second with 20,000 folders to write
  lines for, six with a new line for each of 300,000 files, and 130 MB with all the paths in one folder.
- It's slower if thousands of kept lines exclude the same paths, and each dropped line needs several of
  them. A dropped line that needs 200 kept ones adds about two seconds for a million paths. Names that
  aren't ASCII take several times as long to match.
- Copies of a line cost next to nothing, but "Now saved" names all of them beside each path. So hundreds
  of copies of a dangerous line can make a very long report.

## What's proved

These rules are proved from the contents of your three files to the bytes of the proposed list, as long
as fnmatch always gives the same answer to the same question. src/proposal.stet states most of them.
"Excludes" means as this program reads a line. A line is *dangerous* if it excludes a protected path, or
a listed path in a protected folder, or would once it's mended.

- A line is set aside exactly if it's dangerous.
- The lines that stay exclude a listed path exactly if a line that isn't dangerous excluded it before.
- A line that's pinned, matches nothing or has no effect in tar stays, unless it's dangerous. One with
  no effect counts toward no path's fate. `--keep` pins the first line with each text, and no others.
- Each line under "Kept" that isn't pinned excludes a listed path that no other line there does.
- The lines picked to explain a dropped one are kept, and exclude every listed path that it did.
- The paths picked for "Now saved" are exactly the listed paths whose fate changes.
- The proposed list is the lines that stay, unchanged and in order, with any new lines where their old
  ones stood.
- A new line from `--narrow` excludes nothing protected, even a file that isn't listed yet, and no listed
  path that its old line didn't. This, and "Now saved" with new lines, suppose that each new line has
  an effect in tar and matches nothing outside the path that it starts with. That is only tested.
- In a file that's accepted, no pattern or path is lost or made up. Each answer from fnmatch is credited
  to the right pattern and path, and no pair is passed over. A copy of a line goes by the first's answers.
- Matching fails exactly if an answer is missing, or is neither match nor no match. Then neither the
  report nor the list is written, and the exit code is 2.
- Only the `-o` file is saved, and only after the system has said that it isn't an input or /dev/stdout.
- A run without an error has printed every piece of its report, saved any `-o` file but /dev/null, and
  exits with 0 or 1 exactly as given above.
- A name that's been escaped for the report has no newline in it.

## What's only tested

- **That tar reads each line as this program does** is only tested. That includes which lines have no
  effect, which bytes are characters, and that every line which would make fnmatch unsteady is refused.
- The C code that calls fnmatch is only tested, and fnmatch itself is trusted.
- The greedy order of the picks is only tested. So is that `--narrow` follows NOTES.md, excludes all that
  it could, and writes no line to spare.
- The report's text is only tested, with its counts, order, marks, line numbers and escapes, the
  "catches" lines, and the paths that it names as missing.
- Reading and writing the files' bytes is only tested, and so is which files are refused, that
  /dev/stdout and /dev/tty stand for the report's place, and what the `find` command does with links.
- Reading the text of `--keep`, which characters are blanks, and the error for a bad pin are only tested.
- Speed and memory are only tested, and so is that a run ends without a panic. Indexes and sums that
  aren't proved to be in range are checked at run time.

The tests in src/runs/ compare whole runs with a slow model, on drawn inputs that have no brackets or
backslashes, and make the disk fail at each of its calls. The scripts in test/ compare real backups by
GNU tar, with those characters too. They also try large lists, links, pipes, sockets and terminals, and
run this page's example. To check everything, run `stet prove --thorough`, and then
`stet test --thorough --scripts`.
