# prune-exclusions

Shortens a list of backup exclusions while skipping the same files, and exposes any pattern that
catches something precious. The GNU C library's `fnmatch` does the matching, in a sandbox.

Build it with `stet release -o out/prune-exclusions`, which needs a C compiler, and ship the whole
folder. It runs on Linux with glibc and its C.UTF-8 locale.

    prune-exclusions EXCLUSIONS LISTING PROTECTED [-o FILE] [-0]

It prints a report. With `-o` it also writes the proposed list, which is the old one less some
lines. It exits with 0 if all is well, 1 if a pattern was set aside or a protected path isn't in the
listing, and 2 on an error.

## An example

    $ printf '%s\n' '*.deb' /var/cache '*.db' /mnt/old > exclusions
    $ printf '%s\n' /var/cache/a.deb /var/cache/b.db /home/ann/books.db /srv/x.db > listing
    $ echo /home/ann > protected
    $ out/prune-exclusions exclusions listing protected -o proposed
    The proposed list has 2 of 4 patterns: 1 set aside, 1 dropped.
    It changes the fate of 2 of 4 listed paths.

    Set aside, because they catch protected paths:
      line 3: *.db  (3 paths)
        catches /home/ann/books.db

    Dropped, because kept patterns exclude the same paths:
      line 1: *.deb  (1 path)
        covered by line 2: /var/cache

    Kept:
      line 2: /var/cache  (2 paths)

    Kept for review, because they match nothing today:
      line 4: /mnt/old

    Now saved, because only dangerous patterns excluded them:
      /home/ann/books.db  (protected, was excluded by line 3)
      /srv/x.db  (was excluded by line 3)
    $ cat proposed
    /var/cache
    /mnt/old

All of this is about the files in the listing. Tomorrow, a `.deb` outside /var/cache would be saved,
and a kept pattern could catch a new file in a protected folder, so run it again now and then.

## The inputs

**The listing** has a path on each line, or with `-0`, each before a zero byte. A path is a folder if
it ends with a slash or has something listed below it. This lists a tree, with any names:

    find /srv -xdev -type d -printf '%p/\0' -o -print0 > listing

**The protected list** has a path on each line, with no wildcards or comments. A folder protects all
that's in it. In both files, `a/b`, `./a/b` and `/a/b` are the same path, and `..` is refused.

**The exclusions** have a pattern on each line, read as GNU `tar --exclude-from` reads them when it's
given absolute paths:

- A pattern matches a whole path, or the part after any slash. So `cache` matches at any depth, and
  `/cache` only at the top.
- `*`, `?` and `[…]` match slashes and leading dots too. Case matters.
- A pattern that matches a folder excludes everything below it.
- Blanks at the end of a line are ignored. No line negates another, and one that starts with `#` is a
  comment only as long as it matches nothing.
- Unlike in tar, `./cache` means `/cache`, and `cache/` matches folders of that name.

Time grows with patterns × paths, and with how many patterns exclude each path. 500 patterns and a
million paths took 16 seconds and 300 MB on four cores.

## What's proved

Given the tree of paths and which patterns match each path, the choice of patterns is proved:

- No pattern that stays excludes a protected path, even through a folder above it.
- A listed path is still excluded exactly if a harmless pattern excluded it before, and the paths
  picked for "Now saved" are exactly those whose fate changes.
- A pattern is set aside exactly if it catches something protected. One that matches nothing stays.
- The patterns picked to explain a dropped one are kept, and exclude every listed path that it did.
- Each kept pattern excludes a listed path that no other kept one does. The list may still not be the
  shortest possible.

It's also proved that a batch of fnmatch's answers is accepted only if each is match or no match, and
that neither the report nor the list is written unless the matching succeeded.

## What's only tested

Reading the files, building the tree, what fnmatch is asked and how its answers are tied to paths,
the C code, the greedy order of the picks, the text of the report and of the proposed list, and the
refusal to overwrite an input. Whole runs are compared with a slow model, and with real backups made
by GNU tar. fnmatch itself is trusted.
