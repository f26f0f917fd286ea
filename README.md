# prune-exclusions

Shortens a list of backup exclusions while skipping the same files, and exposes any pattern that
catches something precious. The GNU C library's `fnmatch` does the matching, in a sandbox.

Build it with `stet release -o out/prune-exclusions`, which needs a C compiler, and ship the whole
folder. It runs on Linux with glibc and its C.UTF-8 locale.

    prune-exclusions EXCLUSIONS LISTING PROTECTED [-o FILE] [-0] [--narrow] [--keep PATTERN]...

It prints a report. With `-o` it also writes the proposed list, which is the old one less some
lines, plus any new ones from `--narrow`. `-o` can't name an input or the place where the report
goes, though `/dev/null` is always allowed.

It exits with 0 if all is well, 2 on an error, and 1 if the report needs attention, because:

- a pattern was set aside,
- the protected list has no path in it,
- a protected path isn't in the listing, or
- a protected path is listed with nothing below it, and ends with a slash in either file.

## An example

    $ printf '%s\n' '*.deb' /var/cache '*.db' /mnt/old > exclusions
    $ printf '%s\n' /var/cache/a.deb /var/cache/b.db /home/ann/books.db /srv/x.db > listing
    $ echo /home/ann > protected
    $ out/prune-exclusions exclusions listing protected -o proposed
    The proposed list has 2 of 4 patterns: 1 set aside, 1 dropped.
    It changes the fate of 2 of 4 listed paths.

    Set aside, because they catch protected paths:
      line 3: *.db  (3 paths)
        catches /home/ann/books.db

    Dropped, because kept patterns exclude the same paths:
      line 1: *.deb  (1 path)
        covered by line 2: /var/cache

    Kept:
      line 2: /var/cache  (2 paths)

    Kept for review, because they match nothing today:
      line 4: /mnt/old

    Now saved, because only dangerous patterns excluded them:
      /home/ann/books.db  (protected, was excluded by line 3)
      /srv/x.db  (was excluded by line 3)
    $ cat proposed
    /var/cache
    /mnt/old

All of this is about the files in the listing. Tomorrow, a `.deb` outside /var/cache would be saved,
and a kept pattern could catch a new file in a protected folder, so run it again now and then.

## Pinning a line

To keep `*.deb` for tomorrow's files, pin it with `--keep`, which may be given several times:

    $ out/prune-exclusions exclusions listing protected --keep '*.deb'
    The proposed list has 3 of 4 patterns: 1 set aside, 0 dropped.
    …
    Kept:
      line 1: *.deb  (1 path, pinned)
      line 2: /var/cache  (2 paths)
    …

- It pins the first line whose text is exactly PATTERN, apart from final blanks on either. Later copies
  are ordinary lines. A byte-order mark counts as part of the text, though the report doesn't show it.
- If PATTERN is blank, or no line has that text, it exits with 2, with no report and no list.
- A pinned line stays, unchanged and in its place. Pinned lines are picked before any other, so a line
  that they cover is dropped. One that matches nothing is kept for review, as usual.
- **A pinned line that catches something protected is still set aside,** and the exit code is 1.
  `--narrow` can replace it.
- The proposed list doesn't record pins, so give them on every run.

## Narrowing a dangerous pattern

Losing `*.db` put /srv/x.db back in the backup. `--narrow` writes narrower lines in its place:

    $ out/prune-exclusions exclusions listing protected -o proposed --narrow
    The proposed list has 2 of 4 patterns: 1 set aside, 1 dropped.
    It changes the fate of 1 of 4 listed paths.
    It also has 1 new line.

    Set aside, because they catch protected paths:
      line 3: *.db  (3 paths)
        catches /home/ann/books.db
        replaced by /srv/*.db  (1 path)
    …
    $ cat proposed
    /var/cache
    /srv/*.db
    /mnt/old

Each new line starts with the path of a *branch*: a file or folder that's neither protected nor above
a protected path, but whose parent is above one. Only lines that today's listing needs are written, and
what none of them excludes is under "Now saved". Your own lines and the exit code are as without the
option. NOTES.md has the exact rules.

**New lines follow today's files, so keep your original list to narrow again.** If /opt/y.db turns up
tomorrow, no line of the proposed list excludes it, and only the original `*.db` can give you one.

## The inputs

**The listing** has a path on each line, or with `-0`, each before a zero byte. A path is a folder if
it ends with a slash or has something listed below it. This lists a tree, with any names:

    find /srv -xdev -xtype d -printf '%p/\0' -o -print0 > listing

It lists a link to a folder with a final slash, and doesn't follow it. If `find` can't tell where a link
leads, as in a loop of links, it complains and exits with 1, but still lists the link, without a slash.

The listing has to have all that the backup sees, since a file that it leaves out isn't checked, even
in a protected folder. `-xdev` leaves out other disks, so use it only if the backup does too. Such
a disk is listed as an empty folder, which is reported only if the protected list names that folder.
Without `-0`, a name can't have a line break, and loses a final carriage return, so `Icon?` isn't seen
to catch a Mac's `Icon\r`.

**The protected list** has a path on each line, with no wildcards or comments. A folder protects all
that's in it. A path that isn't in the listing may be misspelled, so it's checked and also reported.
In both files, `a/b`, `./a/b` and `/a/b` are the same path, and `..` is refused.

**Links aren't followed.** If /home/ann is a link to /data/ann, protecting `/home/ann` protects only the
link. With a listing from the command above, it's reported as "listed with nothing inside", and the exit
code is 1. Protect `/data/ann` in its place, which `realpath /home/ann` prints, and see that the listing
and the backup both have that folder. **A link to a file, a link inside a protected folder, and any link
in a listing that's made in another way still go unnoticed,** so protect what those lead to yourself.

**The exclusions** have a pattern on each line, read as GNU `tar --exclude-from` reads them when it's
given absolute paths, from `/` down, in the C.UTF-8 locale. The report doesn't hold for other tools.

- A pattern matches a whole path, or the part after any slash. So `cache` matches at any depth, and
  `/cache` only at the top.
- `*`, `?` and `[…]` match slashes and leading dots too. Case matters.
- A pattern that matches a folder excludes everything below it. So one that matches `/`, such as `?`,
  excludes everything, which isn't so for a backup that starts lower down.
- Blanks at the end of a line are ignored. No line negates another, and one that starts with `#` is a
  comment only as long as it matches nothing.
- A line that's cut off in a range, such as `*[0-`, is an error, since what it matches in tar changes
  with the line before it. That's any line, even a comment, that apart from final blanks and slashes
  ends with `-` inside a `[` that's never closed. A `]` doesn't close it if it's escaped, comes first in
  the brackets, or ends something like `[:digit:]`. NOTES.md has a few more that fnmatch misreads.
- A line has no effect in tar if it starts with a byte-order mark, starts with `./` or is just `.`, or
  ends with a slash. (After nothing but stars, `/` or `\/` matches `/` itself.) Such a line excludes
  nothing, so it's kept for review, with the reason. But you may mend it, so it's set aside if it would
  then catch a protected path: `./cache` is checked as `/cache`, and `cache/` as folders of that name.
- In tar, a line that starts with a byte-order mark does exclude a file whose name starts with one. The
  line is set aside if that file is protected, but it counts 0 paths, so "Now saved" can be wrong about
  such a name.
- In another locale, a range such as `[a-z]` or `[а-я]` can match more letters than it does here. So run
  tar with `LC_ALL=C.UTF-8`, or it may exclude a protected file.

Time grows with patterns × paths, and memory with the paths and how many patterns match each. 500
patterns and a million paths took under 20 seconds and about 300 MB on four cores. Narrowing four of
them added about a second with 20,000 branches, and six with a new line for each of 300,000 files.
With all the paths in one branch, it added 130 MB. Pinning 200 of the patterns added nothing. It's
slower if thousands of kept lines exclude the same paths, and each dropped line needs several of them.
A dropped line that needs 200 kept ones adds about two seconds for a million paths, and names that
aren't ASCII take several times as long to match.

Copies of a line, which differ at most in final blanks, are matched and explained just once, so they
cost next to nothing. Each is still shown under its own number, and "Now saved" names all of them beside
each path, so hundreds of copies of a dangerous line can make a very long report.

## What's proved

These rules hold from the paths and patterns in your three files to the bytes of the proposed list, as
long as fnmatch always gives the same answer to the same question. src/proposal.stet states most of them.

In each rule, "excludes" means as this program reads a line. **That tar reads it the same way is only
tested.** A line is *dangerous* if it excludes a protected path or a listed path in a protected folder,
even through a folder above it, or would once it's mended.

**Your own lines**

- A line is set aside exactly if it's dangerous, so none that stays is dangerous.
- The lines that stay exclude a listed path exactly if a line that isn't dangerous excluded it before.
- A line that matches nothing, or has no effect in tar, stays unless it's dangerous. One with no effect
  counts toward no path's fate.
- `--keep` pins the first line with each text, and no others. A pinned line stays unless it's dangerous.
- Each line under "Kept" that isn't pinned excludes a listed path that no other line there does. The
  list may still not be the shortest possible.
- The lines picked to explain a dropped one are kept, and exclude every listed path that it did.
- The paths picked for "Now saved" are exactly the listed paths whose fate changes.
- The proposed list is the lines that stay, unchanged and in their old order. It has nothing else,
  except that `--narrow` puts new lines where their old ones stood.

**New lines, from `--narrow`**

These suppose that each new line has an effect in tar, and matches nothing outside its branch. **That is
only tested.**

- A new line excludes nothing protected, even a file that isn't listed yet.
- It excludes no listed path that its old line didn't.
- "Now saved" is still exact, with the new lines counted.

**The run**

- In a file that's accepted, each line is read as one pattern or path, and none is lost or made up.
  With `-0`, the same goes for each path before a zero byte.
- Each answer from fnmatch is credited to the right pattern and path, and no pair is passed over. A copy
  of a line goes by the answers for the first, and all of these rules hold for it too.
- Matching fails exactly if an answer is missing, or is neither match nor no match. Then neither the
  report nor the list is written, and the exit code is 2.
- The only file that's saved is the one named by `-o`, and only after the system has said that it
  isn't any of the three inputs, or the same file as /dev/stdout.
- A run without an error has printed every piece of its report and saved any `-o` file but /dev/null.
  It exits with 1 exactly in the four cases at the top of this page, and otherwise with 0.
- A name that's been escaped for the report has no newline in it.

## Where the proofs stop

- **Links.** Paths are compared by name. That the `find` command gives a link to a folder its final
  slash is only tested, and "The inputs" says which links go unnoticed.
- **That fnmatch is steady.** It isn't for a line that's cut off in a range. That all such lines are
  refused is only tested.
- **What a line means.** Turning a line into questions for fnmatch, and deciding that it has no effect,
  are only tested. So is which bytes fnmatch reads as characters, and so which part of a path has to be
  asked about by itself. "The inputs" gives the known differences from tar.
- **Which new lines are written.** That they follow NOTES.md, exclude all that they could, and have
  none to spare, is only tested.
- **Reading `--keep`.** That its text is the bytes that you typed, which characters are blanks, and the
  error for a text that names no line, are only tested.
- **The C code.** That it asks fnmatch what it was given, in the right locale, and returns the answers
  in order, is only tested. fnmatch itself is trusted. Its odd answers are tested with made-up ones.
- **The report's text.** The decisions above are proved, but printing them is only tested. So are the
  counts, the order, the "pinned" marks, the "catches" lines, the line numbers under "Now saved", which
  protected paths are named as missing, and that every name is escaped.
- **The disk.** Reading a file's bytes, and writing the list's bytes to the `-o` file, are only tested.
  So is that /dev/stdout and /dev/tty stand for the report's place.
- **What the checks on `-o` can't see.** They miss a link that's made just before the save. They can't
  see past a pipe, so `-o` can overwrite a file that you `cat` in, or `tee` the report to. Nothing stops
  your shell from redirecting the report into an input, and in `-o new > new` it empties that file
  before the run is refused.
- **The rest.** The greedy order of the picks, what copies cost, and which files are refused, are only
  tested. So is that a run ends without a panic or running out of memory. It does panic, with exit 101
  and nothing written, if the process that runs fnmatch is killed. Indexes and sums that aren't proved
  to be in range are checked at run time.

## How it's tested

- Whole runs are compared with a slow model, which gives the exact report, list and exit code. It draws
  each spelling of a path, comments, `-0`, and names that aren't ASCII or UTF-8, but no brackets or
  backslashes. With `--narrow`, it tries every offer on the whole listing. With `--keep`, it pins
  lines of every kind, in any order and more than once.
- Real backups by GNU tar are compared, with those names, with brackets and backslashes, and with each
  spelling of a line that has no effect. Each case is also run with `--narrow`, and tar is given each
  new line by itself, and protected files that the listing left out.
- Names that are nearly UTF-8 are in both of those, and are also put to fnmatch a tail at a time, as tar
  does it.
- Thousands of lines with broken brackets are each refused, or match the same after different lines.
- The `find` command is taken from this page, and run on a tree with every kind of link.
- A run is repeated with the disk failing at each of its calls, and one prunes 500 patterns against
  200,000 paths. Lists where thousands of patterns overlap are run against a time limit, and so are
  thousands of pins, and narrowing to 20,000 branches.
- Hundreds of copies of each kind of line are compared, in time and memory, with lines that match nothing.
- A file, a pipe and a socket are each given as two or three of the inputs.
- The report is sent to a file, a pipe, a socket and a terminal, with `-o` as each name for that place.
