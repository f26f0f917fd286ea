// Runs with --keep.
import ../main { run_program }

test "with --keep, a line stays though another covers it, and the pin only lasts for that run" {
  listing = "/srv/a/__pycache__/\n/srv/a/__pycache__/m.pyc\n/srv/a/__pycache__/n.pyc\n"
    + "/srv/a/m.py\n/var/cache/x.deb\n/var/cache/y.db\n/etc/passwd\n"
  run = run_program("*.pyc\n__pycache__\n*.deb\n/var/cache\n", listing, "/etc/passwd\n", [
    "--keep", "*.pyc", "-o", "new",
  ])
  expect run.exit_code == 0
  expect run.report == """
    The proposed list has 3 of 4 patterns: 0 set aside, 1 dropped.
    It changes the fate of 0 of 7 listed paths.

    Dropped, because kept patterns exclude the same paths:
      line 3: *.deb  (1 path)
        covered by line 4: /var/cache

    Kept:
      line 1: *.pyc  (2 paths, pinned)
      line 2: __pycache__  (3 paths)
      line 4: /var/cache  (2 paths)

    """

  expect run.proposed == "*.pyc\n__pycache__\n/var/cache\n".bytes

  again = run_program(run.proposed else panic("the list was written"), listing, "/etc/passwd\n")
  expect again.exit_code == 0
  expect again.report == """
    The proposed list has 2 of 3 patterns: 0 set aside, 1 dropped.
    It changes the fate of 0 of 7 listed paths.

    Dropped, because kept patterns exclude the same paths:
      line 1: *.pyc  (2 paths)
        covered by line 2: __pycache__

    Kept:
      line 2: __pycache__  (3 paths)
      line 3: /var/cache  (2 paths)

    """
}

test "a line that pinned ones cover together is dropped" {
  run = run_program(
    "/srv/a/*.o\n/srv/*/*.o\n*.o\n/srv/b/*.o\n",
    "/srv/a/1.o\n/srv/a/2.o\n/srv/b/3.o\n/etc/passwd\n",
    "/etc/passwd\n",
    ["--keep", "/srv/b/*.o", "--keep", "/srv/a/*.o"],
  )

  expect run.exit_code == 0
  expect run.report == """
    The proposed list has 2 of 4 patterns: 0 set aside, 2 dropped.
    It changes the fate of 0 of 4 listed paths.

    Dropped, because kept patterns exclude the same paths:
      line 2: /srv/*/*.o  (3 paths)
        covered by line 1: /srv/a/*.o
        covered by line 4: /srv/b/*.o
      line 3: *.o  (3 paths)
        covered by line 1: /srv/a/*.o
        covered by line 4: /srv/b/*.o

    Kept:
      line 1: /srv/a/*.o  (2 paths, pinned)
      line 4: /srv/b/*.o  (1 path, pinned)

    """
}

test "only the first copy of a line is pinned, however often it's named" {
  run = run_program(
    "*.log  \n/var/log\n*.log\n/var/log/a.log\n",
    "/var/log/a.log\n/var/log/b.log\n/var/log/wtmp\n/etc/passwd\n",
    "/etc/passwd\n",
    ["--keep", "*.log", "--keep", "/var/log ", "--keep", "*.log"],
  )

  expect run.exit_code == 0
  expect run.report == """
    The proposed list has 2 of 4 patterns: 0 set aside, 2 dropped.
    It changes the fate of 0 of 4 listed paths.

    Dropped, because kept patterns exclude the same paths:
      line 3: *.log  (2 paths)
        covered by line 1: *.log
      line 4: /var/log/a.log  (1 path)
        covered by line 1: *.log

    Kept:
      line 1: *.log  (2 paths, pinned)
      line 2: /var/log  (3 paths, pinned)

    """
}

test "pinned lines aren't preferred as cover, or marked when they're kept for review" {
  run = run_program(
    "/var/log\n*.log\n/var/log/a.log\n# old disks\n/mnt/old\ncache/\n",
    "/var/log/a.log\n/var/log/b.log\n/var/log/wtmp\n/srv/cache/x\n/etc/passwd\n",
    "/etc/passwd\n",
    ["--keep", "*.log", "--keep", "/mnt/old", "--keep", "cache/", "--keep", "# old disks"],
  )

  expect run.exit_code == 0
  expect run.report == """
    The proposed list has 4 of 5 patterns: 0 set aside, 1 dropped.
    It changes the fate of 0 of 5 listed paths.

    Dropped, because kept patterns exclude the same paths:
      line 3: /var/log/a.log  (1 path)
        covered by line 1: /var/log

    Kept:
      line 1: /var/log  (3 paths)
      line 2: *.log  (2 paths, pinned)

    Kept for review, because they match nothing today:
      line 5: /mnt/old
      line 6: cache/
        has no effect in tar: it ends with a slash

    """
}

test "a line can be pinned with --narrow and -0" {
  run = run_program(
    "*.deb\n/var/cache\n*.db\n",
    "/var/cache/a.deb\0/var/cache/b.db\0/home/ann/books.db\0/srv/x.db\0",
    "/home/ann\n",
    ["--keep", "*.deb", "--narrow", "-0"],
  )

  expect run.exit_code == 1
  expect run.report == """
    The proposed list has 2 of 3 patterns: 1 set aside, 0 dropped.
    It changes the fate of 1 of 4 listed paths.
    It also has 1 new line.

    Set aside, because they catch protected paths:
      line 3: *.db  (3 paths)
        catches /home/ann/books.db
        replaced by /srv/*.db  (1 path)

    Kept:
      line 1: *.deb  (1 path, pinned)
      line 2: /var/cache  (2 paths)

    Now saved, because only dangerous patterns excluded them:
      /home/ann/books.db  (protected, was excluded by line 3)

    """
}

test "a --keep that's blank or names no line is an error, with no report and no list" {
  (text, message) = each(
    ("pycache", "--keep 'pycache': no line of list has that text"),
    ("a\\*\nb", `--keep 'a\*\x0ab': no line of list has that text`),
    (" ", "--keep ' ': the pattern can't be blank"),
    ("", "--keep '': the pattern can't be blank"),
  )

  run = run_program(
    "*.pyc\n\n__pycache__\n",
    "/srv/a/__pycache__/m.pyc\n/etc/passwd\n",
    "/etc/passwd\n",
    ["--keep", "*.pyc", "--keep", text, "-o", "new"],
  )
  expect run.exit_code == 2 and run.report == "" and run.proposed is none
  expect run.errors == ["prune-exclusions: {message}"]
}

test "a line that looks like an option can be pinned, and is saved as it was written" {
  text = each("-o", "--", "--help", "-*")
  list = "/a\n{text} \r\n"
  run = run_program(list, "/a/{text}\n/a/x\n/b\n", "/b\n", ["--keep", text, "-o", "new"])
  expect run.exit_code == 0 and run.proposed == list.bytes
}

test "pinning a dangerous line changes nothing, so the protected file is still saved" {
  (options, proposed): (List<Text>, Str) = each(([], ""), (["--narrow"], "/srv/*.db\n"))
  listing = "/home/ann/books.db\n/srv/x.db\n"
  unpinned = run_program("*.db\n", listing, "/home/ann\n", options)
  expect unpinned.exit_code == 1

  run = run_program("*.db\n", listing, "/home/ann\n", options + ["--keep", "*.db", "-o", "new"])
  expect run.exit_code == 1 and run.report == unpinned.report and run.proposed == proposed.bytes
}

test "a pinned line that's dangerous is set aside and narrowed, with no mark" {
  run = run_program("*.db\n", "/home/ann/books.db\n/srv/x.db\n", "/home/ann\n", [
    "--keep", "*.db", "--narrow", "-o", "new",
  ])
  expect run.exit_code == 1 and run.proposed == "/srv/*.db\n".bytes
  expect run.report == """
    The proposed list has 0 of 1 pattern: 1 set aside, 0 dropped.
    It changes the fate of 1 of 2 listed paths.
    It also has 1 new line.

    Set aside, because they catch protected paths:
      line 1: *.db  (2 paths)
        catches /home/ann/books.db
        replaced by /srv/*.db  (1 path)

    Now saved, because only dangerous patterns excluded them:
      /home/ann/books.db  (protected, was excluded by line 1)

    """
}
