// Runs on lists that repeat a line. test/copies.py checks what that costs.
import ../main { run_program }

test "each copy of a line is shown under its own number, with the lines that cover it" {
  run = run_program(
    ".cache\n/home/u0/.cache\n.cache \n/home/u1/.cache\n.cache\n/home/u0/.cache\n",
    "/home/u0/.cache/0\n/home/u1/.cache/1\n/home/u0/.cache/2\n/etc/passwd\n",
    "/etc/passwd\n",
    ["--keep", "/home/u0/.cache", "--keep", "/home/u1/.cache"],
  )

  expect run.exit_code == 0
  expect run.report == """
    The proposed list has 2 of 6 patterns: 0 set aside, 4 dropped.
    It changes the fate of 0 of 4 listed paths.

    Dropped, because kept patterns exclude the same paths:
      line 1: .cache  (3 paths)
        covered by line 2: /home/u0/.cache
        covered by line 4: /home/u1/.cache
      line 3: .cache  (3 paths)
        covered by line 2: /home/u0/.cache
        covered by line 4: /home/u1/.cache
      line 5: .cache  (3 paths)
        covered by line 2: /home/u0/.cache
        covered by line 4: /home/u1/.cache
      line 6: /home/u0/.cache  (2 paths)
        covered by line 2: /home/u0/.cache

    Kept:
      line 2: /home/u0/.cache  (2 paths, pinned)
      line 4: /home/u1/.cache  (1 path, pinned)

    """
}

test "each copy of a dangerous line is set aside and named, and the first is narrowed" {
  run = run_program(
    "*.db\n*.tmp\n*.db\n\u{feff}*.tmp\n*.tmp\n/mnt/old\n/mnt/old\n",
    "/home/ann/books.db\n/srv/x.db\n/var/cache/1.tmp\n/var/cache/2.tmp\n",
    "/home/ann\n",
    ["--narrow"],
  )

  expect run.exit_code == 1
  expect run.report == """
    The proposed list has 4 of 7 patterns: 2 set aside, 1 dropped.
    It changes the fate of 1 of 4 listed paths.
    It also has 1 new line.

    Set aside, because they catch protected paths:
      line 1: *.db  (2 paths)
        catches /home/ann/books.db
        replaced by /srv/*.db  (1 path)
      line 3: *.db  (2 paths)
        catches /home/ann/books.db

    Dropped, because kept patterns exclude the same paths:
      line 5: *.tmp  (2 paths)
        covered by line 2: *.tmp

    Kept:
      line 2: *.tmp  (2 paths)

    Kept for review, because they match nothing today:
      line 4: *.tmp
        has no effect in tar: it starts with a byte-order mark
      line 6: /mnt/old
      line 7: /mnt/old

    Now saved, because only dangerous patterns excluded them:
      /home/ann/books.db  (protected, was excluded by lines 1, 3)

    """
}
