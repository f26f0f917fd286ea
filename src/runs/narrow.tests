// Runs with --narrow.
import ../main { run_program }

test "with --narrow, a dangerous line is replaced where it stood, and the new list is safe" {
  listing = "/srv/app/m.o\n/home/ann/mail/odd.o\n/home/ann/mail/1.eml\n/home/ann/a.o\n"
    + "/home/bob/b.o\n/home/bob/src/c.o\n/home/bob/src/c.c\n/etc/passwd\n/tmp/t.o\n"
    + "/var/cache/x.deb\n"
  run = run_program("/tmp\n*.o\n/var/cache\n", listing, "/home/ann/mail\n", [
    "--narrow", "-o", "new",
  ])
  expect run.exit_code == 1
  expect run.report == """
    The proposed list has 2 of 3 patterns: 1 set aside, 0 dropped.
    It changes the fate of 1 of 10 listed paths.
    It also has 3 new lines.

    Set aside, because they catch protected paths:
      line 2: *.o  (6 paths)
        catches /home/ann/mail/odd.o
        replaced by /srv/*.o  (1 path)
        replaced by /home/ann/a.o  (1 path)
        replaced by /home/bob/*.o  (2 paths)

    Kept:
      line 1: /tmp  (1 path)
      line 3: /var/cache  (1 path)

    Now saved, because only dangerous patterns excluded them:
      /home/ann/mail/odd.o  (protected, was excluded by line 2)

    """

  expect run.proposed == "/tmp\n/srv/*.o\n/home/ann/a.o\n/home/bob/*.o\n/var/cache\n".bytes

  again = run_program(
    run.proposed else panic("the list was written"),
    listing,
    "/home/ann/mail\n",
    ["--narrow"],
  )
  expect again.exit_code == 0
  expect again.report == """
    The proposed list has 5 of 5 patterns: 0 set aside, 0 dropped.
    It changes the fate of 0 of 10 listed paths.

    Kept:
      line 1: /tmp  (1 path)
      line 2: /srv/*.o  (1 path)
      line 3: /home/ann/a.o  (1 path)
      line 4: /home/bob/*.o  (2 paths)
      line 5: /var/cache  (1 path)

    """
}

test "a line that excludes a branch itself is replaced by the branch's path" {
  run = run_program(
    "/home\n/home/bob/.cache\n/home/cy\n",
    "/home/\n/home/ann/\n/home/ann/keys/\n/home/ann/keys/id\n/home/ann/film.avi\n"
      + "/home/bob/\n/home/bob/.cache/x\n/home/bob/notes\n/home/cy/z\n",
    "/home/ann/keys\n",
    ["--narrow"],
  )

  expect run.exit_code == 1
  expect run.report == """
    The proposed list has 2 of 3 patterns: 1 set aside, 0 dropped.
    It changes the fate of 4 of 9 listed paths.
    It also has 2 new lines.

    Set aside, because they catch protected paths:
      line 1: /home  (9 paths)
        catches /home/ann/keys  (through the folder /home)
        replaced by /home/ann/film.avi  (1 path)
        replaced by /home/bob  (3 paths)

    Kept:
      line 2: /home/bob/.cache  (1 path)
      line 3: /home/cy  (1 path)

    Now saved, because only dangerous patterns excluded them:
      /home  (was excluded by line 1)
      /home/ann  (was excluded by line 1)
      /home/ann/keys  (protected, was excluded by line 1)
      /home/ann/keys/id  (protected, was excluded by line 1)

    """
}

test "a line is cut at each slash and star that fits, and the shorter offer comes first" {
  run = run_program(
    "/home/*/cache\ncache\n",
    "/home/ann/cache/wallet\n/home/ann/cache/junk\n/home/bob/web/cache/1\n"
      + "/home/bob/web/cache/2\n/home/bob/cache/3\n/home/bob/cachet\n/var/cache/4\n",
    "/home/ann/cache/wallet\n",
    ["--narrow"],
  )

  expect run.exit_code == 1
  expect run.report == """
    The proposed list has 0 of 2 patterns: 2 set aside, 0 dropped.
    It changes the fate of 1 of 7 listed paths.
    It also has 4 new lines.

    Set aside, because they catch protected paths:
      line 1: /home/*/cache  (5 paths)
        catches /home/ann/cache/wallet  (through the folder /home/ann/cache)
        replaced by /home/ann/cache/junk  (1 path)
        replaced by /home/bob/cache  (1 path)
        replaced by /home/bob/*/cache  (2 paths)
      line 2: cache  (6 paths)
        catches /home/ann/cache/wallet  (through the folder /home/ann/cache)
        replaced by /var/cache  (1 path)

    Now saved, because only dangerous patterns excluded them:
      /home/ann/cache/wallet  (protected, was excluded by lines 1, 2)

    """
}

test "the picks of several dangerous lines don't repeat each other's work" {
  run = run_program(
    "*.log\n/var/*/*.gz\n/var/log/*\n",
    "/var/log/audit/a.log\n/var/log/audit/b.gz\n/var/log/web/w.log\n/var/log/web/w.gz\n"
      + "/var/log/sys.log\n/var/lib/old/d.gz\n/var/lib/keep\n",
    "/var/log/audit\n",
    ["--narrow"],
  )

  expect run.exit_code == 1
  expect run.report == """
    The proposed list has 0 of 3 patterns: 3 set aside, 0 dropped.
    It changes the fate of 2 of 7 listed paths.
    It also has 3 new lines.

    Set aside, because they catch protected paths:
      line 1: *.log  (3 paths)
        catches /var/log/audit/a.log
        replaced by /var/log/sys.log  (1 path)
      line 2: /var/*/*.gz  (3 paths)
        catches /var/log/audit/b.gz
        replaced by /var/lib/*.gz  (1 path)
      line 3: /var/log/*  (5 paths)
        catches /var/log/audit
        replaced by /var/log/web  (2 paths)

    Now saved, because only dangerous patterns excluded them:
      /var/log/audit/a.log  (protected, was excluded by lines 1, 3)
      /var/log/audit/b.gz  (protected, was excluded by lines 2, 3)

    """
}

test "a branch's name is escaped, and one with a line break gets no offer" {
  run = run_program(
    "/data\n*.py[co] \n",
    "/data/keep/k.pyc\0./data/a[1]/f\0/data/why?*\0/data/b\\c\0/data/end \0/data/two\n"
      + "lines\0/my [old] src/m.pyo\0/my [old] src/two\nlines.pyc\0",
    "/data/keep\n",
    ["-0", "--narrow"],
  )

  expect run.exit_code == 1
  expect run.report == """
    The proposed list has 0 of 2 patterns: 2 set aside, 0 dropped.
    It changes the fate of 2 of 8 listed paths.
    It also has 5 new lines.

    Set aside, because they catch protected paths:
      line 1: /data  (6 paths)
        catches /data/keep  (through the folder /data)
        replaced by /data/a\\[1]  (1 path)
        replaced by /data/why\\?\\*  (1 path)
        replaced by /data/b\\\\c  (1 path)
        replaced by /data/end[ ]  (1 path)
      line 2: *.py[co]  (3 paths)
        catches /data/keep/k.pyc
        replaced by /my \\[old] src/*.py[co]  (2 paths)

    Now saved, because only dangerous patterns excluded them:
      /data/keep/k.pyc  (protected, was excluded by lines 1, 2)
      /data/two\\x0alines  (was excluded by line 1)

    """
}

test "a line with no effect in tar offers nothing, and no third line is shown without a pick" {
  run = run_program(
    "mail/\n./home\n*.db\n/srv\n",
    "/home/ann/mail/i.db\n/home/bob/mail/2.eml\n/srv/x.db\n",
    "/home/ann/mail\n",
    ["--narrow"],
  )

  expect run.exit_code == 1
  expect run.report == """
    The proposed list has 1 of 4 patterns: 3 set aside, 0 dropped.
    It changes the fate of 1 of 3 listed paths.

    Set aside, because they catch protected paths:
      line 1: mail/  (0 paths)
        has no effect in tar: it ends with a slash
        catches /home/ann/mail
      line 2: ./home  (0 paths)
        has no effect in tar: it starts with ./
        catches /home/ann/mail  (through the folder /home)
      line 3: *.db  (2 paths)
        catches /home/ann/mail/i.db

    Kept:
      line 4: /srv  (1 path)

    Now saved, because only dangerous patterns excluded them:
      /home/ann/mail/i.db  (protected, was excluded by line 3)

    """
}

test "nothing is offered above a protected path that isn't listed" {
  run = run_program(
    "/srv/*\n*.bak\n",
    "/srv/www/index.html\n/srv/www/index.bak\n/srv/tmp/a.bak\n/srv/tmp/b\n",
    "/srv/www\n/srv/tmp/b/key\n",
    ["--narrow"],
  )

  expect run.exit_code == 1
  expect run.report == """
    The proposed list has 0 of 2 patterns: 2 set aside, 0 dropped.
    It changes the fate of 3 of 4 listed paths.
    It also has 1 new line.

    Set aside, because they catch protected paths:
      line 1: /srv/*  (4 paths)
        catches /srv/www
        catches /srv/tmp/b/key  (through the folder /srv/tmp)
        replaced by /srv/tmp/a.bak  (1 path)
      line 2: *.bak  (2 paths)
        catches /srv/www/index.bak

    Protected, but not in the listing (check the spelling):
      /srv/tmp/b/key

    Now saved, because only dangerous patterns excluded them:
      /srv/www/index.html  (protected, was excluded by line 1)
      /srv/www/index.bak  (protected, was excluded by lines 1, 2)
      /srv/tmp/b  (was excluded by line 1)

    """
}

test "a pick ends with a plain newline, whatever its old line ended with" {
  run = run_program("# Junk\r\n*.o \r\n/mnt\r\n", "/a/x.o\n/b/x.o\n", "/a\n", [
    "--narrow", "-o", "new",
  ])
  expect run.exit_code == 1 and run.proposed == "# Junk\r\n/b/*.o\n/mnt\r\n".bytes
}

test "a long list of picks isn't cut" {
  run = run_program("*.o\n", List.filled_by(13, n => "/{n}.o\n").join(""), "/0.o\n", ["--narrow"])
  expect run.exit_code == 1 and run.report.count("    replaced by ") == 12
}
