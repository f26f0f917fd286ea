// The report and the exit code of a plain run: odd names, lines that have no effect in tar, and
// protected paths that couldn't be checked.
import ../main { run_program }

test "the exit code is 0 if nothing precious is at risk" {
  run = run_program("/tmp\n/tmp/*\n", "/tmp/a\n/b\n", "/b\n")
  expect run.exit_code == 0 and run.errors == []
  expect run.report.starts_with("The proposed list has 1 of 2 patterns: 0 set aside, 1 dropped.\n")
}

test "the exit code is 1 if a pattern is dangerous, or a protected path isn't in the listing" {
  run = run_program("/tmp\n", "/tmp/a\n", each("/tmp/a\n", "/typo\n"))
  expect run.exit_code == 1 and run.errors == []
}

test "with -0, a listed name can have a line break" {
  run = run_program("*.o\n", "/a/b\nc.o\0", "/a\n", ["-0"])
  expect run.exit_code == 1 and run.report.contains("    catches /a/b\\x0ac.o\n")
}

test "a name in an old encoding is caught as it is in tar, whatever its folder is called" {
  (folder, shown_folder): (List<u8>, Str) =
    each(("cafe", "cafe"), (['c', 'a', 'f', 0xe9], `caf\xe9`))
  (name, shown_name): (List<u8>, Str) = each(
    ([0xf5, 0xa1, 0xb0, 0xa1], `\xf5\xa1\xb0\xa1`),
    ([0xf4, 0x90, 0x80, 0x80], `\xf4\x90\x80\x80`),
  )

  run = run_program("?.db\n", concat(["/home/", folder, "/", name, ".db\n"]), "/home\n", [
    "-o", "new",
  ])
  expect run.exit_code == 1 and run.proposed == []
  expect run.report.contains("    catches /home/{shown_folder}/{shown_name}.db\n")
}

test "a line that works in tar isn't dropped for one that doesn't" {
  run = run_program(
    "*.pyc\n__pycache__/\n__pycache__\n",
    "/src/m.py\n/src/__pycache__/\n/src/__pycache__/m.pyc\n",
    "/src/m.py\n",
    ["-o", "new"],
  )

  expect run.exit_code == 0 and run.proposed == "__pycache__/\n__pycache__\n".bytes
  expect run.report == """
    The proposed list has 2 of 3 patterns: 0 set aside, 1 dropped.
    It changes the fate of 0 of 3 listed paths.

    Dropped, because kept patterns exclude the same paths:
      line 1: *.pyc  (1 path)
        covered by line 3: __pycache__

    Kept:
      line 3: __pycache__  (2 paths)

    Kept for review, because they match nothing today:
      line 2: __pycache__/
        has no effect in tar: it ends with a slash

    """
}

test "a line with no effect in tar is kept for review, with the first reason that fits" {
  run = run_program(
    "\u{feff}*.log\n# was /var/tmp/\n./var/cache/\n/var/cache\n./var/log\n/var/log/*\n/var/tmp/ \n",
    "/etc/passwd\n/var/cache/a.deb\n/var/log/x.log\n/var/tmp/t\n",
    "/etc\n",
  )

  expect run.exit_code == 0
  expect run.report == """
    The proposed list has 6 of 6 patterns: 0 set aside, 0 dropped.
    It changes the fate of 0 of 4 listed paths.

    Kept:
      line 4: /var/cache  (1 path)
      line 6: /var/log/*  (1 path)

    Kept for review, because they match nothing today:
      line 1: *.log
        has no effect in tar: it starts with a byte-order mark
      line 3: ./var/cache/
        has no effect in tar: it starts with ./
      line 5: ./var/log
        has no effect in tar: it starts with ./
      line 7: /var/tmp/
        has no effect in tar: it ends with a slash

    """
}

test "a line with no effect is set aside if it would be dangerous once mended, and changes no fate" {
  run = run_program(
    "mail/\n*.db\n./srv\n",
    "/home/ann/mail/1.eml\n/home/ann/mail/index.db\n/home/bob/mail/2.eml\n/srv/x.db\n",
    "/home/ann/mail\n",
  )

  expect run.exit_code == 1
  expect run.report == """
    The proposed list has 1 of 3 patterns: 2 set aside, 0 dropped.
    It changes the fate of 2 of 4 listed paths.

    Set aside, because they catch protected paths:
      line 1: mail/  (0 paths)
        has no effect in tar: it ends with a slash
        catches /home/ann/mail
      line 2: *.db  (2 paths)
        catches /home/ann/mail/index.db

    Kept for review, because they match nothing today:
      line 3: ./srv
        has no effect in tar: it starts with ./

    Now saved, because only dangerous patterns excluded them:
      /home/ann/mail/index.db  (protected, was excluded by line 2)
      /srv/x.db  (was excluded by line 2)

    """
}

test "a protected list with no path in it needs attention, and the list is still pruned" {
  run = run_program(
    "\u{feff}# old list\n*.doc\n/docs/*.doc\n",
    "/docs/q.doc\n/docs/r.txt\n",
    each("\n", "", "\u{feff}\r\n"),
    ["-o", "new"],
  )

  expect run.exit_code == 1 and run.proposed == "\u{feff}# old list\n*.doc\n".bytes
  expect run.report == """
    The proposed list has 1 of 2 patterns: 0 set aside, 1 dropped.
    It changes the fate of 0 of 2 listed paths.
    Nothing is protected, so no pattern was checked for danger.

    Dropped, because kept patterns exclude the same paths:
      line 3: /docs/*.doc  (1 path)
        covered by line 2: *.doc

    Kept:
      line 2: *.doc  (1 path)

    """
}

test "a protected folder that's listed with nothing inside needs attention" {
  run = run_program("*.db\n", "/srv/x.db\n/home/\n", "/home\n", ["-o", "new"])
  expect run.exit_code == 1 and run.proposed == "*.db\n".bytes
}

test "a protected link to a folder is reported as empty, if the listing gives it a final slash" {
  listing = "/\0/home/\0/home/ann/\0/data/\0/data/ann/\0/data/ann/books.db\0"
  run = run_program("*.db\n", listing, "/home/ann\n", ["-0"])
  expect run.exit_code == 1
  expect run.report == """
    The proposed list has 1 of 1 pattern: 0 set aside, 0 dropped.
    It changes the fate of 0 of 6 listed paths.

    Protected, but listed with nothing inside (check the listing):
      /home/ann

    Kept:
      line 1: *.db  (1 path)

    """
}

test "protected folders with nothing inside are named once each, in the listing's order" {
  run = run_program(
    "*.db\n",
    "/srv/\n/srv/x.db\n/mnt/photos\n/home/\n/etc/\n/etc/empty/\n/etc/passwd\n",
    "/home\n/etc\n/mnt/photos/\n/root\n/home/\n",
  )

  expect run.exit_code == 1
  expect run.report == """
    The proposed list has 1 of 1 pattern: 0 set aside, 0 dropped.
    It changes the fate of 0 of 7 listed paths.

    Protected, but not in the listing (check the spelling):
      /root

    Protected, but listed with nothing inside (check the listing):
      /mnt/photos
      /home

    Kept:
      line 1: *.db  (1 path)

    """
}

test "a protected file, or an empty folder inside a protected one, needs no attention" {
  run = run_program("*.o\n", "/etc/\n/etc/empty/\n/vault.key\n/src/a.o\n", "/etc\n/vault.key\n", [
    "-o", "/dev/null",
  ])
  expect run.exit_code == 0
  expect run.report == """
    The proposed list has 1 of 1 pattern: 0 set aside, 0 dropped.
    It changes the fate of 0 of 4 listed paths.

    Kept:
      line 1: *.o  (1 path)

    """
}

test "ten catches are shown at most, and every path that's now saved" {
  run = run_program(
    "*.log\n",
    List.filled_by(12, n => "/var/audit/{n + 1}.log\n").join("")
      + "/var/audit/keys\n/srv/web.log\n",
    "/var/audit\n",
  )
  expect run.exit_code == 1
  expect run.report == """
    The proposed list has 0 of 1 pattern: 1 set aside, 0 dropped.
    It changes the fate of 13 of 14 listed paths.

    Set aside, because they catch protected paths:
      line 1: *.log  (13 paths)
        catches /var/audit/1.log
        catches /var/audit/2.log
        catches /var/audit/3.log
        catches /var/audit/4.log
        catches /var/audit/5.log
        catches /var/audit/6.log
        catches /var/audit/7.log
        catches /var/audit/8.log
        catches /var/audit/9.log
        catches /var/audit/10.log
        and 2 more

    Now saved, because only dangerous patterns excluded them:
      /var/audit/1.log  (protected, was excluded by line 1)
      /var/audit/2.log  (protected, was excluded by line 1)
      /var/audit/3.log  (protected, was excluded by line 1)
      /var/audit/4.log  (protected, was excluded by line 1)
      /var/audit/5.log  (protected, was excluded by line 1)
      /var/audit/6.log  (protected, was excluded by line 1)
      /var/audit/7.log  (protected, was excluded by line 1)
      /var/audit/8.log  (protected, was excluded by line 1)
      /var/audit/9.log  (protected, was excluded by line 1)
      /var/audit/10.log  (protected, was excluded by line 1)
      /var/audit/11.log  (protected, was excluded by line 1)
      /var/audit/12.log  (protected, was excluded by line 1)
      /srv/web.log  (was excluded by line 1)

    """
}

test "the line that excludes the most is dropped if later picks cover it" {
  run = run_program(
    "*x*\n*.a\n*.b\n",
    "/srv/x1.a\n/srv/x2.a\n/srv/x1.b\n/srv/x2.b\n/srv/y.a\n/srv/y.b\n/home/ann/notes\n",
    "/home/ann\n",
  )
  expect run.exit_code == 0
  expect run.report == """
    The proposed list has 2 of 3 patterns: 0 set aside, 1 dropped.
    It changes the fate of 0 of 7 listed paths.

    Dropped, because kept patterns exclude the same paths:
      line 1: *x*  (4 paths)
        covered by line 2: *.a
        covered by line 3: *.b

    Kept:
      line 2: *.a  (3 paths)
      line 3: *.b  (3 paths)

    """
}

test "paths are found however they're spelled, and odd bytes in them are escaped" {
  run = run_program(
    "#*#\n*.key\n/srv/b\n",
    "\u{feff}./srv//#draft#\r\nsrv/./b/\r\n\r\n/home/ann/a\x1b[0m.key\r\n//home/ann/b\\x41.key\r\n",
    "\u{feff}home/ann/\r\n",
    ["-o", "new"],
  )
  expect run.exit_code == 1 and run.proposed == "#*#\n/srv/b\n".bytes
  expect run.report == """
    The proposed list has 2 of 3 patterns: 1 set aside, 0 dropped.
    It changes the fate of 2 of 4 listed paths.

    Set aside, because they catch protected paths:
      line 2: *.key  (2 paths)
        catches /home/ann/a\\x1b[0m.key
        catches /home/ann/b\\x5cx41.key

    Kept:
      line 1: #*#  (1 path)
      line 3: /srv/b  (1 path)

    Now saved, because only dangerous patterns excluded them:
      /home/ann/a\\x1b[0m.key  (protected, was excluded by line 2)
      /home/ann/b\\x5cx41.key  (protected, was excluded by line 2)

    """
}

test "a line that matches / catches everything through it" {
  run = run_program("*/\n?\n/tmp\n", "/etc/passwd\n/tmp/t\n/srv/www\n", "/etc/passwd\n")
  expect run.exit_code == 1
  expect run.report == """
    The proposed list has 1 of 3 patterns: 2 set aside, 0 dropped.
    It changes the fate of 2 of 3 listed paths.

    Set aside, because they catch protected paths:
      line 1: */  (3 paths)
        catches /etc/passwd  (through the folder /)
      line 2: ?  (3 paths)
        catches /etc/passwd  (through the folder /)

    Kept:
      line 3: /tmp  (1 path)

    Now saved, because only dangerous patterns excluded them:
      /etc/passwd  (protected, was excluded by lines 1, 2)
      /srv/www  (was excluded by lines 1, 2)

    """
}
