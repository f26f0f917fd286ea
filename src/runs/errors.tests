// Inputs that are refused, and answers from fnmatch that are errors.
import glue
import ../libc { Libc }
import ../main { disk_of, inputs, run_on, run_program }

test "input that can't be understood is an error that names its place" {
  (file, contents, message) = each(
    ("list", "a\n\0", "list: line 2: a pattern can't have a zero byte"),
    ("protected", "../a", "protected: line 1: a path can't have \"..\" in it"),
    (
      "listing",
      "/a\0",
      "listing: line 1: a path can't have a zero byte (for a listing from find -print0, pass -0)",
    ),
  )

  var disk = disk_of("", "", "")
  disk.files[file] = copy contents.bytes
  run = run_on(edit disk, inputs)
  expect run.exit_code == 2 and run.report == "" and run.errors == ["prune-exclusions: {message}"]
}

test "the first line that's cut off in a range is named in an error, even if it's a comment" {
  (list, options, number): (Str, List<Text>, Int) = each(
    ("/srv\n*.bak[[:alnum:]]\n*/srv/a.o\n*[0-\n", [], 4),
    ("*.db\r\n\r\n*[]0-/ \r\n*[a-\r\n", ["--narrow"], 3),
    ("/var/cache\n# logs[[:digit:]a-\n", [], 2),
  )

  run = run_program(list, "/home/док\n/srv/a.o\n", "/home\n", ["-o", "new"] + options)
  expect run.exit_code == 2 and run.report == "" and run.proposed is none
  expect run.errors == [
    "prune-exclusions: list: line {number}: its range is cut off, as it ends with - inside a [ that's never closed",
  ]
}

test "a [ that's never closed is accepted, and so is a final dash that's in no range" {
  run = run_program(
    "/usr/bin/[\n*[0-9]-\n*\\[0-\n*[0-9\npasswd-\n",
    "/usr/bin/[\n/srv/log7-\n/srv/a[0-\n/srv/b[0-9\n/etc/passwd-\n/etc/passwd\n/home/док\n",
    "/etc/passwd\n/home\n",
  )

  expect run.exit_code == 0
  expect run.report == """
    The proposed list has 4 of 5 patterns: 0 set aside, 1 dropped.
    It changes the fate of 0 of 7 listed paths.

    Dropped, because kept patterns exclude the same paths:
      line 3: *\\[0-  (1 path)
        covered by line 2: *[0-9]-

    Kept:
      line 1: /usr/bin/[  (1 path)
      line 2: *[0-9]-  (2 paths)
      line 4: *[0-9  (1 path)
      line 5: passwd-  (1 path)

    """
}

test "a missing file is an error, and not an empty list" {
  file = inputs[each(0..3)]
  var disk = disk_of("", "", "")
  disk.files.swap_remove(file)
  run = run_on(edit disk, inputs)
  expect run.exit_code == 2 and run.report == ""
  expect run.errors == ["prune-exclusions: {file}: no such file or folder"]
}

test "an odd answer from fnmatch is an error, with no report and no list" {
  Libc.fnmatch.answer_next(:ok([1, -1]))
  run = run_program("/a\n", "/a\n", "", ["-o", "new"])
  expect run.exit_code == 2 and run.report == "" and run.proposed is none
  expect run.errors == [
    "prune-exclusions: fnmatch returned -1, which is neither match nor no match, for the pattern on line 1 and the path /a",
  ]
}

test "a missing answer from fnmatch is an error, and an earlier list is left as it was" {
  (answer, message): (Libc.fnmatch, Str) = each(
    (:ok([0]), "fnmatch didn't give one answer for each question"),
    (:failed(glue.LibraryError { message: "no locale" }), "couldn't ask fnmatch: no locale"),
    (:malformed, "the call to fnmatch was interrupted"),
  )

  var disk = disk_of("/a\n", "/a\n", "")
  disk.files["new"] = "earlier\n"
  Libc.fnmatch.answer_next(answer)
  run = run_on(edit disk, inputs + ["-o", "new"])
  expect run.exit_code == 2 and run.report == "" and run.proposed == "earlier\n".bytes
  expect run.errors == ["prune-exclusions: {message}"]
}

test "a range that fnmatch may misread is refused, and so is .. in a path, with no file changed" {
  (list, protected, place) = each(
    ("/tmp\n*[a-\\\\]0-\n", "/etc/passwd\n", "list: line 2: "),
    ("/tmp\n", "/etc/passwd\n/home/../root\n", "protected: line 2: "),
  )

  var disk = disk_of(list, "/tmp/t\n/etc/passwd\n", protected)
  before = disk.files
  run = run_on(edit disk, inputs + ["-o", "new"])
  expect run.exit_code == 2 and run.report == "" and run.errors[0].contains(place)
  expect disk.files == before
}
