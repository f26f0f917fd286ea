// What's written, where it may go, and what happens when the disk or the output fails.
import ../main { disk_of, inputs, run_on, run_program }

test "the proposed list is the old one, less the lines that were dropped or set aside" {
  run = run_program("# Junk\r\n/tmp/*\n/tmp \r\n\n*.db\n/mnt", "/tmp/\n/tmp/a\n/b.db\n", "/b.db", [
    "--out", "new",
  ])
  expect run.exit_code == 1 and run.proposed == "# Junk\r\n/tmp \r\n\n/mnt\n".bytes
}

test "an input is never overwritten" {
  var disk = disk_of("/a\n/a\n", "/a\n/b\n", "/b\n")
  before = disk.files
  run = run_on(edit disk, inputs + ["-o", inputs[each(0..3)]])
  expect run.exit_code == 2 and run.report == "" and run.errors[0].contains("is one of the inputs")
  expect disk.files == before
}

test "an input isn't overwritten under another spelling of its name" {
  var disk = disk_of("/tmp\n/tmp/*\n", "/tmp/t\n/etc/passwd\n", "/etc/passwd\n")
  before = disk.files
  run = run_on(edit disk, inputs + ["-o", "./list"])
  expect run.exit_code == 2 and run.report == "" and run.errors[0].contains("is one of the inputs")
  expect disk.files == before
}

test "the report's place is refused for -o, and named as that even if it's an input too" {
  var disk = disk_of("*.o\n", "/a.o\n/b.c\n", "/b.c\n")
  disk.files["/dev/stdout"] = []
  before = disk.files
  run = run_on(edit disk, [
    each("list", "/dev/stdout"),
    "listing",
    "protected",
    "-o",
    "/dev/stdout",
  ])
  expect run.exit_code == 2 and run.report == "" and disk.files == before
  expect run.errors[0].contains("is where the report goes")
}

test "a full disk is an error, with no report and no part of a list" {
  var disk = disk_of("/a\n/b\n", "/a\n", "")
  disk.files["new"] = "earlier\n"
  disk.free_bytes = each(0, 3)
  before = disk.files
  run = run_on(edit disk, inputs + ["-o", "new"])
  expect run.exit_code == 2 and run.report == "" and disk.files == before
}

test "whichever call the disk fails, the inputs are unchanged, and the list is old or right" {
  var disk = disk_of("/a\n/b\n", "/a\n/b\n", "/b\n")
  before = disk.files
  disk.files["new"] = "earlier\n"
  failing = each(0..=60)
  disk.failing_calls = [failing]
  run = run_on(edit disk, inputs + ["-o", "new"])
  expect failing < 60 or not disk.failing_calls.is_empty()  // Or else some calls aren't tried.
  for name, contents in before { expect disk.files[name] == contents }

  if run.exit_code == 2 {
    expect run.report == "" and run.errors.size == 1
    expect disk.files["new"].utf8() is some("earlier\n" | "/a\n")
  } else {
    expect run.exit_code == 1 and run.proposed == "/a\n".bytes
  }
}

test "a report that can't be printed is an error" {
  var disk = disk_of("/a\n", "/a\n", "")
  run = run_on(edit disk, inputs, is_output_lost: true)
  expect run.exit_code == 2
  expect run.errors[0].starts_with("prune-exclusions: the report is incomplete")
}
