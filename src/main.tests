// These tests run the real main and the real fnmatch, on a disk in memory.
import system { FakeDisk, FakeEnv, FakeLog, FakeStdout }
import ./libc { Libc }

with Env = FakeEnv.new(),
  Fs, Disk, FileInfo, FileControl = FakeDisk.new(),
  Log = FakeLog.new(),
  Stdout, Console = FakeStdout.new()

const inputs: List<Text> = ["list", "listing", "protected"]

fn disk_with(list: [u8], listing: [u8], protected: [u8]) -> Map<Text, List<u8>> {
  Map.of_pairs([("list", copy list), ("listing", copy listing), ("protected", copy protected)])
}

test "the exit code is 0 if nothing precious is at risk" {
  Fs.files = disk_with("/tmp\n/tmp/*\n", "/tmp/a\n/b\n", "/b\n")
  Env.arguments = inputs
  expect main() == 0 and Log.lines == []
  expect Stdout.out.starts_with("The proposed list has 1 of 2 patterns: 0 set aside, 1 dropped.\n")
}

test "it's 1 if a pattern is dangerous, or a protected path isn't in the listing" {
  Fs.files = disk_with("/tmp\n", "/tmp/a\n", each("/tmp/a\n", "/typo\n"))
  Env.arguments = inputs
  expect main() == 1 and Log.lines == []
}

test "with -0, a listed name can have a line break" {
  Fs.files = disk_with("*.o\n", "/a/b\nc.o\0", "/a\n")
  Env.arguments = inputs + ["-0"]
  expect main() == 1 and Stdout.out.contains("    catches /a/b\\x0ac.o\n")
}

test "input that can't be understood is an error that names its place" {
  (file, contents, message) = each(
    ("list", "a\n\0", "list: line 2: a pattern can't have a zero byte"),
    ("protected", "../a", "protected: line 1: a path can't have \"..\" in it"),
    (
      "listing",
      "/a\0",
      "listing: line 1: a path can't have a zero byte (for a listing from find -print0, pass -0)",
    ),
  )

  Fs.files = disk_with("", "", "")
  Fs.files[file] = copy contents.bytes
  Env.arguments = inputs
  expect main() == 2 and Stdout.out == "" and Log.lines == ["prune-exclusions: {message}"]
}

test "a missing file is an error, and not an empty list" {
  file = inputs[each(0..3)]
  Fs.files = disk_with("", "", "")
  Fs.files.swap_remove(file)
  Env.arguments = inputs
  expect main() == 2 and Stdout.out == ""
  expect Log.lines == ["prune-exclusions: {file}: no such file or folder"]
}

test "an odd answer from fnmatch is an error, with no report and no list" {
  Fs.files = disk_with("/a\n", "/a\n", "")
  Env.arguments = inputs + ["-o", "new"]
  Libc.fnmatch.answer_next(:ok([1, -1]))
  expect main() == 2 and Stdout.out == "" and not Fs.files.has("new")
  expect Log.lines == [
    "prune-exclusions: fnmatch returned -1, which is neither match nor no match, for the pattern on line 1 and the path /a",
  ]
}

test "the proposed list is the old one, less the lines that were dropped or set aside" {
  Fs.files =
    disk_with("# Junk\r\n/tmp/*\n/tmp/ \r\n\n*.db\n/mnt", "/tmp/\n/tmp/a\n/b.db\n", "/b.db")
  Env.arguments = inputs + ["--out", "new"]
  expect main() == 1 and Fs.files["new"] == "# Junk\r\n/tmp/ \r\n\n/mnt\n".bytes
}

test "an input is never overwritten" {
  Fs.files = disk_with("/a\n/a\n", "/a\n/b\n", "/b\n")
  Env.arguments = inputs + ["-o", inputs[each(0..3)]]
  expect main() == 2 and Stdout.out == "" and Log.lines[0].contains("is one of the inputs")
  expect Fs.files == disk_with("/a\n/a\n", "/a\n/b\n", "/b\n")
}
