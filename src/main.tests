// Runs the real main and the real fnmatch, on a disk in memory, for the tests in runs/.
import system { FakeDisk, FakeEnv, FakeLog, FakeStdout }

pub const inputs: List<Text> = ["list", "listing", "protected"]

pub data Run {
  exit_code: u8,
  report: Text,
  errors: List<Text>,
  proposed: List<u8>?,  // the file named "new", if there's one after the run
}

// Runs the program on three inputs with these contents.
pub fn run_program(list: [u8], listing: [u8], protected: [u8], options: [Text] = []) -> Run {
  var disk = disk_of(list, listing, protected)
  run_on(edit disk, inputs + options)
}

pub fn disk_of(list: [u8], listing: [u8], protected: [u8]) -> FakeDisk {
  var disk = FakeDisk.new()
  disk.files =
    Map.of_pairs([("list", copy list), ("listing", copy listing), ("protected", copy protected)])
  disk
}

pub fn run_on(edit disk: FakeDisk, arguments: [Text], is_output_lost: Bool = false) -> Run {
  with Env = FakeEnv.new(),
      Fs, Disk, FileInfo, FileControl = edit disk,
      Log = FakeLog.new(),
      Stdout, Console = FakeStdout.new() {
    Env.arguments = arguments
    Stdout.lost = is_output_lost
    exit_code = main()
    Run {
      exit_code,
      report: Stdout.out.utf8_lossy(),
      errors: Log.lines,
      proposed: Fs.files.get("new"),
    }
  }
}
