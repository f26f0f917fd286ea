// The GNU C library's fnmatch. libc.c answers the port, and leaves it to Stet to judge the answers.
import glue

// What fnmatch returns. libc.c checks the second against its header.
pub const match_code: i32 = 0
pub const no_match_code: i32 = 1

pub port Libc {
  // Returns fnmatch's answer for the first path and each glob, then for the second path, and so on.
  // It fails if the machine has no C.UTF-8 locale, or if a glob or a path has a zero byte.
  fnmatch(globs: [List<u8>], paths: [List<u8>]) readonly within forever
    -> ok(List<i32>) | failed(glue.LibraryError)
}
