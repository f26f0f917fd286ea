// The C side of libc.stet.
#include <fnmatch.h>
#include <locale.h>
#include <string.h>
#include "stet.h"

_Static_assert(FNM_NOMATCH == 1, "no_match_code in libc.stet has to be FNM_NOMATCH");

typedef struct { const char *chars; bool is_ascii; } CString;

// Copies each item, with a zero byte after it. Returns NULL if one has a zero byte inside.
static CString *to_c_strings(BytesList items) {
  CString *strings = stet_allocate((items.size + 1) * sizeof *strings);
  for (size_t i = 0; i < items.size; i++) {
    char *chars = stet_allocate(items.data[i].size + 1);
    bool is_ascii = true;
    for (size_t at = 0; at < items.data[i].size; at++) {
      uint8_t byte = items.data[i].data[at];
      if (byte == 0) return NULL;
      if (byte > 0x7f) is_ascii = false;
      chars[at] = (char)byte;
    }
    strings[i] = (CString){chars, is_ascii};
  }
  return strings;
}

static StetOutcome libc_fnmatch(BytesList globs, BytesList paths, StetOutcome ok(I32List result)) {
  CString *c_globs = to_c_strings(globs), *c_paths = to_c_strings(paths);
  if (!c_globs || !c_paths) return stet_fail("a pattern or a path has a zero byte");

  // In a UTF-8 locale, ? and [é] match a whole character. That locale is several times slower, so
  // ASCII, which gets the same answers in both, stays in the process's own "C" locale.
  locale_t utf8 = newlocale(LC_CTYPE_MASK, "C.UTF-8", (locale_t)0);
  if (!utf8) return stet_fail("this machine has no C.UTF-8 locale");

  size_t count = paths.size * globs.size;
  I32List answers = {stet_allocate((count + 1) * sizeof *answers.data), count};
  for (size_t p = 0; p < paths.size; p++) {
    for (size_t g = 0; g < globs.size; g++) {
      bool is_ascii = c_paths[p].is_ascii && c_globs[g].is_ascii;
      if (!is_ascii) uselocale(utf8);
      answers.data[p * globs.size + g] = fnmatch(c_globs[g].chars, c_paths[p].chars, 0);
      if (!is_ascii) uselocale(LC_GLOBAL_LOCALE);
    }
  }

  freelocale(utf8);
  return ok(answers);
}
