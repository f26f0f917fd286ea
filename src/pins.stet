// Finds the lines that --keep names.
import ./exclusions { LineIndex, Pattern, blanks }

pub type BadPin = blank(List<u8>) | no_such_line(List<u8>)

// Whether a line has this text, apart from final blanks on either. A byte-order mark counts, so a
// line that has no effect can't take the pin from a later one that works.
spec fn has_text(pattern: Pattern, text: [u8]) -> Bool {
  pattern.line.trim_end_chars(blanks) == text.trim_end_chars(blanks)
}

spec fn is_first_with(patterns: [Pattern], text: [u8], line: LineIndex) -> Bool {
  line < patterns.size
    and has_text(patterns[line], text)
    and every earlier in 0..line { not has_text(patterns[earlier], text) }
}

spec fn names_a_line(patterns: [Pattern], text: [u8]) -> Bool {
  text.trim_end_chars(blanks).size > 0 and any pattern in patterns { has_text(pattern, text) }
}

// Whether `pinned` has the position of the first line with each text, and nothing else.
pub spec fn are_named(patterns: [Pattern], texts: [List<u8>], pinned: [LineIndex]) -> Bool {
  pinned.size == texts.size
    and every each, text in texts { is_first_with(patterns, text, pinned[each]) }
}

pub fn find(patterns: [Pattern], texts: [List<u8>]) -> List<LineIndex> {
  claim succeeds == every text in texts { names_a_line(patterns, text) }
  claim if succeeds { are_named(patterns, texts, result) }

  var pinned = List<LineIndex>()
  for text in texts { pinned.push(find_line(patterns, text)) }
  pinned
}

fn find_line(patterns: [Pattern], text: [u8]) -> LineIndex {
  claim succeeds == names_a_line(patterns, text)
  claim if succeeds { is_first_with(patterns, text, result) }

  wanted = text.trim_end_chars(blanks)
  if wanted.is_empty() { fail BadPin.blank(text) }
  patterns.find_where(pattern => pattern.trimmed() == wanted) else fail BadPin.no_such_line(text)
}
