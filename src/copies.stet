// Finds the lines that repeat an earlier one. A job may add a line every night for years, so only
// the first, the original, is matched and stored with the paths. Its copies share what's found.
// reach.stet sees to that, so no other module needs this one.
import ./exclusions { LineIndex, Pattern }

// For each line, the position of its original. That's the line itself, unless it's a copy.
pub type Copies { pub readonly originals: List<LineIndex> }
  claim every line, original in @originals { original <= line and @originals[original] == original }

// Whether each line is the same as its original, apart from final blanks.
pub spec fn Copies.are_of(self, patterns: [Pattern]) -> Bool {
  @originals.size == patterns.size and every line, original in @originals {
    patterns[original].trimmed() == patterns[line].trimmed()
  }
}

pub fn Copies.new(patterns: [Pattern]) -> Copies {
  claim result.are_of(patterns)

  var originals = List<LineIndex>(), firsts = Map<List<u8>, LineIndex>()
  for line, pattern in patterns {
    invariant originals.size == line and every done, original in originals {
      original <= done
        and originals[original] == original
        and patterns[original].trimmed() == patterns[done].trimmed()
    }

    invariant every text, first in firsts {
      first < line and originals[first] == first and patterns[first].trimmed() == text
    }

    originals.push(firsts.get_or_insert(pattern.trimmed(), line))
  }

  Copies { originals }
}

pub fn Copies.is_original(self, line: LineIndex) -> Bool { @originals.get(line) == line }

// Returns the lines that aren't copies.
pub fn Copies.original_lines(self) -> List<LineIndex> {
  claim every line: LineIndex { result.has(line) == @is_original(line) }

  var lines = List<LineIndex>()
  for line, original in @originals {
    if original == line { lines.push(line) }
  }

  lines
}

// Returns, for each original, its own position and those of its copies.
pub fn Copies.groups(self) -> List<List<LineIndex>> {
  var groups = List.filled(@originals.size, List<LineIndex>())
  for line, original in @originals { groups[original].push(line) }
  groups
}
