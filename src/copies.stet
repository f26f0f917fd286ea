// Finds the lines that repeat an earlier one. A job may add a line every night for years, so only
// the first, the original, is matched and stored with the paths. Its copies share what's found.
import ./exclusions { Pattern }

// For each line, the position of its original. That's the line itself, unless it's a copy.
pub type Copies { pub readonly originals: List<Size> }
  claim every at, original in @originals { original <= at and @originals[original] == original }

// Whether each line is the same as its original, apart from final blanks.
pub spec fn Copies.are_of(self, patterns: [Pattern]) -> Bool {
  @originals.size == patterns.size
    and every at, original in @originals { patterns[original].trimmed() == patterns[at].trimmed() }
}

pub fn Copies.new(patterns: [Pattern]) -> Copies {
  claim result.are_of(patterns)

  var originals = List<Size>(), firsts = Map<List<u8>, Size>()
  for at, pattern in patterns {
    invariant originals.size == at and every done, original in originals {
      original <= done
        and originals[original] == original
        and patterns[original].trimmed() == patterns[done].trimmed()
    }

    invariant every text, first in firsts {
      first < at and originals[first] == first and patterns[first].trimmed() == text
    }

    originals.push(firsts.get_or_insert(pattern.trimmed(), at))
  }

  Copies { originals }
}

pub fn Copies.is_original(self, at: Size) -> Bool { @originals.get(at) == at }

// Returns the lines with a blank one, which matches nothing, in the place of each copy.
pub fn Copies.blanked(self, patterns: [Pattern]) -> List<Pattern> {
  List.filled_by(patterns.size, at => if @is_original(at) { patterns[at] } else { Pattern([]) })
}

// Returns, for each original, its own position and those of its copies.
pub fn Copies.groups(self) -> List<List<Size>> {
  var groups = List.filled(@originals.size, List<Size>())
  for at, original in @originals { groups[original].push(at) }
  groups
}
