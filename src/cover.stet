// Greedy set cover. Patterns are numbered from 0, and a file is given as the patterns that exclude
// it.
import ./pattern_set { PatternSet }

pub spec fn is_covered(file: PatternSet, patterns: [Size]) -> Bool {
  any pattern in file.items.value { patterns.has(pattern) }
}

// Whether there's a file that `pattern` excludes and no other of `patterns` does.
pub spec fn is_needed(files: [PatternSet], patterns: [Size], pattern: Size) -> Bool {
  any file in files {
    file.items.has(pattern)
      and every other in file.items.value { other == pattern or not patterns.has(other) }
  }
}

// Returns, in order, a few patterns that exclude all the files that any pattern does.
pub fn choose(files: [PatternSet], pattern_count: Size) -> List<Size> {
  claim every file in files { file.is_empty() or is_covered(file, result) }
  claim every pattern in result { is_needed(files, result, pattern) }

  without_spares(files, pick_greedily(files, pattern_count).sorted())
}

// Returns the pinned patterns, and then a few more for the files that those leave.
pub fn choose_after(pinned: [Size], files: [PatternSet], pattern_count: Size) -> List<Size> {
  claim every pattern in pinned { result.has(pattern) }
  claim every file in files { file.is_empty() or is_covered(file, result) }
  claim every pattern in result { pinned.has(pattern) or is_needed(files, result, pattern) }

  left = files.filter(file => not pinned.any(pattern => file.has(pattern)))
  pinned + choose(left, pattern_count)
}

fn pick_greedily(files: [PatternSet], pattern_count: Size) -> List<Size> {
  claim every file in files { file.is_empty() or is_covered(file, result) }

  var picked = List<Size>(), left = files.filter(file => not file.is_empty())
  while not left.is_empty() {
    invariant every file in files {
      file.is_empty() or left.has(file) or is_covered(file, picked)
    }

    best = most_common(left, pattern_count)
    picked.push(best)
    left.retain(file => not file.has(best))
  }

  picked
}

// Returns the pattern that excludes the most files. A tie goes to the earliest.
fn most_common(files: [PatternSet], pattern_count: Size) -> Size {
  var counts = List.filled(pattern_count, 0)
  for file in files {
    for pattern in file.items.value { counts[pattern] += 1 }
  }

  counts.find_max_by(count => count) else panic("a file that's left has a pattern")
}

// Later picks can add up to cover an earlier one, which is then a spare. The last pattern is tried
// first, so that earlier ones stay.
fn without_spares(files: [PatternSet], picked: [Size]) -> List<Size> {
  claim every file in files {
    if is_covered(file, picked) { is_covered(file, result) }
  }

  claim every pattern in result { is_needed(files, result, pattern) }

  var kept = copy picked
  for at, pattern in reverse picked {
    invariant every each in kept { picked[..at].has(each) or is_needed(files, kept, each) }

    is_spare = files.all(file => {
      not file.has(pattern) or file.items.any(other => other != pattern and kept.has(other))
    })

    if is_spare { kept.retain(other => other != pattern) }
  }

  kept
}
