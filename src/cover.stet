// Greedy set cover. A file is given as the lines that exclude it.
import ./exclusions { LineIndex }
import ./line_set { LineSet }

pub spec fn is_covered(file: LineSet, lines: [LineIndex]) -> Bool {
  any line in file.items.value { lines.has(line) }
}

// Whether there's a file that `line` excludes and no other of `lines` does.
pub spec fn is_needed(files: [LineSet], lines: [LineIndex], line: LineIndex) -> Bool {
  any file in files {
    file.items.has(line)
      and every other in file.items.value { other == line or not lines.has(other) }
  }
}

// Returns, in order, a few lines that exclude all the files that any line does.
pub fn choose(files: [LineSet], line_count: Size) -> List<LineIndex> {
  claim every file in files { file.is_empty() or is_covered(file, result) }
  claim every line in result { is_needed(files, result, line) }

  without_spares(files, pick_greedily(files, line_count).sorted())
}

// Returns the pinned lines, and then a few more for the files that those leave.
pub fn choose_after(pinned: [LineIndex], files: [LineSet], line_count: Size) -> List<LineIndex> {
  claim every line in pinned { result.has(line) }
  claim every file in files { file.is_empty() or is_covered(file, result) }
  claim every line in result { pinned.has(line) or is_needed(files, result, line) }

  left = files.filter(file => not pinned.any(line => file.has(line)))
  pinned + choose(left, line_count)
}

fn pick_greedily(files: [LineSet], line_count: Size) -> List<LineIndex> {
  claim every file in files { file.is_empty() or is_covered(file, result) }

  var picked = List<LineIndex>(), left = files.filter(file => not file.is_empty())
  while not left.is_empty() {
    invariant every file in files {
      file.is_empty() or left.has(file) or is_covered(file, picked)
    }

    best = most_common(left, line_count)
    picked.push(best)
    left.retain(file => not file.has(best))
  }

  picked
}

// Returns the line that excludes the most files. A tie goes to the earliest.
fn most_common(files: [LineSet], line_count: Size) -> LineIndex {
  var counts = List.filled(line_count, 0)
  for file in files {
    for line in file.items.value { counts[line] += 1 }
  }

  counts.find_max_by(count => count) else panic("a file that's left has a line")
}

// Later picks can add up to cover an earlier one, which is then a spare. The last line is tried
// first, so that earlier ones stay.
fn without_spares(files: [LineSet], picked: [LineIndex]) -> List<LineIndex> {
  claim every file in files {
    if is_covered(file, picked) { is_covered(file, result) }
  }

  claim every line in result { is_needed(files, result, line) }

  var kept = copy picked
  for at, line in reverse picked {
    invariant every each in kept { picked[..at].has(each) or is_needed(files, kept, each) }

    is_spare = files.all(file => {
      not file.has(line) or file.items.any(other => other != line and kept.has(other))
    })

    if is_spare { kept.retain(other => other != line) }
  }

  kept
}
