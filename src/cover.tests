fn sets(files: [List<Size>]) -> List<LineSet> { files.map(file => LineSet(file)) }

expect choose([], 0) == []
expect choose(sets([[], []]), 2) == []

test "the line that excludes the most files is picked first" {
  expect choose(sets([[0, 2], [1, 2], [3]]), 4) == [2, 3]
}

test "a tie goes to the earliest line" { expect choose(sets([[2, 1], [1, 2]]), 3) == [1] }

test "files that are already excluded don't count toward the next pick" {
  expect choose(sets([[0, 1], [0, 1], [0], [0], [1, 2], [2, 3]]), 4) == [0, 2]
}

test "a first pick that later picks cover is let go" {
  files = sets([[0, 1], [0, 1], [0, 2], [0, 2], [1], [2]])
  expect pick_greedily(files, 3) == [0, 1, 2]
  expect choose(files, 3) == [1, 2]
}

test "pinned lines stay, even if they're spares" {
  expect choose_after([0, 1], sets([[0, 1, 2], [2]]), 3) == [0, 1, 2]
}

test "files that a pinned line excludes don't count toward a pick, or save a spare" {
  expect choose_after([2], sets([[0, 2], [0, 2], [0, 1], [1, 3]]), 4) == [2, 1]
  files = sets([[0, 1], [0, 1], [0, 2], [0, 2], [1], [2], [0, 3]])
  expect choose_after([3], files, 4) == [3, 1, 2]
}

type FewPatterns = Int where 0 <= it < 5

test "each pick excludes the most files that are left, and is the earliest that does" (
  drawn: List<List<FewPatterns>>,
) {
  files = drawn.map(file => LineSet(file.map(line => Size(line))))
  var left = files.filter(file => not file.is_empty())
  for pick in pick_greedily(files, 5) {
    gain = left.count(file => file.has(pick))
    expect gain > 0
    for other in 0..5 {
      other_gain = left.count(file => file.has(other))
      expect other_gain < gain or (other_gain == gain and other >= pick)
    }

    left.retain(file => not file.has(pick))
  }

  expect left.is_empty()
}
