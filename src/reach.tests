import ./helpers { tree_of }

// The nodes are /, /a, /a/x and /b.
fn reach_of(list: Str) -> Reach { Reach.new(exclusions.parse(list), tree_of("/a/x\n/b")) }

test "a line with no effect in tar catches what it would once mended, and excludes nothing" {
  reach = reach_of("a/\n/a")
  expect reach.is_caught_by(2, 0) and not reach.is_excluded_by(2, 0) and reach.is_excluded_by(2, 1)
  expect reach.catches_any([true; 4]) == [true, true]
  expect reach.excludes_any([true; 4]) == [false, true]
  expect reach.excluded_counts([true; 4]) == [0, 2]
}

test "a copy reaches what its original does, though only the original is stored" {
  reach = reach_of("/a\n/b\n/a \nx\nx/")
  expect reach.catchers.map(lines => copy lines.items.value) == [[], [0], [0, 3], [1]]
  expect reach.is_excluded_by(2, 2) and not reach.is_caught_by(3, 2)
  expect reach.excluded_counts([true; 4]) == [2, 1, 2, 1, 0]
  expect reach.describe_excluders([2, 3], lines => "{lines}").map(text => copy text.value)
    == ["[0, 2, 3]", "[1]"]
}

test "a copy gets the answer that was worked out for its original" {
  answers = reach_of("a\nb\na\nb").answer_for_lines([1, 2, 3], line => Int(line))
  expect answers == Map.of_pairs<LineIndex, Int>([(1, 1), (2, 0), (3, 1)])
}
