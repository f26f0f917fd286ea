import ./helpers { proposal_for }

fn plan_for(list: Str, listing: Str, protected: Str = "", pinned: [Size] = []) -> Plan {
  proposal_for(list, listing, protected, pinned).plan
}

test "a pattern is dropped if one other does its work, or several together" {
  expect plan_for("/a/x\n/a", "/a/x\n/a/y").verdicts == [:dropped([1]), :kept]
  expect plan_for("*.o\n/a\n/b", "/a/x.o\n/a/y\n/b/x.o\n/b/y").verdicts
    == [:dropped([1, 2]), :kept, :kept]
}

test "of two that are the same, the first is kept" {
  expect plan_for("x\nx", "/x").verdicts == [:kept, :dropped([0])]
}

test "patterns that match nothing all stay" {
  expect plan_for("x\nx", each("", "/y")).verdicts == [:unmatched, :unmatched]
}

test "a pattern is dangerous if it matches a protected path, or one above or below it" {
  plan = plan_for(each("/a", "/a/b", "/a/b/c", "/", "*"), "/a/b/c", "/a/b")
  expect plan.verdicts == [:dangerous] and plan.now_saved == [3]
}

test "a protected path counts even if it isn't listed" {
  plan = plan_for(each("/b", "c", "c/"), "/a", "/b/c")
  expect plan.verdicts == [:dangerous] and plan.now_saved == []
}

test "a pattern isn't dropped in favor of a dangerous one" {
  plan = plan_for("/a\n/a/junk", "/a/junk\n/a/precious\n/a/other", "/a/precious")
  expect plan.verdicts == [:dangerous, :kept] and plan.now_saved == [3, 4]
}

test "a listed folder keeps its fate too" {
  expect plan_for("/a/*\n/a", "/a\n/a/x").verdicts == [:dropped([1]), :kept]
}

test "a pinned pattern is kept, and what it covers is dropped" {
  expect plan_for("/a/x\n/a", "/a/x\n/a/y", pinned: [0]).verdicts == [:kept, :kept]
  expect plan_for("/a\n/a/x", "/a/x", pinned: [1, 1]).verdicts == [:dropped([1]), :kept]
}

test "a pinned pattern is still set aside if it's dangerous, and covers nothing" {
  plan = plan_for("/a\n/a/junk", "/a/junk\n/a/precious\n/a/other", "/a/precious", pinned: [0])
  expect plan.verdicts == [:dangerous, :kept] and plan.now_saved == [3, 4]
  expect plan_for("a/", "/a/precious", "/a/precious", pinned: [0]).verdicts == [:dangerous]
}

test "a pinned pattern that excludes nothing is still for review" {
  expect plan_for(each("y", "x/"), "/x/", pinned: [0]).verdicts == [:unmatched]
}
