// Shows that a line excludes the same paths in a branch's own tree as it does in the whole one.
part of narrowing

// Whether `excluders` has, for each of the branch's nodes, just the lines that exclude it.
spec fn are_reached(
  fnmatch: Fnmatch,
  patterns: [Pattern],
  tree: Tree,
  branch: Branch,
  excluders: [LineSet],
) -> Bool {
  excluders.size == branch.nodes.size and every each, at in branch.nodes {
    every offer, pattern in patterns {
      excluders[each].items.has(offer) == fnmatch.catches(pattern, tree, at)
    }
  }
}

proof fn same_excluders(
  fnmatch: Fnmatch,
  patterns: [Pattern],
  lines: [LineIndex],
  tree: Tree,
  branch: Branch,
  own: Tree,
  excluders: [LineSet],
) {
  require own.is_part_of(tree, branch.nodes), fnmatch.has_catchers(excluders, patterns, lines, own)
  require every line in 0..patterns.size { lines.has(line) }
  claim are_reached(fnmatch, patterns, tree, branch, excluders)

  prove every each, at in branch.nodes {
    every pattern in patterns {
      fnmatch.catches(pattern, own, each) == fnmatch.catches(pattern, tree, at)
    }
  } by {
    same_reach(fnmatch, pattern, tree, own, branch.nodes, each)
  }
}

proof fn same_reach(
  fnmatch: Fnmatch,
  pattern: Pattern,
  tree: Tree,
  own: Tree,
  positions: [Size],
  each: Size,
) {
  require own.is_part_of(tree, positions), each < positions.size
  claim fnmatch.catches(pattern, own, each) == fnmatch.catches(pattern, tree, positions[each])
  decreases each

  if own.nodes[each].parent is some(parent) {
    same_reach(fnmatch, pattern, tree, own, positions, parent)
  }
}
