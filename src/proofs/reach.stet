// Shows that a copy can go by its original's answers.
part of reach

proof fn copies_mean_the_same(copies: Copies, patterns: [Pattern], tree: Tree) {
  require copies.are_of(patterns)
  claim every line, original in copies.originals {
    patterns[original].flaw() == patterns[line].flaw() and every fnmatch: Fnmatch {
      every at in 0..tree.nodes.size {
        fnmatch.catches(patterns[original], tree, at) == fnmatch.catches(patterns[line], tree, at)
      }
    }
  }
}
