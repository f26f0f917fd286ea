// Shows that a cover of the harmless lines' files follows the rules for a plan.
part of plan

// Whether each of `parts` has only lines of the file at the same position.
spec fn are_within(parts: [LineSet], files: [LineSet]) -> Bool {
  parts.size == files.size and every at, file in files {
    every line in parts[at].items.value { file.items.has(line) }
  }
}

proof fn cover_follows_rules(
  tree: Tree,
  reach: Reach,
  files: [LineSet],
  verdicts: [Verdict],
  pinned: [LineIndex],
) {
  require judges_fairly(tree, reach, verdicts), is_cover(verdicts, files, reach, pinned)
  require files.size == tree.nodes.size and every at, file in files {
    every line: LineIndex {
      file.items.has(line)
        == (is_listed(tree, at)
          and reach.is_original(line)
          and reach.excludes(line, at)
          and not catches_protected(tree, reach, line))
    }
  }

  claim every at, file in files {
    if is_listed(tree, at) {
      new_list_excludes(reach, verdicts, at) == not file.is_empty()
    }
  }

  claim keeps_fates(tree, reach, verdicts)
  claim explains_drops(tree, reach, verdicts)
  claim has_no_spares(tree, reach, verdicts, pinned)

  prove every at, file in files {
    every line in 0..reach.line_count() {
      if is_listed(tree, at)
          and reach.excludes(line, at)
          and not catches_protected(tree, reach, line) {
        file.items.has(reach.original(line))
      }
    }
  }

  prove every at, file in files {
    every line in 0..reach.line_count() {
      if is_only_kept(file, verdicts, line) { depends_on(tree, reach, verdicts, at, line) }
    }
  }
}
