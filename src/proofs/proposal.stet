// Shows that what plan.stet proves of nodes and matches is also true of paths and patterns.
part of proposal

// Whether `matches` is `if_mended` without the patterns that have a flaw.
spec fn are_unflawed(matches: [List<Size>], if_mended: [List<Size>], patterns: [Pattern]) -> Bool {
  matches.size == if_mended.size and every at, found in matches {
    every pattern: Size {
      found.has(pattern)
        == (if_mended[at].has(pattern)
          and pattern < patterns.size
          and patterns[pattern].flaw() is none)
    }
  }
}

spec fn Job.is_mirrored(self, tree: Tree, matches: [List<Size>], if_mended: [List<Size>]) -> Bool {
  (every at, node in tree.nodes {
    every pattern: Size {
      tree.excludes(matches, pattern, at)
        == (pattern < @patterns.size and @excludes(@patterns[pattern], node.path))
    }
  })
    and every at: Size {
      if @patterns.get(at) is some(pattern) {
        plan.catches_protected(tree, if_mended, at) == @is_dangerous(pattern)
      }
    }
}

proof fn tree_mirrors_job(job: Job, tree: Tree, matches: [List<Size>], if_mended: [List<Size>]) {
  require tree.is_of(job.listing, job.protected),
    job.fnmatch.explains(if_mended, job.patterns, tree.nodes),
    are_unflawed(matches, if_mended, job.patterns)
  claim job.is_mirrored(tree, matches, if_mended)

  prove every at, node in tree.nodes {
    every pattern: Size {
      tree.excludes(matches, pattern, at)
        == (pattern < job.patterns.size and job.excludes(job.patterns[pattern], node.path))
    }
  } by {
    same_catch(job, tree, if_mended, pattern, at)
  }

  prove every at: Size {
    if at < job.patterns.size {
      plan.catches_protected(tree, if_mended, at) == job.is_dangerous(job.patterns[at])
    }
  } by {
    same_danger(job, tree, if_mended, at)
  }
}

proof fn same_catch(job: Job, tree: Tree, matches: [List<Size>], pattern: Size, at: Size) {
  require tree.is_of(job.listing, job.protected),
    job.fnmatch.explains(matches, job.patterns, tree.nodes)
  require at < tree.nodes.size
  claim tree.excludes(matches, pattern, at)
    == (pattern < job.patterns.size and job.catches(job.patterns[pattern], tree.nodes[at].path))

  lineage_follows_path(tree, at)
}

proof fn same_protection(job: Job, tree: Tree, at: Size) {
  require tree.is_of(job.listing, job.protected), at < tree.nodes.size
  claim tree.is_protected(at) == job.is_protected(tree.nodes[at].path)

  // The nodes above this one are just the folders above its path.
  lineage_follows_path(tree, at)
}

// What holds for a folder holds for everything in it.
proof fn passes_down(job: Job, pattern: Pattern, folder: [u8], path: [u8]) {
  require is_within(path, folder)
  claim if job.catches(pattern, folder) { job.catches(pattern, path) }
  claim if job.is_protected(folder) { job.is_protected(path) }
}

proof fn same_danger(job: Job, tree: Tree, matches: [List<Size>], pattern: Size) {
  require tree.is_of(job.listing, job.protected),
    job.fnmatch.explains(matches, job.patterns, tree.nodes)
  require pattern < job.patterns.size
  claim plan.catches_protected(tree, matches, pattern) == job.is_dangerous(job.patterns[pattern])

  line = job.patterns[pattern]
  prove every at, node in tree.nodes {
    tree.is_protected(at) == job.is_protected(node.path)
      and tree.excludes(matches, pattern, at) == job.catches(line, node.path)
  } by {
    same_protection(job, tree, at)
    same_catch(job, tree, matches, pattern, at)
  }

  prove every node in tree.nodes {
    if job.is_protected(node.path) and job.catches(line, node.path) { job.is_dangerous(line) }
  } by {
    if job.listing.first_where(entry => is_within(entry.path, node.path)) is some(entry) {
      passes_down(job, line, node.path, entry.path)
    } else if job.protected.first_where(entry => is_within(entry.path, node.path)) is some(entry) {
      passes_down(job, line, node.path, entry.path)
    }
  }
}

// Whether `lines` are the patterns that stay.
spec fn are_staying(lines: [Pattern], patterns: [Pattern], verdicts: [Verdict]) -> Bool {
  verdicts.size == patterns.size
    and (every line in lines {
      any at, pattern in patterns { pattern == line and verdicts[at].stays() }
    })
    and every at, pattern in patterns {
      if verdicts[at].stays() { lines.has(pattern) }
    }
}

spec fn Job.has_same_fates(
  self,
  tree: Tree,
  matches: [List<Size>],
  verdicts: [Verdict],
  lines: [Pattern],
) -> Bool {
  every at, node in tree.nodes {
    plan.old_list_excludes(tree, matches, at) == @skips(@patterns, node.path)
      and plan.new_list_excludes(tree, matches, verdicts, at) == @skips(lines, node.path)
  }
}

proof fn same_fates(
  job: Job,
  tree: Tree,
  matches: [List<Size>],
  if_mended: [List<Size>],
  verdicts: [Verdict],
  lines: [Pattern],
) {
  require job.is_mirrored(tree, matches, if_mended),
    are_staying(lines, job.patterns, verdicts),
    job.patterns.size <= 1 << 48
  claim job.has_same_fates(tree, matches, verdicts, lines)
}

proof fn same_cover(
  job: Job,
  tree: Tree,
  matches: [List<Size>],
  if_mended: [List<Size>],
  copies: Copies,
  verdicts: [Verdict],
  lines: [Pattern],
) {
  require tree.is_of(job.listing, job.protected),
    job.is_mirrored(tree, matches, if_mended),
    are_staying(lines, job.patterns, verdicts),
    plan.explains_drops(tree, matches, copies, verdicts),
    plan.has_no_spares(tree, matches, verdicts, job.pinned),
    job.patterns.size <= 1 << 48
  claim job.explains_drops(lines, verdicts)
  claim job.has_no_spares(verdicts)

  prove every at, node in tree.nodes {
    every pattern in 0..job.patterns.size {
      if plan.depends_on(tree, matches, verdicts, at, pattern) {
        job.depends_on(verdicts, node.path, pattern)
      }
    }
  }
}
