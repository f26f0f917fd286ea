// Shows that what plan.stet proves of nodes and matches is also true of paths and patterns.
part of proposal

// Whether `matches` is `if_mended` without the patterns that have a flaw.
spec fn are_unflawed(matches: [List<Size>], if_mended: [List<Size>], patterns: [Pattern]) -> Bool {
  matches.size == if_mended.size and every at, found in matches {
    every pattern: Size {
      found.has(pattern)
        == (if_mended[at].has(pattern)
          and pattern < patterns.size
          and patterns[pattern].flaw() is none)
    }
  }
}

// Whether the tree has what the originals exclude, and they stand for their copies.
spec fn Job.is_mirrored(
  self,
  tree: Tree,
  copies: Copies,
  matches: [List<Size>],
  if_mended: [List<Size>],
) -> Bool {
  copies.originals.size == @patterns.size
    and (every at, node in tree.nodes {
      every pattern: Size {
        tree.excludes(matches, pattern, at)
          == (copies.is_original(pattern) and @excludes(@patterns[pattern], node.path))
      }
    })
    and (every at, node in tree.nodes {
      every pattern, original in copies.originals {
        tree.excludes(matches, original, at) == @excludes(@patterns[pattern], node.path)
      }
    })
    and every pattern, original in copies.originals {
      plan.catches_protected(tree, if_mended, original) == @is_dangerous(@patterns[pattern])
    }
}

proof fn tree_mirrors_job(
  job: Job,
  tree: Tree,
  copies: Copies,
  asked: [Pattern],
  matches: [List<Size>],
  if_mended: [List<Size>],
) {
  require tree.is_of(job.listing, job.protected),
    copies.are_of(job.patterns),
    are_blanked(asked, job.patterns, copies),
    job.fnmatch.explains(if_mended, asked, tree.nodes),
    are_unflawed(matches, if_mended, asked)
  claim job.is_mirrored(tree, copies, matches, if_mended)

  prove every at, node in tree.nodes {
    every pattern: Size {
      tree.excludes(matches, pattern, at)
        == (pattern < asked.size and job.excludes(asked[pattern], node.path))
    }
  } by {
    same_catch(job, asked, tree, if_mended, pattern, at)
  }

  prove every pattern, line in asked {
    every node in tree.nodes {
      copies.is_original(pattern) or not job.excludes(line, node.path)
    }
  } by {
    blank_excludes_nothing(job, line, node.path)
  }

  prove every pattern, original in copies.originals {
    every node in tree.nodes {
      job.excludes(job.patterns[pattern], node.path)
        == job.excludes(job.patterns[original], node.path)
    }
  } by {
    same_meaning(job, job.patterns[pattern], job.patterns[original])
  }

  prove every pattern, original in copies.originals {
    plan.catches_protected(tree, if_mended, original) == job.is_dangerous(job.patterns[pattern])
  } by {
    same_danger(job, asked, tree, if_mended, original)
    same_meaning(job, job.patterns[pattern], job.patterns[original])
  }
}

// Whether `asked` is the patterns, with a blank line in the place of each copy.
spec fn are_blanked(asked: [Pattern], patterns: [Pattern], copies: Copies) -> Bool {
  asked.size == patterns.size and every at, line in asked {
    if copies.is_original(at) { line == patterns[at] } else { line.line.size == 0 }
  }
}

proof fn blank_excludes_nothing(job: Job, pattern: Pattern, path: [u8]) {
  claim if pattern.line.size == 0 { not job.excludes(pattern, path) }
}

// Final blanks change nothing about a line.
proof fn same_meaning(job: Job, one: Pattern, other: Pattern) {
  require one.trimmed() == other.trimmed()
  claim every path: List<u8> { job.excludes(one, path) == job.excludes(other, path) }
  claim job.is_dangerous(one) == job.is_dangerous(other)

  prove every path: List<u8> { job.matches(one, path) == job.matches(other, path) }
}

proof fn same_catch(
  job: Job,
  asked: [Pattern],
  tree: Tree,
  matches: [List<Size>],
  pattern: Size,
  at: Size,
) {
  require tree.is_of(job.listing, job.protected), job.fnmatch.explains(matches, asked, tree.nodes)
  require at < tree.nodes.size
  claim tree.excludes(matches, pattern, at)
    == (pattern < asked.size and job.catches(asked[pattern], tree.nodes[at].path))

  lineage_follows_path(tree, at)
}

proof fn same_protection(job: Job, tree: Tree, at: Size) {
  require tree.is_of(job.listing, job.protected), at < tree.nodes.size
  claim tree.is_protected(at) == job.is_protected(tree.nodes[at].path)

  // The nodes above this one are just the folders above its path.
  lineage_follows_path(tree, at)
}

// What holds for a folder holds for everything in it.
proof fn passes_down(job: Job, pattern: Pattern, folder: [u8], path: [u8]) {
  require is_within(path, folder)
  claim if job.catches(pattern, folder) { job.catches(pattern, path) }
  claim if job.is_protected(folder) { job.is_protected(path) }
}

proof fn same_danger(job: Job, asked: [Pattern], tree: Tree, matches: [List<Size>], pattern: Size) {
  require tree.is_of(job.listing, job.protected), job.fnmatch.explains(matches, asked, tree.nodes)
  require pattern < asked.size
  claim plan.catches_protected(tree, matches, pattern) == job.is_dangerous(asked[pattern])

  line = asked[pattern]
  prove every at, node in tree.nodes {
    tree.is_protected(at) == job.is_protected(node.path)
      and tree.excludes(matches, pattern, at) == job.catches(line, node.path)
  } by {
    same_protection(job, tree, at)
    same_catch(job, asked, tree, matches, pattern, at)
  }

  prove every node in tree.nodes {
    if job.is_protected(node.path) and job.catches(line, node.path) { job.is_dangerous(line) }
  } by {
    if job.listing.first_where(entry => is_within(entry.path, node.path)) is some(entry) {
      passes_down(job, line, node.path, entry.path)
    } else if job.protected.first_where(entry => is_within(entry.path, node.path)) is some(entry) {
      passes_down(job, line, node.path, entry.path)
    }
  }
}

// Whether `lines` are the patterns that stay.
spec fn are_staying(lines: [Pattern], patterns: [Pattern], verdicts: [Verdict]) -> Bool {
  verdicts.size == patterns.size
    and (every line in lines {
      any at, pattern in patterns { pattern == line and verdicts[at].stays() }
    })
    and every at, pattern in patterns {
      if verdicts[at].stays() { lines.has(pattern) }
    }
}

spec fn Job.has_same_fates(
  self,
  tree: Tree,
  matches: [List<Size>],
  verdicts: [Verdict],
  lines: [Pattern],
) -> Bool {
  every at, node in tree.nodes {
    plan.old_list_excludes(tree, matches, at) == @skips(@patterns, node.path)
      and plan.new_list_excludes(tree, matches, verdicts, at) == @skips(lines, node.path)
  }
}

proof fn same_fates(
  job: Job,
  tree: Tree,
  matches: [List<Size>],
  if_mended: [List<Size>],
  copies: Copies,
  verdicts: [Verdict],
  lines: [Pattern],
) {
  require job.is_mirrored(tree, copies, matches, if_mended),
    are_staying(lines, job.patterns, verdicts),
    job.patterns.size <= 1 << 48
  require every at, original in copies.originals {
    if verdicts[at].stays() { verdicts[original].stays() }
  }

  claim job.has_same_fates(tree, matches, verdicts, lines)
}

proof fn same_cover(
  job: Job,
  tree: Tree,
  matches: [List<Size>],
  if_mended: [List<Size>],
  copies: Copies,
  verdicts: [Verdict],
  lines: [Pattern],
) {
  require tree.is_of(job.listing, job.protected),
    job.is_mirrored(tree, copies, matches, if_mended),
    are_staying(lines, job.patterns, verdicts),
    plan.explains_drops(tree, matches, copies, verdicts),
    plan.has_no_spares(tree, matches, verdicts, job.pinned),
    job.patterns.size <= 1 << 48
  require every at, verdict in verdicts {
    if verdict is :kept { copies.is_original(at) }
  }

  claim job.explains_drops(lines, verdicts)
  claim job.has_no_spares(verdicts)

  prove every at, node in tree.nodes {
    every pattern in 0..job.patterns.size {
      if plan.depends_on(tree, matches, verdicts, at, pattern) {
        job.depends_on(verdicts, node.path, pattern)
      }
    }
  }
}
