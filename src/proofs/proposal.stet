// Shows that what plan.stet proves of lines and nodes is also true of patterns and paths.
part of proposal

// Whether a plan with no picks follows the rules.
spec fn Job.is_planned_by(self, tree: Tree, pruned: Plan) -> Bool {
  own = laid_out(@patterns, pruned.verdicts, [])
  @is_pruned_to(own, pruned.verdicts)
    and @announces_changes(own, tree, pruned.now_saved)
    and @is_mirrored(tree, pruned.reach)
}

proof fn pruning_keeps_rules(inputs: Inputs, tree: Tree, pruned: Plan) {
  require tree.is_of(inputs.listing, inputs.protected),
    pruned.follows_rules(tree),
    pruned.pinned == inputs.pinned,
    pruned.reach.line_count() == inputs.patterns.size
  claim every fnmatch: Fnmatch {
    if pruned.reach.is_of(fnmatch, inputs.patterns, tree) {
      inputs.job(fnmatch).is_planned_by(tree, pruned)
    }
  } by {
    if pruned.reach.is_of(fnmatch, inputs.patterns, tree) {
      tree_mirrors_job(inputs.job(fnmatch), tree, pruned.reach)
      plan_serves_job(inputs.job(fnmatch), tree, pruned)
    }
  }
}

proof fn plan_serves_job(job: Job, tree: Tree, pruned: Plan) {
  require tree.is_of(job.listing, job.protected),
    job.is_mirrored(tree, pruned.reach),
    pruned.follows_rules(tree),
    pruned.pinned == job.pinned
  claim job.is_planned_by(tree, pruned)

  own = laid_out(job.patterns, pruned.verdicts, [])
  own_lines_stay(job.patterns, pruned.verdicts)
  same_fates(job, tree, pruned.reach, pruned.verdicts, own)
  same_cover(job, tree, pruned.reach, pruned.verdicts, own)
}

// Whether the reach says of lines and nodes what the job does of patterns and paths.
spec fn Job.is_mirrored(self, tree: Tree, reach: Reach) -> Bool {
  reach.line_count() == @patterns.size and every line, pattern in @patterns {
    plan.catches_protected(tree, reach, line) == @is_dangerous(pattern)
      and every at, node in tree.nodes { reach.excludes(line, at) == @excludes(pattern, node.path) }
  }
}

proof fn tree_mirrors_job(job: Job, tree: Tree, reach: Reach) {
  require tree.is_of(job.listing, job.protected),
    reach.line_count() == job.patterns.size,
    reach.is_of(job.fnmatch, job.patterns, tree)
  claim job.is_mirrored(tree, reach)

  prove every line, pattern in job.patterns {
    every at, node in tree.nodes { reach.excludes(line, at) == job.excludes(pattern, node.path) }
  } by {
    same_catch(job, tree, pattern, at)
  }

  prove every line, pattern in job.patterns {
    plan.catches_protected(tree, reach, line) == job.is_dangerous(pattern)
  } by {
    same_danger(job, tree, reach, line)
  }
}

proof fn same_catch(job: Job, tree: Tree, pattern: Pattern, at: Size) {
  require tree.is_of(job.listing, job.protected), at < tree.nodes.size
  claim job.fnmatch.catches(pattern, tree, at) == job.catches(pattern, tree.nodes[at].path)

  lineage_follows_path(tree, at)
}

proof fn same_protection(job: Job, tree: Tree, at: Size) {
  require tree.is_of(job.listing, job.protected), at < tree.nodes.size
  claim tree.is_protected(at) == job.is_protected(tree.nodes[at].path)

  // The nodes above this one are just the folders above its path.
  lineage_follows_path(tree, at)
}

// What holds for a folder holds for everything in it.
proof fn passes_down(job: Job, pattern: Pattern, folder: [u8], path: [u8]) {
  require is_within(path, folder)
  claim if job.catches(pattern, folder) { job.catches(pattern, path) }
  claim if job.is_protected(folder) { job.is_protected(path) }
}

proof fn same_danger(job: Job, tree: Tree, reach: Reach, line: LineIndex) {
  require tree.is_of(job.listing, job.protected), reach.is_of(job.fnmatch, job.patterns, tree)
  require line < job.patterns.size
  claim plan.catches_protected(tree, reach, line) == job.is_dangerous(job.patterns[line])

  pattern = job.patterns[line]
  prove every at, node in tree.nodes {
    tree.is_protected(at) == job.is_protected(node.path)
      and reach.catches(line, at) == job.catches(pattern, node.path)
  } by {
    same_protection(job, tree, at)
    same_catch(job, tree, pattern, at)
  }

  prove every node in tree.nodes {
    if job.is_protected(node.path) and job.catches(pattern, node.path) { job.is_dangerous(pattern) }
  } by {
    if job.listing.first_where(entry => is_within(entry.path, node.path)) is some(entry) {
      passes_down(job, pattern, node.path, entry.path)
    } else if job.protected.first_where(entry => is_within(entry.path, node.path)) is some(entry) {
      passes_down(job, pattern, node.path, entry.path)
    }
  }
}

// Whether `own` are the patterns that stay.
spec fn are_staying(own: [Pattern], patterns: [Pattern], verdicts: [Verdict]) -> Bool {
  verdicts.size == patterns.size
    and (every each in own {
      any line, pattern in patterns { pattern == each and verdicts[line].stays() }
    })
    and every line, pattern in patterns {
      if verdicts[line].stays() { own.has(pattern) }
    }
}

proof fn own_lines_stay(patterns: [Pattern], verdicts: [Verdict]) {
  require verdicts.size == patterns.size
  claim are_staying(laid_out(patterns, verdicts, []), patterns, verdicts)
}

spec fn Job.has_same_fates(
  self,
  tree: Tree,
  reach: Reach,
  verdicts: [Verdict],
  own: [Pattern],
) -> Bool {
  every at, node in tree.nodes {
    plan.old_list_excludes(reach, at) == @skips(@patterns, node.path)
      and plan.new_list_excludes(reach, verdicts, at) == @skips(own, node.path)
  }
}

proof fn same_fates(job: Job, tree: Tree, reach: Reach, verdicts: [Verdict], own: [Pattern]) {
  require job.is_mirrored(tree, reach), are_staying(own, job.patterns, verdicts)
  claim job.has_same_fates(tree, reach, verdicts, own)
}

proof fn same_cover(job: Job, tree: Tree, reach: Reach, verdicts: [Verdict], own: [Pattern]) {
  require tree.is_of(job.listing, job.protected),
    job.is_mirrored(tree, reach),
    are_staying(own, job.patterns, verdicts),
    plan.explains_drops(tree, reach, verdicts),
    plan.has_no_spares(tree, reach, verdicts, job.pinned)
  claim job.explains_drops(own, verdicts)
  claim job.has_no_spares(verdicts)

  prove every at, node in tree.nodes {
    every line in 0..job.patterns.size {
      if plan.depends_on(tree, reach, verdicts, at, line) {
        job.depends_on(verdicts, node.path, line)
      }
    }
  }
}
