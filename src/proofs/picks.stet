// Shows that the rules still hold once the picks have been added to a plan.
part of proposal

// What narrowing.narrow claims.
spec fn Job.adds_picks(self, tree: Tree, pruned: Plan, narrowed: Plan) -> Bool {
  narrowed.verdicts == pruned.verdicts
    and (every pick in narrowed.picks {
      narrowing.is_fitting(pick, tree, pruned) and narrowing.is_counted(@fnmatch, pick, tree)
    })
    and every at: Size {
      narrowed.now_saved.has(at)
        == (pruned.now_saved.has(at) and not any pick in narrowed.picks { pick.excluded.has(at) })
    }
}

proof fn narrowing_keeps_rules(inputs: Inputs, tree: Tree, pruned: Plan, narrowed: Plan) {
  require tree.is_of(inputs.listing, inputs.protected)
  claim every fnmatch: Fnmatch {
    job = inputs.job(fnmatch)
    if job.is_planned_by(tree, pruned) and job.adds_picks(tree, pruned, narrowed) {
      job.is_served_by(laid_out(inputs.patterns, narrowed.verdicts, narrowed.picks), tree, narrowed)
    }
  } by {
    picks_keep_rules(inputs.job(fnmatch), tree, pruned, narrowed)
  }
}

proof fn lines_laid_out(patterns: [Pattern], verdicts: [Verdict], picks: [Pick]) {
  claim every pattern: Pattern {
    laid_out(patterns, verdicts, picks).has(pattern)
      == ((any line, own in patterns {
        own == pattern and verdicts.get(line) is some(:kept | :unmatched)
      })
        or any pick in picks {
          pick.pattern == pattern
            and pick.origin < patterns.size
            and verdicts.get(pick.origin) is some(:dangerous)
        })
  }

  if patterns.size > 0 {
    lines_laid_out(patterns[..patterns.size - 1], verdicts, picks)
  }
}

proof fn same_lineage(job: Job, tree: Tree, above: Size, at: Size) {
  require tree.is_of(job.listing, job.protected), above < tree.nodes.size, at < tree.nodes.size
  claim tree.lineage(at).has(above) == is_within(tree.nodes[at].path, tree.nodes[above].path)
}

proof fn stays_in_branch(job: Job, tree: Tree, pick: Pick, path: List<u8>) {
  require job.confines(pick, tree)
  claim pick.branch < tree.nodes.size
  claim job.excludes(pick.pattern, path) == job.catches(pick.pattern, path)
  claim if job.catches(pick.pattern, path) { is_within(path, tree.nodes[pick.branch].path) }
}

// Of two folders above one path, one is in the other. So nothing below a clear path is protected.
proof fn clear_below(job: Job, tree: Tree, top: Size, path: [u8]) {
  require tree.is_of(job.listing, job.protected),
    top < tree.nodes.size,
    branches.is_clear(tree, top)
  claim if is_within(path, tree.nodes[top].path) { not job.is_protected(path) }

  same_protection(job, tree, top)
  prove every at, node in tree.nodes {
    if node.is_marked { not is_within(node.path, tree.nodes[top].path) }
  } by {
    same_lineage(job, tree, top, at)
  }
}

// Whether a pick's nodes are just the listed ones that it excludes.
spec fn Job.counts(self, tree: Tree, pick: Pick) -> Bool {
  every at: Size {
    pick.excluded.has(at)
      == (tree.nodes.get(at) is some(node)
        and names(@listing, node.path)
        and @excludes(pick.pattern, node.path))
  }
}

proof fn pick_is_counted(job: Job, tree: Tree, pick: Pick) {
  require tree.is_of(job.listing, job.protected),
    job.confines(pick, tree),
    narrowing.is_counted(job.fnmatch, pick, tree)
  claim job.counts(tree, pick)

  prove every at, node in tree.nodes {
    pick.excluded.has(at)
      == (names(job.listing, node.path) and job.excludes(pick.pattern, node.path))
  } by {
    // fnmatch was only asked about the pick's branch, and this covers the other nodes.
    stays_in_branch(job, tree, pick, node.path)
    same_lineage(job, tree, pick.branch, at)
    same_catch(job, tree, pick.pattern, at)
  }
}

proof fn pick_is_safe(job: Job, tree: Tree, pruned: Plan, pick: Pick) {
  require tree.is_of(job.listing, job.protected),
    job.is_planned_by(tree, pruned),
    job.confines(pick, tree),
    job.counts(tree, pick),
    narrowing.is_fitting(pick, tree, pruned)
  claim job.narrows_safely(pick)

  prove every path: List<u8> {
    if job.is_protected(path) { not job.catches(pick.pattern, path) }
  } by {
    stays_in_branch(job, tree, pick, path)
    clear_below(job, tree, pick.branch, path)
  }
}

proof fn picks_keep_rules(job: Job, tree: Tree, pruned: Plan, narrowed: Plan) {
  require tree.is_of(job.listing, job.protected)
  claim if job.is_planned_by(tree, pruned) and job.adds_picks(tree, pruned, narrowed) {
    job.is_served_by(laid_out(job.patterns, narrowed.verdicts, narrowed.picks), tree, narrowed)
  }

  if job.is_planned_by(tree, pruned)
      and job.adds_picks(tree, pruned, narrowed)
      and every pick in narrowed.picks { job.confines(pick, tree) } {
    prove every pick in narrowed.picks { job.counts(tree, pick) and job.narrows_safely(pick) } by {
      pick_is_counted(job, tree, pick)
      pick_is_safe(job, tree, pruned, pick)
    }

    own = laid_out(job.patterns, pruned.verdicts, [])
    list = laid_out(job.patterns, pruned.verdicts, narrowed.picks)
    prove every pattern: Pattern {
      list.has(pattern)
        == (own.has(pattern) or any pick in narrowed.picks { pick.pattern == pattern })
    } by {
      lines_laid_out(job.patterns, pruned.verdicts, [])
      lines_laid_out(job.patterns, pruned.verdicts, narrowed.picks)
    }

    prove every entry in job.listing {
      job.skips(list, entry.path)
        == (job.skips(own, entry.path)
          or any pick in narrowed.picks { job.excludes(pick.pattern, entry.path) })
    }
  }
}
