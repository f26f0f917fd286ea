// Goes from the three inputs to the proposed list. Its claims are the rules of NOTES.md, in terms
// of the paths and the lines themselves.
part proofs/proposal, proofs/picks

import ./branches
import ./completeness { are_complete, is_complete, same_completeness }
import ./exclusions { LineIndex, Pattern, is_list_of }
import ./matching { Fnmatch }
import ./narrowing
import ./paths { Entry, is_cut, is_within }
import ./plan { Pick, Plan, Verdict, laid_out }
import ./reach { Reach }
import ./tree { Tree, lineage_follows_path, may_be_folder, names }

// The inputs, and how fnmatch answers.
spec data Job {
  patterns: List<Pattern>,
  listing: List<Entry>,
  protected: List<Entry>,
  pinned: List<LineIndex>,
  fnmatch: Fnmatch,
}

// The inputs alone, which make a Job with each way that fnmatch could answer.
spec data Inputs {
  patterns: List<Pattern>,
  listing: List<Entry>,
  protected: List<Entry>,
  pinned: List<LineIndex>,
}

spec fn Inputs.job(self, fnmatch: Fnmatch) -> Job {
  Job { patterns: @patterns, listing: @listing, protected: @protected, pinned: @pinned, fnmatch }
}

// Whether a pattern matches a path, or any folder above it, or would once it's mended.
spec fn Job.catches(self, pattern: Pattern, path: [u8]) -> Bool {
  opaque
  any size in 1..=path.size { is_cut(path, size) and @matches(pattern, path[..size]) }
}

// A line with a flaw excludes nothing.
spec fn Job.excludes(self, pattern: Pattern, path: [u8]) -> Bool {
  opaque
  pattern.flaw() is none and @catches(pattern, path)
}

spec fn Job.matches(self, pattern: Pattern, path: [u8]) -> Bool {
  opaque
  @fnmatch.matches(pattern, path, may_be_folder(path, @listing, @protected))
}

// Whether a pattern catches a protected path, or a listed or protected one below it.
spec fn Job.is_dangerous(self, pattern: Pattern) -> Bool {
  opaque
  (any entry in @protected { @catches(pattern, entry.path) })
    or any entry in @listing { @is_protected(entry.path) and @catches(pattern, entry.path) }
}

spec fn Job.is_protected(self, path: [u8]) -> Bool {
  any entry in @protected { is_within(path, entry.path) }
}

spec fn Job.skips(self, list: [Pattern], path: [u8]) -> Bool {
  any pattern in list { @excludes(pattern, path) }
}

// Rule 1: nothing protected is excluded, or would be if a line were mended.
spec fn Job.saves_protected(self, list: [Pattern]) -> Bool {
  every pattern in list {
    (every entry in @protected { not @catches(pattern, entry.path) }) and every entry in @listing {
      if @is_protected(entry.path) { not @catches(pattern, entry.path) }
    }
  }
}

// Rule 2: a file is still excluded exactly if a harmless pattern excluded it.
spec fn Job.keeps_fates(self, list: [Pattern]) -> Bool {
  every entry in @listing {
    @skips(list, entry.path) == any pattern in @patterns {
      @excludes(pattern, entry.path) and not @is_dangerous(pattern)
    }
  }
}

// Rule 3: `now_saved` is the listed paths whose fate changes, and no others.
spec fn Job.announces_changes(self, list: [Pattern], tree: Tree, now_saved: [Size]) -> Bool {
  (every at in now_saved {
    at < tree.nodes.size and names(@listing, tree.nodes[at].path)
  })
    and every entry in @listing {
      (any at in now_saved { tree.nodes.get(at) is some(node) and node.path == entry.path })
        == (@skips(@patterns, entry.path) != @skips(list, entry.path))
    }
}

// Rule 4: only dangerous patterns are set aside, and one that matches nothing stays.
spec fn Job.sets_aside_fairly(self, list: [Pattern], verdicts: [Verdict]) -> Bool {
  verdicts.size == @patterns.size and every line, pattern in @patterns {
    (verdicts[line] is :dangerous) == @is_dangerous(pattern)
      and (list.has(pattern)
        or @is_dangerous(pattern)
        or any entry in @listing { @excludes(pattern, entry.path) })
  }
}

// Rule 5: the patterns named beside a dropped one are in the list, and do all of its work.
spec fn Job.explains_drops(self, list: [Pattern], verdicts: [Verdict]) -> Bool {
  opaque
  every line, pattern in @patterns {
    if verdicts.get(line) is some(:dropped(others)) {
      (every other in others { other < @patterns.size and list.has(@patterns[other]) })
        and every entry in @listing {
          if @excludes(pattern, entry.path) {
            any other in others {
              @patterns.get(other) is some(by) and @excludes(by, entry.path)
            }
          }
        }
    }
  }
}

// Rule 12: a pinned pattern stays, unless it's dangerous.
spec fn Job.keeps_pinned(self, verdicts: [Verdict]) -> Bool {
  every line, pattern in @patterns {
    if @pinned.has(line) {
      verdicts.get(line) is some(:kept | :unmatched) or @is_dangerous(pattern)
    }
  }
}

// Rule 13: each kept pattern that isn't pinned excludes a listed path that no other kept one does.
spec fn Job.has_no_spares(self, verdicts: [Verdict]) -> Bool {
  opaque
  every line in 0..@patterns.size {
    if verdicts.get(line) is some(:kept) and not @pinned.has(line) {
      any entry in @listing { @depends_on(verdicts, entry.path, line) }
    }
  }
}

// Whether a line excludes a path, and no other kept one does.
spec fn Job.depends_on(self, verdicts: [Verdict], path: [u8], line: LineIndex) -> Bool {
  opaque
  @patterns.get(line) is some(pattern)
    and @excludes(pattern, path)
    and every other, rival in @patterns {
      if other != line and verdicts.get(other) is some(:kept) { not @excludes(rival, path) }
    }
}

// Rule 10: a new line excludes nothing protected, listed or not, and no listed path that its old
// line didn't.
spec fn Job.narrows_safely(self, pick: Pick) -> Bool {
  (every path: List<u8> {
    if @is_protected(path) { not @catches(pick.pattern, path) }
  })
    and @patterns.get(pick.origin) is some(origin)
    and @is_dangerous(origin)
    and every entry in @listing {
      if @excludes(pick.pattern, entry.path) { @excludes(origin, entry.path) }
    }
}

// Whether a new line has an effect in tar, and matches nothing outside its branch. That comes from
// how offers.stet spells it, which is only tested.
spec fn Job.confines(self, pick: Pick, tree: Tree) -> Bool {
  opaque
  pick.pattern.flaw() is none
    and tree.nodes.get(pick.branch) is some(top)
    and every path: List<u8> {
      if @matches(pick.pattern, path) { is_within(path, top.path) }
    }
}

// The rules for the operator's own lines, of which `own` are those that stay.
spec fn Job.is_pruned_to(self, own: [Pattern], verdicts: [Verdict]) -> Bool {
  @saves_protected(own)
    and @keeps_fates(own)
    and @sets_aside_fairly(own, verdicts)
    and @explains_drops(own, verdicts)
    and @keeps_pinned(verdicts)
    and @has_no_spares(verdicts)
}

// The rules for the whole list, with any new lines.
spec fn Job.is_served_by(self, list: [Pattern], tree: Tree, plan: Plan) -> Bool {
  if every pick in plan.picks { @confines(pick, tree) } {
    @saves_protected(list)
      and @announces_changes(list, tree, plan.now_saved)
      and every pick in plan.picks { @narrows_safely(pick) }
  }
}

spec fn Job.is_done_by(self, proposal: Proposal) -> Bool {
  verdicts = proposal.plan.verdicts
  @is_pruned_to(laid_out(@patterns, verdicts, []), verdicts)
    and @is_served_by(proposal.patterns, proposal.tree, proposal.plan)
}

pub data Proposal {
  tree: Tree,
  plan: Plan,
  list: List<u8>,                      // the proposed list, as it's to be saved
  patterns: ProofOnly<List<Pattern>>,  // what `list` holds
}

pub fn Proposal.new(
  patterns: [Pattern],
  take listing: List<Entry>,
  protected: [Entry],
  narrows: Bool = false,
  pinned: [LineIndex] = [],
) -> Proposal {
  spec inputs = Inputs { patterns, listing: old listing, protected, pinned }
  claim succeeds == matching.has_only_plain_answers()  // This is rule 6.
  claim if succeeds { result.tree.is_of(old listing, protected) }
  claim if succeeds {
    is_complete(result.tree) == are_complete(old listing, protected)
  }

  claim if succeeds { is_list_of(result.list, result.patterns) }
  claim if succeeds {
    result.patterns == laid_out(patterns, result.plan.verdicts, result.plan.picks)
  }

  claim if succeeds and not narrows { result.plan.picks.is_empty() }
  claim if succeeds { result.plan.pinned == pinned }

  claim every fnmatch: Fnmatch {
    if succeeds and fnmatch.agrees() { inputs.job(fnmatch).is_done_by(result) }
  }

  var (tree, plan) = prune(patterns, listing, protected, pinned)
  spec pruned = plan
  if narrows { narrowing.narrow(edit plan, patterns, tree) }
  proof narrowing_keeps_rules(inputs, tree, pruned, plan)

  proposed = plan.proposed(patterns)
  Proposal { list: exclusions.render(proposed), patterns: proof_only(proposed), tree, plan }
}

// Decides what becomes of the operator's own lines.
fn prune(
  patterns: [Pattern],
  take listing: List<Entry>,
  protected: [Entry],
  pinned: [LineIndex],
) -> (Tree, Plan) {
  spec inputs = Inputs { patterns, listing: old listing, protected, pinned }
  claim succeeds == matching.has_only_plain_answers()
  claim if succeeds {
    result.0.is_of(old listing, protected)
      and is_complete(result.0) == are_complete(old listing, protected)
      and result.1.picks.is_empty()
      and result.1.pinned == pinned
  }

  claim every fnmatch: Fnmatch {
    if succeeds and fnmatch.agrees() { inputs.job(fnmatch).is_planned_by(result.0, result.1) }
  }

  tree = Tree.new(listing, protected)
  proof same_completeness(tree, listing, protected)
  _ = take listing  // The tree has its own copy of each path, and there may be millions.

  reach = Reach.new(patterns, tree)
  plan = Plan.new(tree, reach, pinned)
  proof pruning_keeps_rules(inputs, tree, plan)
  (tree, plan)
}
