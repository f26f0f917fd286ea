// Picks new lines to do the harmless part of the work of those that were set aside.
//
// A new line starts with its branch's path, so it can't match anything outside that branch. So each
// branch is matched and covered by itself, and the time doesn't grow with branches × paths.
part proofs/narrowing

import tasks
import ./branches { Branch }
import ./cover
import ./exclusions { LineIndex, Pattern }
import ./matching { Fnmatch }
import ./offers { Split }
import ./line_set { LineSet }
import ./plan { Pick, Plan, is_listed }
import ./tree { Tree }

// Whether a pick excludes all that it's said to, and nothing else that's listed in its branch.
pub spec fn is_counted(fnmatch: Fnmatch, pick: Pick, tree: Tree) -> Bool {
  (every at in pick.excluded {
    is_listed(tree, at) and fnmatch.catches(pick.pattern, tree, at)
  })
    and every at in 0..tree.nodes.size {
      if tree.lineage(at).has(pick.branch)
          and is_listed(tree, at)
          and fnmatch.catches(pick.pattern, tree, at) {
        pick.excluded.has(at)
      }
    }
}

// Whether a pick is for a clear path, does only what its old line did, and is of some use.
pub spec fn is_fitting(pick: Pick, tree: Tree, plan: Plan) -> Bool {
  branches.is_clear(tree, pick.branch)
    and plan.reach.is_original(pick.origin)
    and (every at in pick.excluded { plan.reach.excludes(pick.origin, at) })
    and any at in pick.excluded { plan.now_saved.has(at) }
}

// Adds the picks to a plan, and takes what they exclude out of the paths that are now saved.
pub fn narrow(edit plan: Plan, patterns: [Pattern], tree: Tree) {
  proved require every at in plan.now_saved { is_listed(tree, at) }
  claim succeeds == matching.has_only_plain_answers()
  claim plan.verdicts == (old plan).verdicts and plan.pinned == (old plan).pinned
  claim if succeeds {
    every pick in plan.picks { is_fitting(pick, tree, old plan) }
  }

  claim every fnmatch: Fnmatch {
    if succeeds and fnmatch.agrees() {
      every pick in plan.picks { is_counted(fnmatch, pick, tree) }
    }
  }

  claim if succeeds {
    every at: Size {
      plan.now_saved.has(at)
        == ((old plan).now_saved.has(at) and not any pick in plan.picks { pick.excluded.has(at) })
    }
  }

  picks = all_picks(plan, patterns, tree)
  is_excluded = flags(tree, picks.flat_map(pick => pick.excluded))
  plan.now_saved.retain(at => not is_excluded[at])
  plan.picks = picks
}

// Says for each node whether it's one of these.
fn flags(tree: Tree, positions: [Size]) -> List<Bool> {
  claim result.size == tree.nodes.size
  claim every at, flag in result { flag == positions.has(at) }

  var is_among = List.filled(tree.nodes.size, false)
  for at in positions { is_among[at] = true }
  is_among
}

fn all_picks(plan: Plan, patterns: [Pattern], tree: Tree) -> List<Pick> {
  proved require every at in plan.now_saved { is_listed(tree, at) }
  claim succeeds == matching.has_only_plain_answers()
  claim if succeeds {
    every pick in result { is_fitting(pick, tree, plan) }
  }

  claim every fnmatch: Fnmatch {
    if succeeds and fnmatch.agrees() {
      every pick in result { is_counted(fnmatch, pick, tree) }
    }
  }

  is_wanted = flags(tree, plan.now_saved)
  picker = Picker { tree, plan, is_wanted, splits: patterns.map(pattern => offers.splits(pattern)) }

  // No line can name a path that has a line break.
  nameable = branches.find(tree).filter(branch => not tree.nodes[branch.top].path.has('\n'))
  tasks
    .map(nameable, max_tasks: matching.max_calls, branch => picker.picks(branch))
    .flat_map(picks => picks)
}

data Picker {
  tree: read Tree,
  plan: read Plan,
  is_wanted: List<Bool>,  // for each node, whether it's listed and only set-aside lines exclude it
  splits: List<List<Split>>,  // for each pattern
}

data Offer { origin: LineIndex, pattern: Pattern }

fn Picker.picks(self, branch: Branch) -> List<Pick> {
  proved require branches.is_branch(@tree, branch)
  proved require every at, is_wanted in @is_wanted {
    if is_wanted { @plan.now_saved.has(at) and is_listed(@tree, at) }
  }

  claim succeeds == matching.has_only_plain_answers()
  claim if succeeds {
    every pick in result { is_fitting(pick, @tree, @plan) }
  }

  claim every fnmatch: Fnmatch {
    if succeeds and fnmatch.agrees() {
      every pick in result { is_counted(fnmatch, pick, @tree) }
    }
  }

  offered = @offers(branch)
  if offered.is_empty() { return [] }

  own = @tree.only(branch.nodes)
  new_patterns = offered.map(offer => offer.pattern)
  every_offer = List.filled_by(offered.size, offer => LineIndex(offer))

  // A new line has no flaw, so it excludes all that it catches.
  excluders = matching.catchers(new_patterns, every_offer, own) catch e {
    fail e.traced_to(offered.map(offer => offer.origin))
  }

  prove every fnmatch: Fnmatch {
    if fnmatch.has_catchers(excluders, new_patterns, every_offer, own) {
      are_reached(fnmatch, new_patterns, @tree, branch, excluders)
    }
  } by {
    if fnmatch.has_catchers(excluders, new_patterns, every_offer, own) {
      same_excluders(fnmatch, new_patterns, every_offer, @tree, branch, own, excluders)
    }
  }

  @choose(branch, offered, excluders).map(chosen => Pick {
    origin: offered[chosen].origin,
    branch: branch.top,
    pattern: offered[chosen].pattern,
    excluded: @excluded_by(chosen, branch, excluders),
  })
}

// Returns the originals that exclude a wanted path in the branch. No other line's offer could be
// picked, as a copy's would lose the tie.
fn Picker.origins(self, branch: Branch) -> List<LineIndex> {
  @plan.reach.originals_excluding(branch.nodes.filter(at => @is_wanted[at] and at >= branch.top))
}

// Returns the offers for a branch, in order of their old line, and then shortest first.
fn Picker.offers(self, branch: Branch) -> List<Offer> {
  claim succeeds == matching.has_only_plain_answers()
  claim if succeeds {
    every offer in result { @plan.reach.is_original(offer.origin) }
  }

  path = @tree.nodes[branch.top].path
  var offered = List<Offer>(), cuts = List<(LineIndex, Split)>()
  for origin in @origins(branch) {
    invariant every offer in offered { @plan.reach.is_original(offer.origin) }
    invariant every cut in cuts { @plan.reach.is_original(cut.0) }

    if @plan.reach.is_excluded_by(branch.top, origin) {
      offered.push(Offer { origin, pattern: offers.whole(path) })
    } else {
      cuts.append(@splits[origin].map(split => (origin, split)))
    }
  }

  fitting = matching.globs_matching(cuts.map(cut => cut.1.start), concat([path, "/"])) catch e {
    fail e.traced_to(cuts.map(cut => cut.0))
  }

  for at in fitting {
    (origin, split) = cuts[at]
    offered.push(Offer { origin, pattern: offers.inside(path, split.rest) })
  }

  offered.sort_by(offer => offer.origin)
  offered
}

// Returns a few safe offers that cover the branch's wanted paths, as far as any can. `excluders`
// has the offers that exclude each of the branch's nodes.
fn Picker.choose(self, branch: Branch, offered: [Offer], excluders: [LineSet]) -> List<Size> {
  require excluders.size == branch.nodes.size
  claim every offer in result {
    offer < offered.size and @is_safe(offer, offered[offer].origin, branch, excluders)
  }

  claim every offer in result {
    any each, at in branch.nodes {
      @is_wanted.get(at) == true and excluders[each].items.has(offer)
    }
  }

  is_safe = @safety(branch, offered, excluders)
  var files = List<LineSet>()
  for each, at in branch.nodes {
    invariant every file in files {
      every offer in file.items.value {
        is_safe.get(offer) == true and any done in 0..each {
          @is_wanted.get(branch.nodes[done]) == true and excluders[done].items.has(offer)
        }
      }
    }

    if @is_wanted[at] { files.push(excluders[each].only(is_safe)) }
  }

  cover.choose(files, offered.size)
}

// Whether an offer's old line excludes every listed path that the offer does.
spec fn Picker.is_safe(
  self,
  offer: Size,
  origin: LineIndex,
  branch: Branch,
  excluders: [LineSet],
) -> Bool {
  every each, at in branch.nodes {
    if is_listed(@tree, at) and excluders.get(each) is some(found) and found.items.has(offer) {
      @plan.reach.excludes(origin, at)
    }
  }
}

// Says for each offer whether it's safe. It may not be, as the old line's start can match the
// branch's name by characters but fail on a path below it that isn't UTF-8, which is matched by
// bytes.
fn Picker.safety(self, branch: Branch, offered: [Offer], excluders: [LineSet]) -> List<Bool> {
  require excluders.size == branch.nodes.size
  claim result.size == offered.size
  claim every offer in 0..offered.size {
    result[offer] == @is_safe(offer, offered[offer].origin, branch, excluders)
  }

  var is_safe = List.filled(offered.size, true)
  for each, at in branch.nodes {
    if @tree.nodes[at].presence is not :listed { continue }
    for offer in excluders[each].items.value {
      if not @plan.reach.is_excluded_by(at, offered[offer].origin) { is_safe[offer] = false }
    }
  }

  is_safe
}

// Returns the listed nodes that an offer excludes.
fn Picker.excluded_by(self, offer: Size, branch: Branch, excluders: [LineSet]) -> List<Size> {
  require excluders.size == branch.nodes.size
  claim every node: Size {
    result.has(node) == any each, at in branch.nodes {
      at == node and is_listed(@tree, at) and excluders[each].items.has(offer)
    }
  }

  var excluded = List<Size>()
  for each, at in branch.nodes {
    if @tree.nodes[at].presence is :listed and excluders[each].has(offer) { excluded.push(at) }
  }

  excluded
}
