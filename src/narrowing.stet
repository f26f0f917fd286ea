// Picks new lines to do the harmless part of the work of those that were set aside.
//
// A new line starts with its branch's path, so it can't match anything outside that branch. So each
// branch is matched and covered by itself, and the time doesn't grow with branches × paths.
import tasks
import ./cover
import ./exclusions { Pattern }
import ./matching
import ./offers { Split }
import ./pattern_set { PatternSet }
import ./plan { Pick, Plan }
import ./tree { Branch, Tree }

// Adds the picks to a plan, and takes what they exclude out of the paths that are now saved.
pub fn narrow(edit plan: Plan, patterns: [Pattern], tree: Tree) {
  picks = all_picks(plan, patterns, tree)
  var is_excluded = List.filled(tree.nodes.size, false)
  for pick in picks {
    for at in pick.excluded { is_excluded[at] = true }
  }

  plan.now_saved.retain(at => not is_excluded[at])
  plan.picks = picks
}

fn all_picks(plan: Plan, patterns: [Pattern], tree: Tree) -> List<Pick> {
  var is_wanted = List.filled(tree.nodes.size, false)
  for at in plan.now_saved { is_wanted[at] = true }

  picker = Picker { tree, plan, is_wanted, splits: patterns.map(pattern => offers.splits(pattern)) }
  branches = tree.branches().filter(branch => not tree.nodes[branch.top].path.has('\n'))
  tasks
    .map(branches, max_tasks: matching.max_calls, branch => picker.picks(branch))
    .flat_map(picks => picks)
}

data Picker {
  tree: read Tree,
  plan: read Plan,
  is_wanted: List<Bool>,  // for each node, whether it's listed and only set-aside lines exclude it
  splits: List<List<Split>>,  // for each pattern
}

data Offer { origin: Size, pattern: Pattern }

fn Picker.picks(self, branch: Branch) -> List<Pick> {
  offered = @offers(branch)
  if offered.is_empty() { return [] }

  own = @tree.only(branch.nodes)
  found = matching.matches(offered.map(offer => offer.pattern), own.nodes) catch e {
    fail e.traced_to(offered.map(offer => offer.origin))
  }

  excluders = own.excluders(found)
  is_safe = @safety(branch, offered, excluders)
  var files = List<PatternSet>()
  for each, at in branch.nodes {
    if @is_wanted[at] { files.push(excluders[each].only(is_safe)) }
  }

  cover.choose(files, offered.size).map(chosen => Pick {
    origin: offered[chosen].origin,
    pattern: offered[chosen].pattern,
    excluded: @excluded_by(chosen, branch, excluders),
  })
}

// Returns the lines that exclude a wanted path in the branch. No other line's offer could be
// picked.
fn Picker.origins(self, branch: Branch) -> List<Size> {
  var origins = Set<Size>()
  for at in branch.nodes {
    if @is_wanted[at] and at >= branch.top { origins.extend(@plan.excluders[at].items.value) }
  }

  origins.keys()
}

// Returns the offers for a branch, in order of their old line, and then shortest first.
fn Picker.offers(self, branch: Branch) -> List<Offer> {
  path = @tree.nodes[branch.top].path
  var offered = List<Offer>(), cuts = List<(Size, Split)>()
  for origin in @origins(branch) {
    if @plan.excluders[branch.top].has(origin) {
      offered.push(Offer { origin, pattern: offers.whole(path) })
    } else {
      cuts.append(@splits[origin].map(split => (origin, split)))
    }
  }

  fitting = matching.globs_matching(cuts.map(cut => cut.1.start), concat([path, "/"])) catch e {
    fail e.traced_to(cuts.map(cut => cut.0))
  }

  for at in fitting {
    (origin, split) = cuts[at]
    offered.push(Offer { origin, pattern: offers.inside(path, split.rest) })
  }

  offered.sort_by(offer => offer.origin)
  offered
}

// Says for each offer whether its old line excludes every listed path that it does. It may not, as
// the old line's start can match the branch's name by characters but fail on a path below it that
// isn't UTF-8, which is matched by bytes. `excluders` has the offers for each of the branch's
// nodes.
fn Picker.safety(self, branch: Branch, offered: [Offer], excluders: [PatternSet]) -> List<Bool> {
  var is_safe = List.filled(offered.size, true)
  for each, at in branch.nodes {
    if @tree.nodes[at].presence is not :listed { continue }
    for offer in excluders[each].items.value {
      if not @plan.excluders[at].has(offered[offer].origin) { is_safe[offer] = false }
    }
  }

  is_safe
}

// Returns the listed nodes that an offer excludes.
fn Picker.excluded_by(self, offer: Size, branch: Branch, excluders: [PatternSet]) -> List<Size> {
  var excluded = List<Size>()
  for each, at in branch.nodes {
    if @tree.nodes[at].presence is :listed and excluders[each].has(offer) { excluded.push(at) }
  }

  excluded
}
