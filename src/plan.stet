// Decides what becomes of each line, given what each catches and excludes.
part proofs/plan

import ./cover
import ./exclusions { LineIndex, Pattern }
import ./line_set { LineSet }
import ./reach { Reach }
import ./tree { Tree }

pub type Verdict =
  | kept                          // the shorter list needs it, or it's pinned
  | unmatched                     // it excludes nothing today, and stays for review
  | dropped(by: List<LineIndex>)  // these kept lines exclude all that it does
  | dangerous                     // it catches something protected, and is set aside

// Whether the pattern is in the proposed list.
pub fn Verdict.stays(self) -> Bool { self is :kept | :unmatched }

// A new line that does some of the work of one that was set aside.
pub data Pick {
  origin: LineIndex,  // the old line
  branch: Size,       // the node whose path it starts with
  pattern: Pattern,
  excluded: List<Size>,  // the listed nodes that it excludes
}

pub data Plan {
  verdicts: List<Verdict>,  // one for each line
  pinned: List<LineIndex>,  // the lines that can't be dropped
  now_saved: List<Size>,    // the listed nodes whose fate changes
  reach: Reach,             // what each line catches and excludes
  protection: List<Bool>,   // for each node, whether it's protected
  picks: List<Pick> = [],   // the new lines, by branch
}

pub spec fn is_listed(tree: Tree, at: Size) -> Bool {
  tree.nodes.get(at) is some(node) and node.presence is :listed
}

pub spec fn catches_protected(tree: Tree, reach: Reach, line: LineIndex) -> Bool {
  any at in 0..tree.nodes.size { tree.is_protected(at) and reach.catches(line, at) }
}

spec fn excludes_listed(tree: Tree, reach: Reach, line: LineIndex) -> Bool {
  any at in 0..tree.nodes.size { is_listed(tree, at) and reach.excludes(line, at) }
}

pub spec fn old_list_excludes(reach: Reach, at: Size) -> Bool {
  any line in 0..reach.line_count() { reach.excludes(line, at) }
}

pub spec fn new_list_excludes(reach: Reach, verdicts: [Verdict], at: Size) -> Bool {
  any line, verdict in verdicts { verdict is :kept | :unmatched and reach.excludes(line, at) }
}

// A line is set aside exactly if it catches a protected path, so none that stays does. Otherwise
// it's kept for review exactly if it excludes nothing. A copy is never needed.
pub spec fn judges_fairly(tree: Tree, reach: Reach, verdicts: [Verdict]) -> Bool {
  verdicts.size == reach.line_count() and every line, verdict in verdicts {
    is_dangerous = catches_protected(tree, reach, line)
    (verdict is :dangerous) == is_dangerous
      and (verdict is :unmatched) == not (is_dangerous or excludes_listed(tree, reach, line))
      and (verdict is not :kept or reach.is_original(line))
  }
}

// A listed file is still excluded exactly if a harmless line excluded it before.
pub spec fn keeps_fates(tree: Tree, reach: Reach, verdicts: [Verdict]) -> Bool {
  every at in 0..tree.nodes.size {
    if is_listed(tree, at) {
      new_list_excludes(reach, verdicts, at) == any line in 0..reach.line_count() {
        reach.excludes(line, at) and not catches_protected(tree, reach, line)
      }
    }
  }
}

// No file's fate changes unannounced, and none is announced in vain.
pub spec fn announces_changes(
  tree: Tree,
  reach: Reach,
  verdicts: [Verdict],
  now_saved: [Size],
) -> Bool {
  every at: Size {
    now_saved.has(at)
      == (is_listed(tree, at)
        and old_list_excludes(reach, at) != new_list_excludes(reach, verdicts, at))
  }
}

// Whether a node is listed, and `line` is the only kept one that excludes it.
pub spec fn depends_on(
  tree: Tree,
  reach: Reach,
  verdicts: [Verdict],
  at: Size,
  line: LineIndex,
) -> Bool {
  is_listed(tree, at) and reach.excludes(line, at) and every other, verdict in verdicts {
    if verdict is :kept and other != line { not reach.excludes(other, at) }
  }
}

// The lines that are named beside a dropped one are kept, and do all of its work.
pub spec fn explains_drops(tree: Tree, reach: Reach, verdicts: [Verdict]) -> Bool {
  reach.line_count() == verdicts.size and every line, verdict in verdicts {
    if verdict is :dropped(others) {
      (every other in others { verdicts.get(other) is some(:kept) })
        and every at in 0..tree.nodes.size {
          if is_listed(tree, at) and reach.excludes(line, at) {
            any other in others { reach.excludes(other, at) }
          }
        }
    }
  }
}

// The list can't lose another line: each kept one is pinned, or has a file that no other
// excludes.
pub spec fn has_no_spares(
  tree: Tree,
  reach: Reach,
  verdicts: [Verdict],
  pinned: [LineIndex],
) -> Bool {
  every line, verdict in verdicts {
    if verdict is :kept and not pinned.has(line) {
      any at in 0..tree.nodes.size { depends_on(tree, reach, verdicts, at, line) }
    }
  }
}

// The rules for a plan that hasn't been narrowed.
pub spec fn Plan.follows_rules(self, tree: Tree) -> Bool {
  judges_fairly(tree, @reach, @verdicts)
    and keeps_fates(tree, @reach, @verdicts)
    and announces_changes(tree, @reach, @verdicts, @now_saved)
    and explains_drops(tree, @reach, @verdicts)
    and has_no_spares(tree, @reach, @verdicts, @pinned)
    and every line in @pinned { @verdicts.get(line) is not some(:dropped(_)) }
}

pub fn Plan.new(tree: Tree, reach: Reach, pinned: [LineIndex]) -> Plan {
  require reach.node_count() == tree.nodes.size
  require every line in pinned { reach.is_original(line) }
  claim result.reach == reach and result.pinned == pinned and result.picks.is_empty()
  claim result.follows_rules(tree)

  protection = tree.protection()
  is_dangerous = reach.catches_any(protection)
  is_used = reach.excludes_any(tree.listed())

  // `judge` goes by these flags, so they have to mean what the rules do.
  prove every line in 0..reach.line_count() {
    is_dangerous[line] == catches_protected(tree, reach, line)
      and is_used[line] == excludes_listed(tree, reach, line)
  }

  files = harmless_excluders(tree, reach, is_dangerous)
  verdicts = judge(files, is_dangerous, is_used, reach, pinned)
  proof cover_follows_rules(tree, reach, files, verdicts, pinned)

  Plan { verdicts, pinned, now_saved: left_uncovered(tree, reach, files), reach, protection }
}

pub fn Plan.dangerous_lines(self) -> List<LineIndex> {
  lines_where(@verdicts.map(verdict => verdict is :dangerous))
}

// Returns the new lines that replace an old one, in order.
pub fn Plan.picks_for(self, origin: LineIndex) -> List<Pick> {
  @picks.filter(pick => pick.origin == origin)
}

// The patterns that stay, in their old order, with the picks where their old lines stood.
pub spec fn laid_out(patterns: [Pattern], verdicts: [Verdict], picks: [Pick]) -> [Pattern] {
  last = patterns.last() else return []
  line = patterns.size - 1
  before = laid_out(patterns[..line], verdicts, picks)
  match verdicts.get(line) {
    some(:kept | :unmatched) => before + [last]
    some(:dangerous) => before + picks.filter(pick => pick.origin == line).map(pick => pick.pattern)
    else => before
  }
}

// Returns the patterns of the proposed list.
pub fn Plan.proposed(self, patterns: [Pattern]) -> List<Pattern> {
  require patterns.size == @verdicts.size
  claim result == laid_out(patterns, @verdicts, @picks)

  var list = List<Pattern>()
  for line, verdict in @verdicts {
    match verdict {
      :kept | :unmatched => list.push(patterns[line])
      :dangerous => list.append(@picks_for(line).map(pick => pick.pattern))
      :dropped(_) => {}
    }
  }

  list
}

// Returns what the new list has to cover: for each listed node, the harmless originals that exclude
// it.
fn harmless_excluders(tree: Tree, reach: Reach, is_dangerous: [Bool]) -> List<LineSet> {
  require reach.node_count() == tree.nodes.size, is_dangerous.size == reach.line_count()
  claim result.size == tree.nodes.size
  claim every at, file in result {
    every line: LineIndex {
      file.items.has(line)
        == (is_listed(tree, at)
          and reach.is_original(line)
          and reach.excludes(line, at)
          and not is_dangerous[line])
    }
  }

  excluders = reach.excluders(tree, is_dangerous.map(dangerous => not dangerous))
  nothing = LineSet([])
  List.filled_by(excluders.size, at => if tree.nodes[at].presence is :listed {
    excluders[at]
  } else {
    nothing
  })
}

// Returns the listed nodes that the old list excludes, and that no harmless line does.
fn left_uncovered(tree: Tree, reach: Reach, files: [LineSet]) -> List<Size> {
  require files.size == tree.nodes.size
  claim every at: Size {
    result.has(at)
      == (is_listed(tree, at) and files[at].is_empty() and old_list_excludes(reach, at))
  }

  var uncovered = List<Size>()
  for at, node in tree.nodes {
    if node.presence is :listed and files[at].is_empty() and reach.is_excluded(at) {
      uncovered.push(at)
    }
  }

  uncovered
}

fn lines_where(flags: [Bool]) -> List<LineIndex> {
  claim every line: LineIndex { result.has(line) == (flags.get(line) == true) }

  var lines = List<LineIndex>()
  for line, flag in flags {
    if flag { lines.push(line) }
  }

  lines
}

spec fn is_only_kept(file: LineSet, verdicts: [Verdict], line: LineIndex) -> Bool {
  file.items.has(line)
    and every other in file.items.value { other == line or verdicts.get(other) is not some(:kept) }
}

// Whether the kept lines exclude every file that any line does, with none to spare, and those that
// are named beside a dropped line exclude all of its files.
spec fn is_cover(verdicts: [Verdict], files: [LineSet], reach: Reach, pinned: [LineIndex]) -> Bool {
  (every file in files {
    file.is_empty() or any line in file.items.value { verdicts.get(line) is some(:kept) }
  })
    and (every line, verdict in verdicts {
      if verdict is :kept and not pinned.has(line) {
        any at in 0..files.size { is_only_kept(files[at], verdicts, line) }
      }
    })
    and every line, verdict in verdicts {
      if verdict is :dropped(others) {
        (every other in others { verdicts.get(other) is some(:kept) }) and every file in files {
          if file.items.has(reach.original(line)) { cover.is_covered(file, others) }
        }
      }
    }
}

// `is_used` says for each line whether it excludes a listed path.
fn judge(
  files: [LineSet],
  is_dangerous: [Bool],
  is_used: [Bool],
  reach: Reach,
  pinned: [LineIndex],
) -> List<Verdict> {
  require is_used.size == is_dangerous.size, reach.line_count() == is_dangerous.size
  proved require every line in pinned { reach.is_original(line) }
  proved require every file in files {
    every line in file.items.value {
      reach.is_original(line) and is_used[line] and not is_dangerous[line]
    }
  }

  claim result.size == is_dangerous.size
  claim every line, verdict in result {
    (verdict is :dangerous) == is_dangerous[line]
      and (verdict is :unmatched) == not (is_dangerous[line] or is_used[line])
      and (verdict is not :kept or reach.is_original(line))
  }

  claim is_cover(result, files, reach, pinned)
  claim every line in pinned { result.get(line) is not some(:dropped(_)) }

  line_count = is_dangerous.size
  is_candidate = List.filled_by(line_count, line => is_used[line] and not is_dangerous[line])

  // A pin doesn't stop a line from being set aside, or kept for review.
  kept = cover.choose_after(pinned.filter(line => is_candidate[line]), files, line_count)
  is_kept = List.filled_by(line_count, line => kept.has(line))
  dropped = lines_where(is_candidate).filter(line => not is_kept[line])
  covers = explain(dropped, files, is_kept, reach)
  verdicts = List.filled_by(line_count, line => {
    if is_dangerous[line] {
      Verdict.dangerous
    } else if not is_used[line] {
      :unmatched
    } else if is_kept[line] {
      :kept
    } else {
      :dropped(covers[line])
    }
  })

  prove every line: LineIndex { (verdicts.get(line) is some(:kept)) == kept.has(line) }
  prove every line, verdict in verdicts {
    if verdict is :dropped(others) { stand_in(others, reach.original(line), files, is_kept) }
  }

  verdicts
}

// Whether `others` are kept, and exclude every file that `line` does.
spec fn stand_in(others: [LineIndex], line: LineIndex, files: [LineSet], is_kept: [Bool]) -> Bool {
  (every other in others { is_kept.get(other) == true }) and every file in files {
    if file.items.has(line) { cover.is_covered(file, others) }
  }
}

// Returns the lines to name beside each dropped one.
fn explain(
  dropped: [LineIndex],
  files: [LineSet],
  is_kept: [Bool],
  reach: Reach,
) -> Map<LineIndex, List<LineIndex>> {
  proved require every file in files {
    file.is_empty() or any line in file.items.value { is_kept.get(line) == true }
  }

  claim every line, others in result { stand_in(others, reach.original(line), files, is_kept) }

  survivors = files.map(file => file.only(is_kept))
  reach.answer_for_lines(dropped, line => replacements(files, survivors, line, is_kept.size))
}

// Returns a few of the kept lines that together exclude all the files that `dropped` does.
// `survivors` has, for each file, the kept lines that exclude it.
fn replacements(
  files: [LineSet],
  survivors: [LineSet],
  dropped: LineIndex,
  line_count: Size,
) -> List<LineIndex> {
  require survivors.size == files.size
  claim every line in result {
    any file in survivors { file.items.has(line) }
  }

  claim if are_within(survivors, files) {
    every at, file in files {
      if file.items.has(dropped) and not survivors[at].is_empty() { cover.is_covered(file, result) }
    }
  }

  var own = List<LineSet>()
  for at, file in files {
    invariant every each in own { survivors.has(each) }
    invariant every done in 0..at {
      if files[done].items.has(dropped) { own.has(survivors[done]) }
    }

    if file.has(dropped) { own.push(survivors[at]) }
  }

  // Many pinned lines may share a file, which makes counting them slow. The earliest that has
  // all the files is what the count would choose.
  if own.first() is some(first)
      and first.items.first_where(line => own.all(file => file.has(line))) is some(sole) {
    return [sole]
  }

  cover.choose(own, line_count)
}
