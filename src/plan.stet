// Decides what becomes of each pattern, given which patterns match which paths.
import ./cover
import ./exclusions { LineIndex, Pattern }
import ./line_set { LineSet }
import ./reach { Reach }
import ./tree { Tree }

pub type Verdict =
  | kept                          // the shorter list needs it, or it's pinned
  | unmatched                     // it excludes nothing today, and stays for review
  | dropped(by: List<LineIndex>)  // these kept patterns exclude all that it does
  | dangerous                     // it catches something protected, and is set aside

// Whether the pattern is in the proposed list.
pub fn Verdict.stays(self) -> Bool { self is :kept | :unmatched }

// A new line that does some of the work of one that was set aside.
pub data Pick {
  origin: LineIndex,  // the position of the old line
  branch: Size,       // the node whose path it starts with
  pattern: Pattern,
  excluded: List<Size>,  // the listed nodes that it excludes
}

pub data Plan {
  verdicts: List<Verdict>,  // one for each pattern
  pinned: List<LineIndex>,  // the patterns that can't be dropped
  now_saved: List<Size>,    // the listed nodes whose fate changes
  reach: Reach,             // what each line catches and excludes
  protection: List<Bool>,   // for each node, whether it's protected
  picks: List<Pick> = [],   // the new lines, by branch
}

pub spec fn is_listed(tree: Tree, at: Size) -> Bool {
  tree.nodes.get(at) is some(node) and node.presence is :listed
}

pub spec fn catches_protected(tree: Tree, reach: Reach, line: LineIndex) -> Bool {
  any at in 0..tree.nodes.size { tree.is_protected(at) and reach.catches(line, at) }
}

spec fn excludes_listed(tree: Tree, reach: Reach, line: LineIndex) -> Bool {
  any at in 0..tree.nodes.size { is_listed(tree, at) and reach.excludes(line, at) }
}

pub spec fn old_list_excludes(reach: Reach, at: Size) -> Bool {
  any line in 0..reach.line_count() { reach.excludes(line, at) }
}

pub spec fn new_list_excludes(reach: Reach, verdicts: [Verdict], at: Size) -> Bool {
  any line, verdict in verdicts { verdict is :kept | :unmatched and reach.excludes(line, at) }
}

// Whether a node is listed, and `pattern` is the only kept one that excludes it.
pub spec fn depends_on(
  tree: Tree,
  reach: Reach,
  verdicts: [Verdict],
  at: Size,
  line: LineIndex,
) -> Bool {
  is_listed(tree, at) and reach.excludes(line, at) and every other, verdict in verdicts {
    if verdict is :kept and other != line { not reach.excludes(other, at) }
  }
}

// The patterns that are named beside a dropped one are kept, and do all of its work.
pub spec fn explains_drops(tree: Tree, reach: Reach, verdicts: [Verdict]) -> Bool {
  reach.line_count() == verdicts.size and every line, verdict in verdicts {
    if verdict is :dropped(others) {
      (every other in others { verdicts.get(other) is some(:kept) })
        and every at in 0..tree.nodes.size {
          if is_listed(tree, at) and reach.excludes(line, at) {
            any other in others { reach.excludes(other, at) }
          }
        }
    }
  }
}

// The list can't lose another pattern: each kept one is pinned, or has a file that no other
// excludes.
pub spec fn has_no_spares(
  tree: Tree,
  reach: Reach,
  verdicts: [Verdict],
  pinned: [LineIndex],
) -> Bool {
  every line, verdict in verdicts {
    if verdict is :kept and not pinned.has(line) {
      any at in 0..tree.nodes.size { depends_on(tree, reach, verdicts, at, line) }
    }
  }
}

pub fn Plan.new(tree: Tree, reach: Reach, pinned: [LineIndex]) -> Plan {
  require reach.node_count() == tree.nodes.size
  require every line in pinned { reach.is_original(line) }
  claim result.verdicts.size == reach.line_count()

  // No pattern that stays matches a protected path, or any folder above one.
  claim every line, verdict in result.verdicts {
    if verdict.stays() { not catches_protected(tree, reach, line) }
  }

  // A listed file is still excluded exactly if a harmless pattern excluded it before.
  claim every at in 0..tree.nodes.size {
    if is_listed(tree, at) {
      new_list_excludes(reach, result.verdicts, at) == any line in 0..reach.line_count() {
        reach.excludes(line, at) and not catches_protected(tree, reach, line)
      }
    }
  }

  // No file's fate changes unannounced, and none is announced in vain.
  claim every at: Size {
    result.now_saved.has(at)
      == (is_listed(tree, at)
        and old_list_excludes(reach, at) != new_list_excludes(reach, result.verdicts, at))
  }

  claim every line, verdict in result.verdicts {
    (verdict is :dangerous) == catches_protected(tree, reach, line)
  }

  claim every line, verdict in result.verdicts {
    (verdict is :unmatched)
      == not (catches_protected(tree, reach, line) or excludes_listed(tree, reach, line))
  }

  claim every line, verdict in result.verdicts {
    if verdict is :kept { reach.is_original(line) }
  }

  claim explains_drops(tree, reach, result.verdicts)
  claim has_no_spares(tree, reach, result.verdicts, pinned)
  claim every line in pinned { result.verdicts.get(line) is not some(:dropped(_)) }
  claim result.pinned == pinned and result.reach == reach
  claim result.picks.is_empty()

  line_count = reach.line_count()
  protection = tree.protection()
  listed = tree.listed()
  is_dangerous = reach.catches_any(protection)
  is_used = reach.excludes_any(listed)

  // `judge` sets a pattern aside by this flag, so it has to mean what the claims above do.
  prove every line in 0..line_count { is_dangerous[line] == catches_protected(tree, reach, line) }

  // It keeps one for review by this flag.
  prove every line in 0..line_count { is_used[line] == excludes_listed(tree, reach, line) }

  files = harmless_excluders(tree, reach, is_dangerous)
  prove every at in 0..tree.nodes.size {
    every line: LineIndex {
      files[at].items.has(line)
        == (is_listed(tree, at)
          and reach.is_original(line)
          and reach.excludes(line, at)
          and not is_dangerous[line])
    }
  }

  verdicts = judge(files, is_dangerous, is_used, reach, pinned)
  prove every at in 0..tree.nodes.size {
    if is_listed(tree, at) {
      new_list_excludes(reach, verdicts, at) == not files[at].is_empty()
    }
  }

  prove every line, verdict in verdicts {
    if verdict is :dropped(others) {
      every at in 0..tree.nodes.size {
        if is_listed(tree, at) and reach.excludes(line, at) {
          files[at].items.has(reach.original(line))
            and any other in others { files[at].items.has(other) }
        }
      }
    }
  }

  prove every at in 0..tree.nodes.size {
    every line in 0..line_count {
      if is_only_kept(files[at], verdicts, line) { depends_on(tree, reach, verdicts, at, line) }
    }
  }

  var now_saved = List<Size>()
  for at in 0..tree.nodes.size {
    invariant every done: Size {
      now_saved.has(done)
        == (done < at
          and listed[done]
          and files[done].is_empty()
          and old_list_excludes(reach, done))
    }

    if listed[at] and files[at].is_empty() and reach.is_excluded(at) { now_saved.push(at) }
  }

  Plan { verdicts, pinned, now_saved, reach, protection }
}

pub fn Plan.dangerous_lines(self) -> List<LineIndex> {
  lines_where(@verdicts.map(verdict => verdict is :dangerous))
}

// Returns the new lines that replace an old one, in order.
pub fn Plan.picks_for(self, origin: LineIndex) -> List<Pick> {
  @picks.filter(pick => pick.origin == origin)
}

// The patterns that stay, in their old order, with the picks where their old lines stood.
pub spec fn laid_out(patterns: [Pattern], verdicts: [Verdict], picks: [Pick]) -> [Pattern] {
  last = patterns.last() else return []
  at = patterns.size - 1
  before = laid_out(patterns[..at], verdicts, picks)
  match verdicts.get(at) {
    some(:kept | :unmatched) => before + [last]
    some(:dangerous) => before + picks.filter(pick => pick.origin == at).map(pick => pick.pattern)
    else => before
  }
}

// Returns the lines of the proposed list.
pub fn Plan.proposed(self, patterns: [Pattern]) -> List<Pattern> {
  require patterns.size == @verdicts.size
  claim result == laid_out(patterns, @verdicts, @picks)

  var lines = List<Pattern>()
  for at, verdict in @verdicts {
    match verdict {
      :kept | :unmatched => lines.push(patterns[at])
      :dangerous => lines.append(@picks_for(at).map(pick => pick.pattern))
      :dropped(_) => {}
    }
  }

  lines
}

// Returns what the new list has to cover: for each listed node, the harmless originals that exclude
// it.
fn harmless_excluders(tree: Tree, reach: Reach, is_dangerous: [Bool]) -> List<LineSet> {
  require reach.node_count() == tree.nodes.size, is_dangerous.size == reach.line_count()
  claim result.size == tree.nodes.size
  claim every at, file in result {
    every line: LineIndex {
      file.items.has(line)
        == (is_listed(tree, at)
          and reach.is_original(line)
          and reach.excludes(line, at)
          and not is_dangerous[line])
    }
  }

  excluders = reach.excluders(tree, is_dangerous.map(dangerous => not dangerous))
  nothing = LineSet([])
  List.filled_by(excluders.size, at => if tree.nodes[at].presence is :listed {
    excluders[at]
  } else {
    nothing
  })
}

fn lines_where(flags: [Bool]) -> List<LineIndex> {
  claim every line: LineIndex { result.has(line) == (flags.get(line) == true) }

  var lines = List<LineIndex>()
  for line, flag in flags {
    if flag { lines.push(line) }
  }

  lines
}

spec fn is_only_kept(file: LineSet, verdicts: [Verdict], line: LineIndex) -> Bool {
  file.items.has(line)
    and every other in file.items.value { other == line or verdicts.get(other) is not some(:kept) }
}

fn judge(
  files: [LineSet],
  is_dangerous: [Bool],
  is_used: [Bool],
  reach: Reach,
  pinned: [LineIndex],
) -> List<Verdict> {
  require is_used.size == is_dangerous.size, reach.line_count() == is_dangerous.size
  proved require every line in pinned { reach.is_original(line) }
  proved require every file in files {
    every line in file.items.value {
      reach.is_original(line) and is_used[line] and not is_dangerous[line]
    }
  }

  claim result.size == is_dangerous.size
  claim every line, verdict in result {
    (verdict is :dangerous) == is_dangerous[line]
      and (verdict is :unmatched) == not (is_dangerous[line] or is_used[line])
      and (verdict is not :kept or reach.is_original(line))
  }

  claim every file in files {
    file.is_empty() or any line in file.items.value { result[line] is :kept }
  }

  claim every line in pinned { result.get(line) is not some(:dropped(_)) }
  claim every line, verdict in result {
    if verdict is :kept and not pinned.has(line) {
      any at in 0..files.size { is_only_kept(files[at], result, line) }
    }
  }

  claim every line, verdict in result {
    if verdict is :dropped(others) {
      (every other in others { result.get(other) is some(:kept) }) and every file in files {
        if file.items.has(reach.original(line)) { cover.is_covered(file, others) }
      }
    }
  }

  line_count = is_dangerous.size

  // A pin doesn't stop a pattern from being set aside, or kept for review.
  picked_first = pinned.filter(line => is_used[line] and not is_dangerous[line])
  kept = cover.choose_after(picked_first, files, line_count)
  is_kept = List.filled_by(line_count, line => kept.has(line))
  survivors = files.map(file => file.only(is_kept))

  dropped = lines_where(
    List.filled_by(
      line_count,
      line => is_used[line] and not is_dangerous[line] and not is_kept[line],
    )
  )
  covers = reach.answer_for_lines(dropped, line => replacements(files, survivors, line, line_count))
  List.filled_by(line_count, line => {
    if is_dangerous[line] {
      Verdict.dangerous
    } else if not is_used[line] {
      :unmatched
    } else if is_kept[line] {
      :kept
    } else {
      :dropped(covers[line])
    }
  })
}

// Returns a few of the kept patterns that together exclude all the files that `dropped` does.
// `survivors` has, for each file, the kept patterns that exclude it.
fn replacements(
  files: [LineSet],
  survivors: [LineSet],
  dropped: LineIndex,
  line_count: Size,
) -> List<Size> {
  proved require survivors.size == files.size and every at, file in files {
    every line in survivors[at].items.value { file.items.has(line) }
  }

  claim every line in result {
    any file in survivors { file.items.has(line) }
  }

  claim every at, file in files {
    if file.items.has(dropped) and not survivors[at].is_empty() { cover.is_covered(file, result) }
  }

  var own = List<LineSet>()
  for at, file in files {
    invariant every each in own { survivors.has(each) }
    invariant every done in 0..at {
      if files[done].items.has(dropped) { own.has(survivors[done]) }
    }

    if file.has(dropped) { own.push(survivors[at]) }
  }

  // Many pinned patterns may share a file, which makes counting them slow. The earliest that has
  // all the files is what the count would choose.
  if own.first() is some(first)
      and first.items.first_where(line => own.all(file => file.has(line))) is some(sole) {
    return [sole]
  }

  cover.choose(own, line_count)
}
