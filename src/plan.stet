// Decides what becomes of each pattern, given which patterns match which paths.
import ./copies { Copies }
import ./cover
import ./exclusions { LineIndex, Pattern }
import ./line_set { LineSet }
import ./tree { Tree }

pub type Verdict =
  | kept                          // the shorter list needs it, or it's pinned
  | unmatched                     // it excludes nothing today, and stays for review
  | dropped(by: List<LineIndex>)  // these kept patterns exclude all that it does
  | dangerous                     // it catches something protected, and is set aside

// Whether the pattern is in the proposed list.
pub fn Verdict.stays(self) -> Bool { self is :kept | :unmatched }

// A new line that does some of the work of one that was set aside.
pub data Pick {
  origin: LineIndex,  // the position of the old line
  branch: Size,       // the node whose path it starts with
  pattern: Pattern,
  excluded: List<Size>,  // the listed nodes that it excludes
}

pub data Plan {
  verdicts: List<Verdict>,   // one for each pattern
  pinned: List<LineIndex>,   // the patterns that can't be dropped
  now_saved: List<Size>,     // the listed nodes whose fate changes
  copies: Copies,            // each pattern's original
  excluders: List<LineSet>,  // for each node, the originals that exclude it
  catchers: List<LineSet>,   // those, and the ones that would if they were mended
  protection: List<Bool>,    // for each node, whether it's protected
  picks: List<Pick> = [],    // the new lines, by branch
}

pub spec fn is_listed(tree: Tree, at: Size) -> Bool {
  tree.nodes.get(at) is some(node) and node.presence is :listed
}

pub spec fn catches_protected(tree: Tree, matches: [List<Size>], line: LineIndex) -> Bool {
  any at in 0..tree.nodes.size { tree.is_protected(at) and tree.excludes(matches, line, at) }
}

spec fn catches_listed(tree: Tree, matches: [List<Size>], line: LineIndex) -> Bool {
  any at in 0..tree.nodes.size { is_listed(tree, at) and tree.excludes(matches, line, at) }
}

pub spec fn old_list_excludes(tree: Tree, matches: [List<Size>], at: Size) -> Bool {
  any line: LineIndex { tree.excludes(matches, line, at) }
}

pub spec fn new_list_excludes(
  tree: Tree,
  matches: [List<Size>],
  verdicts: [Verdict],
  at: Size,
) -> Bool {
  any line, verdict in verdicts {
    verdict is :kept | :unmatched and tree.excludes(matches, line, at)
  }
}

// Whether a node is listed, and `pattern` is the only kept one that excludes it.
pub spec fn depends_on(
  tree: Tree,
  matches: [List<Size>],
  verdicts: [Verdict],
  at: Size,
  line: LineIndex,
) -> Bool {
  is_listed(tree, at) and tree.excludes(matches, line, at) and every other, verdict in verdicts {
    if verdict is :kept and other != line { not tree.excludes(matches, other, at) }
  }
}

// The patterns that are named beside a dropped one are kept, and do all of its work.
pub spec fn explains_drops(
  tree: Tree,
  matches: [List<Size>],
  copies: Copies,
  verdicts: [Verdict],
) -> Bool {
  copies.originals.size == verdicts.size and every line, verdict in verdicts {
    if verdict is :dropped(others) {
      (every other in others { verdicts.get(other) is some(:kept) })
        and every at in 0..tree.nodes.size {
          if is_listed(tree, at) and tree.excludes(matches, copies.originals[line], at) {
            any other in others { tree.excludes(matches, other, at) }
          }
        }
    }
  }
}

// The list can't lose another pattern: each kept one is pinned, or has a file that no other
// excludes.
pub spec fn has_no_spares(
  tree: Tree,
  matches: [List<Size>],
  verdicts: [Verdict],
  pinned: [LineIndex],
) -> Bool {
  every line, verdict in verdicts {
    if verdict is :kept and not pinned.has(line) {
      any at in 0..tree.nodes.size { depends_on(tree, matches, verdicts, at, line) }
    }
  }
}

// `matches` has, for each of the tree's nodes, the originals that match its own path in tar, and
// decides the files' fates. `if_mended` also has those that would, and decides what's dangerous.
pub fn Plan.new(
  tree: Tree,
  matches: [List<Size>],
  if_mended: [List<Size>],
  copies: Copies,
  pinned: [LineIndex],
) -> Plan {
  require every found in matches {
    every line in found { copies.is_original(line) }
  }

  require every line in pinned { copies.is_original(line) }
  claim result.verdicts.size == copies.originals.size

  // No pattern that stays matches a protected path, or any folder above one.
  claim every line, verdict in result.verdicts {
    if verdict.stays() {
      not catches_protected(tree, if_mended, copies.originals[line])
    }
  }

  // A listed file is still excluded exactly if a harmless pattern excluded it before.
  claim every at in 0..tree.nodes.size {
    if is_listed(tree, at) {
      new_list_excludes(tree, matches, result.verdicts, at)
        == any line in 0..copies.originals.size {
          tree.excludes(matches, line, at) and not catches_protected(tree, if_mended, line)
        }
    }
  }

  // No file's fate changes unannounced, and none is announced in vain.
  claim every at: Size {
    result.now_saved.has(at)
      == (is_listed(tree, at)
        and old_list_excludes(tree, matches, at)
          != new_list_excludes(tree, matches, result.verdicts, at))
  }

  claim every line, verdict in result.verdicts {
    (verdict is :dangerous) == catches_protected(tree, if_mended, copies.originals[line])
  }

  claim every line, verdict in result.verdicts {
    original = copies.originals[line]
    (verdict is :unmatched)
      == not (catches_protected(tree, if_mended, original)
        or catches_listed(tree, matches, original))
  }

  claim every line, verdict in result.verdicts {
    if verdict is :kept { copies.is_original(line) }
  }

  claim explains_drops(tree, matches, copies, result.verdicts)
  claim has_no_spares(tree, matches, result.verdicts, pinned)
  claim every line in pinned { result.verdicts.get(line) is not some(:dropped(_)) }
  claim result.pinned == pinned and result.copies == copies
  claim result.picks.is_empty()
  claim result.excluders.size == tree.nodes.size and every at in 0..tree.nodes.size {
    every line: LineIndex {
      result.excluders[at].items.has(line) == tree.excludes(matches, line, at)
    }
  }

  line_count = copies.originals.size
  excluders = tree.excluders(matches)
  prove every at in 0..tree.nodes.size {
    old_list_excludes(tree, matches, at) == not excluders[at].is_empty()
  }

  catchers = tree.excluders(if_mended)
  protection = tree.protection()
  listed = tree.nodes.map(node => node.presence is :listed)
  is_dangerous = excludes_any(catchers, protection, line_count)
  is_used = excludes_any(excluders, listed, line_count)

  // `judge` sets a pattern aside by this flag, so it has to mean what the claims above do.
  prove every line in 0..line_count {
    is_dangerous[line] == catches_protected(tree, if_mended, line)
  }

  // It keeps one for review by this flag.
  prove every line in 0..line_count { is_used[line] == catches_listed(tree, matches, line) }

  files = harmless_excluders(excluders, listed, is_dangerous)
  prove every at in 0..tree.nodes.size {
    every line: LineIndex {
      files[at].items.has(line)
        == (is_listed(tree, at)
          and line < line_count
          and tree.excludes(matches, line, at)
          and not is_dangerous[line])
    }
  }

  verdicts = judge(files, is_dangerous, is_used, copies, pinned)
  prove every at in 0..tree.nodes.size {
    if is_listed(tree, at) {
      new_list_excludes(tree, matches, verdicts, at) == not files[at].is_empty()
    }
  }

  prove every line, verdict in verdicts {
    if verdict is :dropped(others) {
      every at in 0..tree.nodes.size {
        if is_listed(tree, at) and tree.excludes(matches, copies.originals[line], at) {
          files[at].items.has(copies.originals[line])
            and any other in others { files[at].items.has(other) }
        }
      }
    }
  }

  prove every at in 0..tree.nodes.size {
    every line in 0..line_count {
      if is_only_kept(files[at], verdicts, line) { depends_on(tree, matches, verdicts, at, line) }
    }
  }

  var now_saved = List<Size>()
  for at in 0..tree.nodes.size {
    invariant every done: Size {
      now_saved.has(done)
        == (done < at
          and listed[done]
          and files[done].is_empty()
          and not excluders[done].is_empty())
    }

    if listed[at] and files[at].is_empty() and not excluders[at].is_empty() { now_saved.push(at) }
  }

  Plan { verdicts, pinned, now_saved, copies, excluders, catchers, protection }
}

// Returns the new lines that replace an old one, in order.
pub fn Plan.picks_for(self, origin: LineIndex) -> List<Pick> {
  @picks.filter(pick => pick.origin == origin)
}

// The patterns that stay, in their old order, with the picks where their old lines stood.
pub spec fn laid_out(patterns: [Pattern], verdicts: [Verdict], picks: [Pick]) -> [Pattern] {
  last = patterns.last() else return []
  at = patterns.size - 1
  before = laid_out(patterns[..at], verdicts, picks)
  match verdicts.get(at) {
    some(:kept | :unmatched) => before + [last]
    some(:dangerous) => before + picks.filter(pick => pick.origin == at).map(pick => pick.pattern)
    else => before
  }
}

// Returns the lines of the proposed list.
pub fn Plan.proposed(self, patterns: [Pattern]) -> List<Pattern> {
  require patterns.size == @verdicts.size
  claim result == laid_out(patterns, @verdicts, @picks)

  var lines = List<Pattern>()
  for at, verdict in @verdicts {
    match verdict {
      :kept | :unmatched => lines.push(patterns[at])
      :dangerous => lines.append(@picks_for(at).map(pick => pick.pattern))
      :dropped(_) => {}
    }
  }

  lines
}

// Returns what the new list has to cover: for each listed node, the harmless patterns that exclude
// it.
fn harmless_excluders(excluders: [LineSet], listed: [Bool], is_dangerous: [Bool]) -> List<LineSet> {
  require listed.size == excluders.size
  claim result.size == excluders.size
  claim every at in 0..excluders.size {
    every line: LineIndex {
      result[at].items.has(line)
        == (listed[at] and excluders[at].items.has(line) and is_dangerous.get(line) == false)
    }
  }

  is_harmless = is_dangerous.map(dangerous => not dangerous)
  nothing = LineSet([])
  List.filled_by(excluders.size, at => if listed[at] {
    excluders[at].only(is_harmless)
  } else {
    nothing
  })
}

spec fn is_only_kept(file: LineSet, verdicts: [Verdict], line: LineIndex) -> Bool {
  file.items.has(line)
    and every other in file.items.value { other == line or verdicts.get(other) is not some(:kept) }
}

// Whether `others` are kept, and exclude every file that `pattern` does.
spec fn stand_in(
  others: [LineIndex],
  line: LineIndex,
  files: [LineSet],
  kept: [LineIndex],
) -> Bool {
  (every other in others { kept.has(other) }) and every file in files {
    if file.items.has(line) { cover.is_covered(file, others) }
  }
}

// `files` and the two flags are only about originals.
fn judge(
  files: [LineSet],
  is_dangerous: [Bool],
  is_used: [Bool],
  copies: Copies,
  pinned: [LineIndex],
) -> List<Verdict> {
  require is_used.size == is_dangerous.size, copies.originals.size == is_dangerous.size
  proved require every line in pinned { copies.is_original(line) }
  proved require every file in files {
    every line in file.items.value {
      copies.is_original(line) and is_used[line] and not is_dangerous[line]
    }
  }

  claim result.size == is_dangerous.size
  claim every line, verdict in result {
    original = copies.originals[line]
    (verdict is :dangerous) == is_dangerous[original]
      and (verdict is :unmatched) == not (is_dangerous[original] or is_used[original])
      and (verdict is not :kept or original == line)
  }

  claim every file in files {
    file.is_empty() or any line in file.items.value { result[line] is :kept }
  }

  claim every line in pinned { result.get(line) is not some(:dropped(_)) }
  claim every line, verdict in result {
    if verdict is :kept and not pinned.has(line) {
      any at in 0..files.size { is_only_kept(files[at], result, line) }
    }
  }

  claim every line, verdict in result {
    if verdict is :dropped(others) {
      (every other in others { result.get(other) is some(:kept) }) and every file in files {
        if file.items.has(copies.originals[line]) { cover.is_covered(file, others) }
      }
    }
  }

  line_count = is_dangerous.size

  // A pin doesn't stop a pattern from being set aside, or kept for review.
  picked_first = pinned.filter(line => is_used[line] and not is_dangerous[line])
  kept = cover.choose_after(picked_first, files, line_count)
  is_kept = List.filled_by(line_count, line => kept.has(line))
  survivors = files.map(file => file.only(is_kept))

  var verdicts = List<Verdict>(), explained = Map<Size, List<Size>>()
  for next, original in copies.originals {
    invariant verdicts.size == next
    invariant every line, verdict in verdicts {
      first = copies.originals[line]
      (verdict is :dangerous) == is_dangerous[first]
        and (verdict is :unmatched) == not (is_dangerous[first] or is_used[first])
        and (verdict is :kept) == kept.has(line)
    }

    invariant every line, verdict in verdicts {
      if verdict is :dropped(others) { stand_in(others, copies.originals[line], files, kept) }
    }

    invariant every line, others in explained { stand_in(others, line, files, kept) }

    verdicts.push(
      if is_dangerous[original] {
        :dangerous
      } else if not is_used[original] {
        :unmatched
      } else if is_kept[next] {
        :kept
      } else {
        :dropped(
          explained.get_or_insert_by(
            original,
            () => replacements(files, survivors, original, line_count),
          )
        )
      }
    )
  }

  verdicts
}

// Says for each pattern whether it excludes any of the selected nodes.
fn excludes_any(excluders: [LineSet], selected: [Bool], line_count: Size) -> List<Bool> {
  require selected.size == excluders.size
  claim result.size == line_count
  claim every line in 0..line_count {
    result[line] == any at in 0..excluders.size { selected[at] and excluders[at].items.has(line) }
  }

  var found = List.filled(line_count, false)
  for at, patterns in excluders {
    if not selected[at] { continue }
    for each in patterns.items.value { found[each] = true }
  }

  found
}

// Returns a few of the kept patterns that together exclude all the files that `dropped` does.
// `survivors` has, for each file, the kept patterns that exclude it.
fn replacements(
  files: [LineSet],
  survivors: [LineSet],
  dropped: LineIndex,
  line_count: Size,
) -> List<Size> {
  proved require survivors.size == files.size and every at, file in files {
    every line in survivors[at].items.value { file.items.has(line) }
  }

  claim every line in result {
    any file in survivors { file.items.has(line) }
  }

  claim every at, file in files {
    if file.items.has(dropped) and not survivors[at].is_empty() { cover.is_covered(file, result) }
  }

  var own = List<LineSet>()
  for at, file in files {
    invariant every each in own { survivors.has(each) }
    invariant every done in 0..at {
      if files[done].items.has(dropped) { own.has(survivors[done]) }
    }

    if file.has(dropped) { own.push(survivors[at]) }
  }

  // Many pinned patterns may share a file, which makes counting them slow. The earliest that has
  // all the files is what the count would choose.
  if own.first() is some(first)
      and first.items.first_where(line => own.all(file => file.has(line))) is some(sole) {
    return [sole]
  }

  cover.choose(own, line_count)
}
