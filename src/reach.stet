// Says how far each line of the list reaches in the tree.
//
// A line *matches* a path by itself. It *catches* a node if it matches that node or a folder above
// it, reading the line as it would be once any flaw is mended. That decides what's dangerous. It
// *excludes* a node if it catches it and has an effect in tar. That decides the files' fates.
//
// Only originals are matched and stored, but any line can be asked about, even a copy.
part proofs/reach

import ./copies { Copies }
import ./exclusions { LineIndex, Pattern }
import ./line_set { LineSet }
import ./matching { Fnmatch }
import ./tree { Tree }

pub type Reach {
  copies: Copies,
  catchers: List<LineSet>,  // for each node, the originals that catch it
  is_active: List<Bool>,    // for each line, whether it's an original that has an effect in tar
}
  claim @is_active.size == @copies.originals.size
  claim every line, is_active in @is_active {
    if is_active { @copies.is_original(line) }
  }

pub spec fn Reach.catches(self, line: LineIndex, at: Size) -> Bool {
  @copies.originals.get(line) is some(original)
    and @catchers.get(at) is some(catchers)
    and catchers.items.has(original)
}

pub spec fn Reach.excludes(self, line: LineIndex, at: Size) -> Bool {
  @catches(line, at) and @is_active[@copies.originals[line]]
}

// The first line with the same text, which catches and excludes the same nodes.
pub spec fn Reach.original(self, line: LineIndex) -> LineIndex {
  @copies.originals.get(line) else line
}

// Whether each line reaches just the nodes that fnmatch says it does.
pub spec fn Reach.is_of(self, fnmatch: Fnmatch, patterns: [Pattern], tree: Tree) -> Bool {
  @line_count() == patterns.size and every line, pattern in patterns {
    every at in 0..tree.nodes.size {
      @catches(line, at) == fnmatch.catches(pattern, tree, at)
        and @excludes(line, at) == (pattern.flaw() is none and fnmatch.catches(pattern, tree, at))
    }
  }
}

pub fn Reach.new(patterns: [Pattern], tree: Tree) -> Reach {
  claim succeeds == matching.has_only_plain_answers()
  claim if succeeds {
    result.line_count() == patterns.size and result.node_count() == tree.nodes.size
  }

  claim every fnmatch: Fnmatch {
    if succeeds and fnmatch.agrees() { result.is_of(fnmatch, patterns, tree) }
  }

  copies = Copies(patterns)
  originals = copies.original_lines()
  catchers = matching.catchers(patterns, originals, tree)
  is_active = List.filled_by(patterns.size, line => {
    copies.is_original(line) and patterns[line].flaw() is none
  })

  proof copies_mean_the_same(copies, patterns, tree)
  Reach { copies, catchers, is_active }
}

pub fn Reach.line_count(self) -> Size { @is_active.size }
pub fn Reach.node_count(self) -> Size { @catchers.size }
pub fn Reach.is_original(self, line: LineIndex) -> Bool { @copies.is_original(line) }

pub fn Reach.is_caught_by(self, at: Size, line: LineIndex) -> Bool {
  claim result == @catches(line, at)

  @catchers[at].has(@copies.originals[line])
}

pub fn Reach.is_excluded_by(self, at: Size, line: LineIndex) -> Bool {
  claim result == @excludes(line, at)

  @is_caught_by(at, line) and @is_active[@copies.originals[line]]
}

pub fn Reach.is_excluded(self, at: Size) -> Bool {
  claim result == any line in 0..@line_count() { @excludes(line, at) }

  @catchers[at].items.any(original => @is_active[original])
}

// Says for each line whether it catches any of the selected nodes.
pub fn Reach.catches_any(self, selected: [Bool]) -> List<Bool> {
  require selected.size == @node_count()
  claim result.size == @line_count()
  claim every line, flag in result {
    flag == any at in 0..selected.size { selected[at] and @catches(line, at) }
  }

  var found = List.filled(@line_count(), false)
  for at, catchers in @catchers {
    invariant found.size == @line_count() and every original, flag in found {
      flag == any done in 0..at { selected[done] and @catchers[done].items.has(original) }
    }

    if not selected[at] { continue }
    spec before = found
    for done, original in catchers.items.value {
      invariant found.size == before.size and every each, flag in found {
        flag == (before[each] or catchers.items.value[..done].has(each))
      }

      found[original] = true
    }
  }

  @copies.originals.map(original => found[original])
}

// Says for each line whether it excludes any of the selected nodes.
pub fn Reach.excludes_any(self, selected: [Bool]) -> List<Bool> {
  require selected.size == @node_count()
  claim result.size == @line_count()
  claim every line, flag in result {
    flag == any at in 0..selected.size { selected[at] and @excludes(line, at) }
  }

  found = @catches_any(selected)
  List.filled_by(@line_count(), line => found[line] and @is_active[@copies.originals[line]])
}

// Returns how many of the selected nodes each line excludes.
pub fn Reach.excluded_counts(self, selected: [Bool]) -> List<Int> {
  var counts = List.filled(@line_count(), 0)
  for at, catchers in @catchers {
    if not selected[at] { continue }
    for original in catchers.items.value { counts[original] += 1 }
  }

  @copies.originals.map(original => if @is_active[original] { counts[original] } else { 0 })
}

// Returns, for each node, the wanted originals that exclude it. Those are all that a cover has to
// choose from, since a copy would lose every tie.
pub fn Reach.excluders(self, tree: Tree, is_wanted: [Bool]) -> List<LineSet> {
  require tree.nodes.size == @node_count(), is_wanted.size == @line_count()
  claim result.size == tree.nodes.size
  claim every at, excluders in result {
    every line: LineIndex {
      excluders.items.has(line) == (@is_original(line) and is_wanted[line] and @excludes(line, at))
    }
  }

  is_counted = List.filled_by(@line_count(), line => @is_active[line] and is_wanted[line])
  var excluders = List<LineSet>()
  for at, node in tree.nodes {
    invariant excluders.size == at and every done, set in excluders {
      every line: LineIndex {
        set.items.has(line) == (@catchers[done].items.has(line) and is_counted.get(line) == true)
      }
    }

    // A node that has just its folder's lines shares that set's memory.
    if node.parent is some(parent) and @catchers[parent] == @catchers[at] {
      excluders.push(excluders[parent])
    } else {
      excluders.push(@catchers[at].only(is_counted))
    }
  }

  excluders
}

// Returns the originals that exclude any of these nodes.
pub fn Reach.originals_excluding(self, nodes: [Size]) -> List<LineIndex> {
  claim every line in result { @is_original(line) }

  var originals = Set<LineIndex>()
  for at in nodes { originals.extend(@catchers[at].items.value) }
  originals.keys().filter(original => @is_active[original])
}

// Returns an answer for each of these lines. It's only worked out once for a line and its copies,
// by asking about the original.
pub fn Reach.answer_for_lines<T: Copy + Owned>(
  self,
  lines: [LineIndex],
  work_out: fn(LineIndex) -> T,
) -> Map<LineIndex, T> {
  claim every line: LineIndex { result.has(line) == lines.has(line) }
  claim every line, answer in result { identical(answer, work_out(@original(line))) }

  var answers = Map<LineIndex, T>(), known = Map<LineIndex, T>()
  for done, line in lines {
    invariant every each: LineIndex { answers.has(each) == lines[..done].has(each) }
    invariant every original, answer in known { identical(answer, work_out(original)) }

    original = @copies.originals[line]
    answers[line] = known.get_or_insert_by(original, () => work_out(original))
  }

  answers
}

// Describes, for each of these nodes, all the lines that exclude it, which are given in order.
// Nodes that have the same lines share one description, since it may name hundreds of copies.
pub fn Reach.describe_excluders(
  self,
  nodes: [Size],
  describe: fn([LineIndex]) -> Text,
) -> List<Frozen<Text>> {
  groups = @copies.groups()
  var known = Map<LineSet, Frozen<Text>>()
  nodes.map(at => {
    originals = @catchers[at].only(@is_active)
    copy known.get_or_insert_by(originals, () => {
      Frozen.of(describe(originals.items.flat_map(original => groups[original]).sorted()))
    })
  })
}
