// A set of lines. Hundreds of them may exclude a path, so a set is kept in order for searching, and
// a copy of it shares its memory.
import ./exclusions { LineIndex }

pub type LineSet { pub readonly items: Frozen<List<LineIndex>> }
  claim is_increasing(@items.value)

spec fn is_increasing(items: [LineIndex]) -> Bool {
  every later in 0..items.size {
    every earlier in 0..later { items[earlier] < items[later] }
  }
}

// Returns the lines of both, in order and with none repeated.
pub fn union(first: [LineIndex], second: [LineIndex]) -> List<LineIndex> {
  claim is_increasing(result)
  claim every line: LineIndex { result.has(line) == (first.has(line) or second.has(line)) }

  var both = first + second
  both.sort()
  both.dedup()
  both
}

pub fn LineSet.new(lines: [LineIndex]) -> LineSet {
  claim every line: LineIndex { result.items.has(line) == lines.has(line) }

  LineSet { items: Frozen.of(union(lines, [])) }
}

pub fn LineSet.is_empty(self) -> Bool { @items.is_empty() }

pub fn LineSet.has(self, line: LineIndex) -> Bool {
  claim result == @items.has(line)

  @items.get(@items.partition_point(each => each < line)) == line
}

pub fn LineSet.plus(self, more: [LineIndex]) -> LineSet {
  claim every line: LineIndex {
    result.items.has(line) == (@items.has(line) or more.has(line))
  }

  if more.is_empty() { self } else { LineSet { items: Frozen.of(union(@items.value, more)) } }
}

// Returns the lines that are wanted. `is_wanted` has an answer for each line of the list.
pub fn LineSet.only(self, is_wanted: [Bool]) -> LineSet {
  claim every line: LineIndex {
    result.items.has(line) == (@items.has(line) and is_wanted.get(line) == true)
  }

  if @items.all(line => is_wanted[line]) { return self }
  LineSet(@items.filter(line => is_wanted[line]))
}
