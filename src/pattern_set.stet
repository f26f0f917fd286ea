// A set of patterns, each known by its position in the list. Hundreds of patterns may exclude a
// path, so a set is kept in order for searching, and a copy of it shares its memory.

pub type PatternSet { pub readonly items: Frozen<List<Size>> }
  claim is_increasing(@items.value)

spec fn is_increasing(items: [Size]) -> Bool {
  every later in 0..items.size {
    every earlier in 0..later { items[earlier] < items[later] }
  }
}

// Returns the patterns of both, in order and with none repeated.
pub fn union(first: [Size], second: [Size]) -> List<Size> {
  claim is_increasing(result)
  claim every pattern: Size {
    result.has(pattern) == (first.has(pattern) or second.has(pattern))
  }

  var both = first + second
  both.sort()
  both.dedup()
  both
}

pub fn PatternSet.new(patterns: [Size]) -> PatternSet {
  claim every pattern: Size { result.items.has(pattern) == patterns.has(pattern) }

  PatternSet { items: Frozen.of(union(patterns, [])) }
}

pub fn PatternSet.is_empty(self) -> Bool { @items.is_empty() }

pub fn PatternSet.has(self, pattern: Size) -> Bool {
  claim result == @items.has(pattern)

  @items.get(@items.partition_point(each => each < pattern)) == pattern
}

pub fn PatternSet.plus(self, more: [Size]) -> PatternSet {
  claim every pattern: Size {
    result.items.has(pattern) == (@items.has(pattern) or more.has(pattern))
  }

  if more.is_empty() { self } else { PatternSet { items: Frozen.of(union(@items.value, more)) } }
}

// Returns the patterns that are wanted. `is_wanted` has an answer for each pattern of the list.
pub fn PatternSet.only(self, is_wanted: [Bool]) -> PatternSet {
  claim every pattern: Size {
    result.items.has(pattern) == (@items.has(pattern) and is_wanted.get(pattern) == true)
  }

  if @items.all(pattern => is_wanted[pattern]) { return self }
  PatternSet(@items.filter(pattern => is_wanted[pattern]))
}
