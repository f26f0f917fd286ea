// The machine's files, the protected paths, and every folder above them. Whatever is said of a
// folder, that it's protected or that it's excluded, holds for everything below it.
import ./paths { Entry }

pub type Presence =
  | listed
  | implied  // a folder that the listing only shows by what's in it
  | absent   // a protected path that the listing doesn't have, or a folder above one

pub data Node {
  path: List<u8>,
  parent: Size?,
  presence: Presence,
  is_folder: Bool,
  is_marked: Bool = false,  // whether the protected list names this very path
}

// A node is known by its position, and a folder comes before what's in it.
pub type Tree { pub readonly nodes: List<Node> }
  claim every at, node in @nodes {
    if node.parent is some(parent) { parent < at }
  }

pub fn Tree.new(listing: [Entry], protected: [Entry]) -> Tree {
  var tree = Tree { nodes: [] }, positions = Map<List<u8>, Size>()
  for entry in listing {
    at = tree.add(edit positions, entry, :implied)
    tree.nodes[at].presence = :listed
  }

  for entry in protected {
    at = tree.add(edit positions, entry, :absent)
    tree.nodes[at].is_marked = true

    // Nothing says that it's a file, so a pattern for folders might catch it.
    if tree.nodes[at].presence is :absent { tree.nodes[at].is_folder = true }
  }

  tree
}

// Adds the entry and the folders above it, where they're new, and returns its position.
fn Tree.add(
  edit self,
  edit positions: Map<List<u8>, Size>,
  entry: Entry,
  presence: Presence,
) -> Size {
  var at = @find_or_add(edit positions, "/", none, presence)
  for end in 2..=entry.path.size {
    if end < entry.path.size and entry.path[end] != '/' { continue }
    @nodes[at].is_folder = true
    at = @find_or_add(edit positions, entry.path[..end], at, presence)
  }

  if entry.is_folder { @nodes[at].is_folder = true }
  at
}

fn Tree.find_or_add(
  edit self,
  edit positions: Map<List<u8>, Size>,
  path: [u8],
  parent: Size?,
  presence: Presence,
) -> Size {
  require if parent is some(above) { above < @nodes.size }

  if positions.get(path) is some(known) { return known }
  positions[copy path] = @nodes.size
  @nodes.push(Node { path, parent, presence, is_folder: false })
  @nodes.size - 1
}

// A node and every folder above it.
pub spec fn Tree.lineage(self, at: Size) -> [Size] {
  claim every above in result { above <= at and above < @nodes.size }
  decreases at

  node = @nodes.get(at) else return []
  parent = node.parent else return [at]
  @lineage(parent) + [at]
}

pub spec fn Tree.is_protected(self, at: Size) -> Bool {
  any above in @lineage(at) { @nodes[above].is_marked }
}

// `matches` has, for each node, the patterns that match its own path.
pub spec fn Tree.excludes(self, matches: [List<Size>], pattern: Size, at: Size) -> Bool {
  any above in @lineage(at) {
    matches.get(above) is some(patterns) and patterns.has(pattern)
  }
}

// Says for each node whether it, or a folder above it, is in the protected list.
pub fn Tree.protection(self) -> List<Bool> {
  claim result.size == @nodes.size
  claim every at in 0..@nodes.size { result[at] == @is_protected(at) }

  var protection = List<Bool>()
  for node in @nodes {
    protection.push(node.is_marked or (node.parent is some(parent) and protection[parent]))
  }

  protection
}

// Returns, for each node, the patterns that match it or a folder above it.
pub fn Tree.excluders(self, matches: [List<Size>]) -> List<List<Size>> {
  require matches.size == @nodes.size
  claim result.size == @nodes.size
  claim every at in 0..@nodes.size {
    every pattern: Size { result[at].has(pattern) == @excludes(matches, pattern, at) }
  }

  var excluders = List<List<Size>>()
  for at, node in @nodes {
    inherited: [Size] = if node.parent is some(parent) { excluders[parent] } else { [] }
    excluders.push(union(inherited, matches[at]))
  }

  excluders
}

pub fn union(first: [Size], second: [Size]) -> List<Size> {
  claim every pattern: Size {
    result.has(pattern) == (first.has(pattern) or second.has(pattern))
  }

  first + second.filter(pattern => not first.has(pattern))
}
