// The machine's files, the protected paths, and every folder above them. Whatever is said of a
// folder, that it's protected or that it's excluded, holds for everything below it.
import ./paths { Entry, is_cut, is_within }

pub type Presence =
  | listed
  | implied  // a folder that the listing only shows by what's in it
  | absent   // a protected path that the listing doesn't have, or a folder above one

pub data Node {
  path: List<u8>,
  parent: Size?,
  presence: Presence,
  is_folder: Bool,
  is_marked: Bool = false,        // whether the protected list names this very path
  has_final_slash: Bool = false,  // whether either list writes it with one
}

// Whether `folder` is above `path`, with no other folder between them.
spec fn is_just_above(folder: [u8], path: [u8]) -> Bool {
  folder.size < path.size
    and is_within(path, folder)
    and every size in folder.size + 1..path.size { not is_cut(path, size) }
}

// Whether each node's parent comes before it, and is the folder that it's in.
spec fn is_linked(nodes: [Node]) -> Bool {
  every at, node in nodes {
    if node.parent is some(parent) {
      parent < at and is_just_above(nodes[parent].path, node.path)
    } else {
      node.path == "/"
    }
  }
}

// A node is known by its position, and a folder comes before what's in it.
pub type Tree { pub readonly nodes: List<Node> }
  claim is_linked(@nodes)

pub spec fn names(entries: [Entry], path: [u8]) -> Bool {
  any entry in entries { entry.path == path }
}

// Whether the path is an entry's, or is a folder above one.
pub spec fn leads_to(path: [u8], entries: [Entry]) -> Bool {
  any entry in entries { is_within(entry.path, path) }
}

spec fn shows_folder(entry: Entry, path: [u8]) -> Bool {
  is_within(entry.path, path) and (entry.is_folder or entry.path != path)
}

// A path that isn't in the listing may be a folder, since nothing says that it's a file.
pub spec fn may_be_folder(path: [u8], listing: [Entry], protected: [Entry]) -> Bool {
  not leads_to(path, listing)
    or (any entry in listing { shows_folder(entry, path) })
    or any entry in protected { shows_folder(entry, path) }
}

pub spec fn is_slashed(entries: [Entry], path: [u8]) -> Bool {
  any entry in entries { entry.path == path and entry.is_folder }
}

spec fn describes(node: Node, listing: [Entry], protected: [Entry]) -> Bool {
  (leads_to(node.path, listing) or leads_to(node.path, protected))
    and (node.presence is :listed) == names(listing, node.path)
    and (node.presence is :absent) == not leads_to(node.path, listing)
    and node.is_marked == names(protected, node.path)
    and node.has_final_slash == (is_slashed(listing, node.path) or is_slashed(protected, node.path))
    and node.is_folder == may_be_folder(node.path, listing, protected)
}

// Whether the tree has one node for each path of the two lists and each folder above one, and no
// others, and each node says what the lists do.
pub spec fn Tree.is_of(self, listing: [Entry], protected: [Entry]) -> Bool {
  (every node in @nodes { describes(node, listing, protected) })
    and (every entry in listing {
      any node in @nodes { node.path == entry.path }
    })
    and (every entry in protected {
      any node in @nodes { node.path == entry.path }
    })
    and every at, node in @nodes {
      every other in 0..at { @nodes[other].path != node.path }
    }
}

pub fn Tree.new(listing: [Entry], protected: [Entry]) -> Tree {
  claim result.is_of(listing, protected)

  var builder = Builder { nodes: [], positions: Map() }
  for done, entry in listing {
    invariant builder.is_of(listing[..done], [])

    at = builder.add(entry, :implied)
    builder.nodes[at].presence = :listed
    if entry.is_folder { builder.nodes[at].has_final_slash = true }
  }

  for done, entry in protected {
    invariant builder.is_of(listing, protected[..done])

    at = builder.add(entry, :absent)
    builder.nodes[at].is_marked = true
    if entry.is_folder { builder.nodes[at].has_final_slash = true }

    // Nothing says that it's a file, so a pattern for folders might catch it.
    if builder.nodes[at].presence is :absent { builder.nodes[at].is_folder = true }
  }

  Tree { nodes: take builder.nodes }
}

// A tree that's being built, and where each of its paths is.
type Builder { nodes: List<Node>, positions: Map<List<u8>, Size> }
  claim is_linked(@nodes)
  claim every at, node in @nodes { @positions.get(node.path) == at }
  claim every path, at in @positions { at < @nodes.size and @nodes[at].path == path }

spec fn Builder.is_of(self, listing: [Entry], protected: [Entry]) -> Bool {
  (every node in @nodes { describes(node, listing, protected) }) and every path: List<u8> {
    @positions.has(path) == (leads_to(path, listing) or leads_to(path, protected))
  }
}

// Adds the entry and the folders above it, where they're new, and returns its position.
fn Builder.add(edit self, entry: Entry, presence: Presence) -> Size {
  claim result < @nodes.size and @nodes[result].path == entry.path
  claim @nodes.size >= (old @nodes).size
  claim every path: List<u8> {
    @positions.has(path) == ((old @positions).has(path) or is_within(entry.path, path))
  }

  claim every at, node in @nodes {
    if (old @nodes).get(at) is some(was) {
      node.path == was.path
        and node.presence == was.presence
        and node.is_marked == was.is_marked
        and node.has_final_slash == was.has_final_slash
        and node.is_folder == (was.is_folder or shows_folder(entry, node.path))
    } else {
      not (old @positions).has(node.path)
        and node.presence == presence
        and not node.is_marked
        and not node.has_final_slash
        and node.is_folder == shows_folder(entry, node.path)
    }
  }

  var at = @find_or_add("/", none, presence)
  for end in 2..entry.path.size + 1 {
    invariant is_within(entry.path, @nodes[at].path) and @nodes[at].path.size < end
    invariant every size in @nodes[at].path.size + 1..end { not is_cut(entry.path, size) }
    invariant every path: List<u8> {
      @positions.has(path)
        == ((old @positions).has(path) or (is_within(entry.path, path) and path.size < end))
    }

    invariant every each, node in @nodes {
      is_above = is_within(entry.path, node.path) and node.path.size < @nodes[at].path.size
      if (old @nodes).get(each) is some(was) {
        node.path == was.path
          and node.presence == was.presence
          and node.is_marked == was.is_marked
          and node.has_final_slash == was.has_final_slash
          and node.is_folder == (was.is_folder or is_above)
      } else {
        not (old @positions).has(node.path)
          and node.presence == presence
          and not node.is_marked
          and not node.has_final_slash
          and node.is_folder == is_above
      }
    }

    if end < entry.path.size and entry.path[end] != '/' { continue }
    @nodes[at].is_folder = true
    at = @find_or_add(entry.path[..end], at, presence)
  }

  if entry.is_folder { @nodes[at].is_folder = true }
  at
}

fn Builder.find_or_add(edit self, path: [u8], parent: Size?, presence: Presence) -> Size {
  require if parent is some(above) { above < @nodes.size }
  proved require if parent is some(above) {
    is_just_above(@nodes[above].path, path)
  } else {
    path == "/"
  }

  claim result < @nodes.size and @nodes[result].path == path
  claim every other: List<u8> {
    @positions.has(other) == ((old @positions).has(other) or other == path)
  }

  claim if (old @positions).has(path) {
    @nodes == old @nodes
  } else {
    @nodes == old @nodes + [Node { path, parent, presence, is_folder: false }]
  }

  if @positions.get(path) is some(known) { return known }
  @positions[copy path] = @nodes.size
  @nodes.push(Node { path, parent, presence, is_folder: false })
  @nodes.size - 1
}

// A node and every folder above it.
pub spec fn Tree.lineage(self, at: Size) -> [Size] {
  claim every above in result { above <= at and above < @nodes.size }
  decreases at

  node = @nodes.get(at) else return []
  parent = node.parent else return [at]
  @lineage(parent) + [at]
}

// A node's lineage is what its path says it is.
pub proof fn lineage_follows_path(tree: Tree, at: Size) {
  require at < tree.nodes.size
  claim every above in tree.lineage(at) { is_within(tree.nodes[at].path, tree.nodes[above].path) }
  claim every size in 1..=tree.nodes[at].path.size {
    if is_cut(tree.nodes[at].path, size) {
      any above in tree.lineage(at) { tree.nodes[above].path == tree.nodes[at].path[..size] }
    }
  }

  decreases at

  if tree.nodes[at].parent is some(parent) { lineage_follows_path(tree, parent) }
}

pub spec fn Tree.is_protected(self, at: Size) -> Bool {
  any above in @lineage(at) { @nodes[above].is_marked }
}

// Says for each node whether the listing names it.
pub fn Tree.listed(self) -> List<Bool> { @nodes.map(node => node.presence is :listed) }

// Says for each node whether it, or a folder above it, is in the protected list.
pub fn Tree.protection(self) -> List<Bool> {
  claim result.size == @nodes.size
  claim every at in 0..@nodes.size { result[at] == @is_protected(at) }

  var protection = List<Bool>()
  for node in @nodes {
    protection.push(node.is_marked or (node.parent is some(parent) and protection[parent]))
  }

  protection
}

// Whether the tree's nodes are those at these positions of `whole`, each in the same folder.
pub spec fn Tree.is_part_of(self, whole: Tree, positions: [Size]) -> Bool {
  are_taken_from(@nodes, whole.nodes, positions)
}

spec fn are_taken_from(taken: [Node], nodes: [Node], positions: [Size]) -> Bool {
  taken.size == positions.size and every each, at in positions {
    at < nodes.size
      and taken[each].path == nodes[at].path
      and taken[each].is_folder == nodes[at].is_folder
      and if taken[each].parent is some(parent) {
        parent < each and nodes[at].parent == positions[parent]
      } else {
        nodes[at].parent is none
      }
  }
}

// Returns a tree of just these nodes. Each one's parent has to come before it.
pub fn Tree.only(self, positions: [Size]) -> Tree {
  claim result.is_part_of(self, positions)

  var nodes = List<Node>(), moved = Map<Size, Size>()
  for done, at in positions {
    invariant are_taken_from(nodes, @nodes, positions[..done])
    invariant every from, to in moved { to < done and positions[to] == from }

    parent = @nodes[at].parent.map(above => moved[above])
    moved[at] = done
    nodes.push(Node { ..@nodes[at], parent })
  }

  Tree { nodes }
}
