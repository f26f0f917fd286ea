// Finds the parts of the tree that hold nothing protected, where --narrow can put new lines.
import ./tree { Tree }

// A path is clear if it's neither protected nor above a protected path.
pub spec fn is_clear(tree: Tree, at: Size) -> Bool {
  opaque
  at < tree.nodes.size and not tree.is_protected(at) and every below, node in tree.nodes {
    if node.is_marked { not tree.lineage(below).has(at) }
  }
}

// A branch starts at a clear path whose parent isn't, so nothing in it is protected, whether it's
// listed or not.
pub data Branch {
  top: Size,
  nodes: List<Size>,  // the folders above the top, the top, and all that's below it, in order
}

pub spec fn is_branch(tree: Tree, branch: Branch) -> Bool {
  is_clear(tree, branch.top) and every at in 0..tree.nodes.size {
    if tree.lineage(at).has(branch.top) { branch.nodes.has(at) }
  }
}

// Returns the branches, in the listing's order.
pub fn find(tree: Tree) -> List<Branch> {
  claim every branch in result { is_branch(tree, branch) }

  clear = clearness(tree)
  var branches = List<Branch>(), owners = List<Size?>()
  for at, node in tree.nodes {
    invariant owners.size == at
    invariant every branch in branches { branch.top < at and is_clear(tree, branch.top) }
    invariant every owner, branch in branches {
      every done in 0..at {
        if tree.lineage(done).has(branch.top) { owners[done] == owner and branch.nodes.has(done) }
      }
    }

    if node.parent is some(parent) and owners[parent] is some(owner) {
      owners.push(owner)
      branches[owner].nodes.push(at)
    } else if clear[at] {
      owners.push(branches.size)
      branches.push(Branch { top: at, nodes: way_to(tree, at) })
    } else {
      owners.push(none)
    }
  }

  branches
}

// Says for each node whether it's clear.
fn clearness(tree: Tree) -> List<Bool> {
  claim result.size == tree.nodes.size
  claim every at in 0..tree.nodes.size { result[at] == is_clear(tree, at) }

  var clear = tree.protection().map(is_protected => not is_protected)
  for at, node in tree.nodes {
    invariant clear.size == tree.nodes.size and every each in 0..tree.nodes.size {
      clear[each]
        == (not tree.is_protected(each) and every below in 0..at {
          if tree.nodes[below].is_marked { not tree.lineage(below).has(each) }
        })
    }

    if not node.is_marked { continue }
    spec before = clear
    way = way_to(tree, at)
    for done, above in way {
      invariant clear.size == before.size and every each in 0..before.size {
        clear[each] == (before[each] and not way[..done].has(each))
      }

      clear[above] = false
    }
  }

  clear
}

// Returns the folders above a node, from the top down, and then the node.
fn way_to(tree: Tree, at: Size) -> List<Size> {
  require at < tree.nodes.size
  claim every above: Size { result.has(above) == tree.lineage(at).has(above) }

  var way: List<Size> = [at], highest = at
  while tree.nodes[highest].parent is some(parent) {
    invariant highest < tree.nodes.size and way.has(highest)
    invariant every above: Size {
      tree.lineage(at).has(above) == (way.has(above) or tree.lineage(highest).has(above))
    }

    way.push(parent)
    highest = parent
  }

  way.reverse()
  way
}
