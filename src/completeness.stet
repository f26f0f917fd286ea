// Judges whether the listing and the protected list give the patterns something to be checked
// against. If they don't, a dangerous pattern could pass for a harmless one.
part proofs/completeness

import ./paths { Entry, is_within }
import ./tree { Tree, is_slashed, names }

spec fn has_inside(entries: [Entry], path: [u8]) -> Bool {
  any entry in entries { is_within(entry.path, path) and entry.path != path }
}

// Whether a path is protected, the listing has each protected path, and it has something in each
// that's written as a folder.
pub spec fn are_complete(listing: [Entry], protected: [Entry]) -> Bool {
  opaque
  protected.size > 0 and every entry in protected {
    has_inside(listing, entry.path)
      or (names(listing, entry.path)
        and not is_slashed(listing, entry.path)
        and not is_slashed(protected, entry.path))
  }
}

// Whether the listing shows anything just below a node.
spec fn has_contents(tree: Tree, at: Size) -> Bool {
  any node in tree.nodes { node.parent == at and node.presence is not :absent }
}

// Whether a node is a protected folder that's listed with nothing inside.
spec fn is_hollow(tree: Tree, at: Size) -> Bool {
  tree.nodes.get(at) is some(node)
    and node.is_marked
    and node.presence is :listed
    and node.has_final_slash
    and not has_contents(tree, at)
}

// Something is protected, and no protected path is missing or hollow.
pub spec fn is_complete(tree: Tree) -> Bool {
  opaque
  (any node in tree.nodes { node.is_marked }) and every at, node in tree.nodes {
    not (node.is_marked and node.presence is :absent) and not is_hollow(tree, at)
  }
}

pub fn protects_nothing(tree: Tree) -> Bool { not tree.nodes.any(node => node.is_marked) }

// Returns the protected paths that the listing doesn't have.
pub fn missing_paths(tree: Tree) -> List<Size> {
  claim every at: Size {
    result.has(at)
      == (tree.nodes.get(at) is some(node) and node.is_marked and node.presence is :absent)
  }

  var missing = List<Size>()
  for at, node in tree.nodes {
    if node.is_marked and node.presence is :absent { missing.push(at) }
  }

  missing
}

// Returns the protected folders that are listed with nothing inside, in the listing's order.
pub fn hollow_folders(tree: Tree) -> List<Size> {
  claim every at: Size { result.has(at) == is_hollow(tree, at) }

  var is_filled = List.filled(tree.nodes.size, false)
  for done, node in tree.nodes {
    invariant is_filled.size == tree.nodes.size and every at in 0..tree.nodes.size {
      is_filled[at] == any below in 0..done {
        tree.nodes[below].parent == at and tree.nodes[below].presence is not :absent
      }
    }

    if node.presence is not :absent and node.parent is some(parent) { is_filled[parent] = true }
  }

  var folders = List<Size>()
  for at, node in tree.nodes {
    invariant every done: Size { folders.has(done) == (done < at and is_hollow(tree, done)) }

    if node.is_marked and node.presence is :listed and node.has_final_slash and not is_filled[at] {
      folders.push(at)
    }
  }

  folders
}
