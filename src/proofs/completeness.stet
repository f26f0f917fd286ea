// Shows that a folder has contents in the tree exactly if the listing has a path inside it.
part of completeness

// The tree is complete exactly if its lists are.
pub proof fn same_completeness(tree: Tree, listing: [Entry], protected: [Entry]) {
  require tree.is_of(listing, protected)
  claim is_complete(tree) == are_complete(listing, protected)

  prove every at, node in tree.nodes {
    has_contents(tree, at) == has_inside(listing, node.path)
  } by {
    same_contents(tree, listing, protected, at)
  }
}

proof fn same_contents(tree: Tree, listing: [Entry], protected: [Entry], at: Size) {
  require tree.is_of(listing, protected), at < tree.nodes.size
  claim has_contents(tree, at) == has_inside(listing, tree.nodes[at].path)

  prove every below, node in tree.nodes {
    if node.presence is not :absent and below != at and is_within(node.path, tree.nodes[at].path) {
      has_contents(tree, at)
    }
  } by {
    fills_folder(tree, listing, protected, at, below)
  }
}

// Going up from a node that the listing shows, one comes to a node just below the folder.
proof fn fills_folder(tree: Tree, listing: [Entry], protected: [Entry], folder: Size, at: Size) {
  require tree.is_of(listing, protected), folder < tree.nodes.size, at < tree.nodes.size
  claim if tree.nodes[at].presence is not :absent
      and at != folder
      and is_within(tree.nodes[at].path, tree.nodes[folder].path) {
    has_contents(tree, folder)
  }

  decreases at

  if tree.nodes[at].parent is some(parent) {
    fills_folder(tree, listing, protected, folder, parent)
  }
}
