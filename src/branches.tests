import ./helpers { tree_of }

fn branch_paths(listing: Str, protected: Str) -> List<Text> {
  tree = tree_of(listing, protected)
  find(tree).map(branch => tree.nodes[branch.top].path.utf8_lossy())
}

test "a branch is a clear path whose parent isn't, in the order that the listing first shows it" {
  listing = "/srv/a/b\n/home/ann/mail/1\n/home/ann/mailbox\n/home/bob/\n/srv\n/home/ann/a.o"
  expect branch_paths(listing, "/home/ann/mail")
    == ["/srv", "/home/ann/mailbox", "/home/bob", "/home/ann/a.o"]
}

test "nothing above a protected path is a branch, even if that path isn't listed" {
  expect branch_paths("/a/b\n/a/c", "/a/b/key\n/d/e") == ["/a/c"]
  expect branch_paths("/a/b", "/") == []
}

test "a branch makes a tree of its own, though the listing has it in pieces" {
  tree = tree_of("/a/key\n/a/b/c\n/d/e\n/a/b/f/g", "/a/key")
  expect tree.only(find(tree)[0].nodes).nodes == tree_of("/a/b/c\n/a/b/f/g").nodes
}
