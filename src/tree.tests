import ./helpers { tree_of }

test "the folders above a path are added once, before it" {
  expect tree_of("/a/b\n/a/bc\n/a/b\n").nodes == [
    Node { path: "/", parent: none, presence: :implied, is_folder: true },
    Node { path: "/a", parent: 0, presence: :implied, is_folder: true },
    Node { path: "/a/b", parent: 1, presence: :listed, is_folder: false },
    Node { path: "/a/bc", parent: 1, presence: :listed, is_folder: false },
  ]
}

test "a folder can be listed before or after what's in it" {
  tree = tree_of(each("/\n/a\n/a/b", "/a/b\n/a\n/"))
  expect tree.nodes.map(node => node.is_folder) == [true, true, false]
  expect tree.nodes.all(node => node.presence is :listed)
}

test "a protected path that isn't listed is added, and may be a folder" {
  expect tree_of("/a", "/b/c").nodes[2..] == [
    Node { path: "/b", parent: 0, presence: :absent, is_folder: true },
    Node { path: "/b/c", parent: 2, presence: :absent, is_folder: true, is_marked: true },
  ]
}

test "protection reaches down, and not up or to a longer name" {
  expect tree_of("/a/b/c\n/a/bc", "/a/b").protection() == [false, false, true, true, false]
  expect tree_of("/a", "/").protection() == [true, true]
}
