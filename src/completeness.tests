import ./helpers { tree_of }

test "a protected folder is hollow if nothing is listed below it, whatever is protected there" {
  expect hollow_folders(tree_of("/a/\n/ab/c\n/a", each("/a", "/a\n/a/b"))) == [1]
  expect hollow_folders(tree_of(each("/", "."), "/")) == [0]
  expect hollow_folders(tree_of(each("/a/\n/a/b/c", "/a/b/\n/a/", "/a/b", "/b"), "/a/")) == []
}

test "it takes a final slash to make a path hollow" {
  expect hollow_folders(tree_of("/a", "/a\n/a/b")) == []
}
