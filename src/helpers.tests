import ./paths
import ./tree { Tree }

pub fn tree_of(listing: Str, protected: Str = "") -> Tree {
  Tree.new(paths.parse(listing, :newline), paths.parse(protected, :newline))
}
