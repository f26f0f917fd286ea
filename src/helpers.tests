import ./exclusions
import ./paths
import ./proposal { Proposal }
import ./tree { Tree }

pub fn tree_of(listing: Str, protected: Str = "") -> Tree {
  Tree.new(paths.parse(listing, :newline), paths.parse(protected, :newline))
}

pub fn proposal_for(list: Str, listing: Str, protected: Str, pinned: [Size] = []) -> Proposal {
  Proposal.new(
    exclusions.parse(list),
    paths.parse(listing, :newline),
    paths.parse(protected, :newline),
    pinned: pinned,
  )
}
