// Checks on a tree's shape, for the tests of LotIndex and Backlog.

pub fn depth<Rank: KeyPart, Id: KeyPart, Value: Summary>(branch: Branch<Rank, Id, Value>) -> Int {
  some((low, high)) = branch.halves else return 0
  1 + max(depth(low), depth(high))
}

// Each fork is at a lower bit than the one above it, which is what limits the depth.
pub fn forks_at_falling_bits<Rank: KeyPart, Id: KeyPart, Value: Summary>(
  tree: Tree<Rank, Id, Value>,
) -> Bool {
  root = tree.root else return true
  root.forks_below(129)
}

fn Branch.forks_below(self, above: Int) -> Bool {
  some((low, high)) = @halves else return true
  bit = gap(@first, @last)
  bit < above and low.forks_below(bit) and high.forks_below(bit)
}
