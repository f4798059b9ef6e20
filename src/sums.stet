// Adds up a count for each assembly, and finds the assembly that has a given share of the total.

// What some assemblies hold of a pattern with two pieces.
pub data Counts {
  firsts: Int = 0,   // Matches of the first piece.
  local: Int = 0,    // Pairs of a match of each piece that a short enough path joins.
  clashes: Int = 0,  // Pairs that share a molecule, and so aren't a match of the pattern.
}

fn Counts.plus(self, other: Counts) -> Counts {
  Counts {
    firsts: @firsts + other.firsts,
    local: @local + other.local,
    clashes: @clashes + other.clashes,
  }
}

// A binary tree, in which node n is the sum of nodes 2n and 2n + 1. The second half is the leaves.
pub type Sums { nodes: List<Counts> }

pub fn Sums.new(leaf_count: Size) -> Sums {
  Sums { nodes: List.filled(2 * max(leaf_count, 1), Counts {}) }
}

pub fn Sums.total(self) -> Counts { @nodes[1] }

pub fn Sums.set(edit self, leaf: Size, counts: Counts) {
  var node = @nodes.size / 2 + leaf
  if @nodes[node] == counts { return }

  @nodes[node] = counts
  while node > 1 {
    node /= 2
    @nodes[node] = @nodes[2 * node].plus(@nodes[2 * node + 1])
  }
}

// Gives each leaf as many of the numbers from 0 as its weight, and returns the leaf that has this
// one, with its position among that leaf's. The weight of a sum has to be the sum of the weights.
pub fn Sums.find(self, index: Int, weight: fn(Counts) -> Int) -> (Size, Int) {
  require 0 <= index < weight(@total())

  var node = 1, rest = index
  while node < @nodes.size / 2 {
    node *= 2
    left = weight(@nodes[node])
    if rest >= left {
      rest -= left
      node += 1
    }
  }

  (node - @nodes.size / 2, rest)
}
