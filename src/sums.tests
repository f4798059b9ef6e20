import random

expect Sums(0).total() == Counts {}

test "after any changes, each leaf has as many numbers as its weight" (seed: u64) {
  var rng = random.new(seed)
  var leaves = List.filled(rng.between(1, 20), Counts {}), sums = Sums(leaves.size)
  for _ in 0..rng.below(40) {
    leaf = rng.below(leaves.size)
    leaves[leaf] = Counts { firsts: rng.below(3), local: rng.below(3), clashes: rng.below(3) }
    sums.set(leaf, leaves[leaf])
  }

  expect sums.total() == Counts {
    firsts: leaves.sum(counts => counts.firsts),
    local: leaves.sum(counts => counts.local),
    clashes: leaves.sum(counts => counts.clashes),
  }

  var expected = List<(Size, Int)>()
  for leaf, counts in leaves {
    for position in 0..counts.local { expected.push((leaf, position)) }
  }

  found = List.filled_by(expected.size, index => sums.find(index, counts => counts.local))
  expect found.sorted() == expected
}
