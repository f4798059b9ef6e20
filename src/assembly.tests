import random
import ./generated
import ./reference
import ./samples { mixture_of }

test "each assembly is visited once, however many of its molecules are given" {
  mixture = mixture_of("A() * 3 by x to y, B(), A(x[1], y[1]) * 2 by x to y, A(x[2], y[2])")
  var visited = List<List<Size>>()
  each_around(mixture, [2, 5, 0, 4, 6, 2], found => visited.push(found.molecules.keys().sorted()))
  expect visited.sorted() == [[0, 1, 2], [4, 5], [6]]
}

test "the near members are those that a short enough path reaches" (seed: u64) {
  var rng = random.new(seed)
  mixture = generated.random_tangle(edit rng)
  first = Size(rng.below(mixture.molecules.size))
  found = Assembly(mixture, first)
  expect found.molecules == reference.reached([first], mixture.molecules.size, mixture.molecules)

  from = rng.sample(found.molecules.keys(), min(found.molecules.size, 2))
  var is_seen = List.filled(found.molecules.size, false)
  for max_bonds in 0..6 {
    near = found.near(from.map(molecule => u32(found.member(molecule))), max_bonds, edit is_seen)
    expect near.map(member => found.molecules.key_at(member)).sorted()
      == reference.reached(from, max_bonds, mixture.molecules).keys().sorted()
  }
}
