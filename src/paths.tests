import random
import ./generated
import ./reference

test "a path is found just if one is short enough, and its bonds join the pieces" (seed: u64) {
  var rng = random.new(seed)
  mixture = generated.random_tangle(edit rng)
  var molecules = List.filled_by(mixture.molecules.size, molecule => Size(molecule))
  rng.shuffle(edit molecules)
  [from, to, ..] = molecules.chunks(2).map(chunk => copy chunk) else return
  span = Span { from, to, max_bonds: generated.random_limit(edit rng) }

  found = span.path(mixture, place => mixture.site(place).partner)
  near = reference.reached(from, span.max_bonds, mixture.molecules)
  expect (found is not none) == near.has_any(Set.of(to))

  path = found else return
  var bare = Mixture()
  for _ in mixture.molecules { bare.add(0, 3) }
  for bond in path {
    expect mixture.site(bond.one).partner == bond.other
    bare.bind(bond.one, bond.other)
  }

  expect path.size <= span.max_bonds
  expect reference.reached(from, path.size, bare.molecules).has_any(Set.of(to))
  expect not reference.reached(from, path.size - 1, mixture.molecules).has_any(Set.of(to))
}
