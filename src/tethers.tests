import random
import ./generated
import ./reference
import ./rule { Rule }

fn expect_fresh(tethers: Tethers, id: Size, mixture: Mixture) {
  Tether { forms, max_bonds } = tethers.sums.key_at(id)
  graph = mixture.molecules
  firsts = reference.all_matches(forms[0], graph)
  seconds = reference.all_matches(forms[1], graph)
  second_roots = Set.of(seconds.map(chosen => chosen[0]).reversed())
  for sort in Sort.all {
    var expected = List<[Size; 2]>()
    for first in firsts {
      near = reference.reached(first, max_bonds, graph)
      for second in seconds {
        is_match = not second.any(molecule => first.has(molecule))
        if is_match and near.has_any(Set.of(second)) == (sort is :local) {
          expected.push([first[0], second[0]])
        }
      }
    }

    count = weight(tethers.sums.value_at(id).total(), sort, seconds.size)
    found = List.filled_by(count, index => tethers.pair_at(id, sort, index, second_roots, mixture))
    expect found.sorted() == expected
    if sort is :local { expect tethers.local_count(id) == expected.size }
  }
}

test "after each firing, each match has just one number, among those of its sort" (seed: u64) {
  var rng = random.new(seed), tethers = Tethers()
  var mixture = generated.random_tangle(edit rng)
  ids = List.filled_by(2, _ => {
    forms = [generated.common_form(edit rng), generated.common_form(edit rng)]
    tethers.track(Tether { forms, max_bonds: generated.random_limit(edit rng) }, mixture)
  })

  for sides in generated.random_rules(edit rng) {
    for id in ids { expect_fresh(tethers, id, mixture) }
    if sides.left.parts.size > 3 { continue }  // Listing its matches would be slow.
    chosen = rng.choice(reference.all_matches(sides.left, mixture.molecules)) else continue
    changed = Rule("random", sides.left, sides.right, 1.0).fire(edit mixture, chosen)
    tethers.update(mixture, changed)
  }

  for id in ids { expect_fresh(tethers, id, mixture) }
}
